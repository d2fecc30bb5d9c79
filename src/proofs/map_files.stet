part of map_files

// The steps that `chart_of` takes.
spec fn Chart.is_made_from(self, counted: [Entry], entries: [Entry], previous: Layout) -> Bool {
  hard_links.is_counted(counted, entries, previous)
    and (not survey.has_sound_names(counted) or @top.is_laid_out(counted, previous))
    and @top.is_recorded_in(@layout.plans)
    and hard_links.are_pinned(counted, Layout { plans: @layout.plans }, @layout, counted.size)
    and identical(@layout, layout_of(@top, counted, previous))
}

spec fn Chart.is_of(self, entries: [Entry], previous: Layout) -> Bool {
  any counted: List<Entry> { @is_made_from(counted, entries, previous) }
}

proof fn charted_again(first: Chart, second: Chart, entries: [Entry], previous: Layout) {
  require survey.has_sound_names(entries), hard_links.links_agree(entries)
  require first.is_of(entries, previous), second.is_of(entries, first.layout)
  claim identical(first, second)

  prove every counted: List<Entry> {
    every again: List<Entry> {
      if first.is_made_from(counted, entries, previous)
          and second.is_made_from(again, entries, first.layout) {
        identical(first, second)
      }
    }
  } by {
    hard_links.counted_again(
      counted,
      again,
      entries,
      previous,
      Layout { plans: first.layout.plans },
      first.layout,
    )
    survey.soundness_ignores_bytes(entries, counted)
    tiles.laid_out_again(first.top, second.top, counted, previous, first.layout)
  }
}
