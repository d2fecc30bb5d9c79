part of maps

// The steps that `chart_of` takes.
spec fn Chart.is_made_from(self, counted: [Entry], entries: [Entry], previous: Layout) -> Bool {
  unforced = Layout { plans: @layout.plans, hidden: @layout.hidden, homes: @layout.homes }
  hard_links.is_counted(counted, entries, previous)
    and identical(@counted, counted)
    and (not survey.has_sound_names(counted) or @top.is_laid_out(counted, previous))
    and @top.follows(previous)
    and @top.layout() returns _
    and @top.is_recorded_in(@top.layout().plans)
    and remembering.remembers(@layout, @top.layout(), previous, counted)
    and homes.are_renewed(@layout.homes, previous.homes, @layout.hidden, counted)
    and hard_links.are_forced(counted, unforced, @layout, counted.size)
    and hard_links.with_forced_owners(unforced, counted) returns _
    and identical(@layout, hard_links.with_forced_owners(unforced, counted))
}

spec fn Chart.is_of(self, entries: [Entry], previous: Layout) -> Bool {
  any counted: List<Entry> { @is_made_from(counted, entries, previous) }
}

proof fn charted_again(first: Chart, second: Chart, entries: [Entry], previous: Layout) {
  require survey.has_sound_names(entries), hard_links.links_agree(entries)
  require first.is_of(entries, previous), second.is_of(entries, first.layout)
  claim identical(first, second)

  prove every counted: List<Entry> {
    every again: List<Entry> {
      if first.is_made_from(counted, entries, previous)
          and second.is_made_from(again, entries, first.layout) {
        identical(first, second)
      }
    }
  } by {
    hard_links.counted_again(
      counted,
      again,
      entries,
      previous,
      Layout { plans: first.layout.plans, hidden: first.layout.hidden, homes: first.layout.homes },
      first.layout,
    )
    survey.soundness_ignores_bytes(entries, counted)
    remembering.draws_what_is_shown(first.layout, first.top.layout(), previous, counted)
    tiles.laid_out_again(
      first.top,
      second.top,
      counted,
      previous,
      first.layout,
      first.top.layout().plans,
    )
    remembering.remembered_again(first.layout, second.layout, first.top.layout(), previous, counted)
  }
}

proof fn places_are_kept(chart: Chart, entries: [Entry], previous: Layout) {
  require chart.is_of(entries, previous)
  claim chart.keeps_places_of(previous)
  claim layouts.draw_as(chart.layout.plans, chart.top.layout().plans)

  shown = chart.top.layout()
  prove every counted: List<Entry> {
    if chart.is_made_from(counted, entries, previous) {
      layouts.draw_as(chart.layout.plans, shown.plans)
    }
  } by {
    remembering.draws_what_is_shown(chart.layout, shown, previous, counted)
  }

  prove every folder, before in previous.plans {
    remembering.is_carried_over(before, shown.plans.get(folder))
      or chart.top.had_sliver_at(folder, before)
  } by {
    if shown.plans.get(folder) is some(plan) {
      tiles.each_plan_follows(chart.top, previous, folder, plan, before)
    }
  }
}
