// Says exactly what `gather` returns, in order to compare two of its runs.
part of items

spec fn gaps_of(entries: [Entry]) -> [Gap] { entries.filter_map(entry => entry.gap?.value) }

// Whether the child at this position has a rectangle, in the folder at `path`.
spec fn is_kept(entries: [Entry], path: [u8], threshold: Threshold, at: Int) -> Bool {
  if not is_child(entries, at) or entries[0].depth >= deepest_level { return false }

  bytes = subtree_at(entries, at).sum(entry => entry.bytes)
  was_drawn = is_among(joined(path, entries[at].name), threshold.drawn)
  bytes > 0
    and (bytes >= threshold.least_bytes or (was_drawn and 2 * bytes >= threshold.least_bytes))
}

// The positions of the kept children before `end`.
spec fn kept(entries: [Entry], path: [u8], threshold: Threshold, end: Int) -> [Int] {
  decreases max(end, 0)
  claim every at in result { at < end and is_kept(entries, path, threshold, at) }
  claim every at in 0..end { not is_kept(entries, path, threshold, at) or result.has(at) }

  if end <= 1 { return [] }

  before = kept(entries, path, threshold, end - 1)
  if is_kept(entries, path, threshold, end - 1) { before + [end - 1] } else { before }
}

// The other children before `end`, with all that's below them.
spec fn merged_entries(entries: [Entry], path: [u8], threshold: Threshold, end: Int) -> [Entry] {
  decreases max(end, 0)

  if end <= 1 { return [] }

  before = merged_entries(entries, path, threshold, end - 1)
  is_merged = is_child(entries, end - 1) and not is_kept(entries, path, threshold, end - 1)
  if is_merged { before + subtree_at(entries, end - 1) } else { before }
}

spec fn Facts.sum_up(self, entries: [Entry]) -> Bool {
  @key is :small_items
    and not @is_folder
    and @total == entries.sum(entry => entry.bytes)
    and @own == @total
    and @entry_count == entries.count(entry => not entry.is_skipped)
    and @gaps == gaps_of(entries)
}

spec fn Facts.describe(self, entries: [Entry]) -> Bool {
  entries.size > 0
    and @key == :named(entries[0].name)
    and @is_folder == (entries[0].kind is :folder)
    and @own == entries[0].bytes
    and @total == entries.sum(entry => entry.bytes)
    and @entry_count == entries.count(entry => not entry.is_skipped)
    and @gaps == gaps_of(entries[..1])
}

pub spec fn Item.is_gathered(self, entries: [Entry], threshold: Threshold) -> Bool {
  decreases entries.size

  starts = kept(entries, @facts.path, threshold, entries.size)
  rest = merged_entries(entries, @facts.path, threshold, entries.size)
  has_small_items = rest.count(entry => not entry.is_skipped) > 0
  @facts.describe(entries)
    and @children.size == starts.size + (if has_small_items { 1 } else { 0 })
    and (not has_small_items or @children[starts.size].facts.sum_up(rest))
    and every i, at in starts { @children[i].is_gathered(subtree_at(entries, at), threshold) }
}

spec fn is_gathered_to(
  children: [Item],
  merged: Facts,
  entries: [Entry],
  threshold: Threshold,
  end: Int,
) -> Bool {
  starts = kept(entries, merged.path, threshold, end)
  merged.sum_up(merged_entries(entries, merged.path, threshold, end))
    and children.size == starts.size
    and every i, at in starts { children[i].is_gathered(subtree_at(entries, at), threshold) }
}

proof fn name_is_new(
  children: [Item],
  merged: Facts,
  entries: [Entry],
  threshold: Threshold,
  start: Int,
) {
  require survey.has_sound_names(entries), is_child(entries, start)
  require is_gathered_to(children, merged, entries, threshold, start)
  claim every child in children { child.facts.key != :named(entries[start].name) }
}

// One pass of the loop in `gather`.
proof fn gathers_one_more(
  children: [Item],
  merged: Facts,
  next_children: [Item],
  next_merged: Facts,
  entries: [Entry],
  threshold: Threshold,
  start: Int,
) {
  require is_child(entries, start), is_gathered_to(children, merged, entries, threshold, start)
  require next_merged.path == merged.path
  require if is_kept(entries, merged.path, threshold, start) {
    next_merged == merged
      and next_children.size == children.size + 1
      and next_children[..children.size] == children
      and next_children[children.size].is_gathered(subtree_at(entries, start), threshold)
  } else {
    next_children == children
      and next_merged.sum_up(
        merged_entries(entries, merged.path, threshold, start) + subtree_at(entries, start)
      )
  }

  claim is_gathered_to(
    next_children,
    next_merged,
    entries,
    threshold,
    survey.subtree_end(entries, start, start + 1),
  )

  skips_inner_entries(
    entries,
    merged.path,
    threshold,
    start,
    survey.subtree_end(entries, start, start + 1),
  )
}

proof fn skips_inner_entries(
  entries: [Entry],
  path: [u8],
  threshold: Threshold,
  start: Int,
  end: Int,
) {
  require 1 <= start < end <= entries.size
  require every inner in start + 1..end { entries[inner].depth > entries[start].depth }
  decreases end
  claim kept(entries, path, threshold, end) == kept(entries, path, threshold, start + 1)
  claim merged_entries(entries, path, threshold, end)
    == merged_entries(entries, path, threshold, start + 1)

  if end > start + 1 {
    skips_inner_entries(entries, path, threshold, start, end - 1)
  }
}

pub spec fn Item.has_sound_names(self) -> Bool {
  every child in @children {
    (if child.facts.key is :named(name) { survey.is_name(name) } else { true })
      and child.has_sound_names()
  }
}

pub proof fn names_stay_sound(item: Item, entries: [Entry], threshold: Threshold) {
  require survey.has_sound_names(entries), item.is_gathered(entries, threshold)
  decreases entries.size
  claim item.has_sound_names()

  starts = kept(entries, item.facts.path, threshold, entries.size)
  prove every i, at in starts {
    item.children[i].facts.key == :named(entries[at].name) and item.children[i].has_sound_names()
  } by {
    names_stay_sound(item.children[i], subtree_at(entries, at), threshold)
  }
}

// The paths in `drawn` are those of the items with rectangles, in each folder that has one.
pub spec fn Item.is_drawn_as(self, drawn: Set<Text>) -> Bool {
  @facts.key is :small_items
    or ((every name: Text {
      if survey.is_name(name) {
        is_among(joined(@facts.path, name), drawn)
          == any child in @children { child.facts.key == :named(name) }
      }
    }) and every child in @children { child.is_drawn_as(drawn) })
}

// The same survey gives the same items, if those that were drawn before are its own.
pub proof fn gathered_again(
  first: Item,
  second: Item,
  entries: [Entry],
  earlier: Threshold,
  own: Threshold,
) {
  require survey.has_sound_names(entries), first.facts.path == second.facts.path
  require first.is_gathered(entries, earlier), second.is_gathered(entries, own)
  require own.least_bytes == earlier.least_bytes, first.is_drawn_as(own.drawn)
  decreases entries.size
  claim first == second

  path = first.facts.path
  prove every at in 0..entries.size {
    is_kept(entries, path, own, at) == is_kept(entries, path, earlier, at)
  } by {
    kept_again(first, entries, earlier, own, at)
  }

  same_choices(entries, path, earlier, own, entries.size)
  starts = kept(entries, path, own, entries.size)
  prove every i in 0..starts.size { first.children[i] == second.children[i] } by {
    prove first.children[i].is_gathered(subtree_at(entries, starts[i]), earlier)
    prove second.children[i].is_gathered(subtree_at(entries, starts[i]), own)
    gathered_again(
      first.children[i],
      second.children[i],
      subtree_at(entries, starts[i]),
      earlier,
      own,
    )
  }

  prove first.children == second.children
}

proof fn kept_again(item: Item, entries: [Entry], earlier: Threshold, own: Threshold, at: Int) {
  require survey.has_sound_names(entries), item.is_gathered(entries, earlier)
  require own.least_bytes == earlier.least_bytes, item.is_drawn_as(own.drawn)
  claim is_kept(entries, item.facts.path, own, at) == is_kept(entries, item.facts.path, earlier, at)

  if not is_child(entries, at) { return }

  starts = kept(entries, item.facts.path, earlier, entries.size)
  prove every i, start in starts { item.children[i].facts.key == :named(entries[start].name) } by {
    prove item.children[i].is_gathered(subtree_at(entries, start), earlier)
  }

  prove (any child in item.children { child.facts.key == :named(entries[at].name) })
    == starts.has(at)
}

proof fn same_choices(entries: [Entry], path: [u8], a: Threshold, b: Threshold, end: Int) {
  require every at in 0..end {
    is_kept(entries, path, a, at) == is_kept(entries, path, b, at)
  }

  decreases max(end, 0)
  claim kept(entries, path, a, end) == kept(entries, path, b, end)
  claim merged_entries(entries, path, a, end) == merged_entries(entries, path, b, end)

  if end > 1 { same_choices(entries, path, a, b, end - 1) }
}
