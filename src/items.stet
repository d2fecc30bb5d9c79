// Turns a survey into the tree of things that get a rectangle, by merging what's too small to see.
import ./plans { ByteCount, Key }
import ./survey { Entry, Gap, is_among, is_child, joined, subtree_at }

part proofs/items

// A folder this far down is drawn whole. That bounds every recursion over the map, however deep the
// tree is.
const deepest_level = 64

// What a rectangle stands for.
pub data Facts {
  key: Key,
  path: Text,  // relative to the top. Merged items have their folder's
  is_folder: Bool,
  own: ByteCount,  // the bytes that no inner rectangle shows
  total: ByteCount,
  entry_count: Size,  // the files and folders that it covers, at any depth, unless they're skipped
  gaps: List<Gap>,  // those that no inner rectangle has
  is_incomplete: Bool,  // something in it couldn't be read, so `total` is only what was seen
}

pub type Item { pub readonly facts: Facts, pub readonly children: List<Item> }
  claim @facts.total == @facts.own + @children.sum(child => child.facts.total)
  claim every i, a in @children {
    every j, b in @children { i == j or a.facts.key != b.facts.key }
  }
  claim every child in @children { child.facts.key is not :named(_) or child.facts.total > 0 }
  claim @facts.key is :named(_) or (@facts.key is :small_items and @children.is_empty())
  claim every child in @children {
    child.facts.path
      == if child.facts.key is :named(name) { joined(@facts.path, name) } else { @facts.path }
  }
  claim @facts.is_incomplete
    == (@facts.has_unreadable_gap() or any child in @children { child.facts.is_incomplete })

pub spec fn Facts.has_unreadable_gap(self) -> Bool {
  any gap in @gaps { gap.cause is :unreadable(_) }
}

// How often this gap is on the item, or on one inside it.
pub spec fn Item.gap_count(self, gap: Gap) -> Int {
  @facts.gaps.count_of(gap) + @children.sum(child => child.gap_count(gap))
}

// An item with fewer than `least_bytes` is merged. One whose path is among those that were `drawn`
// keeps its rectangle down to half as much, so that items near the limit don't come and go.
pub data Threshold { least_bytes: ByteCount, drawn: Set<Text> = Set() }

fn Threshold.is_tiny(self, path: Str, bytes: ByteCount) -> Bool {
  bytes == 0 or bytes < if @drawn.has(path) { @least_bytes.ceil_div(2) } else { @least_bytes }
}

// `entries` is the file or folder at `path`, and all that's below it.
pub fn gather(entries: [Entry], path: Str, threshold: Threshold) -> Item {
  require not entries.is_empty()

  // Merging loses no byte, and invents none.
  claim result.facts.total == entries.sum(entry => entry.bytes)
  claim result.facts.key == :named(entries[0].name)

  // Nor does it lose or invent a gap.
  claim every gap: Gap { result.gap_count(gap) == survey.gap_count(entries, gap) }
  claim result.facts.is_incomplete == any entry in entries { entry.is_unreadable() }

  claim result.facts.path == path
  claim if survey.has_sound_names(entries) { result.is_gathered(entries, threshold) }

  top = entries[0]
  var children = List<Item>(), merged = no_small_items(path), start = 1
  while start < entries.size {
    invariant merged.key is :small_items and merged.own == merged.total
    invariant merged.entry_count > 0 or merged.total == 0
    invariant every child in children { child.facts.key is :named(_) and child.facts.total > 0 }
    invariant every i, a in children {
      every j, b in children { i == j or a.facts.key != b.facts.key }
    }

    invariant top.bytes + children.sum(child => child.facts.total) + merged.total
      == entries[..start].sum(entry => entry.bytes)

    // No gap is lost or invented.
    invariant merged.entry_count > 0 or merged.gaps.is_empty()
    invariant merged.is_incomplete == merged.has_unreadable_gap()
    invariant every gap: Gap {
      merged.gaps.count_of(gap) + children.sum(child => child.gap_count(gap))
        == survey.gap_count(entries[1..start], gap)
    }

    invariant (merged.is_incomplete or any child in children { child.facts.is_incomplete })
      == any at in 1..start { entries[at].is_unreadable() }

    // The children so far are just those that `is_gathered` describes.
    invariant 1 <= start <= entries.size and (start == entries.size or is_child(entries, start))
    invariant every child in children {
      child.facts.key is :named(name) and child.facts.path == joined(path, name)
    }

    invariant merged.path == path
    invariant if survey.has_sound_names(entries) {
      is_gathered_to(children, merged, entries, threshold, start)
    }

    spec (was_children, was_merged) = (children, merged)
    end = end_of_subtree(entries, start)
    subtree = entries[start..end]
    name = entries[start].name
    inner_path = survey.path_in(path, name)

    prove subtree == subtree_at(entries, start)
    prove threshold.drawn.has(inner_path) == is_among(joined(path, name), threshold.drawn)
    proof if survey.has_sound_names(entries) {
      name_is_new(children, merged, entries, threshold, start)
    }

    // A damaged or changing folder can list a name twice, but a plan has one slot for each name.
    if top.depth >= deepest_level
        or threshold.is_tiny(inner_path, subtree.sum(entry => entry.bytes))
        or children.any(child => child.facts.key == :named(name)) {
      merged.absorb(subtree)
    } else {
      children.push(gather(subtree, inner_path, threshold))
    }

    proof if survey.has_sound_names(entries) {
      gathers_one_more(was_children, was_merged, children, merged, entries, threshold, start)
    }

    start = end
  }

  if merged.entry_count > 0 { children.push(Item { facts: merged, children: [] }) }

  facts = Facts {
    key: :named(top.name),
    path,
    is_folder: top.kind is :folder,
    own: top.bytes,
    total: entries.sum(entry => entry.bytes),
    entry_count: count_of(entries),
    gaps: gaps_in(entries[..1]),
    is_incomplete: has_unreadable(entries),
  }

  Item { facts, children }
}

fn end_of_subtree(entries: [Entry], start: Size) -> Size {
  require start < entries.size
  claim result == survey.subtree_end(entries, start, start + 1)

  var end = start + 1
  while end < entries.size and entries[end].depth > entries[start].depth { end += 1 }
  end
}

fn no_small_items(path: Str) -> Facts {
  Facts {
    key: :small_items,
    path,
    is_folder: false,
    own: 0,
    total: 0,
    entry_count: 0,
    gaps: [],
    is_incomplete: false,
  }
}

fn Facts.absorb(edit self, entries: [Entry]) {
  @total += entries.sum(entry => entry.bytes)
  @own = @total
  @entry_count += count_of(entries)
  @gaps.append(gaps_in(entries))
  if has_unreadable(entries) { @is_incomplete = true }
}

fn count_of(entries: [Entry]) -> Size { entries.count(entry => not entry.is_skipped) }

fn gaps_in(entries: [Entry]) -> List<Gap> {
  claim result == gaps_of(entries)
  claim every gap: Gap { result.count_of(gap) == survey.gap_count(entries, gap) }
  claim (any gap in result { gap.cause is :unreadable(_) })
    == any entry in entries { entry.is_unreadable() }

  entries.filter_map(entry => entry.gap?.value)
}

fn has_unreadable(entries: [Entry]) -> Bool {
  entries.any(entry => entry.gap is some(gap) and gap.value.cause is :unreadable(_))
}
