part of hard_links

spec fn are_owners(owners: Map<FileId, Size>, entries: [Entry]) -> Bool {
  every entry in entries {
    if entry.kind is :linked(file) {
      owners.get(file) is some(at) and at < entries.size and entries[at].kind == entry.kind
    }
  }
}

// The position of the name that keeps this entry's bytes.
spec fn keeper(entries: [Entry], owners: Map<FileId, Size>, at: Int) -> Int {
  if entries.get(at) is some(entry) and entry.kind is :linked(file) {
    owners.get(file) else at
  } else {
    at
  }
}

// The total is the same whichever names own the data.
proof fn any_owners_will_do(entries: [Entry], counted: [Entry], owners: Map<FileId, Size>) {
  require links_agree(entries), are_owners(owners, entries), counted.size == entries.size
  require every at, entry in entries {
    counted[at].bytes == if keeper(entries, owners, at) == at { entry.bytes } else { 0 }
  }

  claim counted.sum(entry => entry.bytes) == space_used(entries)

  counted_so_far(entries, counted, owners, entries.size)
}

// The bytes of a file's first name, once its owner is among the first `done` entries.
spec fn settled(entries: [Entry], owners: Map<FileId, Size>, done: Int, at: Int) -> Int {
  entry = entries.get(at) else return 0
  if is_repeat(entries, at) or keeper(entries, owners, at) >= done { 0 } else { entry.bytes }
}

proof fn counted_so_far(entries: [Entry], counted: [Entry], owners: Map<FileId, Size>, done: Int) {
  require links_agree(entries),
    are_owners(owners, entries),
    0 <= done <= counted.size == entries.size
  require every at, entry in entries {
    counted[at].bytes == if keeper(entries, owners, at) == at { entry.bytes } else { 0 }
  }

  claim counted[..done].sum(entry => entry.bytes)
    == range_list(0, entries.size).sum(at => settled(entries, owners, done, at))

  all = range_list(0, entries.size)
  if done == 0 { return }

  last = done - 1
  counted_so_far(entries, counted, owners, last)
  if keeper(entries, owners, last) != last { return }

  first = if entries[last].kind is :linked(_) {
    entries.find_where(entry => entry.kind == entries[last].kind) else last
  } else {
    last
  }

  sum_differs_at(
    all,
    first,
    at => settled(entries, owners, done, at),
    at => settled(entries, owners, last, at),
  )
}

// How many of the links below the top, up to and including this position, have this hash.
spec fn links_with(hash: u64, entries: [Entry], at: Int) -> Int {
  decreases max(at, 0)
  claim 0 <= result <= max(at, 0)

  if at <= 0 or at >= entries.size { return 0 }

  is_one = entries[at].kind is :linked(_) and path_hash(entries, at) == hash
  links_with(hash, entries, at - 1) + if is_one { 1 } else { 0 }
}

// A real survey is too short to reach the limit, but a proof's lists can have any size.
spec fn id_of(entries: [Entry], at: Int) -> LinkId {
  hash = path_hash(entries, at)
  LinkId { path_hash: hash, number: min(links_with(hash, entries, at), Size.max_items()) }
}

// Of two links with one hash, the later has the higher number.
proof fn link_ids_differ(entries: [Entry], a: Int, b: Int) {
  require 0 <= a < entries.size, 0 <= b < entries.size <= Size.max_items(), a != b
  require entries[a].kind is :linked(_), entries[b].kind is :linked(_)
  claim id_of(entries, a) != id_of(entries, b)
}

// The entry's path, if it has a rectangle, as each folder above it does.
spec fn drawn_path(entries: [Entry], saved: Map<Text, Plan>, at: Int) -> [u8]? {
  decreases max(at, 0)

  if at <= 0 or at >= entries.size { return "" }

  path = survey.joined(try drawn_path(entries, saved, folder_of(entries, at)), entries[at].name)
  if layouts.has_slot_for(saved, path) { path } else { none }
}

spec fn distance(entries: [Entry], saved: Map<Text, Plan>, at: Int) -> Int {
  decreases max(at, 0)
  claim result >= 0

  if at <= 0 or drawn_path(entries, saved, at) is not none { return 0 }

  distance(entries, saved, folder_of(entries, at)) + 1
}

// The rules of `Rank`, as a pair of numbers in which lower is better.
spec fn order_of(entries: [Entry], layout: Layout, at: Int) -> (Int, Int) {
  id = id_of(entries, at)
  if layout.forced_owners.has(id) { return (0, 0) }
  if homes.position_of(layout.homes, id.path_hash) is some(position) { return (1, position) }

  (2, distance(entries, layout.plans, at))
}

spec fn Rank.order(self) -> (Int, Int) {
  match self {
    :forced => (0, 0)
    :home(position) => (1, position)
    :stranger(levels) => (2, levels)
  }
}

spec fn Standing.is_of(self, entries: [Entry], layout: Layout, at: Int) -> Bool {
  @id == id_of(entries, at) and @rank.order() == order_of(entries, layout, at)
}

spec fn are_standings(found: [Standing], entries: [Entry], layout: Layout) -> Bool {
  found.size == entries.size and every at, standing in found { standing.is_of(entries, layout, at) }
}

// The name at `a` has a better rank than the one at `b`, or the same rank and no later position.
spec fn comes_first(entries: [Entry], layout: Layout, a: Int, b: Int) -> Bool {
  (first, second) = (order_of(entries, layout, a), order_of(entries, layout, b))
  first < second or (first == second and a <= b)
}

// The entry comes before every other name for its data.
spec fn is_owner(entries: [Entry], layout: Layout, at: Int) -> Bool {
  entry = entries.get(at) else return false
  entry.kind is not :linked(_) or every other in 0..entries.size {
    entries[other].kind != entry.kind or comes_first(entries, layout, at, other)
  }
}

pub spec fn is_counted(counted: [Entry], entries: [Entry], layout: Layout) -> Bool {
  counted.size == entries.size
    and (every at, entry in entries {
      counted[at] == if is_owner(entries, layout, at) { entry } else { Entry { ..entry, bytes: 0 } }
    })
    and (every at in 0..entries.size {
      any owner in 0..entries.size {
        entries[owner].kind == entries[at].kind and is_owner(entries, layout, owner)
      }
    })
}

proof fn owners_keep_the_bytes(
  entries: [Entry],
  counted: [Entry],
  owners: Map<FileId, Size>,
  layout: Layout,
) {
  require are_owners(owners, entries), counted.size == entries.size
  require every at, entry in entries {
    if entry.kind is :linked(file) { (owners.get(file) == at) == is_owner(entries, layout, at) }
  }

  require every at, entry in entries {
    counted[at]
      == if keeper(entries, owners, at) == at { entry } else { Entry { ..entry, bytes: 0 } }
  }

  claim is_counted(counted, entries, layout)
}

// Among the first `done` entries, the owners that `before` wouldn't choose have been forced.
pub spec fn are_forced(counted: [Entry], before: Layout, after: Layout, done: Int) -> Bool {
  every id: LinkId {
    after.forced_owners.has(id)
      == (before.forced_owners.has(id) or any at, entry in counted {
        at < done
          and entry.bytes > 0
          and not is_owner(counted, before, at)
          and id_of(counted, at) == id
      })
  }
}

// The same survey has the same owners, when it follows the layout that it led to.
pub proof fn counted_again(
  first: [Entry],
  second: [Entry],
  entries: [Entry],
  previous: Layout,
  unforced: Layout,
  own: Layout,
) {
  require links_agree(entries), entries.size <= Size.max_items()
  require is_counted(first, entries, previous), is_counted(second, entries, own)
  require unforced.forced_owners.is_empty(),
    identical(own.plans, unforced.plans),
    own.homes == unforced.homes,
    are_forced(first, unforced, own, first.size)
  claim first == second

  // Owners were forced after some names had lost their bytes, which changes no rank.
  prove every at in 0..entries.size {
    id_of(first, at) == id_of(entries, at)
      and distance(first, own.plans, at) == distance(entries, own.plans, at)
  } by {
    bytes_are_ignored(first, entries, own.plans, at)
  }

  prove every at, entry in entries {
    if entry.bytes > 0 and is_owner(entries, previous, at) { is_owner(entries, own, at) }
  } by {
    owner_stays(first, entries, previous, unforced, own, at)
  }

  prove every at in 0..entries.size { first[at] == second[at] }
}

proof fn owner_stays(
  counted: [Entry],
  entries: [Entry],
  previous: Layout,
  unforced: Layout,
  own: Layout,
  at: Int,
) {
  require entries.size <= Size.max_items(), is_counted(counted, entries, previous)
  require unforced.forced_owners.is_empty(),
    identical(own.plans, unforced.plans),
    own.homes == unforced.homes,
    are_forced(counted, unforced, own, counted.size)
  require every i in 0..entries.size {
    id_of(counted, i) == id_of(entries, i)
      and distance(counted, own.plans, i) == distance(entries, own.plans, i)
  }

  require is_owner(entries, previous, at), entries[at].bytes > 0
  claim is_owner(entries, own, at)

  if entries[at].kind is not :linked(_) { return }

  prove every i, a in entries {
    every j, b in entries {
      if i != j and a.kind is :linked(_) and b.kind is :linked(_) {
        id_of(entries, i) != id_of(entries, j)
      }
    }
  } by {
    link_ids_differ(entries, i, j)
  }

  prove every other in 0..entries.size {
    if other != at and entries[other].kind == entries[at].kind {
      counted[other].bytes == 0 and not own.forced_owners.has(id_of(entries, other))
    }
  }

  prove is_owner(counted, unforced, at) or own.forced_owners.has(id_of(entries, at))
}

proof fn bytes_are_ignored(a: [Entry], b: [Entry], saved: Map<Text, Plan>, at: Int) {
  require a.size == b.size,
    every i in 0..a.size {
      a[i].name == b[i].name and a[i].depth == b[i].depth and a[i].kind == b[i].kind
    }

  decreases max(at, 0)
  claim path_hash(a, at) == path_hash(b, at)
  claim every hash: u64 { links_with(hash, a, at) == links_with(hash, b, at) }
  claim drawn_path(a, saved, at) == drawn_path(b, saved, at)
  claim distance(a, saved, at) == distance(b, saved, at)

  trees.shape_ignores_bytes(a, b, at)
  if at > 0 {
    bytes_are_ignored(a, b, saved, at - 1)
    bytes_are_ignored(a, b, saved, folder_of(a, at))
  }
}
