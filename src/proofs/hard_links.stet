part of hard_links

spec fn are_owners(owners: Map<FileId, Size>, entries: [Entry]) -> Bool {
  every entry in entries {
    if entry.kind is :linked(file) {
      owners.get(file) is some(at) and at < entries.size and entries[at].kind == entry.kind
    }
  }
}

// The position of the name that keeps this entry's bytes.
spec fn keeper(entries: [Entry], owners: Map<FileId, Size>, at: Int) -> Int {
  if entries.get(at) is some(entry) and entry.kind is :linked(file) {
    owners.get(file) else at
  } else {
    at
  }
}

// The total is the same whichever names own the data.
proof fn any_owners_will_do(entries: [Entry], counted: [Entry], owners: Map<FileId, Size>) {
  require links_agree(entries), are_owners(owners, entries), counted.size == entries.size
  require every at, entry in entries {
    counted[at].bytes == if keeper(entries, owners, at) == at { entry.bytes } else { 0 }
  }

  claim counted.sum(entry => entry.bytes) == space_used(entries)

  counted_so_far(entries, counted, owners, entries.size)
  sum_same(
    range_list(0, entries.size),
    at => settled(entries, owners, entries.size, at),
    at => if is_repeat(entries, at) { 0 } else { entries[at].bytes },
  )
}

// The bytes of a file's first name, once its owner is among the first `done` entries.
spec fn settled(entries: [Entry], owners: Map<FileId, Size>, done: Int, at: Int) -> Int {
  entry = entries.get(at) else return 0
  if is_repeat(entries, at) or keeper(entries, owners, at) >= done { 0 } else { entry.bytes }
}

proof fn counted_so_far(entries: [Entry], counted: [Entry], owners: Map<FileId, Size>, done: Int) {
  require links_agree(entries),
    are_owners(owners, entries),
    0 <= done <= counted.size == entries.size
  require every at, entry in entries {
    counted[at].bytes == if keeper(entries, owners, at) == at { entry.bytes } else { 0 }
  }

  claim counted[..done].sum(entry => entry.bytes)
    == range_list(0, entries.size).sum(at => settled(entries, owners, done, at))

  all = range_list(0, entries.size)
  if done == 0 {
    sum_same(all, at => settled(entries, owners, done, at), _ => 0)
    return
  }

  last = done - 1
  counted_so_far(entries, counted, owners, last)
  if keeper(entries, owners, last) != last {
    sum_same(
      all,
      at => settled(entries, owners, done, at),
      at => settled(entries, owners, last, at),
    )
    return
  }

  first = if entries[last].kind is :linked(_) {
    entries.find_where(entry => entry.kind == entries[last].kind) else last
  } else {
    last
  }

  sum_differs_at(
    all,
    first,
    at => settled(entries, owners, done, at),
    at => settled(entries, owners, last, at),
  )
}
