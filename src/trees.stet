// Works out which folder each of a survey's entries is in, and what follows from that.
import xxh
import ./plans { ByteCount }
import ./survey { Entry }

// `folders` has the position of each entry's folder. The top has its own.
pub type Tree { pub readonly entries: [Entry], pub readonly folders: List<Size> }
  claim @folders.size == @entries.size
  claim every at, folder in @folders { folder == folder_of(@entries, at) }

// An entry is in the latest one before it that's a level higher.
pub spec fn folder_of(entries: [Entry], at: Int) -> Int {
  claim 0 <= result < max(at, 1)

  if 0 < at < entries.size { latest_at(entries[at].depth - 1, entries, at) } else { 0 }
}

// The position of the last entry before `end` that has this depth, or else the top's.
spec fn latest_at(depth: Int, entries: [Entry], end: Int) -> Int {
  decreases max(end, 0)
  claim 0 <= result < max(end, 1)

  if end <= 1 or end > entries.size { return 0 }
  if entries[end - 1].depth == depth { end - 1 } else { latest_at(depth, entries, end - 1) }
}

pub fn Tree.new(entries: [Entry]) -> Tree {
  claim identical(result.entries, entries)

  var folders = List.filled(entries.size, Size(0))
  var latest: List<Size> = [0]  // the last entry so far and the folders above it, by depth
  for at in 1..entries.size {
    invariant folders.size == entries.size
    invariant every done in 0..min(at, entries.size) { folders[done] == folder_of(entries, done) }
    invariant every depth, position in latest { position == latest_at(depth, entries, at) }

    latest.truncate(entries[at].depth)
    folders[at] = latest[entries[at].depth - 1]
    latest.push(at)
  }

  Tree { entries, folders }
}

// Each entry's bytes, with those of all that's below it.
pub fn Tree.totals(self) -> List<ByteCount> {
  claim result.size == @entries.size
  claim if @entries.size > 0 { result[0] == @entries.sum(entry => entry.bytes) }

  var totals = @entries.map(entry => entry.bytes)
  for at in reverse 1..@entries.size {
    invariant if @entries.size > 0 { totals[..at].sum() == @entries.sum(entry => entry.bytes) }

    totals[@folders[at]] += totals[at]
  }

  totals
}

// The positions from the top's down to this one.
pub fn Tree.way_to(self, position: Size) -> List<Size> {
  var way = List.filled(@entries[position].depth + 1, position)
  for depth in reverse 1..way.size { way[depth - 1] = @folders[way[depth]] }
  way
}

pub fn Tree.path_of(self, position: Size) -> Text {
  @way_to(position)[1..].map(at => @entries[at].name[..]).join("/")
}

// The hash of a path, from its folder's and its last name. The top's is 0. Maps store these.
pub fn hash_in(folder: u64, name: Str) -> u64 { xxh.xxh64(name, folder) }

pub spec fn path_hash(entries: [Entry], at: Int) -> u64 {
  decreases max(at, 0)

  if at <= 0 or at >= entries.size { return 0 }

  xxh.xxh64(entries[at].name, path_hash(entries, folder_of(entries, at)))
}

pub fn Tree.path_hashes(self) -> List<u64> {
  claim result.size == @entries.size
  claim every at, hash in result { hash == path_hash(@entries, at) }

  var hashes = List.filled(@entries.size, u64(0))
  for at in 1..@entries.size {
    hashes[at] = hash_in(hashes[@folders[at]], @entries[at].name)
  }

  hashes
}

// Taking the bytes from a hard link leaves the tree's shape as it was.
pub proof fn shape_ignores_bytes(a: [Entry], b: [Entry], at: Int) {
  require a.size == b.size
  require every i in 0..a.size { a[i].name == b[i].name and a[i].depth == b[i].depth }
  decreases max(at, 0)
  claim every depth: Int { latest_at(depth, a, at) == latest_at(depth, b, at) }
  claim folder_of(a, at) == folder_of(b, at) and path_hash(a, at) == path_hash(b, at)

  if at > 0 {
    shape_ignores_bytes(a, b, at - 1)
    shape_ignores_bytes(a, b, folder_of(a, at))
  }
}
