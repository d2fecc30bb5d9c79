// The sizes that a map keeps, drawn or not, so that a later survey can say what changed.
import bytes { Bytes }
import ./plans { ByteCount }
import ./survey { Entry }
import ./trees { Tree }

const most_recorded = 10_000

// `folder` is the position in the record of the folder that it's in, and `bytes` includes all
// that's below it.
pub data Recorded {
  folder: Size,
  name: Text,
  is_folder: Bool,
  is_unmeasured: Bool,
  bytes: ByteCount,

  // This is only kept for the owner of data that was met under another name too. Some file systems
  // make up new inodes from run to run, and an unchanged disk has to give the same record.
  inode: Int? = none,
}

pub Recorded is Bytes { is_unmeasured as "is_marked" }

// The top folder comes first, and the rest are in the survey's order.
pub data Record { things: List<Recorded>, largest_left_out: ByteCount } where things.size > 0

pub fn Record.total(self) -> ByteCount { @things[0].bytes }

// Each thing comes after its folder, and no folder holds more than its own size.
pub fn Record.is_sound(self) -> Bool {
  var room: List<ByteCount> = [@total()]
  for thing in @things[1..] {
    if thing.folder >= room.size or thing.bytes > room[thing.folder] { return false }

    room[thing.folder] -= thing.bytes
    room.push(thing.bytes)
  }

  true
}

// Records the largest files and folders. What's unmeasured, and the folders above it, are
// recorded however small they are, or what came into sight would look new.
pub fn record_of(entries: [Entry], limit: Size = most_recorded) -> Record {
  claim result.total() == entries.sum(entry => entry.bytes)

  tree = Tree(entries)
  totals = tree.totals()

  // Both sorts are stable, so ties go to the shallower, and then by name.
  var ranked = List.filled_by(entries.size - 1, at => at + 1)
  ranked.sort_by_int(at => entries[at].depth)
  ranked.sort_by_int(at => -totals[at])

  var is_kept = entries.map(entry => entry.is_unmeasured())
  is_kept[0] = true
  for at in ranked.first_items(limit) { is_kept[at] = true }
  for at in reverse 1..entries.size {
    if is_kept[at] { is_kept[tree.folders[at]] = true }
  }

  shared = Set.of(entries.filter_map(entry => if entry.bytes == 0 and entry.kind is :linked(file) {
    file
  } else {
    none
  }))

  var things = List<Recorded>(), positions = Map<Int, Size>()
  for at, entry in entries {
    invariant things.size == 0 or things[0].bytes == totals[0]
    invariant at == 0 or things.size > 0

    if not is_kept[at] { continue }

    positions[at] = things.size
    things.push(Recorded {
      folder: positions[tree.folders[at]],
      name: entry.name,
      is_folder: entry.kind is :folder,
      is_unmeasured: entry.is_unmeasured(),
      bytes: totals[at],
      inode: if entry.bytes > 0 and entry.kind is :linked(file) and shared.has(file) {
        file.inode
      } else {
        none
      },
    })
  }

  Record { things, largest_left_out: if ranked.get(limit) is some(at) { totals[at] } else { 0 } }
}
