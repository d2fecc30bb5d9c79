// Remembers the names that hard-linked data has counted under, which are called its homes, from the
// oldest to the youngest. A name that stands in for one that's out of sight becomes a younger home.
// `hard_links.Rank` says how they decide which name gets the data.
import ./layouts { Thing }
import ./survey { Entry }
import ./trees { Tree }

part proofs/homes

// Only this many of a survey's hard-linked files get homes, which are the largest. There's room for
// as many again that are out of sight.
const most_files = 100_000

// A home knows this many of the folders above it, so a deep tree can't make it huge.
const most_folders = 32

// The hashes of a file's path, and of the folders above it from the top down. A map that's shared
// shouldn't have the names.
pub data Home { path_hash: u64, folders: List<u64> }

fn home_of(thing: Thing) -> Home {
  var home = Home { path_hash: 0, folders: [] }
  for name in thing.path().split('/') {
    if home.folders.size < most_folders { home.folders.push(home.path_hash) }
    home.path_hash = trees.hash_in(home.path_hash, name)
  }

  home
}

// Each home's position among these, by its hash.
pub fn positions_of(homes: [Home]) -> Map<u64, Size> {
  claim every hash: u64 { result.get(hash) == position_of(homes, hash) }

  var positions = Map<u64, Size>()
  for at, home in homes { _ = positions.get_or_insert(home.path_hash, at) }

  positions
}

// What a survey says about homes.
data Sight {
  owners: List<Home> = [],        // of the largest hard-linked files
  links: Map<u64, Bool> = Map(),  // each hard link that was seen, and whether it's among those
  unmeasured: Set<u64> = Set(),   // what was skipped, or couldn't be seen into
}

fn sight_of(counted: [Entry], limit: Size) -> Sight {
  var largest = List<Size>()
  for at, entry in counted {
    if entry.kind is :linked(_) and entry.bytes > 0 { largest.push(at) }
  }

  largest.sort_by_int(at => -counted[at].bytes)
  owning = Set.of(largest.first_items(limit))

  tree = Tree(counted)
  hashes = tree.path_hashes()
  var sight = Sight {}

  // The entry itself, or if it's too deep, the last of the folders above it that a home would know.
  var known: Size = 0
  for at, entry in counted {
    if entry.depth < most_folders { known = at }
    if entry.is_unmeasured() { sight.unmeasured.add(hashes[known]) }
    if entry.kind is not :linked(_) { continue }

    sight.links[hashes[at]] = owning.has(at)
    if owning.has(at) {
      folders = tree.way_to(known).first_items(entry.depth).map(folder => hashes[folder])
      sight.owners.push(Home { path_hash: hashes[at], folders })
    }
  }

  sight
}

// A name stays a home while it has the data, or may be out of sight.
fn Sight.keeps(self, home: Home) -> Bool {
  @links.get(home.path_hash)
    else (@unmeasured.has(home.path_hash) or home.folders.any(folder => @unmeasured.has(folder)))
}

// A file that has had a rectangle may have been linked since it went out of sight, or been drawn
// by a build that kept no homes. So it comes before any name that could be standing in for it.
fn Sight.newcomers(self, hidden: [Thing]) -> List<Home> {
  if @owners.is_empty() { [] } else { hidden.map(home_of) + @owners }
}

// The homes for the next survey, from the oldest to the youngest. `counted` has hard-linked data
// under one name.
pub fn renew(
  previous: [Home],
  hidden: [Thing],
  counted: [Entry],
  limit: Size = most_files,
) -> List<Home> {
  claim if limit == most_files { are_renewed(result, previous, hidden, counted) }

  sight = sight_of(counted, limit)
  sight.update(previous, sight.newcomers(hidden), 2 * limit)
}

fn Sight.update(self, previous: [Home], newcomers: [Home], room: Int) -> List<Home> {
  require room >= 0

  // No home is dropped while it has its data or is out of sight, and none loses its turn.
  claim if previous.size <= room {
    kept = previous.filter(home => @keeps(home))
    kept.size <= result.size and result[..kept.size] == kept
  }

  claim @is_up_to_date(result, newcomers, room)
  claim if @is_up_to_date(previous, newcomers, room) { result == previous }

  var homes = previous.filter(home => @keeps(home))
  known = Set.of(homes.map(home => home.path_hash))
  homes.append(newcomers.filter(home => @keeps(home) and not known.has(home.path_hash)))
  homes.truncate(room)
  homes
}

// Neighbors have most of their folders in common, so a home is saved with only those that it
// doesn't share with the one before.
pub data SavedHome { path_hash: u64, shared: Size, more: List<u64> }

pub fn pack(homes: [Home]) -> List<SavedHome> {
  var saved = List<SavedHome>(), before: [u64] = []
  for home in homes {
    var shared: Size = 0
    while shared < before.size and home.folders.get(shared) == before[shared] { shared += 1 }
    saved.push(SavedHome { path_hash: home.path_hash, shared, more: home.folders[shared..] })
    before = home.folders
  }

  saved
}

pub fn unpack(saved: [SavedHome]) -> List<Home>? {
  var homes = List<Home>(), folders = List<u64>()
  for home in saved {
    if home.shared > folders.size { return none }

    folders.truncate(home.shared)
    folders.extend(home.more)
    homes.push(Home { path_hash: home.path_hash, folders })
  }

  homes
}
