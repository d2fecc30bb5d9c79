// Chooses the one name under which hard-linked data is drawn, which is called its owner. `Rank` has
// the rules.
import ./homes
import ./layouts { Layout, LinkId }
import ./plans { Plan }
import ./survey { Entry, FileId }
import ./trees { Tree, folder_of, path_hash }

part proofs/hard_links

// Of the names that a survey saw for some data, the one with the best rank gets it, or the first of
// those if there's a tie. These go from best to worst, and within a case a lower number is better.
type Rank =
  // The earlier map forced this name, so that an unchanged tree is drawn as before.
  | forced

  // The data has counted under this name, which has this position among the homes. The oldest wins,
  // so a name that only stood in for one that was out of sight gives the data back.
  | home(Size)

  // Any other name is this many levels below the nearest rectangle of the earlier map. So a new
  // link doesn't draw the data away from where it was, and on a first map the shallowest name wins.
  | stranger(Size)

table beats(rank: Rank, other: Rank) -> Bool {
  _              | :forced        => false
  :forced        | _              => true
  :home(own)     | :home(its)     => own < its
  :home(_)       | :stranger(_)   => true
  :stranger(_)   | :home(_)       => false
  :stranger(own) | :stranger(its) => own < its
}

// All the bytes in a survey, apart from those of a file that was met before under another name.
pub spec fn space_used(entries: [Entry]) -> Int {
  range_list(0, entries.size).sum(at => if is_repeat(entries, at) { 0 } else { entries[at].bytes })
}

spec fn is_repeat(entries: [Entry], at: Int) -> Bool {
  0 <= at < entries.size
    and entries[at].kind is :linked(_)
    and any earlier in 0..at { entries[earlier].kind == entries[at].kind }
}

// This is only false if a file's size changed while the walk went from one of its names to another.
pub spec fn links_agree(entries: [Entry]) -> Bool {
  every a in entries {
    every b in entries {
      if a.kind is :linked(_) and a.kind == b.kind { a.bytes == b.bytes }
    }
  }
}

// Takes the bytes away from every name but the owner.
pub fn count_once(edit entries: List<Entry>, previous: Layout) {
  claim entries.size == (old entries).size

  claim if links_agree(old entries) { entries.sum(entry => entry.bytes) == space_used(old entries) }

  claim is_counted(entries, old entries, previous)

  // No data is counted under two names.
  claim every i, a in entries {
    every j, b in entries {
      if i != j and a.kind is :linked(_) and a.kind == b.kind { a.bytes == 0 or b.bytes == 0 }
    }
  }

  // An entry only changes by losing its bytes, and only if another name for them keeps its own.
  claim every i, was in old entries {
    identical(entries[i], was)
      or (was.kind is :linked(_)
        and identical(entries[i], Entry { ..was, bytes: 0 })
        and any j, other in old entries { other.kind == was.kind and identical(entries[j], other) })
  }

  owners = choose_owners(entries, standings(entries, previous), previous)
  for at in 0..entries.size {
    if entries[at].kind is :linked(file) and owners.get(file) != at { entries[at].bytes = 0 }
  }

  proof owners_keep_the_bytes(old entries, entries, owners, previous)
  proof if links_agree(old entries) { any_owners_will_do(old entries, entries, owners) }
}

// Forces each owner that the new layout wouldn't choose again. The layout depends on the owners,
// and the next survey's owners depend on the layout, so an unchanged tree could be drawn
// differently.
//
// An owner is nearly always its data's only home in sight, and then this adds nothing. It's needed
// past the limit on homes, and if two names of one file have the same hash, and so share a home.
pub fn with_forced_owners(take layout: Layout, counted: [Entry]) -> Layout {
  claim identical(result.plans, (old layout).plans) and result.hidden == (old layout).hidden
  claim result.homes == (old layout).homes
  claim are_forced(counted, old layout, result, counted.size)

  found = standings(counted, layout)
  owners = choose_owners(counted, found, layout)
  for at, entry in counted {
    invariant are_forced(counted, old layout, layout, at)

    if entry.bytes > 0 and entry.kind is :linked(file) and owners.get(file) != at {
      layout.forced_owners.add(found[at].id)
    }
  }

  layout
}

// Returns the position of each file's owner.
fn choose_owners(entries: [Entry], found: [Standing], layout: Layout) -> Map<FileId, Size> {
  proved require are_standings(found, entries, layout)
  claim every entry in entries {
    if entry.kind is :linked(file) { result.has(file) }
  }

  claim every file, at in result { at < entries.size and entries[at].kind == :linked(file) }
  claim every at, entry in entries {
    if entry.kind is :linked(file) { (result.get(file) == at) == is_owner(entries, layout, at) }
  }

  var owners = Map<FileId, Size>()
  for at, entry in entries {
    invariant every file, best in owners { best < at and entries[best].kind == :linked(file) }
    invariant every other in 0..at {
      if entries[other].kind is :linked(file) {
        owners.get(file) is some(best) and comes_first(entries, layout, best, other)
      }
    }

    :linked(file) = entry.kind else continue
    if owners.get(file) is some(best) and not beats(found[at].rank, found[best].rank) { continue }

    owners[file] = at
  }

  owners
}

data Standing { id: LinkId, rank: Rank }

fn standings(entries: [Entry], layout: Layout) -> List<Standing> {
  claim are_standings(result, entries, layout)

  tree = Tree(entries)
  (hashes, distances) = (tree.path_hashes(), distances_from(layout, tree))
  positions = homes.positions_of(layout.homes)
  var found = List<Standing>(), counts = Map<u64, Int>()  // how many links so far have each hash
  found.reserve(entries.size)
  for at, hash in hashes {
    invariant found.size == at
      and every done, standing in found { standing.is_of(entries, layout, done) }

    invariant every other: u64 {
      (counts.get(other) else 0) == links_with(other, entries, at - 1)
    }

    if at > 0 and entries[at].kind is :linked(_) { counts.increment(hash) }
    id = LinkId { path_hash: hash, number: counts.get(hash) else 0 }
    found.push(Standing { id, rank: rank_of(id, distances[at], layout.forced_owners, positions) })
  }

  found
}

// `positions` are those of the homes.
fn rank_of(id: LinkId, levels: Size, forced: Set<LinkId>, positions: Map<u64, Size>) -> Rank {
  if forced.has(id) { return :forced }
  if positions.get(id.path_hash) is some(position) { :home(position) } else { :stranger(levels) }
}

// How many levels each entry is below the nearest one that has a rectangle in the layout.
fn distances_from(layout: Layout, tree: Tree) -> List<Size> {
  claim result.size == tree.entries.size
  claim every at, levels in result { levels == distance(tree.entries, layout.plans, at) }

  drawn = layout.drawn_paths()
  var distances = List.filled(tree.entries.size, Size(0))
  var paths = Map<Size, Text>()  // of the entries that have rectangles
  paths[0] = ""
  for at in 1..tree.entries.size {
    invariant every done in 0..min(at, distances.size) {
      distances[done] == distance(tree.entries, layout.plans, done)
        and paths.get(done) == drawn_path(tree.entries, layout.plans, done)
    }

    invariant every done, _ in paths { done < at }

    folder = tree.folders[at]
    path = paths.get(folder).map(above => survey.path_in(above, tree.entries[at].name))
    if path is some(whole) and drawn.has(whole) {
      paths[at] = whole
      distances[at] = 0
    } else {
      distances[at] = distances[folder] + 1
    }
  }

  distances
}
