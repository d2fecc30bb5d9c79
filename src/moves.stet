// Finds the hard-linked data that has only changed names because one of them went out of sight, or
// came back. That name's line is `unseen`, so the other's has to be too. The names were chosen
// earlier, by `hard_links.Rank`.
part of changes

// One name of a hard-linked file, with its bytes in the record and in the survey. `reporter` is the
// position of the pair whose line has its change, which is its own or a folder's above it.
data Link {
  file: FileId,
  before: ByteCount,
  after: ByteCount,
  has_unseen_names: Bool,
  reporter: Size,
}

// The part of each pair's own change that's such data.
fn moved_bytes(pairs: [Pair], tree: Tree, largest_left_out: ByteCount) -> List<Int> {
  claim result.size == pairs.size

  var moved = List.filled(pairs.size, 0)
  if not pairs.any(pair => pair.is_unseen) { return moved }

  reporters = reporters_of(pairs)
  links = links_in(tree, pairs, reporters)
  var missing = Missing(pairs, reporters, largest_left_out)

  // The size of each file whose owner is on an `unseen` line, as a name that has come back is.
  returned = Map.of(
    links.filter(link => link.after > 0 and pairs[link.reporter].is_unseen),
    link => (link.file, link.after),
  )

  // The file may also have grown or shrunk, so only the smaller of its two sizes has moved.
  for link in links {
    if pairs[link.reporter].is_unseen { continue }

    if returned.get(link.file) is some(bytes) {
      // If this name stood in for the one that came back, it has given up what it had.
      moved[link.reporter] -= min(link.before, bytes)
    } else if link.before == 0 and link.after > 0 and link.has_unseen_names {
      // This name has gained the data. It's standing in, if a recorded file has gone out of sight.
      moved[link.reporter] += min(link.after, missing.remove(link) else continue)
    }
  }

  moved
}

// For each pair, the position of the one whose line has its change.
fn reporters_of(pairs: [Pair]) -> List<Size> {
  var reporters: List<Size> = [0]
  for at in 1..pairs.size {
    folder = pairs[at].address.folder
    reporters.push(if pairs[at].stands_apart_from(pairs[folder]) { at } else { reporters[folder] })
  }

  reporters
}

fn links_in(tree: Tree, pairs: [Pair], reporters: [Size]) -> List<Link> {
  var paired = Map<Size, Size>()
  for at, pair in pairs { paired[pair.entry else continue] = at }

  var links = List<Link>()
  var entry_reporters = List.filled(tree.entries.size, Size(0))
  for found in 1..tree.entries.size {
    Entry { kind, bytes, has_unseen_names, .. } = tree.entries[found]
    own = paired.get(found)
    reporter = if own is some(at) { reporters[at] } else { entry_reporters[tree.folders[found]] }
    entry_reporters[found] = reporter
    if kind is :linked(file) {
      before = if own is some(at) { pairs[at].before else 0 } else { 0 }
      links.push(Link { file, before, after: bytes, has_unseen_names, reporter })
    }
  }

  links
}

// The recorded files whose bytes have gone out of sight. The record has no inode for one that was
// linked since, so that can only be known by its size.
type Missing { sizes: Map<Int, ByteCount> = Map(), counts: Map<ByteCount, Int> = Map() }

fn Missing.new(pairs: [Pair], reporters: [Size], largest_left_out: ByteCount) -> Missing {
  var missing = Missing {}
  for at, pair in pairs {
    bytes = pair.before else continue
    if pair.address.is_folder or (pair.after else 0) > 0 or not pairs[reporters[at]].is_unseen {
      continue
    }

    if pair.inode is some(inode) {
      missing.sizes[inode] = bytes
    } else if bytes > largest_left_out {  // A link that's no larger may have had its data all along.
      missing.counts.increment(bytes)
    }
  }

  missing
}

// Takes out the file whose data this link now has, and returns its recorded size.
fn Missing.remove(edit self, link: Link) -> ByteCount? {
  if @sizes.swap_remove(link.file.inode) is some(bytes) { return bytes }

  edit count = @counts.get(link.after) else return none
  if count == 0 { return none }

  count -= 1
  link.after
}

// Takes the moved bytes out of each change. A thing isn't new if only they make it large enough.
fn without_moves(
  take changes: List<Int>,
  moved: [Int],
  pairs: [Pair],
  largest_left_out: ByteCount,
) -> List<Int> {
  require moved.size == changes.size
  claim result.size == moved.size and result.sum() + moved.sum() == (old changes).sum()

  for at, bytes in moved {
    changes[at] -= bytes
    if bytes > 0 and pairs[at].before is none and changes[at] <= largest_left_out {
      rest = replace(edit changes[at], 0)
      changes[pairs[at].address.folder] += rest
    }
  }

  changes
}
