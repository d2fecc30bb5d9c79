// Compares a survey with an earlier record, and reports what grew and what shrank.
import printf
import ./labels
import ./plans { ByteCount }
import ./records { Record }
import ./survey { Entry, FileId }
import ./trees { Tree }

part moves

// A change needs one part in this many of all the changes to get a line.
const parts = 100

pub type Word = grew | shrank | gone | new | unseen

pub data Line { bytes: Int, word: Word, path: Text, is_folder: Bool }
pub data Report { lines: List<Line>, total: Int }

pub spec fn Report.adds_up(self) -> Bool { @lines.sum(line => line.bytes) == @total }

// `entries` has hard-linked data under one name.
pub fn compare(earlier: Record, entries: [Entry]) -> Report {
  claim result.adds_up()
  claim result.total == entries.sum(entry => entry.bytes) - earlier.total()

  tree = Tree(entries)
  pairs = pair_up(earlier, tree)
  moved = moved_bytes(pairs, tree, earlier.largest_left_out)
  changes = without_moves(own_changes(pairs), moved, pairs, earlier.largest_left_out)
  (amounts, unseen) = (pass_up_small(changes, pairs), pass_up_small(moved, pairs))
  var lines = List<Line>()
  for at, bytes in amounts {
    invariant lines.sum(line => line.bytes) == amounts[..at].sum() + unseen[..at].sum()

    if pairs[at].is_unseen {
      add_line(edit lines, bytes + unseen[at], :unseen, pairs, at)
    } else {
      add_line(edit lines, bytes, pairs[at].word(bytes), pairs, at)
      add_line(edit lines, unseen[at], :unseen, pairs, at)
    }
  }

  lines.sort_by(line => (-line.bytes, line.shown_path()))
  Report { lines, total: pairs[0].difference() }
}

fn add_line(edit lines: List<Line>, bytes: Int, word: Word, pairs: [Pair], at: Size) {
  claim lines.sum(line => line.bytes) == (old lines).sum(line => line.bytes) + bytes

  if bytes == 0 { return }

  lines.push(Line { bytes, word, path: path_of(pairs, at), is_folder: pairs[at].address.is_folder })
}

// `folder` is a position in the list of pairs. A file isn't the same thing as a folder of its name.
data Address { folder: Size, name: Text, is_folder: Bool }

// A thing's size in the record and in the survey. It's unseen if it's unmeasured in either, or the
// survey passed over it. In a list of pairs the top folder is first, and each folder comes before
// what's in it.
data Pair {
  address: Address,
  before: ByteCount? = none,
  after: ByteCount? = none,
  is_unseen: Bool = false,
  inode: Int? = none,   // in the record
  entry: Size? = none,  // its position in the survey
}

fn Pair.difference(self) -> Int { (@after else 0) - (@before else 0) }
fn Pair.is_in_both(self) -> Bool { @before is not none and @after is not none }

fn Pair.word(self, bytes: Int) -> Word {
  if @before is none { return :new }
  if @after is none { return :gone }
  if bytes > 0 { :grew } else { :shrank }
}

// There's a pair for each recorded thing, and for each other thing in a recorded folder that's
// larger than all that were left out. Sizes are added, since a damaged or changing folder can list
// a name twice.
fn pair_up(earlier: Record, tree: Tree) -> List<Pair> {
  claim result.size > 0 and result[0].before == earlier.total()
  claim result[0].after == tree.entries.sum(entry => entry.bytes)

  (entries, totals) = (tree.entries, tree.totals())
  top = Pair {
    address: Address { folder: 0, name: "", is_folder: true },
    before: earlier.total(),
    after: totals[0],
    is_unseen: earlier.things[0].is_unmeasured or entries[0].is_unmeasured(),
  }

  var pairs: List<Pair> = [top], positions = Map<Address, Size>()
  spec first = pairs[0]
  var recorded: List<Size> = [0]  // the position of each recorded thing's pair
  for thing in earlier.things[1..] {
    invariant pairs.size > 0
      and pairs[0] == first
      and every _, position in positions { position > 0 }

    address = Address {
      folder: recorded[thing.folder],
      name: thing.name,
      is_folder: thing.is_folder,
    }

    at = find_or_add(edit pairs, edit positions, address)
    pairs[at].before = (pairs[at].before else 0) + thing.bytes
    pairs[at].inode = thing.inode
    if thing.is_unmeasured { pairs[at].is_unseen = true }
    recorded.push(at)
  }

  note_uncounted(edit pairs, positions, 0, entries[0])
  var pair_of = List<Size?>.filled(entries.size, none)  // for the entries that were recorded
  pair_of[0] = 0
  for found in 1..entries.size {
    invariant pairs.size > 0
      and pairs[0] == first
      and every _, position in positions { position > 0 }

    entry = entries[found]
    folder = pair_of[tree.folders[found]] else continue
    address = Address { folder, name: entry.name, is_folder: entry.kind is :folder }
    if not positions.has(address) and totals[found] <= earlier.largest_left_out { continue }

    at = find_or_add(edit pairs, edit positions, address)
    pairs[at].after = (pairs[at].after else 0) + totals[found]
    pairs[at].entry = found
    if entry.is_unmeasured() { pairs[at].is_unseen = true }
    note_uncounted(edit pairs, positions, at, entry)
    if pairs[at].before is not none { pair_of[found] = at }
  }

  pairs
}

// What was recorded in this folder isn't gone just because the walk now passes over it.
fn note_uncounted(
  edit pairs: List<Pair>,
  positions: Map<Address, Size>,
  folder: Size,
  entry: Entry,
) {
  uncounted = entry.uncounted else return
  for thing in uncounted.value {
    address = Address { folder, name: thing.name, is_folder: thing.is_folder }
    if positions.get(address) is some(at) { pairs[at].is_unseen = true }
  }
}

fn find_or_add(
  edit pairs: List<Pair>,
  edit positions: Map<Address, Size>,
  address: Address,
) -> Size {
  at: Size = positions.get_or_insert(address, pairs.size)
  if at == pairs.size { pairs.push(Pair { address }) }
  at
}

// Whether a pair's difference can be told apart from its folder's. A thing can only be said to have
// come or gone if its folder was read in full both times.
fn Pair.stands_apart_from(self, folder: Pair) -> Bool {
  @is_in_both() or (folder.is_in_both() and not folder.is_unseen)
}

// Each pair's change, without those of the things in it.
fn own_changes(pairs: [Pair]) -> List<Int> {
  claim result.size == pairs.size and result.sum() == pairs[0].difference()

  var changes = List.filled(pairs.size, 0)
  changes[0] = pairs[0].difference()
  for at in 1..pairs.size {
    pair = pairs[at]
    if pair.stands_apart_from(pairs[pair.address.folder]) {
      changes[at] += pair.difference()
      changes[pair.address.folder] -= pair.difference()
    }
  }

  changes
}

// Adds each change that's too small for a line to its folder's.
fn pass_up_small(take changes: List<Int>, pairs: [Pair]) -> List<Int> {
  claim result.size == (old changes).size and result.sum() == (old changes).sum()

  var sum: i128 = 0
  for at, bytes in changes {
    if not pairs[at].is_unseen { sum += bytes.abs() }
  }

  for at in reverse 1..changes.size {
    bytes = changes[at]
    if not pairs[at].is_unseen and i128(bytes.abs()) * parts < sum {
      changes[at] = 0
      changes[pairs[at].address.folder] += bytes
    }
  }

  changes
}

fn path_of(pairs: [Pair], position: Size) -> Text {
  var names = List<Text>(), at = position
  while at > 0 {
    names.push(pairs[at].address.name)
    at = pairs[at].address.folder
  }

  names.reversed().join("/")
}

pub fn Line.shown_path(self) -> Text {
  labels.show_path(@path) + if @is_folder { "/" } else { "" }
}

pub fn signed_size(bytes: Int) -> Text { sign_of(bytes) + printf.format_size(bytes.abs(), :binary) }

fn sign_of(bytes: Int) -> Text {
  if bytes > 0 { "+" } else if bytes < 0 { "-" } else { "" }
}

pub fn Report.text(self) -> Text {
  rows = @lines.map(line => row(line.bytes, line.word.name, line.shown_path()))
  rows.join("") + row(@total, "total", "./")
}

fn row(bytes: Int, word: Str, path: Str) -> Text {
  "{sign_of(bytes)}{bytes.abs()}\t{signed_size(bytes)}\t{word}\t{path}\n"
}
