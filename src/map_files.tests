import codec
import system { FakeDisk }
import ./samples { SampleFile, between, generated, linked_by_size, survey_of }
import ./seals

with Fs, Disk, FileInfo, FileControl = FakeDisk.new()

fn sample() -> List<Entry> { survey_of([("a/b", 500), ("a/c", 300), ("d", 200)]) }

test "a map's layout reads back, whatever its title" {
  expect layout_in(compose(sample(), Layout {}, layout_tag).picture)
    == tiles.lay_out(sample()).layout()
}

// The sample's map. If it isn't sealed, its layout has no checksum, like an earlier build's.
fn sample_map(is_sealed: Bool) -> List<u8> {
  map = compose(sample(), Layout {}, "").picture
  sealed = between(map, layout_tag, "<")
  bare = codec.base64(seals.unseal(sealed) else panic("it's whole"))
  map.replace(sealed, if is_sealed { sealed } else { bare }).into_bytes()
}

fn expect_drawable(layout: Layout) {
  expect tiles.lay_out(survey_of([("a/b", 500), ("e", 200)]), layout).children.size == 2
}

test "a damaged layout is refused, or else can be drawn from" (position: u8, new_byte: u8?) {
  for is_sealed in [false, true] {
    var map = sample_map(is_sealed)
    start = map.find_bytes(layout_tag) else panic("a map has a layout")
    at = start + Int(position) % (map.size - start)
    if new_byte is some(byte) { map[at] = byte } else { map.truncate(at) }

    if layout_in(map) is some(layout) { expect_drawable(layout) }
  }
}

// Few random bytes are even in base 64, so the test above seldom gets as far as drawing.
test "without a checksum, some damage gives another layout, which can be drawn from" {
  whole = sample_map(is_sealed: false)
  original = layout_in(whole) else panic("it's whole")
  var changed = 0
  for at in (whole.find_bytes(layout_tag) else panic("a map has a layout"))..whole.size {
    for letter in "ABQgw09+/".bytes {
      var map = copy whole
      map[at] = letter
      layout = layout_in(map) else continue
      expect_drawable(layout)
      if layout != original { changed += 1 }
    }
  }

  expect changed > 0
}

test "a ledger from before there were checksums is compared with" {
  ledger = ledgers.decode(
    "gvwBX+GCDV9O0QCoBd8ws2zNhN2HtbVAAAEAGgDQH0lEb3dubG9hZHMAAQAaABAQR29sZC56aXABAAAaAAAQRlBob3RvcwABABoAsA9BYQMAABoAkAFBYgMAABoAIANBYwMAABoAsARBZAMAABoAQAZg"
  ) else panic("it didn't read")
  expect ledger.compare(home_with(photos)).1 == Report { lines: [], total: 0 }
  expect ledger.compare(home_with(photos[1..])).1.lines.map(line => line.path) == ["Photos/a"]
}

test "a map's layout and forced owners read back exactly" (
  files: List<SampleFile>,
  forced: List<(u64, u8)>,
  title: Text,
) {
  top = tiles.lay_out(generated(files))
  layout = Layout {
    ..top.layout(),
    forced_owners: Set.of(forced.map(((path_hash, number)) => layouts.LinkId {
      path_hash,
      number: number % 3 + 1,
    })),
  }

  expect layout_in(drawing.draw(top, title, layout.encode())) == layout
}

// Updates a map as --changes does, and returns the report's lines. Doing that again
// has to report nothing and give the same file.
fn follow(edit map: Text, entries: [Entry]) -> List<Text> {
  outcome = compared(map, entries)
  map = outcome.picture
  expect compared(map, entries) == Outcome { picture: map, report: Report { lines: [], total: 0 } }

  report = outcome.report else panic("it was compared")
  report.text().lines().map(line => line.replace("\t", " "))
}

fn compared(map: Str, entries: [Entry]) -> Outcome {
  layout = layout_in(map) else panic("the layout was refused")
  ledger = ledger_in(map) else panic("the ledger was refused")
  compose(entries, layout, "home", :compare(ledger))
}

const photos: List<(Text, Int)> = [
  ("Photos/a", 100 << 10),
  ("Photos/b", 200 << 10),
  ("Photos/c", 300 << 10),
  ("Photos/d", 400 << 10),
]

// The survey of these files and one download. Each folder takes 4 KiB.
fn home_with(files: [(Text, Int)]) -> List<Entry> {
  var entries = survey_of(files + [("Downloads/old.zip", 1 << 20)])
  for edit entry in entries {
    if entry.kind is :folder { entry.bytes = 4096 }
  }

  entries
}

test "a huge download is new and then gone, and what it squeezed hasn't changed" {
  base = compose(home_with(photos), Layout {}, "home").picture
  var map = copy base
  expect follow(edit map, home_with(photos + [("Downloads/big.iso", 4 << 30)]))
    == ["+4294967296 +4.0 GiB new Downloads/big.iso", "+4294967296 +4.0 GiB total ./"]
  expect map.contains(">big.iso +4.0 GiB<") and not map.contains("<title>Photos")

  expect follow(edit map, home_with(photos))
    == ["-4294967296 -4.0 GiB gone Downloads/big.iso", "-4294967296 -4.0 GiB total ./"]
  expect between(map, `<g id="tiles"`, `<g id="changes">`)
    == between(base, `<g id="tiles"`, `<g id="markers">`)

  marks = between(map, `<g id="changes">`, `<g id="markers">`)
  downloads = tiles.lay_out(home_with(photos)).children[0].rect
  expect marks.count("<title>") == 1 and marks.contains(">big.iso -4.0 GiB<")
  expect marks.contains(
    "M{downloads.left + 10} {downloads.top + 10}H{downloads.right - 10}V{downloads.bottom - 10}"
  )
}

test "past 10,000 things, what comes into sight isn't new, and what outgrows the rest is" {
  many = List.filled_by(12_000, at => ("many/{at}", 8192))
  var locked = home_with(many + [("many/tiny", 4096), ("Photos", 0)])
  at = locked.find_where(entry => entry.name == "Photos") else panic("it's there")
  gap = Gap { path: "Photos", cause: :unreadable(:denied) }
  locked[at] = Entry { ..locked[at], kind: :folder, bytes: 4096, gap: Box.of(gap) }

  var map = compose(locked, Layout {}, "home").picture
  expect follow(edit map, home_with(many + photos + [("many/tiny", 4096)]))
    == ["+1024000 +1000.0 KiB unseen Photos/", "+1024000 +1000.0 KiB total ./"]
  expect follow(edit map, home_with(many + photos + [("many/tiny", 1 << 20)])) == [
    "+1048576 +1.0 MiB new many/tiny",
    "-4096 -4.0 KiB shrank ./",
    "+1044480 +1020.0 KiB total ./",
  ]
}

fn total_of(map: Str) -> Int {
  between(map, `data-total="`, `"`).to_int() else panic("it's a number")
}

test "through any history, a report's lines add up to the change in the map's total" (
  days: [List<SampleFile>; 3],
) {
  var map = compose(linked_by_size(generated([])), Layout {}, "home").picture
  for files in days {
    before = total_of(map)
    amounts = follow(edit map, linked_by_size(generated(files)))
      .map(line => line.cut(' ').0.to_int() else panic("it's a number"))
    expect amounts.last() == total_of(map) - before
    expect amounts[..amounts.size - 1].sum() == total_of(map) - before
  }
}

// What a survey takes from a file with these contents, or none if it's refused.
fn taken_from(map: [u8], wants_ledger: Bool) -> Previous? {
  Fs.files["map.svg"] = map
  read_previous("map.svg", wants_ledger) catch Unusable(_) { none }
}

fn expect_refused_or_harmless(damaged: [u8], whole: [u8]) {
  for wants_ledger in [false, true] {
    taken = taken_from(damaged, wants_ledger)
    expect taken is none or taken == taken_from(whole, wants_ledger)
  }
}

test "whichever character of what a map carries is changed, it's refused or reads as before" {
  whole = compose(home_with(photos + [("vm.img", 64 << 20)]), Layout {}, "").picture.into_bytes()
  layout_at = whole.find_bytes(layout_tag) else panic("a map has a layout")
  for at in (whole.find_bytes("<defs>") else panic("it carries things"))..whole.size {
    var damaged = copy whole
    damaged[at] = if whole[at] == 'A' { 'B' } else { 'A' }
    expect_refused_or_harmless(damaged, whole)
    if at < layout_at { expect taken_from(damaged, wants_ledger: false) is not none }
  }
}

// A run of bytes is replaced, at this distance from the end of the file.
data Accident { back: u16, lost: Loss, added: List<u8>, is_as_long: Bool }

// This is less than a whole ledger, since a map without one is just a map with no record.
type Loss = Int where 0 <= it <= 64

test "after any accident, a map is refused or reads as before" (
  files: [SampleFile; 4],
  accident: Accident,
) {
  whole = compose(linked_by_size(generated(files)), Layout {}, "").picture.into_bytes()
  start = whole.size - Int(accident.back) % whole.size
  lost = if accident.is_as_long { accident.added.size } else { accident.lost }
  rest = whole[min(start + lost, whole.size)..]
  expect_refused_or_harmless(concat([whole[..start], accident.added, rest]), whole)
}

test "a map's ledger is still read if part of another map has been added to it" {
  whole = compose(sample(), Layout {}, "").picture
  expect_refused_or_harmless(whole + layout_alone, whole)
}
