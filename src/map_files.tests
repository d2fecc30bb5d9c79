import codec
import system { FakeDisk }
import ./changes { Report }
import ./drawing
import ./maps { compose, home_with, photos }
import ./samples { SampleFile, between, generated, linked_by_size, survey_of }
import ./seals
import ./survey { Entry }
import ./tiles

with Fs, Disk, FileInfo, FileControl = FakeDisk.new()

fn sample() -> List<Entry> { survey_of([("a/b", 500), ("a/c", 300), ("d", 200)]) }

test "a map's layout reads back, whatever its title" {
  expect layout_in(compose(sample(), Layout {}, layout_tag).picture)
    == tiles.lay_out(sample()).layout()
}

// The sample's map. If it isn't sealed, its layout has no checksum, like an earlier build's.
fn sample_map(is_sealed: Bool) -> List<u8> {
  map = compose(sample(), Layout {}, "").picture
  sealed = between(map, layout_tag, "<")
  bare = codec.base64(seals.unseal(sealed) else panic("it's whole"))
  map.replace(sealed, if is_sealed { sealed } else { bare }).into_bytes()
}

fn expect_drawable(layout: Layout) {
  expect tiles.lay_out(survey_of([("a/b", 500), ("e", 200)]), layout).children.size == 2
}

test "a damaged layout is refused, or else can be drawn from" (position: u8, new_byte: u8?) {
  for is_sealed in [false, true] {
    var map = sample_map(is_sealed)
    start = map.find_bytes(layout_tag) else panic("a map has a layout")
    at = start + Int(position) % (map.size - start)
    if new_byte is some(byte) { map[at] = byte } else { map.truncate(at) }

    if layout_in(map) is some(layout) { expect_drawable(layout) }
  }
}

// Few random bytes are even in base 64, so the test above seldom gets as far as drawing.
test "without a checksum, some damage gives another layout, which can be drawn from" {
  whole = sample_map(is_sealed: false)
  original = layout_in(whole) else panic("it's whole")
  var changed = 0
  for at in (whole.find_bytes(layout_tag) else panic("a map has a layout"))..whole.size {
    for letter in "ABQgw09+/".bytes {
      var map = copy whole
      map[at] = letter
      layout = layout_in(map) else continue
      expect_drawable(layout)
      if layout != original { changed += 1 }
    }
  }

  expect changed > 0
}

test "a ledger from before there were checksums is compared with" {
  ledger = ledgers.decode(
    "gvwBX+GCDV9O0QCoBd8ws2zNhN2HtbVAAAEAGgDQH0lEb3dubG9hZHMAAQAaABAQR29sZC56aXABAAAaAAAQRlBob3RvcwABABoAsA9BYQMAABoAkAFBYgMAABoAIANBYwMAABoAsARBZAMAABoAQAZg"
  ) else panic("it didn't read")
  expect ledger.compare(home_with(photos)).1 == Report { lines: [], total: 0 }
  expect ledger.compare(home_with(photos[1..])).1.lines.map(line => line.path) == ["Photos/a"]
}

test "a map's layout and forced owners read back exactly" (
  files: List<SampleFile>,
  forced: List<(u64, u8)>,
  title: Text,
) {
  top = tiles.lay_out(generated(files))
  layout = Layout {
    ..top.layout(),
    forced_owners: Set.of(forced.map(((path_hash, number)) => layouts.LinkId {
      path_hash,
      number: number % 3 + 1,
    })),
  }

  expect layout_in(drawing.draw(top, title, layout.encode())) == layout
}

// What a survey takes from a file with these contents, or none if it's refused.
fn taken_from(map: [u8], wants_ledger: Bool) -> Previous? {
  Fs.files["map.svg"] = map
  read_previous("map.svg", wants_ledger) catch Unusable(_) { none }
}

fn expect_refused_or_harmless(damaged: [u8], whole: [u8]) {
  for wants_ledger in [false, true] {
    taken = taken_from(damaged, wants_ledger)
    expect taken is none or taken == taken_from(whole, wants_ledger)
  }
}

test "whichever character of what a map carries is changed, it's refused or reads as before" {
  whole = compose(home_with(photos + [("vm.img", 64 << 20)]), Layout {}, "").picture.into_bytes()
  layout_at = whole.find_bytes(layout_tag) else panic("a map has a layout")
  for at in (whole.find_bytes("<defs>") else panic("it carries things"))..whole.size {
    var damaged = copy whole
    damaged[at] = if whole[at] == 'A' { 'B' } else { 'A' }
    expect_refused_or_harmless(damaged, whole)
    if at < layout_at { expect taken_from(damaged, wants_ledger: false) is not none }
  }
}

// A run of bytes is replaced, at this distance from the end of the file.
data Accident { back: u16, lost: Loss, added: List<u8>, is_as_long: Bool }

// This is less than a whole ledger, since a map without one is just a map with no record.
type Loss = Int where 0 <= it <= 64

test "after any accident, a map is refused or reads as before" (
  files: [SampleFile; 4],
  accident: Accident,
) {
  whole = compose(linked_by_size(generated(files)), Layout {}, "").picture.into_bytes()
  start = whole.size - Int(accident.back) % whole.size
  lost = if accident.is_as_long { accident.added.size } else { accident.lost }
  rest = whole[min(start + lost, whole.size)..]
  expect_refused_or_harmless(concat([whole[..start], accident.added, rest]), whole)
}

test "a map's ledger is still read if part of another map has been added to it" {
  whole = compose(sample(), Layout {}, "").picture
  expect_refused_or_harmless(whole + layout_alone, whole)
}
