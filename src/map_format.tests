import codec
import ./drawing
import ./maps { compose }
import ./records
import ./samples { SampleFile, between, generated, survey_of }
import ./seals
import ./survey { Entry }
import ./tiles

fn sample() -> List<Entry> { survey_of([("a/b", 500), ("a/c", 300), ("d", 200)]) }

test "a map is written in the form that earlier builds look for" {
  ledger = Ledger { record: records.record_of(sample()) }
  start = `<svg class="diskmap" fill="red">` + "\n<g></g>\n<defs>"
  end = `<desc id="layout">AAAA</desc></defs>` + "\n</svg>\n"
  expect write(`fill="red"`, "<g></g>", "AAAA", none) == start + end
  expect write(`fill="red"`, "<g></g>", "AAAA", ledger)
    == "{start}<desc id=\"ledger\">{ledger.encode()}</desc>\n{end}"
}

test "a map's layout reads back, whatever its title" {
  expect layout_in(compose(sample(), Layout {}, layout_tag).picture)
    == tiles.lay_out(sample()).layout()
}

test "a map's layout and forced owners read back exactly" (
  files: List<SampleFile>,
  forced: List<(u64, u8)>,
  title: Text,
) {
  top = tiles.lay_out(generated(files))
  layout = Layout {
    ..top.layout(),
    forced_owners: Set.of(forced.map(((path_hash, number)) => layouts.LinkId {
      path_hash,
      number: number % 3 + 1,
    })),
  }

  expect layout_in(drawing.draw(top, title, layout.encode())) == layout
}

// The sample's map. If it isn't sealed, its layout has no checksum, like an earlier build's.
fn sample_map(is_sealed: Bool) -> List<u8> {
  map = compose(sample(), Layout {}, "").picture
  sealed = between(map, layout_tag, "<")
  bare = codec.base64(seals.unseal(sealed) else panic("it's whole"))
  map.replace(sealed, if is_sealed { sealed } else { bare }).into_bytes()
}

fn expect_drawable(layout: Layout) {
  expect tiles.lay_out(survey_of([("a/b", 500), ("e", 200)]), layout).children.size == 2
}

test "a damaged layout is refused, or else can be drawn from" (position: u8, new_byte: u8?) {
  for is_sealed in [false, true] {
    var map = sample_map(is_sealed)
    start = map.find_bytes(layout_tag) else panic("a map has a layout")
    at = start + Int(position) % (map.size - start)
    if new_byte is some(byte) { map[at] = byte } else { map.truncate(at) }

    if layout_in(map) is some(layout) { expect_drawable(layout) }
  }
}

// Few random bytes are even in base 64, so the test above seldom gets as far as drawing.
test "without a checksum, some damage gives another layout, which can be drawn from" {
  whole = sample_map(is_sealed: false)
  original = layout_in(whole) else panic("it's whole")
  var changed = 0
  for at in (whole.find_bytes(layout_tag) else panic("a map has a layout"))..whole.size {
    for letter in "ABQgw09+/".bytes {
      var map = copy whole
      map[at] = letter
      layout = layout_in(map) else continue
      expect_drawable(layout)
      if layout != original { changed += 1 }
    }
  }

  expect changed > 0
}
