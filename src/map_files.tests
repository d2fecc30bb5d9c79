import ./samples { SampleFile, survey_of }

fn sample() -> List<Entry> { survey_of([("a/b", 500), ("a/c", 300), ("d", 200)]) }

test "a map's layout reads back, whatever its title" {
  expect layout_in(compose(sample(), Layout {}, layout_tag).picture)
    == tiles.lay_out(sample()).layout()
}

test "a damaged layout is refused, or else can be drawn from" (position: u8, new_byte: u8?) {
  var map = compose(sample(), Layout {}, "").picture.into_bytes()
  start = map.find_bytes(layout_tag) else panic("a map has a layout")
  at = start + Int(position) % (map.size - start)
  if new_byte is some(byte) { map[at] = byte } else { map.truncate(at) }

  layout = layout_in(map) else return
  expect tiles.lay_out(survey_of([("a/b", 500), ("e", 200)]), layout).children.size == 2
}

test "a map's layout and pins read back exactly" (
  files: List<SampleFile>,
  pins: List<(u64, u8)>,
  title: Text,
) {
  top = tiles.lay_out(samples.generated(files))
  layout = Layout {
    ..top.layout(),
    pinned_links: Set.of(pins.map(((path_hash, number)) => layouts.LinkId {
      path_hash,
      number: number % 3 + 1,
    })),
  }

  expect layout_in(drawing.draw(top, title, layout.encode())) == layout
}
