import ./drawing
import ./samples { survey_of }
import ./tiles

fn sample() -> tiles.Tile {
  tiles.lay_out(survey_of([("a/b", 500), ("a/c", 300), ("d", 200)]))
}

test "a map's layout reads back, whatever its title" {
  expect layout_in(drawing.draw(sample(), layout_tag)) == sample().layout()
}

test "a damaged layout is refused, or else can be drawn from" (position: u8, new_byte: u8?) {
  var map = drawing.draw(sample(), "").into_bytes()
  start = map.find_bytes(layout_tag) else panic("a map has a layout")
  at = start + Int(position) % (map.size - start)
  if new_byte is some(byte) { map[at] = byte } else { map.truncate(at) }

  layout = layout_in(map) else return
  expect tiles.lay_out(survey_of([("a/b", 500), ("e", 200)]), layout).children.size == 2
}
