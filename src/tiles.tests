import ./drawing
import ./samples { SampleFile, survey_of }

// The rectangle of each file and folder that has its own.
fn rects(top: Tile) -> Map<Text, Rect> {
  var found = Map<Text, Rect>()
  top.visit_all((tile, _) => if tile.facts.key is :named(_) { found[tile.facts.path] = tile.rect })
  found
}

test "equal files have equal areas, however deep they are" {
  found = rects(lay_out(survey_of([("a/b/c/deep", 1000), ("shallow", 1000), ("tiny", 0)])))
  expect found.get("a/b/c/deep")?.area() == page.area() / 2
  expect found.get("shallow")?.area() == page.area() / 2
  expect not found.has("tiny")
}

test "a tree with no bytes has nothing to divide" {
  expect rects(lay_out(survey_of([("a", 0), ("b/c", 0)]))).keys() == [""]
}

test "every tile's area is its share of the whole map" (files: List<SampleFile>) {
  top = lay_out(samples.generated(files))
  top.visit_all((tile, _) => {
    exact =
      page.area().mul_div(tile.facts.total, top.facts.total, :floor) else panic("it has bytes")

    // Rounding costs less than a line, a fifth of a pixel wide, across the page.
    expect (tile.rect.area() - exact).abs() < page.width() * px / 5
  })
}

fn picture(top: Tile) -> Text { drawing.draw(top, "", top.layout().encode()) }

fn saved_layout(top: Tile) -> Layout {
  layouts.decode(top.layout().encode()) else panic("the layout didn't read back")
}

test "after any history, an unchanged tree gives the same picture" (
  history: [List<SampleFile>; 3],
) {
  var previous = Layout {}
  for files in history {
    entries = samples.generated(files)
    top = lay_out(entries, previous)
    previous = saved_layout(top)
    expect picture(lay_out(entries, previous)) == picture(top)
  }
}

test "an item keeps its rectangle until it's half the size that a new one needs" {
  // A byte is a pixel here.
  first = lay_out(survey_of([("big", 1_164_000), ("small", 2400)]))
  expect rects(first).has("small")

  shrunk = survey_of([("big", 1_165_200), ("small", 1200)])
  expect rects(lay_out(shrunk, first.layout())).has("small")
  expect not rects(lay_out(shrunk)).has("small")
  expect not rects(lay_out(survey_of([("big", 1_165_201), ("small", 1199)]), first.layout()))
    .has("small")
}

// Whether each pair of rectangles is still apart in some direction that it was.
fn keeps_bearings(before: Map<Text, Rect>, after: Map<Text, Rect>) -> Bool {
  for first, a in before {
    for second, b in before {
      (some(c), some(d)) = (after.get(first), after.get(second)) else return false
      if a.is_apart_from(b) and not (precedes(a, b, c, d) or precedes(b, a, d, c)) { return false }
    }
  }

  true
}

fn precedes(a: Rect, b: Rect, later_a: Rect, later_b: Rect) -> Bool {
  (a.right <= b.left and later_a.right <= later_b.left)
    or (a.bottom <= b.top and later_a.bottom <= later_b.top)
}

test "one large download doesn't rearrange the picture, and removing it restores it" {
  home: List<(Text, Int)> = [
    ("code/app", 900),
    ("code/lib", 700),
    ("downloads/paper", 400),
    ("downloads/tool", 500),
    ("music/jazz", 1500),
    ("music/rock", 2000),
    ("photos/2025", 2600),
    ("photos/2026", 1900),
  ]

  first = lay_out(survey_of(home))
  with_download = survey_of(home + [("downloads/image.iso", 8000)])
  second = lay_out(with_download, saved_layout(first))
  expect keeps_bearings(rects(first), rects(second))
  expect not keeps_bearings(rects(first), rects(lay_out(with_download)))
  expect rects(lay_out(survey_of(home), saved_layout(second))) == rects(first)
}

test "a folder that has just lost its last large item is steady too" {
  small = List.filled_by(600, at => ("{at}", 1))
  var entries = survey_of(small)
  entries[0].bytes = 900  // The folder's own bytes have overtaken its small items.

  top = lay_out(entries, lay_out(survey_of(small + [("big", 100)])).layout())
  expect picture(lay_out(entries, top.layout())) == picture(top)
}

test "the most crowded folder that there can be reads back, and is steady" {
  count = page.area() / (least_area / 2)
  slots = List.filled_by(count, at => Slot { key: :named("{at}"), bytes: 1000 })
  crowded = Layout { plans: Map.of_pairs([("", plans.by_size(slots, page))]) }
  entries = survey_of(List.filled_by(count, at => ("{at}", 1000)) + [("empty", 0)])

  top = lay_out(entries, crowded)
  expect top.children.size == count + 1
  expect lay_out(entries, saved_layout(top)) == top
}
