import ./samples { SampleFile, survey_of }

// The rectangle of each file and folder that has its own.
fn rects(top: Tile) -> Map<Text, Rect> {
  var found = Map<Text, Rect>()
  top.visit_all((tile, _) => if tile.facts.key is :named(_) { found[tile.facts.path] = tile.rect })
  found
}

test "equal files have equal areas, however deep they are" {
  found = rects(lay_out(survey_of([("a/b/c/deep", 1000), ("shallow", 1000), ("tiny", 0)])))
  expect found.get("a/b/c/deep")?.area() == page.area() / 2
  expect found.get("shallow")?.area() == page.area() / 2
  expect not found.has("tiny")
}

test "a tree with no bytes has nothing to divide" {
  expect rects(lay_out(survey_of([("a", 0), ("b/c", 0)]))).keys() == [""]
}

test "every tile's area is its share of the whole map" (files: List<SampleFile>) {
  top = lay_out(samples.generated(files))
  top.visit_all((tile, _) => {
    exact =
      page.area().mul_div(tile.facts.total, top.facts.total, :floor) else panic("it has bytes")

    // Rounding costs less than a line, a fifth of a pixel wide, across the page.
    expect (tile.rect.area() - exact).abs() < page.width() * px / 5
  })
}
