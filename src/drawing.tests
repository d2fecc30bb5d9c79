import ./changes { Line }
import ./records
import ./samples { SampleFile, between, survey_of }

test "a folder that's too narrow for a tab still shows its name" {
  top = tiles.lay_out(survey_of([("big", 1420), ("narrow/inside", 20)]))
  expect draw(top, "", "").contains(">narrow/ 20 B</text>")
}

test "a folder of small items is one rectangle" {
  top = tiles.lay_out(survey_of(List.filled_by(1000, at => ("mail/{at}", 1))))
  picture = draw(top, "", "")
  expect picture.contains(`data-total="1000" data-own="1000"><title>mail:`)
  expect not picture.contains("small items")
}

// A rectangle as another program would read it from the picture.
data Shape { total: Int, own: Int, x: Int, y: Int, width: Int, height: Int }

fn attribute(tag: Str, name: Str) -> Int {
  rest = tag.cut_text(" {name}=\"").1 else panic("the attribute is missing")
  rest.cut('"').0.to_int() else panic("the attribute isn't a number")
}

fn Shape.rect(self) -> Rect {
  Rect { left: @x, top: @y, right: @x + @width, bottom: @y + @height }
}

// Reads the group that starts at this tag, and expects the spec's rules of all that's in it. It
// also has to show the tile, since that's what the claims are about.
fn read_group(tags: [Str], edit at: Int, tile: Tile) -> Shape {
  (group, rect) = (tags[at], tags[at + 3])  // A title is between them.
  shape = Shape {
    total: attribute(group, "data-total"),
    own: attribute(group, "data-own"),
    x: attribute(rect, "x"),
    y: attribute(rect, "y"),
    width: attribute(rect, "width"),
    height: attribute(rect, "height"),
  }

  expect shape.rect() == tile.rect and shape.total == tile.facts.total

  at += 4
  var inner = List<Shape>()
  while not tags[at].starts_with("/g") {
    a = read_group(tags, edit at, tile.children[inner.size])
    expect shape.x <= a.x and a.x + a.width <= shape.x + shape.width
    expect shape.y <= a.y and a.y + a.height <= shape.y + shape.height
    for b in inner {
      expect min(a.x + a.width, b.x + b.width) <= max(a.x, b.x)
        or min(a.y + a.height, b.y + b.height) <= max(a.y, b.y)
    }

    inner.push(a)
  }

  at += 1
  expect inner.size == tile.children.size
    or tile.children.all(child => child.facts.key is :small_items)
  expect shape.total == shape.own + inner.sum(one => one.total)
  shape
}

test "the picture's own rectangles are the tiles', and nest, stay apart and add up" (
  files: List<SampleFile>,
) {
  entries = samples.generated(files)
  top = tiles.lay_out(entries)
  picture = draw(top, "", "")
  tags = picture.split('<').list()
  var at: Int =
    tags.find_where(tag => tag.starts_with("g data-total")) else panic("it has no tiles")
  expect read_group(tags, edit at, top).total == entries.sum(entry => entry.bytes)
}

// The path of each rectangle that has one of its own, and whether its total says "+ ?".
fn doubts_in(picture: Str) -> Map<Text, Bool> {
  var doubts = Map<Text, Bool>()
  for group in picture.split_text("<g data-total").list()[1..] {
    title = group.cut_text("<title>").1 else panic("a rectangle has a title")
    (subject, some(size)) = title.cut('<').0.cut(':') else panic("a title has a size")
    if not subject.contains("small item") { doubts[subject] = size.contains(" + ? (") }
  }

  doubts
}

test "the picture has a pin for each unreadable folder, and doubts just the totals above one" (
  files: List<SampleFile>,
) {
  entries = samples.generated(files)
  unreadable = entries.filter_map(entry => entry.gap?.value.path)
  picture = draw(tiles.lay_out(entries), "top", "")

  (_, some(rest)) = picture.cut_text(`<g id="markers">`) else panic("it has a group for pins")
  tooltips = rest.split_text("<title>").list()[1..].map(text => text.cut('<').0)
  expect tooltips.flat_map(tooltip => tooltip.lines().map(line => "{line}")).sorted()
    == unreadable
      .map(path => "{path}: size unknown, couldn&#39;t be read (access is denied)")
      .sorted()

  for path, is_doubted in doubts_in(picture) {
    expect is_doubted == unreadable.any(gap => path == "." or "{gap}/".starts_with("{path}/"))
  }

  (_, some(heading)) = picture.cut_text(">top · ") else panic("it has a heading")
  expect heading.cut('<').0.ends_with(" + ?") == not unreadable.is_empty()
}

test "the legend names each pin's folder, between the map and the bottom of the picture" {
  top = tiles.lay_out(survey_of([("a/big", 500), ("a/x?", 0), ("b/big", 500), ("b/y?", 0)]))
  picture = draw(top, "", "")
  (_, some(rows)) =
    picture.cut_text(`<g transform="translate(0 8100)">`) else panic("it has a legend")
  [_, first, second] = rows.split_text("<g ").list() else panic("it has two rows")
  expect first.contains("(90 200)") and first.contains(">1<") and first.contains(">a/x?: size")
  expect second.contains("(90 400)") and second.contains(">2<") and second.contains(">b/y?: size")
  expect picture.contains(`viewBox="0 0 14640 9020"`)
}

fn marked(files: [(Text, Int)], lines: List<Line>) -> Text {
  entries = survey_of(files)
  draw(tiles.lay_out(entries), "", "", Ledger { record: records.record_of(entries), marks: lines })
}

test "growth and loss differ in shape, and have their sizes and tooltips" {
  picture = marked(
    [("<a>", 500), ("b", 700)],
    [
      Line { bytes: 2048, word: :grew, path: "<a>", is_folder: false },
      Line { bytes: -9, word: :gone, path: "c", is_folder: true },
      Line { bytes: -20, word: :shrank, path: "", is_folder: true },
    ],
  )

  // They come before the pins, so they lie under them.
  [_, growth, loss] = between(picture, `<g id="changes">`, `<g id="markers">`)
      .split_text("<title>")
      .list()
    else panic("there are two marks")
  expect growth.starts_with("+2.0 KiB grew &lt;a&gt; (2,048 bytes)<")
  expect growth.contains(">&lt;a&gt; +2.0 KiB<") and growth.contains(`stroke-dasharray="none"`)
  expect loss.starts_with("-9 B gone c/ (9 bytes)\n-20 B shrank ./ (20 bytes)<")
  expect loss.contains(">2 changes -29 B<") and loss.contains(`stroke-dasharray="60 40"`)
  expect growth.contains("M0 -50L55 45") and loss.contains("M0 50L55 -45")
  expect loss.contains(`d="M10 10H14390V8090H10Z"`)
}

test "the legend lists the ten largest changes, below the pins" {
  lines = List.filled_by(12, at => Line {
    bytes: if at % 2 == 0 { at + 1 } else { -at - 1 },
    word: if at % 2 == 0 { :new } else { :gone },
    path: "{at}",
    is_folder: false,
  })

  picture = marked([("big", 500), ("x?", 0)], lines)
  rows = between(picture, `<g transform="translate(0 8100)">`, "<defs>")
    .split_text(`<g transform="translate(0 `)
    .list()
  expect rows.size == 11 and rows[0].contains("(90 200)") and rows[0].contains(">x?: size")
  expect rows[1].starts_with("310)") and rows[1].contains(">-12 B gone 11<")
  expect rows[10].starts_with("2110)") and rows[10].contains(">+3 B new 2<")
  expect picture.contains(`viewBox="0 0 14640 10820"`)
}

test "the legend has a row for each thing that's left out, between the pins and the changes" {
  entries = survey_of([("big", 500), ("x?", 0)])
  line = Line { bytes: 5, word: :grew, path: "big", is_folder: false }
  ledger = Ledger { record: records.record_of(entries), marks: [line] }
  skipped = [
    Skipped { path: "<a>\n", is_folder: true },
    Skipped { path: "long/".repeat(99) + "end", is_folder: false },
  ]

  picture = draw(tiles.lay_out(entries), "", "", ledger, skipped)
  rows = between(picture, `<g transform="translate(0 8100)">`, "<defs>")
  expect rows.contains("(90 200)") and rows.contains("(0 710)")
  expect rows.contains("<text y=\"440\">Left out: &lt;a&gt;\u{fffd}/</text>")
  expect picture.contains(`viewBox="0 0 14640 9420"`)

  long = between(rows, `<text y="640">`, "<")
  expect long.starts_with("Left out: …") and long.ends_with("long/end")
  expect labels.width_of(long) <= tiles.page.width()
}

test "marks leave the rectangles, labels and pins as they are" (
  earlier: List<SampleFile>,
  later: List<SampleFile>,
) {
  (record, entries) = (records.record_of(samples.generated(earlier)), samples.generated(later))
  top = tiles.lay_out(entries)
  plain = draw(top, "", "")
  picture = draw(top, "", "", Ledger { record, marks: changes.compare(record, entries).lines })
  expect not plain.contains(`id="changes"`)
  expect picture.contains(between(plain, `<g id="tiles"`, `<g id="markers">`))
  expect picture.contains(between(plain, `<g id="markers">`, "</g>\n</g>\n<defs>"))
}
