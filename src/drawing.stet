// Draws tiles as an SVG picture. It holds no date, and colors follow from names alone.
import colors { Color }
import markup
import printf
import unicode
import xxh
import ./geometry { Rect, px }
import ./items { Facts }
import ./labels { Label, Tab, font_size, line_height, to_baseline }
import ./ledgers { Ledger }
import ./legend
import ./map_format
import ./marks
import ./pins
import ./skips { Skipped }
import ./tiles { Tile }

const margin = 12 * px
const heading_height = 40 * px
const heading_columns = 120

// Returns the text of a map's file. `title` is the name of the top folder. `layout` and `ledger`
// are stored with the picture, which only shows the ledger's marks.
pub fn draw(
  top: Tile,
  title: Str,
  layout: Str,
  ledger: Ledger? = none,
  skipped: [Skipped] = [],
) -> Text {
  claim before marks.place(_, _, avoided, _) { pins.place(top) returned avoided }

  name = printf.replace_control_chars(title)
  heading = "{unicode.truncate_start(name, heading_columns)} · {labels.size_of(top.facts)}"
  placed_pins = pins.place(top)
  captions = top.children.flat_map(tile => words(tile, []))
  lines = ledger?.marks else []
  placed_marks = marks.place(top, lines, placed_pins, captions.map(caption => caption.extent()))
  legend_rows = legend.draw(placed_pins, skipped, lines, top.rect.width())
  width = top.rect.width() + 2 * margin
  height = heading_height + top.rect.height() + legend_rows.size * legend.row_height + margin
  attributes = """
    xmlns="http://www.w3.org/2000/svg"
      width="{width / px}" height="{height / px}" viewBox="0 0 {width} {height}" fill="#1d2430"
      font-size="{font_size}" font-family="DejaVu Sans Mono, Liberation Mono, monospace"
    """
  picture: Html = """
    <title>Disk map of {name}</title>
    <rect width="{width}" height="{height}" fill="#fff"/>
    <text x="{margin}" y="{27 * px}" font-size="{16 * px}" font-weight="bold">{heading}</text>
    <g transform="translate({margin} {heading_height})">
    <g id="tiles" stroke="#fff" stroke-width="{px}">{shapes(top)}</g>
    <g pointer-events="none" fill="none" stroke="#1d2430">{outlines(top)}</g>
    <g pointer-events="none" text-anchor="middle">{captions.map(caption => caption.draw())}</g>
    {marks.draw(placed_marks)}<g id="markers">{placed_pins.map(pin => pin.draw())}</g>
    <g transform="translate(0 {top.rect.bottom})">{legend_rows}</g>
    </g>
    """
  map_format.write(attributes, picture, layout, ledger)
}

// Groups nest as the folders do, and carry exact byte counts for other programs to read.
fn shapes(tile: Tile) -> Html {
  facts = tile.facts
  shows_children = tile.is_open() or facts.path.is_empty()
  inner: List<Html> = if shows_children { tile.children.map(shapes) } else { [] }
  own = if shows_children { facts.own } else { facts.total }
  """

    <g data-total="{facts.total}" data-own="{own}"><title>{tooltip(facts)}</title>
    {box(tile.rect, fill_of(facts))}{inner}</g>
    """
}

fn box(rect: Rect, fill: Color) -> Html {
  """
    <rect x="{rect.left}" y="{rect.top}" width="{rect.width()}" height="{rect.height()}"
      fill="{fill}"/>
    """
}

fn tooltip(facts: Facts) -> Text {
  path = labels.show_path(facts.path)
  subject = if facts.key is :small_items { "{labels.name_of(facts)} in {path}" } else { path }
  seen = if facts.is_incomplete { " seen" } else { "" }
  "{subject}: {labels.size_of(facts)} ({facts.total.with_commas()} bytes{seen})"
}

// Outer folders get heavier lines.
fn outlines(top: Tile) -> List<Html> {
  var lines = List<Html>()
  top.visit_all((tile, level) => if level == 0 or tile.is_open() {
    Rect { left, top: upper, right, bottom } = tile.rect
    weight = max(2 * px / max(level, 1), px / 2)
    lines.push("\n<path d='M{left} {upper}H{right}V{bottom}H{left}Z' stroke-width='{weight}'/>")
  })

  lines
}

type Words = tab(Tab, fill: Color) | label(Label)

fn Words.extent(self) -> Rect {
  match self {
    :tab(tab, _) => tab.rect
    :label(label) => label.extent()
  }
}

fn Words.draw(self) -> Html {
  match self {
    :tab(tab, fill) => tab_text(tab, fill)
    :label(label) => label_text(label)
  }
}

// `tabs` are those of the folders around the tile. A folder with no room for a tab is labeled as
// one piece, since its own name matters more than those inside it.
fn words(tile: Tile, tabs: [Rect]) -> List<Words> {
  if tile.is_open() and labels.tab_for(tile.facts, tile.rect, tabs) is some(tab) {
    inner = tile.children.flat_map(child => words(child, tabs + [tab.rect]))
    return [Words.tab(tab, tint(tile.facts.path, 0.36, 0.07))] + inner
  }

  [:label(labels.label_for(tile.facts, tile.rect, tabs) else return [])]
}

fn tab_text(tab: Tab, fill: Color) -> Html {
  (x, y) = tab.rect.center()
  "\n{box(tab.rect, fill)}<text x='{x}' y='{y + to_baseline}' fill='#fff'>{tab.text}</text>"
}

fn label_text(label: Label) -> Html {
  (x, y) = label.rect.center()
  first = to_baseline - (label.lines.size - 1) * line_height / 2
  var lines = List<Html>()
  for at, line in label.lines {
    lines.push("<text y='{first + at * line_height}'>{line}</text>")
  }

  angle = if label.is_turned { -90 } else { 0 }
  "\n<g transform='translate({x} {y}) rotate({angle})'>{lines}</g>"
}

// Folders are strong, files are pale, and merged items are nearly gray.
fn fill_of(facts: Facts) -> Color {
  if facts.key is :small_items or facts.path.is_empty() { return tint(facts.path, 0.9, 0.015) }
  if facts.is_folder { return tint(facts.path, 0.8, 0.095) }

  // A file has its folder's hue, unless it's in the top folder, which has none.
  (folder, _) = facts.path.cut_last('/')
  tint(folder, 0.89, 0.055)
}

// The first name in a path picks a hue, and each later one turns it a little less.
fn tint(path: Str, lightness: F64, chroma: F64) -> Color {
  var degrees = 0
  for level, name in path.split('/').list() {
    degrees += (Int(xxh.xxh32(name) % 360) - 180) / (level * level + 1)
  }

  hue = F64(degrees).to_radians()
  colors.oklab(lightness, chroma * hue.cos(), chroma * hue.sin())
}
