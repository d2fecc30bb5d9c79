// Marks a report's lines on the map. A mark is an outline and a badge that lie over a rectangle, so
// it takes no area from anything.
import markup
import unicode
import ./changes { Line }
import ./geometry { Rect, px }
import ./labels { to_baseline }
import ./pins { Pin, diameter }
import ./plans { Key }
import ./tiles { Tile }

const name_columns = 20
const badge_padding = 4 * px
const outline_width = 2 * px

// The growth on one rectangle, or the loss. It only lacks a badge if the page is full.
pub data Mark { lines: List<Line>, rect: Rect, badge: Badge? }
pub data Badge { caption: Text, rect: Rect }

// `words` are the places of the tabs and labels, which badges avoid if they can.
pub fn place(top: Tile, lines: [Line], avoided: [Pin], words: [Rect]) -> List<Mark> {
  claim every mark in result {
    if mark.badge is some(badge) {
      every pin in avoided { pin.rect.is_apart_from(badge.rect) }
    }
  }

  var taken = avoided.map(pin => pin.rect), marks = List<Mark>()

  // Small rectangles have the fewest spots, so they choose first.
  for (target, group) in grouped(top, lines).sorted_by(((target, _)) => target.rect.area()) {
    badge = badge_for(group, target.rect, top.rect, taken, words)
    if badge is some(placed) { taken.push(placed.rect) }
    marks.push(Mark { lines: group, rect: target.rect, badge })
  }

  marks
}

// A tile. Merged items have their folder's path, so it takes the key to tell them apart.
data Target { path: Text, key: Key, rect: Rect }

fn grouped(top: Tile, lines: [Line]) -> List<(Target, List<Line>)> {
  var groups = List<(Target, List<Line>)>()
  for line in lines {
    target = target_of(line, top)
    if groups.find_where(((other, group)) => other == target and look_of(group[0]) == look_of(line))
        is some(at) {
      groups[at].1.push(line)
    } else {
      groups.push((target, [line]))
    }
  }

  groups
}

// What's gone is marked on its folder, even if something else has taken its name.
fn target_of(line: Line, top: Tile) -> Target {
  var names = line.path.split('/').filter(name => not name.is_empty())
  if line.word is :gone { _ = names.pop() }
  nearest(top, names)
}

// The innermost rectangle that holds what's at this path below the tile.
fn nearest(tile: Tile, names: [Str]) -> Target {
  if tile.is_open() and names.first() is some(name) {
    if tile.children.first_where(child => child.facts.key == :named(name)) is some(child) {
      return nearest(child, names[1..])
    }

    if tile.children.first_where(child => child.facts.key is :small_items) is some(merged)
        and pins.has_room(merged.rect) {
      return nearest(merged, [])
    }
  }

  Target { path: tile.facts.path, key: tile.facts.key, rect: tile.rect }
}

// A badge says as much as fits between the words on its rectangle. A bare one may cover words, or
// failing that stick out of the rectangle, but it never covers what's `taken`.
fn badge_for(lines: [Line], rect: Rect, page: Rect, taken: [Rect], words: [Rect]) -> Badge? {
  claim if result is some(badge) {
    every other in taken { other.is_apart_from(badge.rect) }
  }

  size = changes.signed_size(lines.sum(line => line.bytes))
  crowd = (taken + words).filter(other => not other.is_apart_from(rect))
  fit("{subject_of(lines)} {size}", rect, rect, crowd)
    else fit(size, rect, rect, crowd)
    else fit("", rect, rect, crowd)
    else fit("", rect, rect, taken)
    else fit("", rect, page, taken)
}

// A bare size would seem to be about whatever is under it.
fn subject_of(lines: [Line]) -> Text {
  [line] = lines else return "{lines.size} changes"
  (path, last) = labels.show_path(line.path).cut_last('/')
  unicode.truncate(last else path, name_columns) + if line.is_folder { "/" } else { "" }
}

fn fit(caption: Str, near: Rect, room: Rect, obstacles: [Rect]) -> Badge? {
  claim if result is some(badge) {
    room.contains(badge.rect) and every other in obstacles { other.is_apart_from(badge.rect) }
  }

  width = diameter + if caption.is_empty() { 0 } else { labels.width_of(caption) + badge_padding }
  spots = pins.spots_near(near, room, width)
  Badge {
    caption,
    rect: try spots.first_where(spot => obstacles.all(other => other.is_apart_from(spot))),
  }
}

// Growth has a solid outline, and a dark badge that points up. Loss has a dashed one, and a white
// badge that points down.
table Look | color: Literal | paper: Literal | ink: Literal | dashes: Literal | arrow: Literal {
  growth   | "#9a3f00"      | "#9a3f00"      | "#fff"       | "none"          | "M0 -50L55 45H-55Z"
  loss     | "#1350c0"      | "#fff"         | "#1350c0"    | "60 40"         | "M0 50L55 -45H-55Z"
}

fn look_of(line: Line) -> Look {
  if line.bytes > 0 { :growth } else { :loss }
}

pub fn size_and_word(line: Line) -> Text { "{changes.signed_size(line.bytes)} {line.word.name}" }

pub fn draw(marks: [Mark]) -> Html {
  if marks.is_empty() { return "" }

  "<g id=\"changes\">{marks.map(mark => mark.draw())}</g>\n"
}

fn Mark.draw(self) -> Html {
  look = look_of(@lines[0])
  tooltip = @lines
    .map(
      line => "{size_and_word(line)} {line.shown_path()} ({line.bytes.abs().with_commas()} bytes)"
    )
    .join("\n")
  inset = min(outline_width, min(@rect.width(), @rect.height())) / 2
  (left, top, right, bottom) =
    (@rect.left + inset, @rect.top + inset, @rect.right - inset, @rect.bottom - inset)
  badge: Html = if @badge is some(placed) { placed.draw(look) } else { "" }
  """

    <g><title>{tooltip}</title>
    <path d="M{left} {top}H{right}V{bottom}H{left}Z" fill="none" stroke="{look.color}"
      stroke-width="{outline_width}" stroke-dasharray="{look.dashes}"/>{badge}</g>
    """
}

// Its border is inside its rectangle, since a pin may be next to it.
fn Badge.draw(self, look: Look) -> Html {
  half = diameter / 2
  """

    <g transform="translate({@rect.left + half} {@rect.top + half})" fill="{look.ink}">
    <rect x="{px / 2 - half}" y="{px / 2 - half}" width="{@rect.width() - px}" height="{diameter - px}"
      fill="{look.paper}" stroke="{look.color}" stroke-width="{px}"/>
    <path d="{look.arrow}"/><text x="{half}" y="{to_baseline}">{@caption}</text></g>
    """
}

// A bare badge at the origin, for the legend.
pub fn symbol_for(line: Line) -> Html {
  rect = Rect { left: 0, top: 0, right: diameter, bottom: diameter }
  Badge { caption: "", rect }.draw(look_of(line))
}
