// Marks a report's lines on the map. A mark is an outline and a badge that lie over a rectangle, so
// it takes no area from anything.
import unicode
import ./changes { Line }
import ./geometry { Rect, px }
import ./labels
import ./markers { Marker, diameter }
import ./plans { Key }
import ./tiles { Tile }

const name_columns = 20
const badge_padding = 4 * px

// The growth on one rectangle, or the loss. It only lacks a badge if the page is full.
pub data Mark { lines: List<Line>, rect: Rect, badge: Badge? }
pub data Badge { caption: Text, rect: Rect }

// `words` are the places of the tabs and labels, which badges avoid if they can.
pub fn place(top: Tile, lines: [Line], pins: [Marker], words: [Rect]) -> List<Mark> {
  var taken = pins.map(pin => pin.rect), marks = List<Mark>()

  // Small rectangles have the fewest spots, so they choose first.
  for (target, group) in grouped(top, lines).sorted_by(((target, _)) => target.rect.area()) {
    badge = badge_for(group, target.rect, top.rect, taken, words)
    if badge is some(placed) { taken.push(placed.rect) }
    marks.push(Mark { lines: group, rect: target.rect, badge })
  }

  marks
}

// A tile. Merged items have their folder's path, so it takes the key to tell them apart.
data Target { path: Text, key: Key, rect: Rect }

fn grouped(top: Tile, lines: [Line]) -> List<(Target, List<Line>)> {
  var groups = List<(Target, List<Line>)>()
  for line in lines {
    target = target_of(line, top)
    if groups.find_where(
      ((other, group)) => other == target and is_growth(group) == (line.bytes > 0)
    ) is some(at) {
      groups[at].1.push(line)
    } else {
      groups.push((target, [line]))
    }
  }

  groups
}

fn is_growth(lines: [Line]) -> Bool { lines[0].bytes > 0 }

// What's gone is marked on its folder, even if something else has taken its name.
fn target_of(line: Line, top: Tile) -> Target {
  var names = line.path.split('/').filter(name => not name.is_empty())
  if line.word is :gone { _ = names.pop() }
  nearest(top, names)
}

// The innermost rectangle that holds what's at this path below the tile.
fn nearest(tile: Tile, names: [Str]) -> Target {
  if tile.is_open() and names.first() is some(name) {
    if tile.children.first_where(child => child.facts.key == :named(name)) is some(child) {
      return nearest(child, names[1..])
    }

    if tile.children.first_where(child => child.facts.key is :small_items) is some(merged)
        and markers.has_room(merged.rect) {
      return nearest(merged, [])
    }
  }

  Target { path: tile.facts.path, key: tile.facts.key, rect: tile.rect }
}

// A badge says as much as fits between the words on its rectangle. A bare one may cover words, or
// failing that stick out of the rectangle, but it never covers what's `taken`.
fn badge_for(lines: [Line], rect: Rect, page: Rect, taken: [Rect], words: [Rect]) -> Badge? {
  size = changes.signed_size(lines.sum(line => line.bytes))
  crowd = (taken + words).filter(other => not other.is_apart_from(rect))
  fit("{subject_of(lines)} {size}", rect, rect, crowd)
    else fit(size, rect, rect, crowd)
    else fit("", rect, rect, crowd)
    else fit("", rect, rect, taken)
    else fit("", rect, page, taken)
}

// A bare size would seem to be about whatever is under it.
fn subject_of(lines: [Line]) -> Text {
  [line] = lines else return "{lines.size} changes"
  (path, last) = labels.show_path(line.path).cut_last('/')
  unicode.truncate(last else path, name_columns) + if line.is_folder { "/" } else { "" }
}

fn fit(caption: Str, near: Rect, room: Rect, obstacles: [Rect]) -> Badge? {
  width = diameter + if caption.is_empty() { 0 } else { labels.width_of(caption) + badge_padding }
  spots = markers.spots_near(near, room, width)
  Badge {
    caption,
    rect: try spots.first_where(spot => obstacles.all(other => other.is_apart_from(spot))),
  }
}
