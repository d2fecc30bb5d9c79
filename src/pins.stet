// Shows the gaps in a survey. A pin has a number and a fixed size, and lies over the map, so it
// takes no area from anything and suggests no amount. The legend names the folders.
import markup
import unicode
import ./geometry { Rect, px }
import ./labels { to_baseline }
import ./survey { Gap }
import ./tiles { Tile }

pub const diameter = 18 * px
const caption_columns = 14

// All the gaps of one tile, and of any tiles near it that found no room for a pin.
pub data Pin { number: Int, caption: Text, rect: Rect, gaps: List<Gap> }
  where rect.width() >= diameter

// How often the pins name this gap.
pub spec fn gap_count(pins: [Pin], gap: Gap) -> Int { pins.sum(pin => pin.gaps.count_of(gap)) }

// No pin hides any part of another.
spec fn are_apart(pins: [Pin]) -> Bool {
  every i, a in pins {
    every j, b in pins { i == j or a.rect.is_apart_from(b.rect) }
  }
}

pub fn place(top: Tile) -> List<Pin> {
  claim every gap: Gap { gap_count(result, gap) == top.gap_count(gap) }
  claim every pin in result { top.rect.contains(pin.rect) }
  claim are_apart(result)

  var pins = List<Pin>()
  add_pins(edit pins, top, top.rect)
  pins
}

// `outer` is the nearest folder that has room for a pin, since the tile may have no area at all.
fn add_pins(edit pins: List<Pin>, tile: Tile, outer: Rect) {
  proved require outer.contains(tile.rect)
  claim every gap: Gap {
    gap_count(pins, gap) == gap_count(old pins, gap) + tile.gap_count(gap)
  }

  claim if are_apart(old pins) { are_apart(pins) }
  claim stay_within(pins, old pins, outer)

  // Inner rooms are filled first, so any pin that's in the way in this one is wholly inside it.
  room = if has_room(tile.rect) { tile.rect } else { outer }
  children = tile.children.sorted_by(child => not has_room(child.rect))
  for at, child in children {
    invariant every gap: Gap {
      gap_count(pins, gap)
        == gap_count(old pins, gap) + children[..at].sum(one => one.gap_count(gap))
    }

    add_pins(edit pins, child, room)
  }

  if not tile.facts.gaps.is_empty() { add_pin(edit pins, tile.facts.gaps, tile.rect, room) }
}

pub fn has_room(rect: Rect) -> Bool { min(rect.width(), rect.height()) >= diameter }

// The earlier pins haven't moved or grown, and the new ones are in `room`.
spec fn stay_within(pins: [Pin], earlier: [Pin], room: Rect) -> Bool {
  pins.size >= earlier.size and every at, pin in pins {
    if at < earlier.size { earlier[at].rect.contains(pin.rect) } else { room.contains(pin.rect) }
  }
}

// Gives a tile's gaps a pin with a caption, or else a bare one, or else a share of another.
fn add_pin(edit pins: List<Pin>, gaps: [Gap], tile: Rect, room: Rect) {
  claim every gap: Gap {
    gap_count(pins, gap) == gap_count(old pins, gap) + gaps.count_of(gap)
  }

  claim if are_apart(old pins) { are_apart(pins) }
  claim stay_within(pins, old pins, room)

  sorted = unreadable_first(gaps)
  for caption in [caption_for(sorted, room), ""] {
    spots = spots_near(tile, room, diameter + labels.width_of(caption))
    rect = spots.first_where(spot => pins.all(pin => pin.rect.is_apart_from(spot))) else continue
    pins.push(Pin { number: pins.size + 1, caption, rect, gaps: sorted })
    return
  }

  nearest = spots_near(tile, room, diameter)[0]
  at = pins.find_where(pin => not pin.rect.is_apart_from(nearest)) else panic("no spot was free")
  pins[at] = pins[at].shared_with(gaps)
}

// It loses its caption, which no longer counts its folders and has no room to grow.
fn Pin.shared_with(self, gaps: [Gap]) -> Pin {
  rect = Rect { ..@rect, right: @rect.left + diameter }
  Pin { number: @number, caption: "", rect, gaps: unreadable_first(@gaps + gaps) }
}

fn unreadable_first(gaps: [Gap]) -> List<Gap> {
  gaps.sorted_by(gap => gap.cause is :other_file_system)
}

// Names the first folder if there's room, since a bare pin seems to be about whatever is under it.
// The last space leaves room for the pin's round end.
fn caption_for(gaps: [Gap], room: Rect) -> Text {
  name = labels.show_path(gaps[0].path).split('/').last() else panic("a split has a part")
  others = if gaps.size > 1 { " +{gaps.size - 1}" } else { "" }
  caption = "{unicode.truncate(name, caption_columns)}/{others} "
  if diameter + labels.width_of(caption) <= room.width() and room.height() >= 3 * diameter {
    caption
  } else {
    ""
  }
}

// The spots in `room` for a pin of this width, starting nearest the tile's bottom right corner.
pub fn spots_near(tile: Rect, room: Rect, width: Int) -> List<Rect> {
  claim every spot in result {
    room.contains(spot) and spot.width() == width and spot.height() == diameter
  }

  var spots = List<Rect>()
  for up in 0..=room.height() - diameter by diameter / 2 {
    for back in 0..=room.width() - width by diameter / 2 {
      (right, bottom) = (room.right - back, room.bottom - up)
      spots.push(Rect { left: right - width, top: bottom - diameter, right, bottom })
    }
  }

  spots.sort_by_int(spot => (spot.right - tile.right).abs() + (spot.bottom - tile.bottom).abs())
  spots
}

pub fn Pin.draw(self) -> Html {
  radius = diameter / 2
  tooltip = @gaps.map(labels.describe_gap).join("\n")
  """

    <g transform="translate({@rect.left + radius} {@rect.top + radius})"><title>{tooltip}</title>
    <rect x="{-radius}" y="{-radius}" width="{@rect.width()}" height="{diameter}" rx="{radius}"
      fill="#fff" stroke="{@color()}" stroke-width="{px}"/>
    {@head()}<text x="{radius + 3 * px}" y="{to_baseline}" fill="{@color()}">{@caption}</text></g>
    """
}

fn Pin.color(self) -> Literal {
  if @gaps.any(gap => gap.cause is :unreadable(_)) { "#c8102e" } else { "#667085" }
}

// The numbered circle, around the origin.
pub fn Pin.head(self) -> Html {
  """
    <circle r="{diameter / 2}" fill="{@color()}"/>
    <text y="{to_baseline}" text-anchor="middle" font-weight="bold" fill="#fff">{@number}</text>
    """
}
