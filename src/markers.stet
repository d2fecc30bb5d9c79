// Marks the gaps in a survey. A marker is a numbered pin of a fixed size that lies over the map, so
// it takes no area from anything and suggests no amount. A key below the map names the folders.
import markup
import unicode
import ./geometry { Rect, px }
import ./labels { to_baseline }
import ./survey { Gap }
import ./tiles { Tile }

pub const diameter = 18 * px
const caption_columns = 14
pub const row_height = 20 * px

// A marker's tooltip has all of its folders.
const most_rows_per_marker = 8

// All the gaps of one tile, and of any tiles near it that found no room for a marker.
pub data Marker { number: Int, caption: Text, rect: Rect, gaps: List<Gap> }
  where rect.width() >= diameter

// How often the markers name this gap.
pub spec fn gap_count(markers: [Marker], gap: Gap) -> Int {
  markers.sum(marker => marker.gaps.count_of(gap))
}

// No marker hides any part of another.
spec fn are_apart(markers: [Marker]) -> Bool {
  every i, a in markers {
    every j, b in markers { i == j or a.rect.is_apart_from(b.rect) }
  }
}

pub fn place(top: Tile) -> List<Marker> {
  claim every gap: Gap { gap_count(result, gap) == top.gap_count(gap) }
  claim every marker in result { top.rect.contains(marker.rect) }
  claim are_apart(result)

  var markers = List<Marker>()
  add_markers(edit markers, top, top.rect)
  markers
}

// `outer` is the nearest folder that has room for a marker, since the tile may have no area at all.
fn add_markers(edit markers: List<Marker>, tile: Tile, outer: Rect) {
  proved require outer.contains(tile.rect)
  claim every gap: Gap {
    gap_count(markers, gap) == gap_count(old markers, gap) + tile.gap_count(gap)
  }

  claim if are_apart(old markers) { are_apart(markers) }
  claim stay_within(markers, old markers, outer)

  // Inner rooms are filled first, so any marker that's in the way in this one is wholly inside it.
  room = if has_room(tile.rect) { tile.rect } else { outer }
  children = tile.children.sorted_by(child => not has_room(child.rect))
  for at, child in children {
    invariant every gap: Gap {
      gap_count(markers, gap)
        == gap_count(old markers, gap) + children[..at].sum(one => one.gap_count(gap))
    }

    add_markers(edit markers, child, room)
  }

  if not tile.facts.gaps.is_empty() { mark(edit markers, tile.facts.gaps, tile.rect, room) }
}

pub fn has_room(rect: Rect) -> Bool { min(rect.width(), rect.height()) >= diameter }

// The earlier markers haven't moved or grown, and the new ones are in `room`.
spec fn stay_within(markers: [Marker], earlier: [Marker], room: Rect) -> Bool {
  markers.size >= earlier.size and every at, marker in markers {
    if at < earlier.size {
      earlier[at].rect.contains(marker.rect)
    } else {
      room.contains(marker.rect)
    }
  }
}

// Gives a tile's gaps a marker with a caption, or else a bare pin, or else a share of another pin.
fn mark(edit markers: List<Marker>, gaps: [Gap], tile: Rect, room: Rect) {
  claim every gap: Gap {
    gap_count(markers, gap) == gap_count(old markers, gap) + gaps.count_of(gap)
  }

  claim if are_apart(old markers) { are_apart(markers) }
  claim stay_within(markers, old markers, room)

  sorted = unreadable_first(gaps)
  for caption in [caption_for(sorted, room), ""] {
    spots = spots_near(tile, room, diameter + labels.width_of(caption))
    rect = spots.first_where(spot => markers.all(marker => marker.rect.is_apart_from(spot)))
      else continue
    markers.push(Marker { number: markers.size + 1, caption, rect, gaps: sorted })
    return
  }

  nearest = spots_near(tile, room, diameter)[0]
  at = markers.find_where(marker => not marker.rect.is_apart_from(nearest))
    else panic("no spot was free")
  markers[at] = markers[at].shared_with(gaps)
}

// It loses its caption, which no longer counts its folders and has no room to grow.
fn Marker.shared_with(self, gaps: [Gap]) -> Marker {
  rect = Rect { ..@rect, right: @rect.left + diameter }
  Marker { number: @number, caption: "", rect, gaps: unreadable_first(@gaps + gaps) }
}

fn unreadable_first(gaps: [Gap]) -> List<Gap> {
  gaps.sorted_by(gap => gap.cause is :other_file_system)
}

// Names the first folder if there's room, since a bare pin seems to be about whatever is under it.
// The last space leaves room for the marker's round end.
fn caption_for(gaps: [Gap], room: Rect) -> Text {
  name = labels.show_path(gaps[0].path).split('/').last() else panic("a split has a part")
  others = if gaps.size > 1 { " +{gaps.size - 1}" } else { "" }
  caption = "{unicode.truncate(name, caption_columns)}/{others} "
  if diameter + labels.width_of(caption) <= room.width() and room.height() >= 3 * diameter {
    caption
  } else {
    ""
  }
}

// The spots in `room` for a marker of this width, starting nearest the tile's bottom right corner.
pub fn spots_near(tile: Rect, room: Rect, width: Int) -> List<Rect> {
  claim every spot in result {
    room.contains(spot) and spot.width() == width and spot.height() == diameter
  }

  var spots = List<Rect>()
  for up in 0..=room.height() - diameter by diameter / 2 {
    for back in 0..=room.width() - width by diameter / 2 {
      (right, bottom) = (room.right - back, room.bottom - up)
      spots.push(Rect { left: right - width, top: bottom - diameter, right, bottom })
    }
  }

  spots.sort_by_int(spot => (spot.right - tile.right).abs() + (spot.bottom - tile.bottom).abs())
  spots
}

pub fn Marker.draw(self) -> Html {
  radius = diameter / 2
  tooltip = @gaps.map(labels.describe_gap).join("\n")
  """

    <g transform="translate({@rect.left + radius} {@rect.top + radius})"><title>{tooltip}</title>
    <rect x="{-radius}" y="{-radius}" width="{@rect.width()}" height="{diameter}" rx="{radius}"
      fill="#fff" stroke="{@color()}" stroke-width="{px}"/>
    {@pin()}<text x="{radius + 3 * px}" y="{to_baseline}" fill="{@color()}">{@caption}</text></g>
    """
}

fn Marker.color(self) -> Literal {
  if @gaps.any(gap => gap.cause is :unreadable(_)) { "#c8102e" } else { "#667085" }
}

fn Marker.pin(self) -> Html {
  """
    <circle r="{diameter / 2}" fill="{@color()}"/>
    <text y="{to_baseline}" text-anchor="middle" font-weight="bold" fill="#fff">{@number}</text>
    """
}

// The rows of the key, each `row_height` below the one before.
pub fn key(markers: [Marker], width: Int) -> List<Html> {
  indent = diameter + 6 * px
  columns = labels.columns_in(width - indent)
  var rows = List<Html>()
  for marker in markers {
    var lines = marker.gaps.first_items(most_rows_per_marker).map(labels.describe_gap)
    if lines.size < marker.gaps.size {
      lines.push("and {(marker.gaps.size - lines.size).with_commas()} more")
    }

    for at, line in lines {
      pin: Html = if at == 0 { marker.pin() } else { "" }
      rows.push("""

        <g transform="translate({diameter / 2} {(rows.size + 1) * row_height})">{pin}<text
          x="{indent - diameter / 2}" y="{to_baseline}">{unicode.truncate_start(line, columns)}</text></g>
        """)
    }
  }

  rows
}
