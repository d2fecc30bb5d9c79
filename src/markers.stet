// Marks the gaps in a survey. A marker is a numbered pin of a fixed size that lies over the map, so
// it takes no area from anything and suggests no amount. A key below the map names the folders.
import markup
import unicode
import ./geometry { Rect, px }
import ./labels { to_baseline }
import ./survey { Gap }
import ./tiles { Tile }

const diameter = 18 * px
const caption_columns = 14
pub const row_height = 20 * px

// A marker's tooltip has all of its folders.
const most_rows_per_marker = 8

// All the gaps of one tile.
pub data Marker { number: Int, caption: Text, rect: Rect, gaps: List<Gap> }

// How often the markers name this gap.
pub spec fn gap_count(markers: [Marker], gap: Gap) -> Int {
  markers.sum(marker => marker.gaps.count_of(gap))
}

// No marker hides any part of another.
spec fn are_apart(markers: [Marker]) -> Bool {
  every i, a in markers {
    every j, b in markers { i == j or a.rect.is_apart_from(b.rect) }
  }
}

pub fn place(top: Tile) -> List<Marker> {
  claim every gap: Gap { gap_count(result, gap) == top.gap_count(gap) }
  claim every marker in result { top.rect.contains(marker.rect) }
  claim are_apart(result)

  var markers = List<Marker>()
  add_markers(edit markers, top, top.rect)
  markers
}

// `outer` is the nearest folder that has room for a marker, since the tile may have no area at all.
fn add_markers(edit markers: List<Marker>, tile: Tile, outer: Rect) {
  proved require outer.contains(tile.rect)
  claim every gap: Gap {
    gap_count(markers, gap) == gap_count(old markers, gap) + tile.gap_count(gap)
  }

  claim if are_apart(old markers) { are_apart(markers) }
  claim markers.size >= (old markers).size
  claim every at, marker in markers {
    if at < (old markers).size { marker == (old markers)[at] } else { outer.contains(marker.rect) }
  }

  room = if min(tile.rect.width(), tile.rect.height()) >= diameter { tile.rect } else { outer }
  if not tile.facts.gaps.is_empty() {
    gaps = tile.facts.gaps.sorted_by(gap => gap.cause is :other_file_system)
    caption = caption_for(gaps, room)
    rect = free_spot(diameter + labels.width_of(caption), tile.rect, room, markers)
    markers.push(Marker { number: markers.size + 1, caption, rect, gaps })
  }

  for child in tile.children { add_markers(edit markers, child, room) }
}

// Names the first folder if there's room, since a bare pin seems to be about whatever is under it.
// The last space leaves room for the marker's round end.
fn caption_for(gaps: [Gap], room: Rect) -> Text {
  name = labels.show_path(gaps[0].path).split('/').last() else panic("a split has a part")
  others = if gaps.size > 1 { " +{gaps.size - 1}" } else { "" }
  caption = "{unicode.truncate(name, caption_columns)}/{others} "
  if diameter + labels.width_of(caption) <= room.width() and room.height() >= 3 * diameter {
    caption
  } else {
    ""
  }
}

// Returns a spot in `room` that's near the tile's bottom right corner. It only covers another
// marker if the room is full.
fn free_spot(width: Int, tile: Rect, room: Rect, taken: [Marker]) -> Rect {
  claim room.contains(result) and result.width() == width and result.height() == diameter

  var spots = List<Rect>()
  for up in 0..=room.height() - diameter by diameter / 2 {
    for back in 0..=room.width() - width by diameter / 2 {
      (right, bottom) = (room.right - back, room.bottom - up)
      spots.push(Rect { left: right - width, top: bottom - diameter, right, bottom })
    }
  }

  spots.sort_by_int(spot => (spot.right - tile.right).abs() + (spot.bottom - tile.bottom).abs())
  spots.first_where(spot => taken.all(marker => marker.rect.is_apart_from(spot))) else spots[0]
}

pub fn Marker.draw(self) -> Html {
  radius = diameter / 2
  tooltip = @gaps.map(labels.describe_gap).join("\n")
  """

    <g transform="translate({@rect.left + radius} {@rect.top + radius})"><title>{tooltip}</title>
    <rect x="{-radius}" y="{-radius}" width="{@rect.width()}" height="{diameter}" rx="{radius}"
      fill="#fff" stroke="{@color()}" stroke-width="{px}"/>
    {@pin()}<text x="{radius + 3 * px}" y="{to_baseline}" fill="{@color()}">{@caption}</text></g>
    """
}

fn Marker.color(self) -> Literal {
  if @gaps.any(gap => gap.cause is :unreadable(_)) { "#c8102e" } else { "#667085" }
}

fn Marker.pin(self) -> Html {
  """
    <circle r="{diameter / 2}" fill="{@color()}"/>
    <text y="{to_baseline}" text-anchor="middle" font-weight="bold" fill="#fff">{@number}</text>
    """
}

// The rows of the key, each `row_height` below the one before.
pub fn key(markers: [Marker], width: Int) -> List<Html> {
  indent = diameter + 6 * px
  columns = labels.columns_in(width - indent)
  var rows = List<Html>()
  for marker in markers {
    var lines = marker.gaps.first_items(most_rows_per_marker).map(labels.describe_gap)
    if lines.size < marker.gaps.size {
      lines.push("and {(marker.gaps.size - lines.size).with_commas()} more")
    }

    for at, line in lines {
      pin: Html = if at == 0 { marker.pin() } else { "" }
      rows.push("""

        <g transform="translate({diameter / 2} {(rows.size + 1) * row_height})">{pin}<text
          x="{indent - diameter / 2}" y="{to_baseline}">{unicode.truncate_start(line, columns)}</text></g>
        """)
    }
  }

  rows
}
