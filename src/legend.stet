// The legend below the map. It lists the pins' folders, then what was skipped, and then the largest
// changes.
import markup
import unicode
import ./changes { Line }
import ./geometry { px }
import ./labels { to_baseline }
import ./marks
import ./pins { Pin, diameter }
import ./skips { Skipped }

pub const row_height = 20 * px

// This leaves room for a pin's head or a badge.
const indent = diameter + 6 * px

// A pin's tooltip has all of its folders.
const most_rows_per_pin = 8
const most_changes = 10

// Only a pin's first row has its head.
type Row = gap(head: Html, description: Text) | skipped(Skipped) | change(Line)

// Each row is `row_height` below the one before.
pub fn draw(placed: [Pin], skipped: [Skipped], lines: [Line], width: Int) -> List<Html> {
  largest = lines.sorted_by(line => -line.bytes.abs())
  rows = placed.flat_map(rows_for)
    + skipped.map(thing => Row.skipped(thing))
    + largest.first_items(most_changes).map(line => Row.change(line))
  List.filled_by(rows.size, at => rows[at].draw((at + 1) * row_height, width))
}

fn rows_for(pin: Pin) -> List<Row> {
  var descriptions = pin.gaps.first_items(most_rows_per_pin).map(labels.describe_gap)
  if descriptions.size < pin.gaps.size {
    descriptions.push("and {(pin.gaps.size - descriptions.size).with_commas()} more")
  }

  var rows = List<Row>()
  for at, description in descriptions {
    head: Html = if at == 0 { pin.head() } else { "" }
    rows.push(:gap(head, description))
  }

  rows
}

// `y` is the middle of the row.
fn Row.draw(self, y: Int, width: Int) -> Html {
  half = diameter / 2
  match self {
    :gap(head, description) => {
      text = fitted("", description, width - indent)
      """

        <g transform="translate({half} {y})">{head}<text
          x="{indent - half}" y="{to_baseline}">{text}</text></g>
        """
    }
    :skipped(thing) => {
      path = labels.show_path(thing.path) + if thing.is_folder { "/" } else { "" }
      "\n<text y=\"{y + to_baseline}\">{fitted("Left out: ", path, width)}</text>"
    }
    :change(line) => {
      text = fitted("{marks.size_and_word(line)} ", line.shown_path(), width - indent)
      """

        <g transform="translate(0 {y - half})">{marks.symbol_for(line)}<text
          x="{indent}" y="{half + to_baseline}">{text}</text></g>
        """
    }
  }
}

// The start is kept whole, and as much of the end of the rest as fits.
fn fitted(start: Str, rest: Str, width: Int) -> Text {
  start + unicode.truncate_start(rest, labels.columns_in(width) - start.size)
}
