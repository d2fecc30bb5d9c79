// The words on the map, and where they go. Text is set in a monospaced font, so its width is known.
import printf
import unicode
import ./geometry { Rect, px }
import ./items { Facts }
import ./survey { Gap }

pub const font_size = 11 * px
pub const line_height = 14 * px
pub const to_baseline = 4 * px  // from the middle of a line
const padding = 2 * px
const column_width = 67  // a little over 0.6 of the font's size

// Fewer columns than this say nothing.
const least_columns = 3

pub fn name_of(facts: Facts) -> Text {
  :named(name) = facts.key else return facts.entry_count.with_noun("small item", "small items")
  printf.replace_control_chars(name) + if facts.is_folder { "/" } else { "" }
}

// What couldn't be read is a question mark, and never a number.
pub fn size_of(facts: Facts) -> Text {
  claim if facts.is_incomplete { result.ends_with(" + ?") }

  size = printf.format_size(facts.total, :binary)
  if facts.is_incomplete { "{size} + ?" } else { size }
}

pub fn show_path(path: Str) -> Text {
  if path.is_empty() { "." } else { printf.replace_control_chars(path) }
}

pub fn describe_gap(gap: Gap) -> Text {
  path = show_path(gap.path)
  match gap.cause {
    :unreadable(reason) => "{path}: size unknown, couldn't be read ({reason})"
    :other_file_system => "{path}: another file system, not entered"
  }
}

pub fn width_of(text: Str) -> Int { unicode.display_width(text) * column_width }
pub fn columns_in(length: Int) -> Int { (length - 2 * padding) / column_width }

// A folder's name, on a tab that lies over its contents.
pub data Tab { text: Text, rect: Rect }

// Puts the tab at the top left of `rect`, after or below the `outer` folders' tabs. Returns none if
// there's no room, or if it would hide most of the folder.
pub fn tab_for(facts: Facts, rect: Rect, outer: [Rect]) -> Tab? {
  name = name_of(facts)
  for top in rect.top..=rect.bottom - 2 * line_height by line_height {
    row = Rect { ..rect, top, bottom: top + line_height }
    left =
      outer.filter(tab => not tab.is_apart_from(row)).map(tab => tab.right).max() else rect.left
    columns = columns_in(rect.right - left)
    if columns < least_columns or (left > rect.left and unicode.display_width(name) > columns) {
      continue
    }

    text = one_line(facts, columns)
    right = left + width_of(text) + 2 * padding
    return Tab { text, rect: Rect { ..row, left, right } }
  }

  none
}

// Lines that are centered in `rect`. Turned ones read upward.
pub data Label { lines: List<Text>, rect: Rect, is_turned: Bool }

// The part of its rectangle that the lines cover.
pub fn Label.extent(self) -> Rect {
  along = @lines.map(line => width_of(line)).max() else 0
  across = @lines.size * line_height
  (width, height) = if @is_turned { (across, along) } else { (along, across) }
  (x, y) = @rect.center()
  Rect { left: x - width / 2, top: y - height / 2, right: x + width / 2, bottom: y + height / 2 }
}

// Labels the part of `rect` that's below the tabs that lie over it.
pub fn label_for(facts: Facts, rect: Rect, tabs: [Rect]) -> Label? {
  // This is what it means for a shape to be too thin to label.
  claim if min(rect.width(), rect.height()) < 14 * px { result is none }

  top = tabs.filter(tab => not tab.is_apart_from(rect)).map(tab => tab.bottom).max() else rect.top
  if rect.bottom - top < line_height or rect.width() < line_height { return none }

  free = Rect { ..rect, top }
  name = name_of(facts)
  size = size_of(facts)
  wanted = max(unicode.display_width(name), size.size)
  is_turned = wanted > columns_in(free.width()) and free.height() * 2 > free.width() * 3
  (along, across) = if is_turned {
    (free.height(), free.width())
  } else {
    (free.width(), free.height())
  }

  columns = columns_in(along)
  if columns < least_columns { return none }

  if across < 2 * line_height or size.size > columns {
    return Label { lines: [one_line(facts, columns)], rect: free, is_turned }
  }

  Label { lines: [unicode.truncate(name, columns), size], rect: free, is_turned }
}

// A size is shown whole or not at all.
fn one_line(facts: Facts, columns: Int) -> Text {
  both = "{name_of(facts)} {size_of(facts)}"
  if unicode.display_width(both) <= columns {
    both
  } else {
    unicode.truncate(name_of(facts), columns)
  }
}
