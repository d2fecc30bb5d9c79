fn named(name: Str) -> Facts {
  Facts {
    key: :named(name),
    path: name,
    is_folder: false,
    own: 2048,
    total: 2048,
    entry_count: 1,
    gaps: [],
    is_incomplete: false,
  }
}

fn lines(width: Int, height: Int) -> Text? {
  label_for(named("holiday.mov"), Rect.of_pixels(width, height), [])?.lines.join("|")
}

test "a label says as much as fits" {
  expect lines(200, 100) == "holiday.mov|2.0 KiB"
  expect lines(200, 14) == "holiday.mov 2.0 KiB"
  expect lines(14, 200) == "holiday.mov 2.0 KiB"
  expect lines(40, 40) == "holi…"
  expect lines(200, 13) is none and lines(13, 200) is none
}

test "a total that leaves something out says so" {
  expect size_of(Facts { ..named("a"), is_incomplete: true }) == "2.0 KiB + ?"
}

test "tabs stay in their folder, and clear of each other and of the label" (
  names: List<Text>,
  width: u8,
  height: u8,
) {
  rect = Rect.of_pixels(width, height)
  var tabs = List<Rect>()
  for name in names {
    tab = tab_for(named(name), rect, tabs) else continue
    expect rect.contains(tab.rect) and tabs.all(other => other.is_apart_from(tab.rect))
    tabs.push(tab.rect)
  }

  label = label_for(named("file"), rect, tabs) else return
  expect rect.contains(label.rect) and tabs.all(tab => tab.is_apart_from(label.rect))
}

test "a label or a tab never shows an incomplete total without its question mark" (
  width: u8,
  height: u8,
) {
  facts = Facts { ..named("a"), is_incomplete: true }
  rect = Rect.of_pixels(width, height)
  label = label_for(facts, rect, [])?.lines.join(" ") else ""
  tab = tab_for(facts, rect, [])?.text else ""
  for text in [label, tab] { expect text is "" | "a" | "a 2.0 KiB + ?" }
}

test "a label's lines are inside its rectangle, whatever the name" (
  name: Text,
  width: u8,
  height: u8,
) {
  label = label_for(named(name), Rect.of_pixels(width, height), []) else return
  expect label.rect.contains(label.extent())
}
