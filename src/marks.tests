import ./records
import ./samples { SampleFile, survey_of }

fn line(bytes: Int, word: changes.Word, path: Str) -> Line {
  Line { bytes, word, path: path.trim_suffix("/"), is_folder: path.ends_with("/") }
}

fn sample() -> Tile {
  crumbs = List.filled_by(100, at => ("a/crumb{at}", 1))
  mail = List.filled_by(200, at => ("mail/{at}", 1))
  tiles.lay_out(survey_of(crumbs + mail + [("a/big", 900), ("b/big", 800), ("b/empty", 0)]))
}

test "a line is marked on its rectangle, or else on the nearest that holds its path" {
  top = sample()
  [a, b, mail] = top.children else panic("it has three folders")
  for (change, rect) in [
    (line(5, :grew, "a/big"), a.children[0].rect),
    (line(5, :grew, "a/"), a.rect),
    (line(5, :grew, "/"), top.rect),
    (line(1, :new, "a/crumb7"), a.children[1].rect),
    (line(1, :new, "mail/7"), mail.rect),
    (line(-5, :shrank, "b/empty"), b.rect),
    (line(-5, :gone, "a/old"), a.rect),
    (line(-5, :gone, "a/big/"), a.rect),
    (line(-5, :gone, "c"), top.rect),
  ] {
    [mark] = place(top, [change], [], []) else panic("there's one mark")
    expect mark.rect == rect and mark.badge is some(badge) and rect.contains(badge.rect)
  }
}

test "a rectangle's growth and its loss have a mark each" {
  lines = [line(7, :new, "mail/1"), line(3, :grew, "mail/2"), line(-10, :gone, "mail/old/")]
  expect place(sample(), lines, [], []).map(mark => mark.badge?.caption else "none")
    == ["2 changes +10 B", "old/ -10 B"]
}

test "a badge says less as its room shrinks, and then goes beside its rectangle" {
  lines = [line(5, :grew, "holiday.jpg")]
  for (width, caption) in [(200, "holiday.jpg +5 B"), (60, "+5 B"), (20, ""), (2, "")] {
    rect = Rect.of_pixels(width, 20)
    badge = badge_for(lines, rect, tiles.page, [], []) else panic("the page has room")
    expect badge.caption == caption and not badge.rect.is_apart_from(rect)
    expect rect.contains(badge.rect) == (width > 2)
  }
}

test "a badge avoids words if it can, and pins always" {
  (lines, rect) = ([line(5, :grew, "a")], Rect.of_pixels(200, 18))
  words = Rect { ..rect, left: 30 * px }
  expect badge_for(lines, rect, tiles.page, [], [words]) is some(badge)
    and badge.rect.is_apart_from(words)
  expect badge_for(lines, rect, tiles.page, [], [rect]) is some(over) and rect.contains(over.rect)
  expect badge_for(lines, rect, tiles.page, [rect], []) is some(near)
    and rect.gap_to(near.rect) == 0
  expect badge_for(lines, rect, tiles.page, [tiles.page], []) is none
}

test "every line has one mark, whose badge covers no pin and no other badge" (
  earlier: List<SampleFile>,
  later: List<SampleFile>,
) {
  entries = samples.generated(later)
  lines = changes.compare(records.record_of(samples.generated(earlier)), entries).lines
  top = tiles.lay_out(entries)
  avoided = pins.place(top)
  marks = place(top, lines, avoided, [])
  expect marks.sum(mark => mark.lines.size) == lines.size
  expect lines.all(change => marks.any(mark => mark.lines.has(change)))

  var taken = avoided.map(pin => pin.rect)
  for mark in marks {
    badge = mark.badge else panic("the page has room")
    expect tiles.page.contains(badge.rect) and taken.all(rect => rect.is_apart_from(badge.rect))
    taken.push(badge.rect)
  }
}
