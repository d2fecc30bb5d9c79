import ./legend
import ./samples { SampleFile, survey_of }

test "every unreadable folder has one pin, on the page" (files: List<SampleFile>) {
  entries = samples.generated(files)
  pins = place(tiles.lay_out(entries))
  expect pins.all(pin => tiles.page.contains(pin.rect))
  expect pins.flat_map(pin => pin.gaps.map(gap => gap.path)).sorted()
    == entries.filter_map(entry => entry.gap?.value.path).sorted()
}

test "pins that would meet in a corner stand apart, inside their folder" {
  top = tiles.lay_out(survey_of([("a/b/big", 900), ("a/b/x?", 0), ("a/y?", 0), ("c", 800)]))
  [first, second] = place(top) else panic("there are two pins")
  expect first.rect.is_apart_from(second.rect)
  expect top.children[0].rect.contains(first.rect) and top.children[0].rect.contains(second.rect)
}

test "no pin hides another in a folder that's full of them" {
  top = tiles.lay_out(survey_of([
    ("big", 1200),
    ("mid", 500),
    ("small", 30),
    ("srv/logs?", 0),
    ("srv/app/cert?", 0),
    ("srv/app/data/mail?", 0),
    ("srv/app/data/store/keys?", 0),
    ("srv/app/data/store/db", 6),
  ]))

  pins = place(top)
  expect pins.sum(pin => pin.gaps.size) == 4
  for at, pin in pins {
    expect pins[..at].all(other => other.rect.is_apart_from(pin.rect))
  }
}

test "the legend sums up a long list, and the tooltip has all of it" {
  pins = place(tiles.lay_out(survey_of(List.filled_by(30, at => ("{10 + at}?", 0)))))
  rows = legend.draw(pins, [], [], tiles.page.width())
  expect rows.size == 9 and rows[8].text().contains("and 22 more")
  expect pins[0].caption == "10?/ +29 "
  expect pins[0].draw().text().contains("39?: size unknown")
}

test "a pin is inside each folder around its gaps that has room for it" (files: List<SampleFile>) {
  expect_inside_folders(tiles.lay_out(samples.generated(files)))
}

// Each level is a folder in the one before. It has an unreadable folder, and maybe a file.
test "pins stay inside their folders, however crowded those are" (levels: List<Bool>, rest: u8) {
  var files: List<(Text, Int)> = [("big", 1200), ("mid", 500), ("small", Int(rest))], folder = "z"
  for has_file in levels.first_items(20) {
    files.push(("{folder}/locked?", 0))
    if has_file { files.push(("{folder}/file", 4)) }
    folder += "/z"
  }

  expect_inside_folders(tiles.lay_out(survey_of(files + [("{folder}/file", 5)])))
}

test "a pin is shared once a folder has no room for another" {
  locked = List.filled_by(30, at => ("{"z/".repeat(at + 1)}locked?", 0))
  pins = place(
    tiles.lay_out(
      survey_of(locked + [("big", 1200), ("mid", 500), ("small", 30), ("{"z/".repeat(31)}file", 6)])
    )
  )
  expect pins.size < 30 and pins.sum(pin => pin.gaps.size) == 30
  expect pins.map(pin => pin.number) == List.filled_by(pins.size, at => at + 1)
}

fn expect_inside_folders(top: Tile) {
  pins = place(top)
  top.visit_all((tile, _) => {
    is_wide_enough = min(tile.rect.width(), tile.rect.height()) >= diameter
    if tile.facts.key is :small_items or not is_wide_enough { return }

    for pin in pins {
      if pin.gaps.any(gap => "{gap.path}/".starts_with("{tile.facts.path}/")) {
        expect tile.rect.contains(pin.rect)
      }
    }
  })
}

test "a pin is drawn at its place, and is red if any of its folders is unreadable" {
  mount = Gap { path: "proc", cause: :other_file_system }
  rect = Rect { left: 1000, top: 3000, right: 1180, bottom: 3180 }
  gray = Pin { number: 1, caption: "", rect, gaps: [mount] }
  expect gray.draw().text().contains(`transform="translate(1090 3090)"`)
  expect gray.draw().text().contains(`<circle r="90" fill="#667085"`)

  red = Pin { ..gray, gaps: [mount, Gap { path: "root", cause: :unreadable(:denied) }] }
  expect red.draw().text().contains(`<circle r="90" fill="#c8102e"`)
}
