import ./map_format { layout_in, ledger_in }
import ./samples { SampleFile, between, generated, linked_by_size, survey_of }

// Updates a map as --changes does, and returns the report's lines. Doing that again
// has to report nothing and give the same file.
fn follow(edit map: Text, entries: [Entry]) -> List<Text> {
  outcome = compared(map, entries)
  map = outcome.picture
  expect compared(map, entries) == Outcome { picture: map, report: Report { lines: [], total: 0 } }

  report = outcome.report else panic("it was compared")
  report.text().lines().map(line => line.replace("\t", " "))
}

fn compared(map: Str, entries: [Entry]) -> Outcome {
  layout = layout_in(map) else panic("the layout was refused")
  ledger = ledger_in(map) else panic("the ledger was refused")
  compose(entries, layout, "home", :compare(ledger))
}

pub const photos: List<(Text, Int)> = [
  ("Photos/a", 100 << 10),
  ("Photos/b", 200 << 10),
  ("Photos/c", 300 << 10),
  ("Photos/d", 400 << 10),
]

// The survey of these files and one download. Each folder takes 4 KiB.
pub fn home_with(files: [(Text, Int)]) -> List<Entry> {
  var entries = survey_of(files + [("Downloads/old.zip", 1 << 20)])
  for edit entry in entries {
    if entry.kind is :folder { entry.bytes = 4096 }
  }

  entries
}

test "a huge download is new and then gone, and what it squeezed hasn't changed" {
  base = compose(home_with(photos), Layout {}, "home").picture
  var map = copy base
  expect follow(edit map, home_with(photos + [("Downloads/big.iso", 4 << 30)]))
    == ["+4294967296 +4.0 GiB new Downloads/big.iso", "+4294967296 +4.0 GiB total ./"]
  expect map.contains(">big.iso +4.0 GiB<") and not map.contains("<title>Photos")

  expect follow(edit map, home_with(photos))
    == ["-4294967296 -4.0 GiB gone Downloads/big.iso", "-4294967296 -4.0 GiB total ./"]
  expect between(map, `<g id="tiles"`, `<g id="changes">`)
    == between(base, `<g id="tiles"`, `<g id="markers">`)

  marks = between(map, `<g id="changes">`, `<g id="markers">`)
  downloads = tiles.lay_out(home_with(photos)).children[0].rect
  expect marks.count("<title>") == 1 and marks.contains(">big.iso -4.0 GiB<")
  expect marks.contains(
    "M{downloads.left + 10} {downloads.top + 10}H{downloads.right - 10}V{downloads.bottom - 10}"
  )
}

test "past 10,000 things, what comes into sight isn't new, and what outgrows the rest is" {
  many = List.filled_by(12_000, at => ("many/{at}", 8192))
  var locked = home_with(many + [("many/tiny", 4096), ("Photos", 0)])
  at = locked.find_where(entry => entry.name == "Photos") else panic("it's there")
  gap = Gap { path: "Photos", cause: :unreadable(:denied) }
  locked[at] = Entry { ..locked[at], kind: :folder, bytes: 4096, gap: Box.of(gap) }

  var map = compose(locked, Layout {}, "home").picture
  expect follow(edit map, home_with(many + photos + [("many/tiny", 4096)]))
    == ["+1024000 +1000.0 KiB unseen Photos/", "+1024000 +1000.0 KiB total ./"]
  expect follow(edit map, home_with(many + photos + [("many/tiny", 1 << 20)])) == [
    "+1048576 +1.0 MiB new many/tiny",
    "-4096 -4.0 KiB shrank ./",
    "+1044480 +1020.0 KiB total ./",
  ]
}

fn total_of(map: Str) -> Int {
  between(map, `data-total="`, `"`).to_int() else panic("it's a number")
}

test "through any history, a report's lines add up to the change in the map's total" (
  days: [List<SampleFile>; 3],
) {
  var map = compose(linked_by_size(generated([])), Layout {}, "home").picture
  for files in days {
    before = total_of(map)
    amounts = follow(edit map, linked_by_size(generated(files)))
      .map(line => line.cut(' ').0.to_int() else panic("it's a number"))
    expect amounts.last() == total_of(map) - before
    expect amounts[..amounts.size - 1].sum() == total_of(map) - before
  }
}
