import ./samples { survey_of }

// Each line's bytes, word and path, for trees whose folders take no space.
fn changes(before: [(Text, Int)], after: [(Text, Int)], limit: Size = 99) -> List<Text> {
  report = compare(records.record_of(survey_of(before), limit), survey_of(after))
  report.lines.map(line => "{line.bytes} {line.word.name} {line.shown_path()}")
}

test "a report has four fields to a line, and ends with the total" {
  earlier = records.record_of(survey_of([("a/old", 1536), ("tab\tbed", 100)]))
  expect compare(earlier, survey_of([("tab\tbed", 600)])).text()
    == "+500\t+500 B\tgrew\ttab\u{fffd}bed\n-1536\t-1.5 KiB\tgone\ta/\n-1036\t-1.0 KiB\ttotal\t./\n"
  expect Report { lines: [], total: 0 }.text() == "0\t0 B\ttotal\t./\n"
}

test "a moved thing is gone and new, and so is a file that a folder replaced" {
  expect changes([("a/x", 5), ("a/y", 4)], [("b/x", 5), ("b/y", 4)]) == ["9 new b/", "-9 gone a/"]
  expect changes([("a", 5)], [("a/x", 5)]) == ["5 new a/", "-5 gone a"]
  expect changes([("a/x", 5)], [("a", 5)]) == ["5 new a", "-5 gone a/"]
}

test "what wasn't recorded is only new if it's larger than all that were left out" {
  before: List<(Text, Int)> = [("a", 90), ("b", 20), ("c", 10)]
  expect changes(before, [("a", 90), ("b", 20), ("c", 20)], limit: 1) == ["10 grew ./"]
  expect changes(before, [("a", 90), ("b", 20), ("c", 21)], limit: 1)
    == ["21 new c", "-10 shrank ./"]
}

test "a change of just a hundredth gets a line, and a smaller one passes up" {
  before: List<(Text, Int)> = [("a/b/small", 10), ("big", 500)]
  expect changes(before, [("a/b/small", 11), ("big", 401)])
    == ["1 grew a/b/small", "-99 shrank big"]
  expect changes(before, [("a/b/small", 11), ("big", 400)]) == ["1 grew ./", "-100 shrank big"]
}

test "equal changes go by path" {
  expect changes([], [("a/x", 5), ("a.b", 5), ("B", 5)]) == ["5 new B", "5 new a.b", "5 new a/"]
}

test "what comes into sight in a small folder isn't new" {
  before: List<(Text, Int)> = [("a/b/locked?", 1), ("big", 90), ("c", 50)]
  var entries = survey_of([("a/b/locked?/x", 500)] + before)
  entries[3].gap = none
  expect compare(records.record_of(survey_of(before), limit: 1), entries).lines
    == [Line { bytes: 500, word: :unseen, path: "a/b/locked?", is_folder: true }]
}

test "a marked folder that comes or goes is unseen, unless it's in a folder that did" {
  expect changes([("x?", 4)], [("y?", 4)]) == ["4 unseen y?/", "-4 unseen x?/"]
  expect changes([("a/x?", 4)], [("b/y?", 4)]) == ["4 new b/", "-4 gone a/"]
}

test "a name that's listed twice is one thing" {
  once = survey_of([("a/x", 5)])
  twice = once + once[1..]
  expect compare(records.record_of(twice), twice).lines.is_empty()
  expect compare(records.record_of(twice), once).lines.map(line => line.word) == [:shrank]
}

test "the largest sizes can be compared" {
  most = Int.max_value()
  expect changes([("a/x", most), ("a/y", 0)], [("a/x", 0), ("a/y", most)])
    == ["{most} grew a/y", "-{most} shrank a/x"]
}

test "a tree of any depth can be compared" {
  var entries =
    List.filled_by(100_000, depth => Entry { name: "d", depth, kind: :folder, bytes: 0 })
  entries[99_999].bytes = 1
  earlier = records.record_of(entries)
  entries[99_999].bytes = 2
  [line, _] = compare(earlier, entries).lines else panic("it's new, and its folder shrank")
  expect line.word is :new and line.path.count("d") == 10_001
}
