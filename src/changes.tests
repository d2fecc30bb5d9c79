import ./samples { FolderName, Folders, survey_of }
import ./survey { Gap }

// Each line's bytes, word and path, for trees whose folders take no space.
fn changes(before: [(Text, Int)], after: [(Text, Int)], limit: Size = 99) -> List<Text> {
  report = compare(records.record_of(survey_of(before), limit), survey_of(after))
  report.lines.map(line => "{line.bytes} {line.word.name} {line.shown_path()}")
}

test "a report has four fields to a line, and ends with the total" {
  earlier = records.record_of(survey_of([("a/old", 1536), ("tab\tbed", 100)]))
  expect compare(earlier, survey_of([("tab\tbed", 600)])).text()
    == "+500\t+500 B\tgrew\ttab\u{fffd}bed\n-1536\t-1.5 KiB\tgone\ta/\n-1036\t-1.0 KiB\ttotal\t./\n"
  expect Report { lines: [], total: 0 }.text() == "0\t0 B\ttotal\t./\n"
}

test "a moved thing is gone and new, and so is a file that a folder replaced" {
  expect changes([("a/x", 5), ("a/y", 4)], [("b/x", 5), ("b/y", 4)]) == ["9 new b/", "-9 gone a/"]
  expect changes([("a", 5)], [("a/x", 5)]) == ["5 new a/", "-5 gone a"]
  expect changes([("a/x", 5)], [("a", 5)]) == ["5 new a", "-5 gone a/"]
}

test "what wasn't recorded is only new if it's larger than all that were left out" {
  before: List<(Text, Int)> = [("a", 90), ("b", 20), ("c", 10)]
  expect changes(before, [("a", 90), ("b", 20), ("c", 20)], limit: 1) == ["10 grew ./"]
  expect changes(before, [("a", 90), ("b", 20), ("c", 21)], limit: 1)
    == ["21 new c", "-10 shrank ./"]
}

test "a change of just a hundredth gets a line, and a smaller one passes up" {
  before: List<(Text, Int)> = [("a/b/small", 10), ("big", 500)]
  expect changes(before, [("a/b/small", 11), ("big", 401)])
    == ["1 grew a/b/small", "-99 shrank big"]
  expect changes(before, [("a/b/small", 11), ("big", 400)]) == ["1 grew ./", "-100 shrank big"]
}

test "equal changes go by path" {
  expect changes([], [("a/x", 5), ("a.b", 5), ("B", 5)]) == ["5 new B", "5 new a.b", "5 new a/"]
}

test "what comes into sight in a small folder isn't new" {
  before: List<(Text, Int)> = [("a/b/locked?", 1), ("big", 90), ("c", 50)]
  var entries = survey_of([("a/b/locked?/x", 500)] + before)
  entries[3].gap = none
  expect compare(records.record_of(survey_of(before), limit: 1), entries).lines
    == [Line { bytes: 500, word: :unseen, path: "a/b/locked?", is_folder: true }]
}

test "an unmeasured folder that comes or goes is unseen, unless it's in a folder that did" {
  expect changes([("x?", 4)], [("y?", 4)]) == ["4 unseen y?/", "-4 unseen x?/"]
  expect changes([("a/x?", 4)], [("b/y?", 4)]) == ["4 new b/", "-4 gone a/"]
}

test "what only one survey skips is unseen, and what both skip has no line" {
  whole = survey_of([("a/x", 5), ("b", 1), ("c", 900)])
  (path, bytes, is_folder) = each(("a", 5, true), ("a/x", 5, false), ("b", 1, false))
  rest = samples.skipping([path], whole)
  line = Line { bytes, word: :unseen, path, is_folder }
  expect compare(records.record_of(whole), rest).lines == [Line { ..line, bytes: -bytes }]
  expect compare(records.record_of(rest, limit: each(0, 99)), rest).lines.is_empty()
  expect compare(records.record_of(rest), whole).lines == [line]
}

test "what was skipped isn't new, however little was recorded" {
  whole = survey_of([("a/b/vm", 500), ("big", 90), ("c", 50)])
  expect compare(records.record_of(samples.skipping(["a/b/vm"], whole), limit: 1), whole).lines
    == [Line { bytes: 500, word: :unseen, path: "a/b/vm", is_folder: false }]
}

test "skipping what was too small to be recorded is a loss in its folder" {
  whole = survey_of([("big", 90), ("small/x", 5)])
  expect compare(records.record_of(whole, limit: 1), samples.skipping(["small"], whole)).lines
    == [Line { bytes: -5, word: :shrank, path: "", is_folder: true }]
}

test "a folder that was too small to be recorded isn't new when it stands in for a name" {
  var whole = survey_of([("a/data", 90), ("b/link", 0), ("b/small", 1), ("c", 50)])
  for at in [2, 4] { whole[at].kind = :linked(FileId { device: 1, inode: 1 }) }

  var rest = samples.skipping(["a"], whole)
  rest[3] = Entry { ..rest[3], bytes: 90, has_unseen_names: true }
  lines = compare(records.record_of(whole, limit: 3), rest).lines
  expect lines.map(line => "{line.bytes} {line.word.name} {line.path}")
    == ["90 unseen b", "-90 unseen a"]
}

test "data is unseen when its owner goes out of sight along with another of its names" {
  var whole = survey_of([("a/owner", 90), ("a/spare", 0), ("b", 0)])
  for at in 2..5 { whole[at].kind = :linked(FileId { device: 1, inode: 1 }) }

  var rest = samples.skipping(["a"], whole)
  rest[2] = Entry { ..rest[2], bytes: 90, has_unseen_names: true }
  expect compare(records.record_of(whole), rest).lines.map(line => line.word) == [:unseen, :unseen]
}

test "a name that's listed twice is one thing" {
  once = survey_of([("a/x", 5)])
  twice = once + once[1..]
  expect compare(records.record_of(twice), twice).lines.is_empty()
  expect compare(records.record_of(twice), once).lines.map(line => line.word) == [:shrank]
}

test "the largest sizes can be compared" {
  most = Int.max_value()
  expect changes([("a/x", most), ("a/y", 0)], [("a/x", 0), ("a/y", most)])
    == ["{most} grew a/y", "-{most} shrank a/x"]
}

test "a tree of any depth can be compared" {
  var entries =
    List.filled_by(100_000, depth => Entry { name: "d", depth, kind: :folder, bytes: 0 })
  entries[99_999].bytes = 1
  earlier = records.record_of(entries)
  entries[99_999].bytes = 2
  [line, _] = compare(earlier, entries).lines else panic("it's new, and its folder shrank")
  expect line.word is :new and line.path.count("d") == 10_001
}

// The steps of a generated history. Files and folders share three names, so one often replaces the
// other. A folder that's `obscured` has a gap, but only its entry `a` can't be seen.
type Step =
  | write(Folders, FolderName, size: u8, is_large: Bool)
  | remove(Folders, FolderName)
  | lock(Folders)
  | obscure(Folders)
  | unlock_all
  | skip(Folders, FolderName)
  | skip_nothing

// What's really on a disk, whatever a survey can see. `gaps` says if a folder is wholly unseen.
type Drive {
  files: Map<Text, Int> = Map(),
  gaps: Map<Text, Bool> = Map(),
  skipped: List<Text> = [],
}

fn joined(names: [FolderName]) -> Text { names.map(name => "{name.name}").join("/") }

fn is_within(path: Str, folder: Str) -> Bool { folder == "" or "{path}/".starts_with("{folder}/") }

fn Drive.apply(edit self, step: Step) {
  match step {
    :write(folders, name, size, is_large) => {
      path = joined(folders + [name])
      @files.retain((other, _) => not is_within(other, path) and not is_within(path, other))
      @files[path] = Int(size) * if is_large { 100 } else { 1 }
    }
    :remove(folders, name) =>
      @files.retain((path, _) => not is_within(path, joined(folders + [name])))
    :lock(folders) => @gaps[joined(folders)] = true
    :obscure(folders) => @gaps[joined(folders)] = false
    :unlock_all => @gaps.clear()
    :skip(folders, name) => @skipped.push(joined(folders + [name]))
    :skip_nothing => @skipped.clear()
  }
}

fn Drive.has(self, line: Line) -> Bool {
  @files.any((path, _) => is_within(path, line.path) and (path != line.path) == line.is_folder)
}

// A thing that a survey saw. A folder's path ends in a slash, and the top's is empty.
data Seen { path: Text, entry: Entry }

fn Drive.survey(self) -> List<Seen> {
  var seen = List<Seen>()
  whole = survey_of(@files.map((path, bytes) => (path, bytes)))
  for (path, found) in samples.with_paths(samples.skipping(@skipped, whole)) {
    is_out_of_sight = @gaps.any(
      (folder, is_locked) => path != folder
        and is_within(path, if is_locked { folder } else { survey.path_in(folder, "a") })
    )
    if is_out_of_sight { continue }

    var entry = found
    if entry.kind is :folder and not entry.is_skipped {
      entry.bytes = 4
      if @gaps.has(path) {
        entry.gap = Box.of(Gap { path, cause: :unreadable(:denied) })
      }
    }

    seen.push(Seen {
      path: if entry.kind is :folder and path != "" { "{path}/" } else { path },
      entry,
    })
  }

  seen
}

// From here to `model` are README.md's and NOTES.md's rules for a report, worked out slowly from
// whole paths.
fn holds(outer: Str, path: Str) -> Bool {
  path == outer or ((outer == "" or outer.ends_with("/")) and path.starts_with(outer))
}

fn folder_of(path: Str) -> Text {
  (folder, name) = path.trim_suffix("/").cut_last('/')
  if name is none { "" } else { "{folder}/" }
}

fn size_at(seen: [Seen], path: Str) -> Int {
  seen.filter(one => holds(path, one.path)).sum(one => one.entry.bytes)
}

fn unmeasured_paths(seen: [Seen]) -> List<Text> {
  seen.filter(one => one.entry.gap is not none or one.entry.is_skipped).map(one => one.path)
}

fn model(before: [Seen], after: [Seen], limit: Size) -> List<Text> {
  ranked = before[1..].sorted_by(one => (-size_at(before, one.path), one.entry.depth))
  cutoff = if ranked.get(limit) is some(next) { size_at(before, next.path) } else { 0 }
  largest = ranked.first_items(limit).map(one => one.path)
  recorded = before
    .map(one => one.path)
    .filter(
      path => path == ""
        or largest.has(path)
        or unmeasured_paths(before).any(inner => holds(path, inner))
    )
  present = after.map(one => one.path)
  unmeasured = unmeasured_paths(before) + unmeasured_paths(after)

  var differences = Map<Text, Int>()
  for path in recorded + present {
    folder = folder_of(path)
    was_watched = recorded.has(folder) and present.has(folder) and not unmeasured.has(folder)
    if recorded.has(path) and (present.has(path) or was_watched) {
      differences[path] = size_at(after, path) - size_at(before, path)
    } else if was_watched and size_at(after, path) > cutoff {
      differences[path] = size_at(after, path)
    }
  }

  var sum = 0
  for path, bytes in differences {
    inner = differences.keys().filter(other => other != "" and folder_of(other) == path)
    if not unmeasured.has(path) {
      sum += (bytes - inner.sum(other => differences[other])).abs()
    }
  }

  // A line has the change that no line inside it has.
  var lines = List<(Int, Text)>()
  for path in differences.keys().sorted_by(path => -path.size) {
    bytes = differences[path] - lines.filter(line => holds(path, line.1)).sum(line => line.0)
    if bytes != 0 and (path == "" or unmeasured.has(path) or 100 * bytes.abs() >= sum) {
      lines.push((bytes, path))
    }
  }

  lines.sorted_by(((bytes, path)) => (-bytes, path)).map(((bytes, path)) => {
    word = if unmeasured.has(path) {
      "unseen"
    } else if not recorded.has(path) {
      "new"
    } else if not present.has(path) {
      "gone"
    } else if bytes > 0 {
      "grew"
    } else {
      "shrank"
    }

    "{bytes} {word} {if path == "" { "./" } else { path }}"
  })
}

fn drive_after(steps: [Step]) -> Drive {
  var drive = Drive {}
  for step in steps { drive.apply(step) }
  drive
}

fn report_of(before: Drive, after: Drive, limit: Size) -> Report {
  earlier = records.record_of(before.survey().map(one => one.entry), limit)
  compare(earlier, after.survey().map(one => one.entry))
}

test "a report is the model's" (base: List<Step>, steps: List<Step>, limit: u8) {
  (before, after) = (drive_after(base), drive_after(base + steps))
  report = report_of(before, after, limit % 24)
  expect report.lines.map(line => "{line.bytes} {line.word.name} {line.shown_path()}")
    == model(before.survey(), after.survey(), limit % 24)
  expect report.total == size_at(after.survey(), "") - size_at(before.survey(), "")
}

test "a report invents nothing" (base: List<Step>, steps: List<Step>, limit: u8) {
  (before, after) = (drive_after(base), drive_after(base + steps))
  expect report_of(before, before, limit % 24) == Report { lines: [], total: 0 }

  // With few things recorded, what's new may have been there, but then it could be seen.
  for line in report_of(before, after, limit % 24).lines {
    if line.word is :gone { expect before.has(line) and not after.has(line) }
    if line.word is :new and before.has(line) {
      expect before.survey().any(one => one.path == line.shown_path())
      expect not unmeasured_paths(before.survey()).any(path => holds(line.shown_path(), path))
    }
  }

  expect report_of(before, after, 999).lines
    .all(line => line.word is not :new or not before.has(line))
}
