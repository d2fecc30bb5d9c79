import ./samples { SampleFile, recorded_paths, survey_of }

test "a record has the largest files and folders, and the size of the largest that it left out" {
  record = record_of(survey_of([("a/b", 5), ("a/c", 30), ("d", 20), ("e", 10)]), limit: 3)
  expect recorded_paths(record) == ["", "a", "a/c", "d"]
  expect record.things.map(thing => thing.bytes) == [65, 35, 30, 20]
  expect record.things.map(thing => thing.is_folder) == [true, true, false, false]
  expect record.total() == 65 and record.largest_left_out == 10
}

test "ties go to the shallower, and then by name" {
  entries = survey_of([("a/z", 7), ("b/y", 7), ("c", 7)])
  expect recorded_paths(record_of(entries, limit: 2)) == ["", "a", "b"]
  expect recorded_paths(record_of(entries, limit: 3)) == ["", "a", "b", "c"]
  expect recorded_paths(record_of(entries, limit: 4)) == ["", "a", "a/z", "b", "c"]
}

test "an unmeasured folder and those above it are recorded, however small" {
  record = record_of(survey_of([("a/b/locked?", 1), ("a/c", 2), ("big", 90)]), limit: 1)
  expect recorded_paths(record) == ["", "a", "a/b", "a/b/locked?", "big"]
  expect record.things.filter(thing => thing.is_unmeasured).map(thing => thing.bytes) == [1]
}

test "a record holds 10,000 things besides the top" {
  files = List.filled_by(10_001, at => ("{at}", 100 + at))
  whole = record_of(survey_of(files[1..]))
  expect whole.things.size == 10_001 and whole.largest_left_out == 0

  partial = record_of(survey_of(files))
  expect recorded_paths(partial) == recorded_paths(whole) and partial.largest_left_out == 100
}

test "each recorded size is that of all at its path, and nothing larger is left out" (
  files: List<SampleFile>,
  limit: u8,
) {
  entries = samples.generated(files)
  paths = recorded_paths(record_of(entries, limit: entries.size))
  expect paths.size == entries.size

  record = record_of(entries, limit: limit % 16)
  for path in paths {
    var total = 0
    for at, inner in paths {
      if path == "" or "{inner}/".starts_with("{path}/") { total += entries[at].bytes }
    }

    if recorded_paths(record).find(path) is some(at) {
      expect record.things[at].bytes == total
    } else {
      expect total <= record.largest_left_out
    }
  }
}
