import ./samples { SampleFile, survey_of }
import ./survey { Gap }

fn is_gone(path: Str, entries: [Entry]) -> Bool { Index(entries).is_gone(path) }

test "a name that its folder doesn't list is gone, with all below it" {
  entries = survey_of([("a/b", 0), ("c/d", 5)])
  expect not is_gone(each("a", "a/b", "c/d"), entries)
  expect is_gone(each("b", "a/d", "e/f/g", "a/b/was-a-folder"), entries)
}

test "nothing is known to be gone from a folder that has a gap" {
  var entries = survey_of([("a/seen/b", 5)])
  cause = each(survey.Cause.unreadable(:denied), :other_file_system)
  entries[1].gap = Box.of(Gap { path: "a", cause })
  expect not is_gone("a/c", entries) and not is_gone("a/c/d", entries)

  // The folders above it and in it were read in full.
  expect is_gone("c", entries) and is_gone("a/seen/c", entries)
}

test "what's skipped isn't gone, and nor is anything in a skipped folder" {
  entries = samples.skipping(["a", "file"], survey_of([("a/b", 5), ("file", 5)]))
  expect not is_gone(each("a", "a/b", "a/c/d", "file"), entries)
  expect is_gone(each("c", "file/was-a-folder"), entries)
}

test "a file is gone just when the later tree lacks it" (
  earlier: List<SampleFile>,
  later: List<SampleFile>,
) {
  paths = later.map(file => file.path())
  for file in earlier + later {
    expect is_gone(file.path(), samples.generated(later)) == not paths.has(file.path())
  }
}
