import ./samples { skipping, survey_of }

test "what's skipped is in order of path" {
  whole = survey_of([("a/b/c", 1), ("a/d", 1), ("a.b", 1), ("e/f", 1), ("e.g", 1), ("h", 1)])
  expect skipped_in(skipping(["e.g", "e", "a/b", "a/d", "a.b"], whole)) == [
    Skipped { path: "a.b", is_folder: false },
    Skipped { path: "a/b", is_folder: true },
    Skipped { path: "a/d", is_folder: false },
    Skipped { path: "e", is_folder: true },
    Skipped { path: "e.g", is_folder: false },
  ]

  expect skipped_in(whole).is_empty()
}

fn plain(typed: [SkipPath]) -> List<Text> { plain_paths(typed).map(path => path.utf8_lossy()) }

test "the spellings of a path are one path" {
  expect plain(["b", "./a/c/", "a/c", "././a//c/.", "b/"]) == ["a/c", "b"]
  expect plain([".a", "...", "a..", " ", "*"]) == [" ", "*", "...", ".a", "a.."]
}

test "a path has to be below the top" {
  expect SkipPath.of(each("", ".", "./", ".//.", "/", "/a", "..", "../a", "a/..", "a/../b")) is none
}

test "a path is found if it's skipped, or a folder above it is" {
  skipped = [Skipped { path: "a/b", is_folder: true }]
  expect not_found(plain_paths(["x/y", "a/b/c/d", "a/bc", "a/b", "x", "b"]), skipped)
    == ["a/bc", "b", "x", "x/y"]
}
