import ./samples { skipping, survey_of }

test "what's left out is in order of path" {
  whole = survey_of([("a/b/c", 1), ("a/d", 1), ("a.b", 1), ("e/f", 1), ("e.g", 1), ("h", 1)])
  expect left_out_of(skipping(["e.g", "e", "a/b", "a/d", "a.b"], whole)) == [
    LeftOut { path: "a.b", is_folder: false },
    LeftOut { path: "a/b", is_folder: true },
    LeftOut { path: "a/d", is_folder: false },
    LeftOut { path: "e", is_folder: true },
    LeftOut { path: "e.g", is_folder: false },
  ]

  expect left_out_of(whole).is_empty()
}

fn plain(typed: [SkipPath]) -> List<Text> { plain_paths(typed).map(path => path.utf8_lossy()) }

test "the spellings of a path are one path" {
  expect plain(["b", "./a/c/", "a/c", "././a//c/.", "b/"]) == ["a/c", "b"]
  expect plain([".a", "...", "a..", " ", "*"]) == [" ", "*", "...", ".a", "a.."]
}

test "a path has to be below the top" {
  expect SkipPath.of(each("", ".", "./", ".//.", "/", "/a", "..", "../a", "a/..", "a/../b")) is none
}

test "a path is found if it's left out, or a folder above it is" {
  left_out = [LeftOut { path: "a/b", is_folder: true }]
  expect not_found(plain_paths(["x/y", "a/b/c/d", "a/bc", "a/b", "x", "b"]), left_out)
    == ["a/bc", "b", "x", "x/y"]
}
