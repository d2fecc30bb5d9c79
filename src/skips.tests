import ./samples { skipping, survey_of }

test "what's left out is in order of path" {
  whole = survey_of([("a/b/c", 1), ("a/d", 1), ("a.b", 1), ("e/f", 1), ("e.g", 1), ("h", 1)])
  expect left_out_of(skipping(["e.g", "e", "a/b", "a/d", "a.b"], whole)) == [
    LeftOut { path: "a.b", is_folder: false },
    LeftOut { path: "a/b", is_folder: true },
    LeftOut { path: "a/d", is_folder: false },
    LeftOut { path: "e", is_folder: true },
    LeftOut { path: "e.g", is_folder: false },
  ]

  expect left_out_of(whole).is_empty()
}
