import ./samples { SampleFile, generated, survey_of, with_paths }

test "each entry is in the latest folder that's a level higher" {
  entries = survey_of([("a/b/c", 1), ("a/d", 2), ("e/f", 4), ("g", 8)])
  expect Tree(entries).folders == [0, 0, 1, 2, 1, 0, 5, 0]
  expect Tree(entries).totals() == [15, 3, 1, 1, 2, 4, 4, 8]
  expect Tree(entries).way_to(4) == [0, 1, 4] and Tree(entries).way_to(0) == [0]
}

test "an entry's path has the names of the folders above it" (files: List<SampleFile>) {
  entries = generated(files)
  tree = Tree(entries)
  for at, (path, _) in with_paths(entries) { expect tree.path_of(at) == path }
}
