import ./map_format
import ./maps
import ./samples { SampleFile, linked_by_size, survey_of }
import ./tiles

fn owner_names(files: [(Text, Int)], previous: Layout) -> List<Text> {
  var entries = linked_by_size(survey_of(files))
  count_once(edit entries, previous)
  entries.filter(entry => entry.bytes > 0).map(entry => entry.name)
}

test "on a first map, the owner is the first of the shallowest names" {
  expect owner_names([("a/deep", 7), ("b", 7), ("c", 7)], Layout {}) == ["b"]
}

test "a new link doesn't move the data, until the old name goes" {
  previous = tiles.lay_out(survey_of([("photos/cat", 7)])).layout()
  expect owner_names([("backup", 7), ("photos/cat", 7)], previous) == ["cat"]
  expect owner_names([("backup", 7)], previous) == ["backup"]
}

test "a forced name beats the homes, and the oldest home beats the rest" {
  files: List<(Text, Int)> = [("a/forced", 7), ("a/old", 7), ("a/young", 7), ("shallow", 7)]
  [_, _, forced, older, younger, _] = standings(linked_by_size(survey_of(files)), Layout {})
      .map(standing => standing.id)
    else panic("there are six entries")
  var layout = Layout {}
  expect owner_names(files, layout) == ["shallow"]

  layout.homes = [younger].map(id => homes.Home { path_hash: id.path_hash, folders: [] })
  expect owner_names(files, layout) == ["young"]

  layout.homes.insert(0, homes.Home { path_hash: older.path_hash, folders: [] })
  expect owner_names(files, layout) == ["old"]

  layout.forced_owners.add(forced)
  expect owner_names(files, layout) == ["forced"]
}

fn expect_steady(entries: [Entry], previous: Layout) -> Layout {
  map = maps.compose(entries, previous, "").picture
  layout = map_format.layout_in(map) else panic("a map has a layout")
  expect maps.compose(entries, layout, "").picture == map
  layout
}

test "an owner stays one when its own map puts another name nearer" {
  entries = linked_by_size(survey_of([("a/b/big", 9000), ("a/b/link", 1), ("c/link", 1)]))
  var layout = expect_steady(entries, Layout {})

  // Past the limit on homes, it has to be forced.
  var counted = copy entries
  count_once(edit counted, layout)
  layout.homes.clear()
  layout = with_forced_owners(layout, counted)
  expect layout.forced_owners.size == 1
  expect maps.compose(entries, layout, "").picture == maps.compose(entries, Layout {}, "").picture
}

// These two paths were made to have the same hash.
const twins: List<Text> = ["a/b/linklinklinklink", "c/IDky76OrQNj7aRSU"]

test "an owner stays one when another name's path has the same hash" {
  entries = linked_by_size(survey_of([("a/b/big", 9000), (twins[0], 1), (twins[1], 1)]))
  found = standings(entries, Layout {})
  expect found[4].id.path_hash == found[6].id.path_hash
  expect expect_steady(entries, Layout {}).forced_owners.size == 1
}

test "an unchanged tree with links gives the same map" (history: [List<SampleFile>; 2]) {
  var layout = Layout {}
  for files in history {
    alike = files.map(file => SampleFile { ..file, size: file.size % 3 })
    layout = expect_steady(linked_by_size(samples.generated(alike)), layout)
  }
}
