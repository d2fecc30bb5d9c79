import ./samples { SampleFile, skipping, survey_of }
import ./survey { FileId, Gap }

// A survey in which each of these files is the owner of some hard-linked data.
fn owners(files: [(Text, Int)]) -> List<Entry> {
  var entries = survey_of(files)
  for at in 0..entries.size {
    if entries[at].kind is :file { entries[at].kind = :linked(FileId { device: 1, inode: at }) }
  }

  entries
}

fn homes_at(paths: [Str]) -> List<Home> {
  paths.map(path => home_of(Thing { folder: "", name: path }))
}

test "a home is kept while it's out of sight, and forgotten once it's seen to be gone" {
  previous = homes_at(["a/kept", "b/gone", "c?/kept", "d/skipped", "d/gone", "e/emptied"])
  var entries = owners([("a/x", 1), ("b/new", 1), ("c?", 0), ("d/skipped", 0), ("e/emptied", 0)])
  for edit entry in entries {
    if entry.name == "skipped" { entry.kind = :file }
  }

  expect renew(previous, [], skipping(["a", "d/skipped"], entries))
    == homes_at(["a/kept", "c?/kept", "d/skipped", "b/new"])
}

test "a home is kept however deep it goes out of sight" {
  folder = "{"d/".repeat(each(0, 29, 30, 31, 32, 99))}d"
  previous = homes_at(["{folder}/file"])
  whole = survey_of([("{folder}/file", 1)])
  expect renew(previous, [], skipping([each(copy folder, "{folder}/file")], whole)) == previous
  expect renew(previous, [], survey_of([("{folder}/other", 1)])).is_empty()
}

test "a survey gives a file the home that its path does, however deep it is" {
  path = "{"d/".repeat(each(0, 1, 30, 31, 32, 33, 99))}file"
  expect renew([], [], owners([("a/b", 2), (path, 1)])) == homes_at(["a/b", path])
}

test "in a folder that's read in part, a name that has lost its data is no home" {
  var entries = owners([("a/seen", 0)])
  entries[1].gap = Box.of(Gap { path: "a", cause: :unreadable(:denied) })
  expect renew(homes_at(["a/seen", "a/unseen"]), [], entries) == homes_at(["a/unseen"])
}

test "past the limit, the largest files have homes, and then the oldest homes stay" {
  expect renew([], [], owners([("a/1", 5), ("a/2", 3), ("a/3", 9)]), limit: 2)
    == homes_at(["a/1", "a/3"])

  away = homes_at(["a?/1", "a?/2", "a?/3"])
  expect renew(away, [], owners([("a?", 0), ("b", 9), ("c", 9)]), limit: 2)
    == away + homes_at(["b"])
}

test "homes read back exactly" (files: List<SampleFile>) {
  homes = files.map(file => home_of(Thing { folder: "", name: file.path() }))
  expect unpack(pack(homes)) == homes
}

expect unpack([SavedHome { path_hash: 1, shared: 1, more: [] }]) is none
