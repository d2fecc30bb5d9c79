import ./geometry { Rect }
import ./map_format
import ./maps
import ./samples { SampleFile, survey_of }
import ./survey { Gap }
import ./tiles

const kib = 1024

// A tree of files and the map that's kept of it.
type MappedTree {
  files: Map<Text, Int> = Map(),
  gaps: Map<Text, survey.Cause> = Map(),  // the folders that a survey can't see into
  skipped: Set<Text> = Set(),
  map: Text = "",
  layout: Layout = Layout {},
  rects: Map<Text, Rect> = Map(),
}

// Each folder takes 4 KiB, unless it's another file system's.
fn MappedTree.entries(self) -> List<Entry> {
  var entries = List<Entry>()
  for (path, found) in samples.with_paths(survey_of(@files.map((path, bytes) => (path, bytes)))) {
    if @gaps.any((folder, _) => path.starts_with("{folder}/")) { continue }

    var entry = found
    cause = @gaps.get(path)
    if cause is some(why) { entry.gap = Box.of(Gap { path, cause: why }) }
    if entry.kind is :folder and cause != :other_file_system { entry.bytes = 4 * kib }
    entries.push(entry)
  }

  samples.skipping(@skipped.keys(), entries)
}

// Every survey is made twice, and has to give the same file.
fn MappedTree.survey(edit self) {
  entries = @entries()
  @rects.clear()
  tiles.lay_out(entries, @layout).visit_all((tile, _) => {
    if tile.facts.key is :named(_) { @rects[tile.facts.path] = tile.rect }
  })

  @map = maps.compose(entries, @layout, "home").picture
  @layout = map_format.layout_in(@map) else panic("the map was refused")
  expect maps.compose(entries, @layout, "home").picture == @map
}

fn MappedTree.hidden_paths(self) -> List<Text> { @layout.hidden.map(thing => thing.path()) }

fn MappedTree.set_photos(edit self, sizes: [Int]) {
  for at, name in ["a", "b", "c", "d"] { @files["Photos/{name}"] = sizes[at] * kib }
}

// The photos are in an order that no first map would give them.
fn learned() -> MappedTree {
  var tree = MappedTree {}
  tree.files["Downloads/old.zip"] = 1024 * kib
  tree.set_photos([400, 300, 200, 100])
  tree.survey()
  tree.set_photos([100, 200, 300, 400])
  tree.survey()
  expect tree.has_learned_order()
  tree
}

fn MappedTree.photo(self, name: Str) -> Rect { @rects["Photos/{name}"] }
fn MappedTree.is_above(self, a: Str, b: Str) -> Bool { @photo(a).bottom <= @photo(b).top }
fn MappedTree.is_left_of(self, a: Str, b: Str) -> Bool { @photo(a).right <= @photo(b).left }

fn MappedTree.has_learned_order(self) -> Bool {
  ["b", "c", "d"].all(name => @is_above("a", name))
    and ["c", "d"].all(name => @is_left_of("b", name))
    and @is_above("c", "d")
}

fn MappedTree.start_download(edit self) {
  @files["Downloads/big.iso"] = 4 << 30
  @survey()
  expect not @rects.has("Photos")
}

fn MappedTree.delete(edit self, path: Str) {
  @files.retain((file, _) => file != path and not file.starts_with("{path}/"))
  @survey()
}

test "once a huge download is deleted, the map is just as it was" {
  var tree = learned()
  tree.start_download()
  squeezed = tree.map
  for _ in 0..each(0, 2) { tree.survey() }
  expect tree.map == squeezed

  tree.delete("Downloads/big.iso")
  expect tree.map == learned().map
}

test "a folder that couldn't be seen into comes back with its layout" {
  var tree = learned()
  tree.gaps["Photos"] = each(survey.Cause.unreadable(:denied), :other_file_system)
  tree.survey()
  expect tree.map.contains("<circle") and not tree.rects.has("Photos/a")
  expect tree.map.contains("<title>Photos: 4.0 KiB + ?") == (tree.gaps["Photos"] is :unreadable(_))

  tree.gaps.clear()
  tree.survey()
  expect tree.map == learned().map
}

test "what was skipped comes back to its place, with its layout" {
  var tree = learned()
  path = each("Photos", "Photos/a", "Downloads/old.zip")
  tree.skipped.add(path)
  tree.survey()
  expect not tree.rects.has(path) and tree.hidden_paths().has(path)

  tree.skipped.clear()
  tree.survey()
  expect tree.map == learned().map
}

test "a file that was emptied comes back to its place" {
  var tree = learned()
  for size in [0, 100 * kib] {
    tree.files["Photos/a"] = size
    tree.survey()
  }

  expect tree.map == learned().map
}

test "a file that's deleted while it's hidden is forgotten" {
  var tree = learned()
  tree.start_download()
  tree.delete("Photos/c")
  expect tree.hidden_paths() == ["Downloads/old.zip", "Photos/a", "Photos/b", "Photos/d", "Photos"]
  expect tree.layout.plans["Photos"].slots().all(slot => slot.key != :named("c"))

  tree.delete("Downloads/big.iso")
  expect tree.is_above("a", "b") and tree.is_above("a", "d") and tree.is_left_of("b", "d")
}

test "a folder that was moved away comes back as a new one" {
  var tree = learned()
  if each(false, true) { tree.start_download() }
  tree.delete("Photos")
  expect not tree.layout.plans.has("Photos")

  tree.set_photos([100, 200, 300, 400])
  tree.delete("Downloads/big.iso")
  expect ["a", "b", "c"].all(name => tree.is_above("d", name))
}

test "a hidden thing needs as much room to come back as a new one" {
  // A KiB is a pixel here, and the folder has 4 of its own.
  var tree = MappedTree {}
  for (small, is_drawn) in [(2400, true), (1199, false), (2399, false), (2400, true)] {
    tree.files = Map.of_pairs([("big", (1_166_396 - small) * kib), ("small", small * kib)])
    tree.survey()
    expect tree.rects.has("small") == is_drawn
  }
}

test "a map from before things were remembered is followed" {
  var tree = learned()
  tree.layout = layouts.decode(
    "g3lrfptqu2ZAZcHkN4J5oLW1wUOASURvd25sb2FkcxoAEBDB5DeCeaC1tcFDgEZQaG90b3MaALAPweQ3gnmgtbXAwCIZABDBW3XAsvzBW3XABIpJRG93bmxvYWRzY8HkN4J5oLW1wUOAR29sZC56aXAaAAAQweQ3gnmgtbXAwCIZABDBW3XAsvxGUGhvdG9zacHkN4J5oLW1wUOAQWEaAJABweQ3gnmgtbXBQ4BBYhoAIAPB5DeCeaC1tcFDgEFjGgCwBMHkN4J5oLW1wUOAQWQaAEAGweQ3gnmgtbXAwCIZABDBW3XABIrBW3XAsvzBW3XABIrBW3XAsvxgYA=="
  ) else panic("it didn't read")
  tree.survey()
  expect tree.map == learned().map
}

test "after any history, with its redraws, an unchanged tree gives the same file" (
  history: [List<SampleFile>; 3],
) {
  var tree = MappedTree {}
  for files in history {
    for file in files { tree.files[file.path()] = file.scale.bytes * file.size }
    tree.survey()
  }
}

test "past the limit, what has been hidden longest is forgotten" {
  var tree = MappedTree {}
  for round in 0..30 {
    for at in 0..3000 {
      tree.files["{at.zero_pad(4)}"] = if at / 100 == round { 64 * kib } else { 0 }
    }

    tree.survey()

    oldest = max(round * 100 - 1000, 0)
    expected = List.filled_by(round * 100 - oldest, at => (oldest + at).zero_pad(4))
    expect tree.hidden_paths().sorted() == expected
    expect tree.layout.plans[""].slots().size == expected.size + 102  // It has two unnamed slots.
  }
}

test "when too much is hidden at once, the deepest is forgotten" {
  var tree = MappedTree {}
  for at in 0..400 { tree.files["top/{at}/inner/file"] = 1 << 20 }
  tree.survey()
  tree.gaps["top"] = :unreadable(:denied)
  tree.survey()

  depths = tree.hidden_paths().map(path => path.count("/"))
  expect [1, 2, 3].map(depth => depths.count(one => one == depth)) == [400, 400, 200]
}

test "a full page of files reads back with all that can be hidden beside it" {
  slots = List.filled_by(1972, at => plans.Slot { key: :named("{at}"), bytes: 1 })
  var tree = MappedTree {}
  for at in 0..1972 {
    tree.files["{at}"] = if at < 972 { 1 << 30 } else { 0 }
  }

  tree.files["0"] -= 4 * kib
  tree.layout.plans[""] = plans.by_size(slots, tiles.page)
  tree.survey()
  expect tree.rects.size > 970 and tree.layout.hidden.size == 1000
}

// One of sixteen files, whose sizes are too alike for any shape to get thin.
data SmallFile { folder: Folder, number: FileNumber }

type FileNumber = Int where 0 <= it < 4
type Units = Int where 0 <= it <= 3

table Folder | path: Str {
  top        | ""
  left       | "a"
  inner      | "a/x"
  right      | "b"
}

type Change =
  | write(SmallFile, Units)
  | delete(SmallFile)
  | toggle_lock(Folder)
  | toggle_skip(Folder, FileNumber?)
  | toggle_download

fn SmallFile.path(self) -> Text { survey.path_in(@folder.path, "{@number}") }

fn MappedTree.apply(edit self, change: Change) {
  match change {
    :write(file, units) => @files[file.path()] = units << 30
    :delete(file) => @files.swap_remove(file.path())
    :toggle_lock(:top) => {}
    :toggle_lock(folder) => if @gaps.swap_remove(folder.path) is none {
      @gaps[folder.path] = :unreadable(:denied)
    }
    :toggle_skip(:top, none) => {}
    :toggle_skip(folder, number) => {
      path: Text = if number is some(file) {
        SmallFile { folder, number: file }.path()
      } else {
        folder.path
      }

      if @skipped.has(path) { @skipped.swap_remove(path) } else { @skipped.add(path) }
    }
    :toggle_download => if @files.swap_remove("download") is none { @files["download"] = 1 << 50 }
  }
}

// Whether a survey would see that nothing is at this path.
fn MappedTree.lacks(self, path: Str) -> Bool {
  exists = @files.any((file, _) => file == path or file.starts_with("{path}/"))
  is_covered = (@gaps.keys() + @skipped.keys()).any(folder => {
    path.starts_with("{folder}/") and @files.any((file, _) => file.starts_with("{folder}/"))
  })

  not exists and not is_covered
}

// Whether `a` is left of `b`, right of it, above it and below it.
fn sides(a: Rect, b: Rect) -> [Bool; 4] {
  [a.right <= b.left, b.right <= a.left, a.bottom <= b.top, b.bottom <= a.top]
}

fn folder_of(path: Str) -> Str {
  if path.has('/') { path.cut_last('/').0 } else { "" }
}

test "siblings are on the same sides as when they were last drawn together" (
  history: List<[Change; 3]>,
) {
  var tree = MappedTree {}
  for folder in Folder.all {
    for number in 0..3 { tree.apply(:write(SmallFile { folder, number }, number + 1)) }
  }

  // The sides that each pair has been on every time, since either was new.
  var kept = Map<(Text, Text), [Bool; 4]>(), known = Set<Text>()
  for changes in history {
    for change in changes { tree.apply(change) }
    tree.survey()

    known.extend(tree.rects.keys())
    known.retain(path => path != "" and not tree.lacks(path))
    expect Set.of(tree.hidden_paths()) == known.filter(path => not tree.rects.has(path))

    kept.retain(((a, b), _) => known.has(a) and known.has(b))
    for a, first in tree.rects {
      for b, second in tree.rects {
        if a == "" or a >= b or folder_of(a) != folder_of(b) { continue }

        edit always = kept.get_or_insert((a, b), [true; 4])
        for side, is_there in sides(first, second) { always[side] = always[side] and is_there }
        expect always.has(true)
      }
    }
  }
}
