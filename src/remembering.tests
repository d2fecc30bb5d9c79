import ./geometry { Rect }
import ./map_files
import ./samples { SampleFile, survey_of }
import ./survey { Gap }
import ./tiles

const kib = 1024

// A tree of files and the map that's kept of it.
type Home {
  files: Map<Text, Int> = Map(),
  marked: Map<Text, survey.Cause> = Map(),  // the folders that a survey can't see into
  skipped: Set<Text> = Set(),
  map: Text = "",
  layout: Layout = Layout {},
  rects: Map<Text, Rect> = Map(),
}

// Each folder takes 4 KiB, unless it's another file system's.
fn Home.entries(self) -> List<Entry> {
  var entries = List<Entry>()
  for (path, found) in samples.with_paths(survey_of(@files.map((path, bytes) => (path, bytes)))) {
    if @marked.any((folder, _) => path.starts_with("{folder}/")) { continue }

    var entry = found
    cause = @marked.get(path)
    if cause is some(why) { entry.gap = Box.of(Gap { path, cause: why }) }
    if entry.kind is :folder and cause != :other_file_system { entry.bytes = 4 * kib }
    entries.push(entry)
  }

  samples.skipping(@skipped.keys(), entries)
}

// Every survey is made twice, and has to give the same file.
fn Home.survey(edit self) {
  entries = @entries()
  @rects.clear()
  tiles.lay_out(entries, @layout).visit_all((tile, _) => {
    if tile.facts.key is :named(_) { @rects[tile.facts.path] = tile.rect }
  })

  @map = map_files.compose(entries, @layout, "home").picture
  @layout = map_files.layout_in(@map) else panic("the map was refused")
  expect map_files.compose(entries, @layout, "home").picture == @map
}

fn Home.hidden_paths(self) -> List<Text> { @layout.hidden.map(thing => thing.path()) }

fn Home.set_photos(edit self, sizes: [Int]) {
  for at, name in ["a", "b", "c", "d"] { @files["Photos/{name}"] = sizes[at] * kib }
}

// The photos are in an order that no first map would give them.
fn learned() -> Home {
  var home = Home {}
  home.files["Downloads/old.zip"] = 1024 * kib
  home.set_photos([400, 300, 200, 100])
  home.survey()
  home.set_photos([100, 200, 300, 400])
  home.survey()
  expect home.has_learned_order()
  home
}

fn Home.photo(self, name: Str) -> Rect { @rects["Photos/{name}"] }
fn Home.is_above(self, a: Str, b: Str) -> Bool { @photo(a).bottom <= @photo(b).top }
fn Home.is_left_of(self, a: Str, b: Str) -> Bool { @photo(a).right <= @photo(b).left }

fn Home.has_learned_order(self) -> Bool {
  ["b", "c", "d"].all(name => @is_above("a", name))
    and ["c", "d"].all(name => @is_left_of("b", name))
    and @is_above("c", "d")
}

fn Home.start_download(edit self) {
  @files["Downloads/big.iso"] = 4 << 30
  @survey()
  expect not @rects.has("Photos")
}

fn Home.delete(edit self, path: Str) {
  @files.retain((file, _) => file != path and not file.starts_with("{path}/"))
  @survey()
}

test "once a huge download is deleted, the map is just as it was" {
  var home = learned()
  home.start_download()
  squeezed = home.map
  for _ in 0..each(0, 2) { home.survey() }
  expect home.map == squeezed

  home.delete("Downloads/big.iso")
  expect home.map == learned().map
}

test "a folder that couldn't be seen into comes back with its layout" {
  var home = learned()
  home.marked["Photos"] = each(survey.Cause.unreadable(:denied), :other_file_system)
  home.survey()
  expect home.map.contains("<circle") and not home.rects.has("Photos/a")
  expect home.map.contains("<title>Photos: 4.0 KiB + ?")
    == (home.marked["Photos"] is :unreadable(_))

  home.marked.clear()
  home.survey()
  expect home.map == learned().map
}

test "what was skipped comes back to its place, with its layout" {
  var home = learned()
  path = each("Photos", "Photos/a", "Downloads/old.zip")
  home.skipped.add(path)
  home.survey()
  expect not home.rects.has(path) and home.hidden_paths().has(path)

  home.skipped.clear()
  home.survey()
  expect home.map == learned().map
}

test "a file that was emptied comes back to its place" {
  var home = learned()
  for size in [0, 100 * kib] {
    home.files["Photos/a"] = size
    home.survey()
  }

  expect home.map == learned().map
}

test "a file that's deleted while it's hidden is forgotten" {
  var home = learned()
  home.start_download()
  home.delete("Photos/c")
  expect home.hidden_paths() == ["Downloads/old.zip", "Photos/a", "Photos/b", "Photos/d", "Photos"]
  expect home.layout.plans["Photos"].slots().all(slot => slot.key != :named("c"))

  home.delete("Downloads/big.iso")
  expect home.is_above("a", "b") and home.is_above("a", "d") and home.is_left_of("b", "d")
}

test "a folder that was moved away comes back as a new one" {
  var home = learned()
  if each(false, true) { home.start_download() }
  home.delete("Photos")
  expect not home.layout.plans.has("Photos")

  home.set_photos([100, 200, 300, 400])
  home.delete("Downloads/big.iso")
  expect ["a", "b", "c"].all(name => home.is_above("d", name))
}

test "a hidden thing needs as much room to come back as a new one" {
  // A KiB is a pixel here, and the folder has 4 of its own.
  var home = Home {}
  for (small, is_drawn) in [(2400, true), (1199, false), (2399, false), (2400, true)] {
    home.files = Map.of_pairs([("big", (1_166_396 - small) * kib), ("small", small * kib)])
    home.survey()
    expect home.rects.has("small") == is_drawn
  }
}

test "a map from before things were remembered is followed" {
  var home = learned()
  home.layout = layouts.decode(
    "g3lrfptqu2ZAZcHkN4J5oLW1wUOASURvd25sb2FkcxoAEBDB5DeCeaC1tcFDgEZQaG90b3MaALAPweQ3gnmgtbXAwCIZABDBW3XAsvzBW3XABIpJRG93bmxvYWRzY8HkN4J5oLW1wUOAR29sZC56aXAaAAAQweQ3gnmgtbXAwCIZABDBW3XAsvxGUGhvdG9zacHkN4J5oLW1wUOAQWEaAJABweQ3gnmgtbXBQ4BBYhoAIAPB5DeCeaC1tcFDgEFjGgCwBMHkN4J5oLW1wUOAQWQaAEAGweQ3gnmgtbXAwCIZABDBW3XABIrBW3XAsvzBW3XABIrBW3XAsvxgYA=="
  ) else panic("it didn't read")
  home.survey()
  expect home.map == learned().map
}

test "after any history, with its redraws, an unchanged tree gives the same file" (
  history: [List<SampleFile>; 3],
) {
  var home = Home {}
  for files in history {
    for file in files { home.files[file.path()] = file.scale.bytes * file.size }
    home.survey()
  }
}

test "past the limit, what has been hidden longest is forgotten" {
  var home = Home {}
  for round in 0..30 {
    for at in 0..3000 {
      home.files["{at.zero_pad(4)}"] = if at / 100 == round { 64 * kib } else { 0 }
    }

    home.survey()

    oldest = max(round * 100 - 1000, 0)
    expected = List.filled_by(round * 100 - oldest, at => (oldest + at).zero_pad(4))
    expect home.hidden_paths().sorted() == expected
    expect home.layout.plans[""].slots().size == expected.size + 102  // It has two unnamed slots.
  }
}

test "when too much is hidden at once, the deepest is forgotten" {
  var home = Home {}
  for at in 0..400 { home.files["top/{at}/inner/file"] = 1 << 20 }
  home.survey()
  home.marked["top"] = :unreadable(:denied)
  home.survey()

  depths = home.hidden_paths().map(path => path.count("/"))
  expect [1, 2, 3].map(depth => depths.count(one => one == depth)) == [400, 400, 200]
}

test "a full page of files reads back with all that can be hidden beside it" {
  slots = List.filled_by(1972, at => plans.Slot { key: :named("{at}"), bytes: 1 })
  var home = Home {}
  for at in 0..1972 {
    home.files["{at}"] = if at < 972 { 1 << 30 } else { 0 }
  }

  home.files["0"] -= 4 * kib
  home.layout.plans[""] = plans.by_size(slots, tiles.page)
  home.survey()
  expect home.rects.size > 970 and home.layout.hidden.size == 1000
}

// One of sixteen files, whose sizes are too alike for any shape to get thin.
data SmallFile { folder: Folder, number: FileNumber }

type FileNumber = Int where 0 <= it < 4
type Units = Int where 0 <= it <= 3

table Folder | path: Str {
  top        | ""
  left       | "a"
  inner      | "a/x"
  right      | "b"
}

type Change =
  | write(SmallFile, Units)
  | delete(SmallFile)
  | toggle_lock(Folder)
  | toggle_skip(Folder, FileNumber?)
  | toggle_download

fn SmallFile.path(self) -> Text { survey.path_in(@folder.path, "{@number}") }

fn Home.apply(edit self, change: Change) {
  match change {
    :write(file, units) => @files[file.path()] = units << 30
    :delete(file) => @files.swap_remove(file.path())
    :toggle_lock(:top) => {}
    :toggle_lock(folder) => if @marked.swap_remove(folder.path) is none {
      @marked[folder.path] = :unreadable(:denied)
    }
    :toggle_skip(:top, none) => {}
    :toggle_skip(folder, number) => {
      path: Text = if number is some(file) {
        SmallFile { folder, number: file }.path()
      } else {
        folder.path
      }

      if @skipped.has(path) { @skipped.swap_remove(path) } else { @skipped.add(path) }
    }
    :toggle_download => if @files.swap_remove("download") is none { @files["download"] = 1 << 50 }
  }
}

// Whether a survey would see that nothing is at this path.
fn Home.lacks(self, path: Str) -> Bool {
  exists = @files.any((file, _) => file == path or file.starts_with("{path}/"))
  is_covered = (@marked.keys() + @skipped.keys()).any(folder => {
    path.starts_with("{folder}/") and @files.any((file, _) => file.starts_with("{folder}/"))
  })

  not exists and not is_covered
}

// Whether `a` is left of `b`, right of it, above it and below it.
fn sides(a: Rect, b: Rect) -> [Bool; 4] {
  [a.right <= b.left, b.right <= a.left, a.bottom <= b.top, b.bottom <= a.top]
}

fn folder_of(path: Str) -> Str {
  if path.has('/') { path.cut_last('/').0 } else { "" }
}

test "siblings are on the same sides as when they were last drawn together" (
  history: List<[Change; 3]>,
) {
  var home = Home {}
  for folder in Folder.all {
    for number in 0..3 { home.apply(:write(SmallFile { folder, number }, number + 1)) }
  }

  // The sides that each pair has been on every time, since either was new.
  var kept = Map<(Text, Text), [Bool; 4]>(), known = Set<Text>()
  for changes in history {
    for change in changes { home.apply(change) }
    home.survey()

    known.extend(home.rects.keys())
    known.retain(path => path != "" and not home.lacks(path))
    expect Set.of(home.hidden_paths()) == known.filter(path => not home.rects.has(path))

    kept.retain(((a, b), _) => known.has(a) and known.has(b))
    for a, first in home.rects {
      for b, second in home.rects {
        if a == "" or a >= b or folder_of(a) != folder_of(b) { continue }

        edit always = kept.get_or_insert((a, b), [true; 4])
        for side, is_there in sides(first, second) { always[side] = always[side] and is_there }
        expect always.has(true)
      }
    }
  }
}
