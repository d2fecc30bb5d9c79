import system { FakeDisk }
import ./changes
import ./hard_links
import ./layouts { Layout }
import ./outputs
import ./records

fn sample_disk() -> FakeDisk {
  var disk = FakeDisk.new()
  for path in ["top/z", "top/a/one", "top/a/inner/two", "top/b/three"] {
    disk.files[path] = List.filled(8192, u8(1))
  }

  disk
}

with Fs, Disk, FileInfo, FileControl = sample_disk()

fn outline(entries: [Entry]) -> Text { entries.map(entry => "{entry.depth}{entry.name}").join(" ") }
fn gaps(entries: [Entry]) -> List<Gap> { entries.filter_map(entry => entry.gap?.value) }

test "a survey lists each folder before its contents, in order of name" {
  entries = walk("top", Scope {})
  expect outline(entries) == "0 1a 2inner 3two 2one 1b 2three 1z"
  expect entries.last() == Entry { name: "z", depth: 1, kind: :file, bytes: 8192 }
  expect gaps(entries).is_empty()
}

test "a folder that can't be listed or searched is a gap, and the walk goes on" {
  file_details.chmod("top/a", each(0, 0o111, 0o444))
  entries = walk("top", Scope {})
  expect outline(entries) == "0 1a 1b 2three 1z"
  expect entries[1].gap is not none
  expect gaps(entries) == [Gap { path: "a", cause: :unreadable(:denied) }]
}

test "a file that can't be examined is a gap in its own folder, and not the one before it" {
  (file, folder) = each(("top/z", ""), ("top/a/one", "a"))
  Fs.denied = [file]
  entries = walk("top", Scope {})
  expect gaps(entries) == [Gap { path: folder, cause: :unreadable(:denied) }]
  expect entries.filter(entry => entry.gap is not none).map(entry => entry.name) == [folder]
  expect entries.size == 7
}

test "whichever call fails, the survey fails, is whole or has a gap" {
  whole = walk("top", Scope {})
  Fs.failing_calls = [each(0..40)]
  entries = walk("top", Scope {}) catch _ { return }
  expect entries == whole or not gaps(entries).is_empty()
}

test "a symbolic link isn't followed" {
  file_details.make_symlink("/here/top/a", "top/b/link")
  expect outline(walk("top/b", Scope {})) == "0 1link 1three"
}

test "another file system is only entered on request" {
  Fs.mount("top/a/inner")
  entries = walk("top/a", Scope {})
  expect outline(entries) == "0 1inner 1one" and entries[1].bytes == 0
  expect gaps(entries) == [Gap { path: "inner", cause: :other_file_system }]
  expect gaps(walk("top", Scope {})) == [Gap { path: "a/inner", cause: :other_file_system }]
  expect outline(walk("top/a", Scope { crosses_mounts: true })) == "0 1inner 2two 1one"
}

test "a size that can't be counted is refused" {
  metadata = file_details.metadata("top", true) else panic("top exists")
  FileInfo.stat.answer_next(:ok(Metadata { ..metadata, kind: :file, blocks: each(-1, 1 << 60) }))
  expect walk("top/b", Scope {}) fails io.Error { reason: :too_large, .. }
}

fn skipping(paths: [Str]) -> Scope { Scope { skips: Set.of(paths.map(path => copy path.bytes)) } }

fn skipped(name: Str, depth: Int, kind: Kind) -> Entry {
  Entry { name, depth, kind, bytes: 0, is_skipped: true }
}

test "what's skipped is listed with no bytes, and nothing below it" {
  entries = walk("top", skipping(["a/inner", "z", "one", "b/thre"]))
  expect outline(entries) == "0 1a 2inner 2one 1b 2three 1z"
  expect entries.filter(entry => entry.is_skipped)
    == [skipped("inner", 2, :folder), skipped("z", 1, :file)]
}

test "a skipped folder is never opened" {
  _ = walk("top", skipping(["a", "a/inner", "b"]))
  expect Disk.open.calls.size == 1  // That's the top.

  _ = walk("top", skipping(["a"]))
  expect Disk.open.calls.size == 3  // It was the top again, and b.
}

test "a skipped folder is no gap, even if it's unreadable or another file system" {
  if each(true, false) { file_details.chmod("top/a", 0) } else { Fs.mount("top/a") }
  entries = walk("top", skipping(["a"]))
  expect entries[1] == skipped("a", 1, :folder) and gaps(entries).is_empty()
}

test "what's skipped leaves no gap in its folder, even if it can't be examined" {
  file_details.chmod("top/a", 0o444)
  entries = walk("top", skipping(["a/inner", "a/one"]))
  expect entries[2..4] == [skipped("inner", 2, :folder), skipped("one", 2, :file)]
  expect gaps(entries).is_empty()
  expect gaps(walk("top", skipping(["a/inner"]))).map(gap => gap.path) == ["a"]
}

test "hard-linked data goes to a name that isn't skipped" {
  file_details.make_hard_link("top/z", "top/b/link")
  var entries = walk("top", skipping(["z"]))
  hard_links.count_once(edit entries, Layout {})
  expect entries.first_where(entry => entry.name == "link")?.bytes == 8192
  expect entries.last() == skipped("z", 1, :file)
}

// Shows the folder with the inode `source` in place of the one with the inode `target`. That's all
// that a walk can see of a bind mount, since the device stays the same.
type BindMount { source: Int, target: Int }

fn BindMount.apply(self, metadata: Metadata) -> Metadata {
  if metadata.inode == @target { Metadata { ..metadata, inode: @source } } else { metadata }
}

BindMount is FileInfo {
  forward id_of,
    open_parent,
    read_folder,
    read_names,
    read_link_in,
    disk_space,
    get_attribute,
    read_attributes,
    check_access,
    has_writer_in,
    real_path_of,
    take_cause,
    forget_causes,
    are_new_files_private

  fn stat(self, at: system.At, follow: Bool) -> FileInfo.stat {
    answer = FileInfo.stat(at, follow)
    if answer is :ok(metadata) { :ok(@apply(metadata)) } else { answer }
  }

  fn stat_of(self, file: system.OpenFile) -> FileInfo.stat_of {
    answer = FileInfo.stat_of(file)
    if answer is :ok(metadata) { :ok(@apply(metadata)) } else { answer }
  }
}

fn inode_of(path: Path) -> Int {
  file_details.metadata(path, true)?.inode else panic("the path exists")
}

fn walk_with_bind_mount(source: Path, target: Path) -> List<Entry> {
  with FileInfo = BindMount { source: inode_of(source), target: inode_of(target) } {
    walk("top", Scope { crosses_mounts: each(false, true) })
  }
}

test "a folder that's met twice is listed once, at the first place" {
  Fs.files["top/c/three"] = List.filled(8192, u8(1))
  entries = walk_with_bind_mount(source: "top/c", target: "top/b")
  expect outline(entries) == "0 1a 2inner 3two 2one 1b 2three 1z"
  expect gaps(entries).is_empty()
}

test "a folder that's mounted inside itself isn't entered again" {
  entries = walk_with_bind_mount(source: "top", target: "top/a/inner")
  expect outline(entries) == "0 1a 2one 1b 2three 1z"
  expect gaps(entries).is_empty()
}

test "a folder that's left out because it was met before isn't called gone" {
  Fs.files["top/c/three"] = List.filled(8192, u8(1))
  earlier = records.record_of(walk("top", Scope {}))
  report = changes.compare(earlier, walk_with_bind_mount(source: "top/c", target: "top/b"))
  expect report.lines.map(line => line.word) == [:unseen]
}

test "folders on two file systems may have the same inode" {
  Fs.mount("top/b")
  with FileInfo = BindMount { source: inode_of("top/a"), target: inode_of("top/b") } {
    expect outline(walk("top", Scope { crosses_mounts: true }))
      == "0 1a 2inner 3two 2one 1b 2three 1z"
  }
}

// A name in a generated tree. Names are few, so that a folder often shares one with a file, a
// cousin or a folder above it.
type Name = a | b | c
type Names = List<Name> where 1 <= it.size <= 4
type Node = file | link | folder | unlistable_folder | unsearchable_folder

// Makes the nodes whose places are free, under `tree`, and returns them all by their paths.
fn make_tree(wanted: [(Names, Node)]) -> Map<List<Text>, Node> {
  io.make_folders("tree")
  io.save("data", "l".repeat(4096))
  var nodes = Map<List<Text>, Node>()
  for (names, last) in wanted {
    for at in 0..names.size {
      path = names[..=at].map(name => "{name.name}")
      node = if at == names.size - 1 { last } else { Node.folder }
      if not nodes.has(path) {
        nodes[path] = node
        match node {
          :file => io.save(place_of(path), "f".repeat(4096))
          :link => file_details.make_hard_link("data", place_of(path))
          else => io.make_folders(place_of(path))
        }
      }

      if nodes[path] is :file | :link { break }
    }
  }

  for path in reverse nodes.keys().sorted() { lock(path, nodes[path]) }
  nodes
}

fn lock(path: [Text], node: Node) {
  if node is :unlistable_folder { file_details.chmod(place_of(path), 0o111) }
  if node is :unsearchable_folder { file_details.chmod(place_of(path), 0o444) }
}

fn place_of(path: [Text]) -> Path {
  top: Path = "tree"
  top.inside(path.join("/")) else panic("the names are plain")
}

test "a survey has all that can be seen, and a gap on just the folders that hide something" (
  wanted: List<(Names, Node)>,
) {
  nodes = make_tree(wanted)
  paths = nodes.keys().sorted()
  hiding = paths.filter(path => match nodes[path] {
    :unlistable_folder => true
    :unsearchable_folder => paths.any(other => is_below(other, path))
    else => false
  })

  seen = paths.filter(path => not hiding.any(folder => is_below(path, folder)))
  entries = walk("tree", Scope {})
  expect_sound(entries)
  expect entries.size == seen.size + 1 and entries[0].gap is none
  for at, path in seen {
    entry = entries[at + 1]
    expect entry.depth == path.size and entry.name == path.last()
    expect entry.kind == match nodes[path] {
      :file => Kind.file
      :link => :linked(file_id(file_details.metadata("data", true) else panic("it was saved")))
      else => :folder
    }

    gap = Gap { path: path.join("/"), cause: :unreadable(:denied) }
    expect gaps([entry]) == [gap].filter(_ => hiding.has(path))
    expect entry.bytes == 4096  // A locked folder takes as much as any other.
  }
}

test "apart from what's skipped, a survey is that of the tree without it" (
  wanted: List<(Names, Node)>,
  chosen: List<Names>,
) {
  nodes = make_tree(wanted)
  paths = chosen.map(names => names.map(name => "{name.name}"))
  entries = walk("tree", Scope { skips: Set.of(paths.map(path => path.join("/").into_bytes())) })
  expect_sound(entries)

  for path in nodes.keys().sorted() {
    if nodes[path] is not :file | :link { file_details.chmod(place_of(path), 0o755) }
  }

  for path in reverse nodes.keys().sorted() {
    if paths.any(other => other == path or is_below(path, other)) {
      io.remove(place_of(path))
    } else {
      lock(path, nodes[path])
    }
  }

  expect entries.filter(entry => not entry.is_skipped) == walk("tree", Scope {})
}

// The proof that an unchanged tree gives the same picture assumes this of a survey.
fn expect_sound(entries: [Entry]) {
  tested claim survey.has_sound_names(entries)
  tested claim hard_links.links_agree(entries)
}

fn is_below(path: [Text], folder: [Text]) -> Bool {
  path.size > folder.size and path[..folder.size] == folder
}

test "a file that's removed during the walk leaves no gap" {
  FileInfo.stat.answer_next(:failed(:missing))
  entries = walk("top/b", Scope {})
  expect outline(entries) == "0" and gaps(entries).is_empty()
}

test "sizes whose total can't be counted are refused" {
  Fs.files["top/b/four"] = []
  metadata = file_details.metadata("top/z", true) else panic("it exists")
  for _ in 0..2 {
    FileInfo.stat.answer_next(:ok(Metadata { ..metadata, blocks: 1 << 53 }))
  }

  expect walk("top/b", Scope {}) fails io.Error { reason: :too_large, .. }
}

// Walks a folder of names for one file. Each says that the file has this many, when it's examined.
fn walk_with_link_counts(counts: [Int]) -> List<Entry> {
  io.make_folders("links")
  for at in 0..counts.size { file_details.make_hard_link("top/z", "links/{at}") }

  metadata = file_details.metadata("top/z", true) else panic("it exists")
  for links in counts {
    FileInfo.stat.answer_next(:ok(Metadata { ..metadata, links }))
  }

  var entries = walk("links", Scope {})
  hard_links.count_once(edit entries, Layout {})
  entries
}

test "a file that gets a second name during the walk is counted once" {
  expect walk_with_link_counts([1, 2]).map(entry => entry.bytes) == [4096, 8192, 0]
}

test "a file is counted once, however its names come and go during the walk" (
  before: List<Bool>,
  after: List<Bool>,
) {
  // At least one name shows that it's a link.
  counts = (before + [true] + after).map(has_others => if has_others { 2 } else { 1 })
  expect walk_with_link_counts(counts).sum(entry => entry.bytes) == 4096 + 8192
}

test "a new file that gets a removed one's inode isn't taken for a link to it" {
  expect walk_with_link_counts([1, 1]).map(entry => entry.bytes) == [4096, 8192, 8192]
}

// Makes or removes an empty file in each of these folders, whenever the walk examines a name.
type Bustle { folders: List<Path> }

Bustle is FileInfo {
  forward stat_of,
    id_of,
    open_parent,
    read_folder,
    read_names,
    read_link_in,
    disk_space,
    get_attribute,
    read_attributes,
    check_access,
    has_writer_in,
    real_path_of,
    take_cause,
    forget_causes,
    are_new_files_private

  fn stat(self, at: system.At, follow: Bool) -> FileInfo.stat {
    for folder in @folders {
      toggle_lock(folder) catch e { panic("the folder is there: {e}") }
    }

    FileInfo.stat(at, follow)
  }
}

fn toggle_lock(folder: Path) {
  handle = io.Folder.open_to_edit(folder).into_handle()
  if FileControl.remove_in(handle, "lock") is :done { return }

  expect Disk.open(handle.entry("lock"), :create_new, :default) is :ok(_)
}

// The folder this many levels down a branch of folders named `d`.
fn level(depth: Int) -> Path { place_of(["deep"] + List.filled(depth, "d")) }

// Beside each `d` is a folder `z` with a file in it, which the walk comes back for.
fn make_branch(depth: Int) {
  for above in 0..=depth {
    io.make_folders("{level(above)}/z", durable: false)
    io.save("{level(above)}/z/data", "z", durable: false)
  }
}

type Depth = Int where 0 <= it <= 140

test "files that come and go cost nothing beside them, at any depth" (depth: Depth, busy: [u8; 2]) {
  set_time_limit(120s)
  make_branch(depth)
  still = walk(level(0), Scope {})
  expect still.size == 3 * (depth + 1)

  with FileInfo = Bustle { folders: Set.of(busy.map(at => Int(at) % (depth + 1))).map(level) } {
    expect walk(level(0), Scope {}).filter(entry => entry.name != "lock") == still
  }
}

// Each call takes longer the deeper it's made, so a deep tree can't afford many for each folder.
test "a walk opens a folder at most twice on average, however deep it is" {
  set_time_limit(120s)
  depth = each(10, 70, 300)
  make_branch(depth)
  earlier = Disk.open.calls.size
  folders = walk(level(0), Scope {}).count(entry => entry.kind is :folder)
  expect Disk.open.calls.size - earlier <= 2 * folders
}

test "a walk never opens a folder again if it has nothing more to visit there" {
  io.make_folders(level(300), durable: false)
  earlier = Disk.open.calls.size
  expect walk(level(0), Scope {}).size == 301 and Disk.open.calls.size - earlier == 301
}

test "links to the map are counted once, even if another run has replaced it" {
  Fs.files["map.svg"] = List.filled(4096, u8(1))
  for name in ["one", "two"] { file_details.make_hard_link("map.svg", "top/b/{name}") }
  scope = Scope { output: outputs.output_at("map.svg") }
  if each(false, true) { io.save("map.svg", "newer") }
  expect walk("top/b", scope).count(entry => entry.kind is :linked(_)) == 2
}
