// Visits the names in a folder tree, through open folders, so no link is followed and no path is
// too long. `file_trees.walk_in` won't do, since it gives up on a folder that changes while it's
// far below.
import system { FsError, OpenFile }
import unix { Metadata }

// The folders down to this depth stay open while the trail is below them. Most deeper ones are
// closed meanwhile, or a deep tree would use up the open files.
const open_depth = 64
const longest_stride = 1024

// The most that one call can go down by.
const most_path_bytes = 4093

// A folder that has been entered.
type Level {
  handle: OpenFile?,
  metadata: Metadata,
  path_size: Size,  // with the slash after its path
  names: List<unix.Entry>,
  visited: Size = 0,  // how many of the names
}

// The name that's being visited, and the folders from the top down to it.
pub type Trail {
  levels: List<Level> = [],
  pub readonly path: List<u8> = [],  // relative to the top

  // What its folder's list of names says, which is known even if it can't be examined.
  pub readonly is_listed_as_folder: Bool = false,
}

pub fn Trail.new(take top: OpenFile) -> Trail {
  var trail = Trail {}
  trail.add_level(top, 0)
  trail
}

pub fn Trail.depth(self) -> Size { @levels.size }
pub fn Trail.name(self) -> [u8] { @path[@levels[@depth() - 1].path_size..] }

// The path of the folder that the name is in.
pub fn Trail.folder_path(self) -> [u8] {
  if @depth() == 1 { "" } else { @path[..@levels[@depth() - 1].path_size - 1] }
}

// Moves to the next name, and returns false if there's none. A folder's names are read when it's
// entered, and come in byte order.
pub fn Trail.advance(edit self) -> Bool {
  while not @levels.is_empty() {
    edit level = @levels[@levels.size - 1]
    if level.names.get(level.visited) is some(next) {
      @path.truncate(level.path_size)
      @path.extend(next.name)
      @is_listed_as_folder = next.kind is :folder
      level.visited += 1
      return true
    }

    _ = @levels.pop()
  }

  false
}

// Returns none if the name has been removed since it was listed.
pub fn Trail.examine(edit self) -> Metadata? {
  @reopen(@depth() - 1)
  match FileInfo.stat(@open_folder(@depth() - 1).entry(@name()), false) {
    :ok(metadata) => metadata
    :failed(:missing) => none
    :failed(reason) => fail reason
  }
}

// Goes into the folder that was just examined, so that its names come next.
pub fn Trail.enter(edit self) {
  depth = @depth()
  folder = open_below(@open_folder(depth - 1), concat([@name(), "/"])) catch reason {
    if reason is :missing | :not_folder { return }  // It has been removed.
    fail reason
  }

  @add_level(folder, @path.size + 1)
  @path.push('/')
  for passed in max(base_of(depth), open_depth) + 1..depth { @levels[passed].handle = none }
}

// The depth of the folder that this one is opened again from, which stays open with it. Strides are
// powers of two, so a few open folders keep every other within easy reach.
fn base_of(depth: Size) -> Int {
  depth - if depth <= open_depth { 1 } else { depth.gcd(longest_stride) }
}

fn Trail.add_level(edit self, take folder: OpenFile, path_size: Size) {
  (metadata, names) = (metadata_of(folder), names_in(folder))
  @levels.push(Level { handle: folder, metadata, path_size, names })
}

fn Trail.open_folder(self, depth: Size) -> read OpenFile {
  @levels[depth].handle else panic("it was opened before it was used")
}

// Fails with `busy` if the folder is no longer at its path. What's in it may have changed.
fn Trail.reopen(edit self, depth: Size) {
  if @levels[depth].handle is not none { return }

  base = base_of(depth)
  @reopen(base)
  path = @path[@levels[base].path_size..@levels[depth].path_size]
  folder = open_below(@open_folder(base), path) catch reason {
    fail if reason is :missing | :not_folder { FsError.busy } else { reason }
  }

  if not metadata_of(folder).is_same_file(@levels[depth].metadata) { fail FsError.busy }

  @levels[depth].handle = folder
}

// The path ends in a slash, so nothing but a folder is opened.
fn open_below(folder: OpenFile, path: [u8]) -> OpenFile {
  end = path.first_items(most_path_bytes).find_last('/') else fail FsError.invalid
  inner = match Disk.open(folder.below(path[..=end]), :read, :default) {
    :ok(opened) => opened
    :failed(reason) => fail reason
  }

  if end + 1 == path.size { inner } else { open_below(inner, path[end + 1..]) }
}

fn metadata_of(folder: OpenFile) -> Metadata {
  match FileInfo.stat_of(folder) {
    :ok(metadata) => metadata
    :failed(reason) => fail reason
  }
}

// They're in byte order. A folder that has been removed has none left.
fn names_in(folder: OpenFile) -> List<unix.Entry> {
  var names = List<unix.Entry>()
  loop {
    match FileInfo.read_names(folder, names.is_empty()) {
      :ok(batch) => if batch.is_empty() { break } else { names.append(batch) }
      :failed(:missing) => break
      :failed(reason) => fail reason
    }
  }

  names.sort_with((a, b) => a.name < b.name)
  names
}
