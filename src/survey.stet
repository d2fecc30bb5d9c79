// Walks a folder tree, and lists what's in it and what couldn't be seen. It opens no file and
// follows no link.
import file_details
import file_trees
import io
import system { FsError }
import unix { Metadata }
import ./plans { ByteCount }
import ./trails { Trail }

part proofs/survey

const block_bytes = 512

pub data FileId { device: Int, inode: Int }

// A `linked` file has more than one name.
pub type Kind = folder | file | linked(FileId)

// A folder whose contents are missing from the survey, wholly or in part.
pub data Gap { path: Text, cause: Cause }
pub type Cause = unreadable(FsError) | other_file_system

// A name that the walk passes over unasked: the map's, an unfinished save's, or that of a folder
// that it has met before. A map can't depend on whether it exists yet, so only a report uses these.
pub data Uncounted { name: Text, is_folder: Bool }

// A survey is a list of these. It starts with the top folder, at depth 0, and each folder is
// followed by all that's below it. `bytes` is the space allocated to the entry itself. Of what's
// skipped, a survey only says that it's there.
pub data Entry {
  name: Text,
  depth: Int,
  kind: Kind,
  bytes: ByteCount,
  gap: Box<Gap>? = none,
  is_skipped: Bool = false,
  has_unseen_names: Bool = false,           // it has more hard links than the walk found
  uncounted: Box<List<Uncounted>>? = none,  // in this folder
} where not is_skipped or (bytes == 0 and gap is none and kind is not :linked(_))

// Whether the survey lacks some or all of its size.
pub fn Entry.is_unmeasured(self) -> Bool { @gap is not none or @is_skipped }

// Whether there may be more in it than the survey lists.
pub fn Entry.hides_contents(self) -> Bool { @gap is not none or (@is_skipped and @kind is :folder) }

// The number of entries that have this gap.
pub spec fn gap_count(entries: [Entry], gap: Gap) -> Int {
  entries.count(entry => entry.gap is some(own) and own.value == gap)
}

pub spec fn Entry.is_unreadable(self) -> Bool {
  @gap is some(gap) and gap.value.cause is :unreadable(_)
}

pub data Scope {
  crosses_mounts: Bool = false,
  output: Output? = none,
  skips: Set<List<u8>> = Set(),  // the paths to leave out, as the disk spells them
}

// Where the map will be saved. `file` is the one that's there now.
pub data Output { folder: FileId, name: Text, file: FileId? }

// An unfinished save of NAME begins with `.NAME.`, or at least with this much of it.
const unfinished_name_bytes = 200

// The file needn't exist yet, but its folder has to.
pub fn output_at(path: Path) -> Output {
  target = file_details.resolve_link(path)
  folder = match FileInfo.open_parent(target, :read) {
    :ok(opened) => file_details.metadata_of(opened)
    :failed(reason) => fail io.error(path, reason)
  }

  (before, after) = "{target}".cut_last('/')
  Output {
    folder: file_id(folder),
    name: after else before,
    file: file_details.metadata(path, follow: true).map(file_id),
  }
}

// Whether this file in the map's folder is the map, or an unfinished save of it. That goes by name,
// since a save leaves the map's other hard links behind, and another run may replace it meanwhile.
fn Output.includes(self, name: [u8], metadata: Metadata) -> Bool {
  own_name = system.raw_name_bytes(@name)
  name == own_name
    or (metadata.links == 1 and file_id(metadata) == @file)  // The disk may ignore case.
    or (file_trees.is_unfinished(name)
      and name.starts_with(concat([".", own_name, "."]).first_items(unfinished_name_bytes)))
}

// Paths are relative to the top folder, whose own is empty.
pub fn path_in(folder: Str, name: Str) -> Text {
  claim result == joined(folder, name)

  if folder.is_empty() { name } else { "{folder}/{name}" }
}

pub spec fn joined(folder: [u8], name: [u8]) -> [u8] {
  if folder.is_empty() { name } else { folder + ['/'] + name }
}

pub spec fn is_among(path: [u8], paths: Set<Text>) -> Bool {
  any known in paths { known == path }
}

pub spec fn is_name(name: [u8]) -> Bool { not name.is_empty() and not name.has('/') }

// The entry at this position is directly in the first one.
pub spec fn is_child(entries: [Entry], at: Int) -> Bool {
  1 <= at < entries.size and every earlier in 1..at { entries[earlier].depth >= entries[at].depth }
}

// The entry at this position, and all that's below it.
pub spec fn subtree_at(entries: [Entry], at: Int) -> [Entry] {
  if 0 <= at < entries.size { entries[at..subtree_end(entries, at, at + 1)] } else { [] }
}

pub spec fn subtree_end(entries: [Entry], at: Int, from: Int) -> Int {
  require 0 <= at < from <= entries.size
  decreases entries.size - from
  claim from <= result <= entries.size
  claim every inner in from..result { entries[inner].depth > entries[at].depth }
  claim result == entries.size or entries[result].depth <= entries[at].depth

  if from < entries.size and entries[from].depth > entries[at].depth {
    subtree_end(entries, at, from + 1)
  } else {
    from
  }
}

// No name is empty or has a slash, and no folder lists one twice. Only a damaged file system, or a
// folder that changes as it's read, gives any other survey.
pub spec fn has_sound_names(entries: [Entry]) -> Bool {
  decreases entries.size

  every at in 1..entries.size {
    if is_child(entries, at) {
      is_name(entries[at].name)
        and (every earlier in 1..at {
          not is_child(entries, earlier) or entries[earlier].name != entries[at].name
        })
        and has_sound_names(subtree_at(entries, at))
    }
  }
}

pub fn file_id(metadata: Metadata) -> FileId {
  FileId { device: metadata.device, inode: metadata.inode }
}

// Names in a folder come in byte order. The sum of all the entries' bytes fits in an Int.
pub fn walk(path: Path, scope: Scope) -> List<Entry> {
  top = io.Folder.open_to_read(path)
  metadata = file_details.metadata_of(top)
  var walker = Walker { scope, device: metadata.device }
  _ = walker.add_folder("", 0, "", metadata) catch reason { fail io.error(path, reason) }

  var trail = Trail(top.into_handle()) catch reason { fail io.error(path, reason) }
  while trail.advance() {
    walker.visit(edit trail) catch reason { fail io.error(path, reason) }
  }

  walker.identify_links()
  take walker.entries
}

type Walker {
  scope: Scope,
  device: Int,
  entries: List<Entry> = [],
  total_bytes: ByteCount = 0,
  latest_folders: List<Size> = [],  // the position in `entries` of the last folder at each depth
  seen_folders: Set<FileId> = Set(),
  files: List<(Size, FileId)> = [],        // each with its position in `entries`
  linked_files: Map<FileId, Int> = Map(),  // each with the number of its names still to be found
  output_folder: Size? = none,             // its position in `entries`
}

type Action = enter | skip

fn Walker.visit(edit self, edit trail: Trail) {
  claim before Trail.enter(_) { Walker.add_found returned :enter }

  found = trail.examine() catch reason { return @note_failure(trail, reason) }
  metadata = found else return
  if @add_found(trail, metadata) is :enter {
    trail.enter() catch reason { @note_gap(trail.depth(), trail.path, reason) }
  }
}

fn Walker.add_found(edit self, found: Trail, metadata: Metadata) -> Action {
  // The walk only opens a folder that it's told to enter.
  claim if succeeds and old @scope.skips.has(found.path) { result is :skip }

  is_skipped = @scope.skips.has(found.path)
  if metadata.kind is :folder {
    if is_skipped { return @add_skipped(found, :folder) }

    return @add_folder(found.name(), found.depth(), found.path, metadata)
  }

  is_beside_output = @latest_folders[found.depth() - 1] == @output_folder
  if is_beside_output
      and @scope.output is some(output)
      and output.includes(found.name(), metadata) {
    @note_uncounted(found.depth(), found.name(), is_folder: false)
    return :skip
  }

  if is_skipped { return @add_skipped(found, :file) }

  id = file_id(metadata)
  links = @link_count(metadata)
  if links > 1 { @linked_files.get_or_insert(id, links) -= 1 }
  @files.push((@entries.size, id))
  @add(found.name(), found.depth(), :file, metadata)
  :skip
}

// The map's own name doesn't count, since saving takes it away, and the next survey has to match.
// Another run may have taken it already, so a file that's met twice still counts as linked.
fn Walker.link_count(self, metadata: Metadata) -> Int {
  id = file_id(metadata)
  if id != @scope.output?.file or @files.any(((_, met)) => met == id) { return metadata.links }

  metadata.links - 1
}

fn Walker.add_skipped(edit self, found: Trail, kind: Kind) -> Action {
  name = system.decode_file_name(found.name())
  @entries.push(Entry { name, depth: found.depth(), kind, bytes: 0, is_skipped: true })
  :skip
}

// This waits for the end of the walk, since a file can gain or lose a name on the way. An inode
// that never shows a second name isn't a link, even if it's met twice: it may have been reused.
fn Walker.identify_links(edit self) {
  for (at, id) in @files {
    unseen = @linked_files.get(id) else continue
    @entries[at].kind = :linked(id)
    @entries[at].has_unseen_names = unseen > 0
  }
}

fn Walker.add_folder(edit self, name: [u8], depth: Int, path: [u8], metadata: Metadata) -> Action {
  // A bind mount can show one folder in two places.
  id = file_id(metadata)
  if @seen_folders.has(id) {
    @note_uncounted(depth, name, is_folder: true)
    return :skip
  }

  @latest_folders.truncate(depth)
  @latest_folders.push(@entries.size)
  if metadata.device != @device and not @scope.crosses_mounts {
    gap = Gap { path: system.decode_file_name(path), cause: :other_file_system }
    @entries.push(Entry {
      name: system.decode_file_name(name),
      depth,
      kind: :folder,
      bytes: 0,
      gap: Box.of(gap),
    })

    return :skip
  }

  @seen_folders.add(id)
  @add(name, depth, :folder, metadata)
  if @scope.output is some(output) and output.folder == id {
    @output_folder = @latest_folders[depth]

    // It's noted even if it's missing, since it will be there by the time of the report.
    @note_uncounted(depth + 1, system.raw_name_bytes(output.name), is_folder: false)
  }

  :enter
}

fn Walker.note_uncounted(edit self, depth: Int, name: [u8], is_folder: Bool) {
  edit folder = @entries[@latest_folders[depth - 1]]
  var names: List<Uncounted> = folder.uncounted?.value else []
  names.push_unique(Uncounted { name: system.decode_file_name(name), is_folder })
  folder.uncounted = Box.of(names)
}

// A damaged or a virtual file system can report any number of blocks.
fn Walker.add(edit self, name: [u8], depth: Int, kind: Kind, metadata: Metadata) {
  product = metadata.blocks.checked_mul(block_bytes) else fail FsError.too_large
  bytes = ByteCount.of(product) else fail FsError.too_large
  @total_bytes = @total_bytes.checked_add(bytes) else fail FsError.too_large
  @entries.push(Entry { name: system.decode_file_name(name), depth, kind, bytes })
}

// What couldn't be examined leaves a gap in its folder, unless it's skipped and needn't be.
fn Walker.note_failure(edit self, found: Trail, reason: FsError) {
  if @scope.skips.has(found.path) {
    _ = @add_skipped(found, if found.is_listed_as_folder { :folder } else { :file })
  } else {
    @note_gap(found.depth() - 1, found.path[..found.path.find_last('/') else 0], reason)
  }
}

// The gap is in the latest folder at this depth.
fn Walker.note_gap(edit self, depth: Size, path: [u8], reason: FsError) {
  gap = Gap { path: system.decode_file_name(path), cause: :unreadable(reason) }
  @entries[@latest_folders[depth]].gap = Box.of(gap)
}
