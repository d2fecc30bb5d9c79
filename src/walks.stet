// Walks a folder tree, and makes its survey. It opens no file and follows no link.
import file_details
import io
import system { FsError }
import unix { Metadata }
import ./outputs { Output }
import ./plans { ByteCount }
import ./survey { Entry, FileId, Gap, Kind, Uncounted, file_id }
import ./trails { Trail }

const block_bytes = 512

pub data Scope {
  crosses_mounts: Bool = false,
  output: Output? = none,
  skips: Set<List<u8>> = Set(),  // the paths to leave out, as the disk spells them
}

// Names in a folder come in byte order. The sum of all the entries' bytes fits in an Int.
pub fn walk(path: Path, scope: Scope) -> List<Entry> {
  top = io.Folder.open_to_read(path)
  metadata = file_details.metadata_of(top)
  var walker = Walker { scope, device: metadata.device }
  _ = walker.add_folder("", 0, "", metadata) catch reason { fail io.error(path, reason) }

  var trail = Trail(top.into_handle()) catch reason { fail io.error(path, reason) }
  while trail.advance() {
    walker.visit(edit trail) catch reason { fail io.error(path, reason) }
  }

  walker.identify_links()
  take walker.entries
}

type Walker {
  scope: Scope,
  device: Int,
  entries: List<Entry> = [],
  total_bytes: ByteCount = 0,
  latest_folders: List<Size> = [],  // the position in `entries` of the last folder at each depth
  seen_folders: Set<FileId> = Set(),
  files: List<(Size, FileId)> = [],        // each with its position in `entries`
  linked_files: Map<FileId, Int> = Map(),  // each with the number of its names still to be found
  output_folder: Size? = none,             // its position in `entries`
}

type Action = enter | skip

fn Walker.visit(edit self, edit trail: Trail) {
  claim before Trail.enter(_) { Walker.add_found returned :enter }

  found = trail.examine() catch reason { return @note_failure(trail, reason) }
  metadata = found else return
  if @add_found(trail, metadata) is :enter {
    trail.enter() catch reason { @note_gap(trail.depth(), trail.path, reason) }
  }
}

fn Walker.add_found(edit self, found: Trail, metadata: Metadata) -> Action {
  // The walk only opens a folder that it's told to enter.
  claim if succeeds and old @scope.skips.has(found.path) { result is :skip }

  is_skipped = @scope.skips.has(found.path)
  if metadata.kind is :folder {
    if is_skipped { return @add_skipped(found, :folder) }

    return @add_folder(found.name(), found.depth(), found.path, metadata)
  }

  is_beside_output = @latest_folders[found.depth() - 1] == @output_folder
  if is_beside_output
      and @scope.output is some(output)
      and output.includes(found.name(), metadata) {
    @note_uncounted(found.depth(), found.name(), is_folder: false)
    return :skip
  }

  if is_skipped { return @add_skipped(found, :file) }

  id = file_id(metadata)
  links = @link_count(metadata)
  if links > 1 { @linked_files.get_or_insert(id, links) -= 1 }
  @files.push((@entries.size, id))
  @add(found.name(), found.depth(), :file, metadata)
  :skip
}

// The map's own name doesn't count, since saving takes it away, and the next survey has to match.
// Another run may have taken it already, so a file that's met twice still counts as linked.
fn Walker.link_count(self, metadata: Metadata) -> Int {
  id = file_id(metadata)
  if id != @scope.output?.file or @files.any(((_, met)) => met == id) { return metadata.links }

  metadata.links - 1
}

fn Walker.add_skipped(edit self, found: Trail, kind: Kind) -> Action {
  name = system.decode_file_name(found.name())
  @entries.push(Entry { name, depth: found.depth(), kind, bytes: 0, is_skipped: true })
  :skip
}

// This waits for the end of the walk, since a file can gain or lose a name on the way. An inode
// that never shows a second name isn't a link, even if it's met twice: it may have been reused.
fn Walker.identify_links(edit self) {
  for (at, id) in @files {
    unseen = @linked_files.get(id) else continue
    @entries[at].kind = :linked(id)
    @entries[at].has_unseen_names = unseen > 0
  }
}

fn Walker.add_folder(edit self, name: [u8], depth: Int, path: [u8], metadata: Metadata) -> Action {
  // A bind mount can show one folder in two places.
  id = file_id(metadata)
  if @seen_folders.has(id) {
    @note_uncounted(depth, name, is_folder: true)
    return :skip
  }

  @latest_folders.truncate(depth)
  @latest_folders.push(@entries.size)
  if metadata.device != @device and not @scope.crosses_mounts {
    gap = Gap { path: system.decode_file_name(path), cause: :other_file_system }
    @entries.push(Entry {
      name: system.decode_file_name(name),
      depth,
      kind: :folder,
      bytes: 0,
      gap: Box.of(gap),
    })

    return :skip
  }

  @seen_folders.add(id)
  @add(name, depth, :folder, metadata)
  if @scope.output is some(output) and output.folder == id {
    @output_folder = @latest_folders[depth]

    // It's noted even if it's missing, since it will be there by the time of the report.
    @note_uncounted(depth + 1, system.raw_name_bytes(output.name), is_folder: false)
  }

  :enter
}

fn Walker.note_uncounted(edit self, depth: Int, name: [u8], is_folder: Bool) {
  edit folder = @entries[@latest_folders[depth - 1]]
  var names: List<Uncounted> = folder.uncounted?.value else []
  names.push_unique(Uncounted { name: system.decode_file_name(name), is_folder })
  folder.uncounted = Box.of(names)
}

// A damaged or a virtual file system can report any number of blocks.
fn Walker.add(edit self, name: [u8], depth: Int, kind: Kind, metadata: Metadata) {
  product = metadata.blocks.checked_mul(block_bytes) else fail FsError.too_large
  bytes = ByteCount.of(product) else fail FsError.too_large
  @total_bytes = @total_bytes.checked_add(bytes) else fail FsError.too_large
  @entries.push(Entry { name: system.decode_file_name(name), depth, kind, bytes })
}

// What couldn't be examined leaves a gap in its folder, unless it's skipped and needn't be.
fn Walker.note_failure(edit self, found: Trail, reason: FsError) {
  if @scope.skips.has(found.path) {
    _ = @add_skipped(found, if found.is_listed_as_folder { :folder } else { :file })
  } else {
    @note_gap(found.depth() - 1, found.path[..found.path.find_last('/') else 0], reason)
  }
}

// The gap is in the latest folder at this depth.
fn Walker.note_gap(edit self, depth: Size, path: [u8], reason: FsError) {
  gap = Gap { path: system.decode_file_name(path), cause: :unreadable(reason) }
  @entries[@latest_folders[depth]].gap = Box.of(gap)
}
