// Walks a folder tree, and makes its survey. It opens no file and follows no link.
import file_details
import io
import system { FsError }
import unix { Metadata }
import ./link_tallies { LinkTally }
import ./outputs { Output }
import ./plans { ByteCount }
import ./survey { Entry, FileId, Gap, Kind, Uncounted, file_id }
import ./trails { Trail }

const block_bytes = 512

pub data Scope {
  crosses_mounts: Bool = false,
  output: Output? = none,
  skips: Set<List<u8>> = Set(),  // the paths to leave out, as the disk spells them
}

// Names in a folder come in byte order. The sum of all the entries' bytes fits in an Int.
pub fn walk(path: Path, scope: Scope) -> List<Entry> {
  top = io.Folder.open_to_read(path)
  metadata = file_details.metadata_of(top)
  var walker = Walker { scope, device: metadata.device, links: LinkTally(scope.output?.file) }
  _ = walker.add_folder("", 0, "", metadata) catch reason { fail io.error(path, reason) }

  var trail = Trail(top.into_handle()) catch reason { fail io.error(path, reason) }
  while trail.advance() {
    walker.visit(edit trail) catch reason { fail io.error(path, reason) }
  }

  walker.links.identify_links(edit walker.entries)
  take walker.entries
}

type Walker {
  scope: Scope,
  device: Int,
  links: LinkTally,
  entries: List<Entry> = [],
  total_bytes: ByteCount = 0,
  latest_folders: List<Size> = [],  // the position in `entries` of the last folder at each depth
  seen_folders: Set<FileId> = Set(),
  output_folder: Size? = none,  // its position in `entries`
}

type Action = enter | move_on

fn Walker.visit(edit self, edit trail: Trail) {
  claim before Trail.enter(_) { Walker.add_examined returned :enter }

  examined = trail.examine() catch reason { return @add_unexamined(trail, reason) }
  metadata = examined else return
  if @add_examined(trail, metadata) is :enter {
    trail.enter() catch reason { @note_gap(trail.depth(), trail.path, reason) }
  }
}

fn Walker.add_examined(edit self, trail: Trail, metadata: Metadata) -> Action {
  // The walk only opens a folder that it's told to enter.
  claim if succeeds and old @scope.skips.has(trail.path) { result is :move_on }

  // The map comes before the skips, since skipping it has to find nothing, as on a first survey.
  is_folder = metadata.kind is :folder
  if not is_folder and @is_output(trail, metadata) {
    @note_uncounted(trail.depth(), trail.name(), is_folder)
  } else if @scope.skips.has(trail.path) {
    @add_skipped(trail, is_folder)
  } else if is_folder {
    return @add_folder(trail.name(), trail.depth(), trail.path, metadata)
  } else {
    @add_file(trail, metadata)
  }

  :move_on
}

// What couldn't be examined leaves a gap in its folder, unless it's skipped and needn't be.
fn Walker.add_unexamined(edit self, trail: Trail, reason: FsError) {
  if @scope.skips.has(trail.path) {
    @add_skipped(trail, trail.is_listed_as_folder)
  } else {
    @note_gap(trail.depth() - 1, trail.folder_path(), reason)
  }
}

fn Walker.is_output(self, trail: Trail, metadata: Metadata) -> Bool {
  @latest_folders[trail.depth() - 1] == @output_folder
    and @scope.output is some(output)
    and output.includes(trail.name(), metadata)
}

fn Walker.add_skipped(edit self, trail: Trail, is_folder: Bool) {
  @entries.push(Entry {
    name: system.decode_file_name(trail.name()),
    depth: trail.depth(),
    kind: if is_folder { :folder } else { :file },
    bytes: 0,
    is_skipped: true,
  })
}

fn Walker.add_file(edit self, trail: Trail, metadata: Metadata) {
  @links.add(@entries.size, metadata)
  @add(trail.name(), trail.depth(), :file, metadata)
}

fn Walker.add_folder(edit self, name: [u8], depth: Int, path: [u8], metadata: Metadata) -> Action {
  // A bind mount can show one folder in two places.
  id = file_id(metadata)
  if @seen_folders.has(id) {
    @note_uncounted(depth, name, is_folder: true)
    return :move_on
  }

  @latest_folders.truncate(depth)
  @latest_folders.push(@entries.size)
  if metadata.device != @device and not @scope.crosses_mounts {
    gap = Gap { path: system.decode_file_name(path), cause: :other_file_system }
    @entries.push(Entry {
      name: system.decode_file_name(name),
      depth,
      kind: :folder,
      bytes: 0,
      gap: Box.of(gap),
    })

    return :move_on
  }

  @seen_folders.add(id)
  @add(name, depth, :folder, metadata)
  if @scope.output is some(output) and output.folder == id {
    @output_folder = @latest_folders[depth]

    // It's noted even if it's missing, since it will be there by the time of the report.
    @note_uncounted(depth + 1, system.raw_name_bytes(output.name), is_folder: false)
  }

  :enter
}

// A damaged or a virtual file system can report any number of blocks.
fn Walker.add(edit self, name: [u8], depth: Int, kind: Kind, metadata: Metadata) {
  product = metadata.blocks.checked_mul(block_bytes) else fail FsError.too_large
  bytes = ByteCount.of(product) else fail FsError.too_large
  @total_bytes = @total_bytes.checked_add(bytes) else fail FsError.too_large
  @entries.push(Entry { name: system.decode_file_name(name), depth, kind, bytes })
}

// The gap is in the latest folder at this depth.
fn Walker.note_gap(edit self, depth: Size, path: [u8], reason: FsError) {
  gap = Gap { path: system.decode_file_name(path), cause: :unreadable(reason) }
  @entries[@latest_folders[depth]].gap = Box.of(gap)
}

fn Walker.note_uncounted(edit self, depth: Int, name: [u8], is_folder: Bool) {
  edit folder = @entries[@latest_folders[depth - 1]]
  var names: List<Uncounted> = folder.uncounted?.value else []
  names.push_unique(Uncounted { name: system.decode_file_name(name), is_folder })
  folder.uncounted = Box.of(names)
}
