// Recognizes the map's own file during a walk. If a map counted itself, saving it would change the
// next picture.
import file_details
import file_trees
import io
import system
import unix { Metadata }
import ./survey { FileId, file_id }

// Where the map will be saved. `file` is the one that's there now.
pub data Output { folder: FileId, name: Text, file: FileId? }

// An unfinished save of NAME begins with `.NAME.`, or at least with this much of it.
const unfinished_name_bytes = 200

// The file needn't exist yet, but its folder has to.
pub fn output_at(path: Path) -> Output {
  target = file_details.resolve_link(path)
  folder = match FileInfo.open_parent(target, :read) {
    :ok(opened) => file_details.metadata_of(opened)
    :failed(reason) => fail io.error(path, reason)
  }

  (before, after) = "{target}".cut_last('/')
  Output {
    folder: file_id(folder),
    name: after else before,
    file: file_details.metadata(path, follow: true).map(file_id),
  }
}

// Whether this file in the map's folder is the map, or an unfinished save of it. That goes by name,
// since a save leaves the map's other hard links behind, and another run may replace it meanwhile.
pub fn Output.includes(self, name: [u8], metadata: Metadata) -> Bool {
  own_name = system.raw_name_bytes(@name)
  name == own_name
    or (metadata.links == 1 and file_id(metadata) == @file)  // The disk may ignore case.
    or (file_trees.is_unfinished(name)
      and name.starts_with(concat([".", own_name, "."]).first_items(unfinished_name_bytes)))
}
