// Works out which of the files that a walk meets are names for the same data.
import unix { Metadata }
import ./survey { Entry, FileId, file_id }

pub type LinkTally {
  output: FileId?,                         // the map that's about to be replaced
  files: List<(Size, FileId)> = [],        // each with its position in the survey
  linked_files: Map<FileId, Int> = Map(),  // each with the number of its names still to be found
}

pub fn LinkTally.new(output: FileId?) -> LinkTally { LinkTally { output } }

pub fn LinkTally.add(edit self, position: Size, metadata: Metadata) {
  id = file_id(metadata)
  names = @name_count(metadata)
  if names > 1 { @linked_files.get_or_insert(id, names) -= 1 }
  @files.push((position, id))
}

// The map's own name doesn't count, since saving takes it away, and the next survey has to match.
// Another run may have taken it already, so a file that's met twice still counts as linked.
fn LinkTally.name_count(self, metadata: Metadata) -> Int {
  id = file_id(metadata)
  if id != @output or @files.any(((_, met)) => met == id) { return metadata.links }

  metadata.links - 1
}

// This waits for the end of the walk, since a file can gain or lose a name on the way. An inode
// that never shows a second name isn't a link, even if it's met twice: it may have been reused.
pub fn LinkTally.identify_links(self, edit entries: [Entry]) {
  for (at, id) in @files {
    unseen = @linked_files.get(id) else continue
    entries[at].kind = :linked(id)
    entries[at].has_unseen_names = unseen > 0
  }
}
