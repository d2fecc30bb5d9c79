// A survey lists what's in a folder tree, and what couldn't be seen. walks.stet makes one.
import system { FsError }
import unix { Metadata }
import ./plans { ByteCount }

part proofs/survey

pub data FileId { device: Int, inode: Int }

pub fn file_id(metadata: Metadata) -> FileId {
  FileId { device: metadata.device, inode: metadata.inode }
}

// A `linked` file has more than one name.
pub type Kind = folder | file | linked(FileId)

// A folder whose contents are missing from the survey, wholly or in part.
pub data Gap { path: Text, cause: Cause }
pub type Cause = unreadable(FsError) | other_file_system

// A name that the walk passes over unasked: the map's, an unfinished save's, or that of a folder
// that it has met before. A map can't depend on whether it exists yet, so only a report uses these.
pub data Uncounted { name: Text, is_folder: Bool }

// A survey is a list of these. It starts with the top folder, at depth 0, and each folder is
// followed by all that's below it. `bytes` is the space allocated to the entry itself. Of what's
// skipped, a survey only says that it's there.
pub data Entry {
  name: Text,
  depth: Int,
  kind: Kind,
  bytes: ByteCount,
  gap: Box<Gap>? = none,
  is_skipped: Bool = false,
  has_unseen_names: Bool = false,           // it has more hard links than the walk found
  uncounted: Box<List<Uncounted>>? = none,  // in this folder
} where not is_skipped or (bytes == 0 and gap is none and kind is not :linked(_))

// Whether the survey lacks some or all of its size.
pub fn Entry.is_unmeasured(self) -> Bool { @gap is not none or @is_skipped }

// Whether there may be more in it than the survey lists.
pub fn Entry.hides_contents(self) -> Bool { @gap is not none or (@is_skipped and @kind is :folder) }

// The number of entries that have this gap.
pub spec fn gap_count(entries: [Entry], gap: Gap) -> Int {
  entries.count(entry => entry.gap is some(own) and own.value == gap)
}

pub spec fn Entry.is_unreadable(self) -> Bool {
  @gap is some(gap) and gap.value.cause is :unreadable(_)
}

// Paths are relative to the top folder, whose own is empty.
pub fn path_in(folder: Str, name: Str) -> Text {
  claim result == joined(folder, name)

  if folder.is_empty() { name } else { "{folder}/{name}" }
}

pub spec fn joined(folder: [u8], name: [u8]) -> [u8] {
  if folder.is_empty() { name } else { folder + ['/'] + name }
}

pub spec fn is_among(path: [u8], paths: Set<Text>) -> Bool {
  any known in paths { known == path }
}

pub spec fn is_name(name: [u8]) -> Bool { not name.is_empty() and not name.has('/') }

// The entry at this position is directly in the first one.
pub spec fn is_child(entries: [Entry], at: Int) -> Bool {
  1 <= at < entries.size and every earlier in 1..at { entries[earlier].depth >= entries[at].depth }
}

// The entry at this position, and all that's below it.
pub spec fn subtree_at(entries: [Entry], at: Int) -> [Entry] {
  if 0 <= at < entries.size { entries[at..subtree_end(entries, at, at + 1)] } else { [] }
}

pub spec fn subtree_end(entries: [Entry], at: Int, from: Int) -> Int {
  require 0 <= at < from <= entries.size
  decreases entries.size - from
  claim from <= result <= entries.size
  claim every inner in from..result { entries[inner].depth > entries[at].depth }
  claim result == entries.size or entries[result].depth <= entries[at].depth

  if from < entries.size and entries[from].depth > entries[at].depth {
    subtree_end(entries, at, from + 1)
  } else {
    from
  }
}

// No name is empty or has a slash, and no folder lists one twice. Only a damaged file system, or a
// folder that changes as it's read, gives any other survey.
pub spec fn has_sound_names(entries: [Entry]) -> Bool {
  decreases entries.size

  every at in 1..entries.size {
    if is_child(entries, at) {
      is_name(entries[at].name)
        and (every earlier in 1..at {
          not is_child(entries, earlier) or entries[earlier].name != entries[at].name
        })
        and has_sound_names(subtree_at(entries, at))
    }
  }
}
