// The paths that --skip names, and what a survey found at them.
import system
import ./survey { Entry }
import ./trees { Tree }

// A path as it was typed, which is counted from the top folder.
pub type SkipPath = Text
  where not it.starts_with("/"), "has to be counted from FOLDER, so it can't begin with /",
    not names_in(it).has(".."), "can't have .. as one of its names",
    not names_in(it).is_empty(), "can't be empty, or FOLDER itself"

fn names_in(path: Str) -> List<Str> {
  path.split('/').filter(name => not name.is_empty() and name != ".")
}

// Each path once, in order, as a walk would spell it.
pub fn plain_paths(typed: [SkipPath]) -> Set<List<u8>> {
  Set.of(typed.map(path => system.raw_name_bytes(names_in(path).join("/"))).sorted())
}

// A file or folder that a survey found and skipped.
pub data Skipped { path: Text, is_folder: Bool }

// They're in order of path.
pub fn skipped_in(entries: [Entry]) -> List<Skipped> {
  if not entries.any(entry => entry.is_skipped) { return [] }  // This saves working out the tree.

  tree = Tree(entries)
  var found = List<Skipped>()
  for at, entry in entries {
    if entry.is_skipped {
      found.push(Skipped { path: tree.path_of(at), is_folder: entry.kind is :folder })
    }
  }

  found.sorted_by(thing => system.raw_name_bytes(thing.path))
}

// The paths that weren't skipped, either by themselves or with a folder above them.
pub fn not_found(paths: Set<List<u8>>, skipped: [Skipped]) -> List<Text> {
  found = Set.of(skipped.map(thing => thing.path))
  paths.map(path => system.decode_file_name(path)).filter(path => not is_within(path, found))
}

fn is_within(path: Str, outer: Set<Text>) -> Bool {
  for at, byte in path.bytes {
    if byte == '/' and outer.has(path[..at]) { return true }
  }

  outer.has(path)
}
