// Looks up paths in a survey, to tell what's gone from what was skipped or couldn't be seen.
import ./survey { Entry }
import ./trees { Tree }

// Each entry's position, by its folder's position and its own name.
pub type Index { entries: [Entry], positions: Map<(Size, Str), Size> }

pub fn Index.new(entries: [Entry]) -> Index {
  var positions = Map<(Size, Str), Size>()
  positions.reserve(entries.size)
  tree = Tree(entries)
  for at in 1..entries.size { positions[(tree.folders[at], entries[at].name[..])] = at }

  Index { entries, positions }
}

// Whether the survey shows that there's nothing at this path.
pub fn Index.is_gone(self, path: Str) -> Bool {
  var at: Size = 0
  for name in path.split('/') {
    at = @positions.get((at, name)) else return not @entries[at].hides_contents()
  }

  false
}
