// Looks up paths in a survey, to tell what's gone from what was skipped or couldn't be seen.
import ./survey { Entry }

// Each entry's position, by its folder's position and its own name.
pub type Index { entries: [Entry], positions: Map<(Size, Str), Size> }

pub fn Index.new(entries: [Entry]) -> Index {
  var positions = Map<(Size, Str), Size>()
  positions.reserve(entries.size)
  var trail: List<Size> = [0]  // the positions of the latest entry and the folders above it
  for at in 1..entries.size {
    trail.truncate(entries[at].depth)
    positions[(trail[entries[at].depth - 1], entries[at].name[..])] = at
    trail.push(at)
  }

  Index { entries, positions }
}

// Whether the survey shows that there's nothing at this path.
pub fn Index.is_gone(self, path: Str) -> Bool {
  var at: Size = 0
  for name in path.split('/') {
    at = @positions.get((at, name)) else return not @entries[at].hides_contents()
  }

  false
}
