// Reads maps from the disk, and refuses files that can't be used as one.
import io
import ./layouts { Layout }
import ./ledgers { Ledger }
import ./map_format { has_ledger, layout_in, ledger_in, signature }

pub data Unusable { path: Text, problem: Problem }

pub table Problem   | message: LogLine {
  not_a_map         | "isn't a disk map, so it was left alone"
  unreadable_layout | "has a layout that's damaged or from a newer version. Use --fresh to start over"
  unreadable_ledger | "has a record that's damaged or from a newer version, so it can't be compared"
}

pub Unusable is Shown {
  fn text(self) -> LogLine { "{@path} {@problem.message}" }
}

// Returns false if the file is missing or empty, and fails if it's anything else but a map.
pub fn holds_map(path: Path) -> Bool {
  stat = io.stat(path) else return false
  if stat.kind is :file {
    if stat.size == 0 { return false }
    if io.open(path).read_exact(0, signature.size) == signature.bytes { return true }
  }

  fail Unusable { path: "{path}", problem: :not_a_map }
}

// What a survey takes from the map that it follows.
pub data Previous { layout: Layout = Layout {}, ledger: Ledger? = none }

// The map that a survey follows: the one that it will replace, the one at this path, or neither.
pub type Source = own_map | given(Path) | nothing

// What a survey that will be saved at `map` takes from its source. Whatever that is, this fails if
// `map` holds something that mustn't be replaced.
pub fn previous_for(map: Path, source: Source, wants_ledger: Bool) -> Previous {
  has_map = holds_map(map)
  match source {
    :nothing => Previous {}
    :own_map => if has_map { read_previous(map, wants_ledger) } else { Previous {} }
    :given(path) => {
      previous = read_previous(path, wants_ledger)
      ledger = previous.ledger else return previous
      if has_map and holds_ledger(map, ledger) { return previous }

      // Another map's marks are from a comparison that wasn't asked for.
      Previous { ..previous, ledger: Ledger { record: ledger.record } }
    }
  }
}

// A given map may be the survey's own by another name, or a copy of it, so this goes by contents.
// Damage is no reason to fail here, since this isn't the map that's followed.
fn holds_ledger(map: Path, ledger: Ledger) -> Bool { ledger_in(io.read(map)) == ledger }

pub fn read_previous(path: Path, wants_ledger: Bool) -> Previous {
  _ = holds_map(path)
  map = io.read(path)
  layout = layout_in(map) else fail Unusable { path: "{path}", problem: :unreadable_layout }
  if not wants_ledger or not has_ledger(map) { return Previous { layout } }

  ledger = ledger_in(map) else fail Unusable { path: "{path}", problem: :unreadable_ledger }
  Previous { layout, ledger }
}
