// Reads maps from the disk, and refuses files that can't be used as one.
import io
import ./layouts { Layout }
import ./ledgers { Ledger }
import ./map_format { has_ledger, layout_in, ledger_in, signature }

pub data Unusable { path: Text, problem: Problem }

pub table Problem   | message: LogLine {
  not_a_map         | "isn't a disk map, so it was left alone"
  unreadable_layout | "has a layout that's damaged or from a newer version. Use --fresh to start over"
  unreadable_ledger | "has a record that's damaged or from a newer version, so it can't be compared"
}

pub Unusable is Shown {
  fn text(self) -> LogLine { "{@path} {@problem.message}" }
}

// Returns false if the file is missing or empty, and fails if it's anything else but a map.
pub fn holds_map(path: Path) -> Bool {
  stat = io.stat(path) else return false
  if stat.kind is :file {
    if stat.size == 0 { return false }
    if io.open(path).read_exact(0, signature.size) == signature.bytes { return true }
  }

  fail Unusable { path: "{path}", problem: :not_a_map }
}

// What a survey takes from the map that it follows.
pub data Previous { layout: Layout = Layout {}, ledger: Ledger? = none }

pub fn read_previous(path: Path, wants_ledger: Bool) -> Previous {
  _ = holds_map(path)
  map = io.read(path)
  layout = layout_in(map) else fail Unusable { path: "{path}", problem: :unreadable_layout }
  if not wants_ledger or not has_ledger(map) { return Previous { layout } }

  ledger = ledger_in(map) else fail Unusable { path: "{path}", problem: :unreadable_ledger }
  Previous { layout, ledger }
}
