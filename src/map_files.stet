// A map is an SVG file that carries its own layout, so the two are always saved together.
import io
import ./layouts { Layout }
import ./ledgers { Ledger }

// Every map begins with this, and has its layout and any ledger in these elements.
const signature = `<svg class="diskmap"`
const layout_tag = `<desc id="layout">`
const ledger_tag = `<desc id="ledger">`

// Only a map with no ledger has this, so damage to a ledger's tag can't pass for having none.
const layout_alone = `<defs><desc id="layout">`

pub data Unusable { path: Text, problem: Problem }

pub table Problem   | message: LogLine {
  not_a_map         | "isn't a disk map, so it was left alone"
  unreadable_layout | "has a layout that's damaged or from a newer version. Use --fresh to start over"
  unreadable_ledger | "has a record that's damaged or from a newer version, so it can't be compared"
}

pub Unusable is Shown {
  fn text(self) -> LogLine { "{@path} {@problem.message}" }
}

// Returns false if the file is missing or empty, and fails if it's anything else but a map.
pub fn holds_map(path: Path) -> Bool {
  stat = io.stat(path) else return false
  if stat.kind is :file {
    if stat.size == 0 { return false }
    if io.open(path).read_exact(0, signature.size) == signature.bytes { return true }
  }

  fail Unusable { path: "{path}", problem: :not_a_map }
}

// What a survey takes from the map that it follows.
pub data Previous { layout: Layout = Layout {}, ledger: Ledger? = none }

pub fn read_previous(path: Path, wants_ledger: Bool) -> Previous {
  _ = holds_map(path)
  map = io.read(path)
  layout = layout_in(map) else fail Unusable { path: "{path}", problem: :unreadable_layout }
  has_ledger = map.contains(ledger_tag) or not map.contains(layout_alone)
  if not wants_ledger or not has_ledger { return Previous { layout } }

  ledger = ledger_in(map) else fail Unusable { path: "{path}", problem: :unreadable_ledger }
  Previous { layout, ledger }
}

pub fn layout_in(map: [u8]) -> Layout? { layouts.decode(try text_after(layout_tag, map)) }
pub fn ledger_in(map: [u8]) -> Ledger? { ledgers.decode(try text_after(ledger_tag, map)) }

fn text_after(tag: Str, map: [u8]) -> Str? {
  (_, some(rest)) = map.cut_bytes(tag) else return none
  (encoded, some(_)) = rest.cut('<') else return none
  encoded.utf8()
}
