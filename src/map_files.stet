// A map is an SVG file that carries its own layout, so the two are always saved together.
import io
import ./drawing
import ./hard_links
import ./layouts { Layout }
import ./markers
import ./survey { Entry, Gap }
import ./tiles

// Every map begins with this, and has its layout in this element.
const signature = `<svg class="diskmap"`
const layout_tag = `<desc id="layout">`

pub data Unusable { path: Text, problem: Problem }

pub table Problem   | message: LogLine {
  not_a_map         | "isn't a disk map, so it was left alone"
  unreadable_layout | "has a layout that's damaged or from a newer version. Use --fresh to start over"
}

pub Unusable is Shown {
  fn text(self) -> LogLine { "{@path} {@problem.message}" }
}

// Returns the contents of a survey's map.
pub fn compose(take entries: List<Entry>, previous: Layout, title: Str) -> Text {
  claim drawing.draw returned result
  claim before drawing.draw(top, _, _) {
    if hard_links.links_agree(entries) { top.facts.total == hard_links.space_used(entries) }
  }

  // Each gap in the survey is on a marker, and an unreadable one makes the total incomplete.
  claim before drawing.draw(top, _, _) {
    if markers.place(top) returns pins {
      every gap: Gap {
        markers.gap_count(pins, gap) == survey.gap_count(entries, gap)
      }
    }
  }

  claim before drawing.draw(top, _, _) {
    top.facts.is_incomplete == any entry in entries { entry.is_unreadable() }
  }

  hard_links.count_once(edit entries, previous)
  top = tiles.lay_out(entries, previous)
  var layout = top.layout()
  hard_links.pin_owners(entries, edit layout)
  drawing.draw(top, title, layout.encode())
}

// Returns false if the file is missing or empty, and fails if it's anything else but a map.
pub fn holds_map(path: Path) -> Bool {
  stat = io.stat(path) else return false
  if stat.kind is :file {
    if stat.size == 0 { return false }
    if io.open(path).read_exact(0, signature.size) == signature.bytes { return true }
  }

  fail Unusable { path: "{path}", problem: :not_a_map }
}

pub fn read_layout(path: Path) -> Layout {
  _ = holds_map(path)
  layout_in(io.read(path)) else fail Unusable { path: "{path}", problem: :unreadable_layout }
}

pub fn layout_in(map: [u8]) -> Layout? {
  (_, some(rest)) = map.cut_bytes(layout_tag) else return none
  (encoded, some(_)) = rest.cut('<') else return none
  layouts.decode(try encoded.utf8())
}
