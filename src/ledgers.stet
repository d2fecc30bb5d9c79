// What a map keeps for the next survey's report, and how that's saved. It's apart from the layout,
// so only a survey that reports has to read it.
import bytes { Bytes }
import ./changes { Line, Report }
import ./records { Record }
import ./seals
import ./survey { Entry }

// `marks` are the lines that the picture shows.
pub data Ledger { record: Record, marks: List<Line> = [] }

Ledger is Bytes { is_saved = true }

// Returns the next map's ledger, and the report. While the record stays the same so do the marks,
// or repeating a command would change the map.
pub fn Ledger.compare(self, counted: [Entry]) -> (Ledger, Report) {
  claim result.1.adds_up() and result.1.total == result.0.record.total() - @record.total()
  claim result.0.record == records.record_of(counted)
  claim if result.0.record == @record {
    result.0 == self and result.1.lines.is_empty() and result.1.total == 0
  }

  record = records.record_of(counted)
  if record == @record { return (self, Report { lines: [], total: 0 }) }

  report = changes.compare(@record, counted)
  (Ledger { record, marks: report.lines.filter(line => line.word is not :unseen) }, report)
}

pub fn Ledger.encode(self) -> Text { seals.seal(bytes.encode(self)) }

pub fn decode(text: Str) -> Ledger? {
  ledger = try bytes.try_decode<Ledger>(try seals.unseal(text))
  if ledger.record.is_sound() and can_be_added(ledger.marks) { ledger } else { none }
}

// A report's growth is at most one map's total, and its loss at most the other's.
fn can_be_added(lines: [Line]) -> Bool {
  var growth: i128 = 0, loss: i128 = 0
  for line in lines {
    if line.bytes > 0 { growth += line.bytes } else { loss -= line.bytes }
  }

  max(growth, loss) <= Int.max_value()
}
