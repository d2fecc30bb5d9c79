import ./records { Recorded }
import ./samples { SampleFile }

test "a survey's record reads back exactly" (files: List<SampleFile>, limit: u8) {
  ledger = Ledger { record: records.record_of(samples.generated(files), limit % 16) }
  expect decode(ledger.encode()) == ledger
}

// Each thing is given as its folder's position and its size.
fn is_accepted(things: [(Size, Int)]) -> Bool {
  record = Record {
    things: things.map(((folder, size)) => Recorded {
      folder,
      name: "a",
      is_folder: true,
      is_marked: false,
      bytes: size,
    }),
    largest_left_out: 0,
  }

  decode(Ledger { record }.encode()) is not none
}

test "a record that isn't a tree of sizes is refused" {
  expect is_accepted([(0, 9), (0, 5), (1, 5), (0, 4)])
  expect not is_accepted([(0, 9), (0, 5), (0, 5)])
  expect not is_accepted([(0, 9), (each(1, 2, 3), 0), (0, 0)])
}

test "marks are refused if they're larger than any disk" {
  record = records.record_of(samples.survey_of([]))
  most = Int.max_value()
  for (a, b, is_sound) in [(most, -most, true), (most, 1, false), (-most, -1, false)] {
    marks = [a, b].map(size => Line { bytes: size, word: :grew, path: "a", is_folder: false })
    ledger = Ledger { record, marks }
    expect decode(ledger.encode()) == if is_sound { ledger } else { none }
  }
}
