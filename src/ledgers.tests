import ./maps { home_with, photos }
import ./records { Recorded }
import ./samples { SampleFile }

test "a survey's record reads back exactly" (files: List<SampleFile>, limit: u8) {
  ledger = Ledger { record: records.record_of(samples.generated(files), limit % 16) }
  expect decode(ledger.encode()) == ledger
}

// The names of saved fields are part of the text, so renaming one takes an `as`.
test "a ledger with every part is saved as it always has been" {
  top = Recorded { folder: 0, name: "", is_folder: true, is_unmeasured: true, bytes: 9 }
  file = Recorded {
    folder: 0,
    name: "a",
    is_folder: false,
    is_unmeasured: false,
    bytes: 5,
    inode: 7,
  }

  ledger = Ledger {
    record: Record { things: [top, file], largest_left_out: 2 },
    marks: [Line { bytes: 3, word: :grew, path: "a", is_folder: false }],
  }

  saved =
    "c2VhbGVko0Ox/1KDNAKC/AFf4YINX07RAqIGBQffMLNszYTdh7W14EAAAQEJB0FhAAAABaEEZYPNhLW1scnA9JUAA0Fh"
  expect ledger.encode() == saved and decode(saved) == ledger
}

test "a ledger from before there were checksums is compared with" {
  ledger = decode(
    "gvwBX+GCDV9O0QCoBd8ws2zNhN2HtbVAAAEAGgDQH0lEb3dubG9hZHMAAQAaABAQR29sZC56aXABAAAaAAAQRlBob3RvcwABABoAsA9BYQMAABoAkAFBYgMAABoAIANBYwMAABoAsARBZAMAABoAQAZg"
  ) else panic("it didn't read")
  expect ledger.compare(home_with(photos)).1 == Report { lines: [], total: 0 }
  expect ledger.compare(home_with(photos[1..])).1.lines.map(line => line.path) == ["Photos/a"]
}

// Each thing is given as its folder's position and its size.
fn is_accepted(things: [(Size, Int)]) -> Bool {
  record = Record {
    things: things.map(((folder, size)) => Recorded {
      folder,
      name: "a",
      is_folder: true,
      is_unmeasured: false,
      bytes: size,
    }),
    largest_left_out: 0,
  }

  decode(Ledger { record }.encode()) is not none
}

test "a record that isn't a tree of sizes is refused" {
  expect is_accepted([(0, 9), (0, 5), (1, 5), (0, 4)])
  expect not is_accepted([(0, 9), (0, 5), (0, 5)])
  expect not is_accepted([(0, 9), (each(1, 2, 3), 0), (0, 0)])
}

test "marks are refused if they're larger than any disk" {
  record = records.record_of(samples.survey_of([]))
  most = Int.max_value()
  for (a, b, is_sound) in [(most, -most, true), (most, 1, false), (-most, -1, false)] {
    marks = [a, b].map(size => Line { bytes: size, word: :grew, path: "a", is_folder: false })
    ledger = Ledger { record, marks }
    expect decode(ledger.encode()) == if is_sound { ledger } else { none }
  }
}
