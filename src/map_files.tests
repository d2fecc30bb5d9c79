import system { FakeDisk }
import ./maps { compose, home_with, photos }
import ./samples { SampleFile, generated, linked_by_size }

with Fs, Disk, FileInfo, FileControl = FakeDisk.new()

// What a survey takes from a file with these contents, or none if it's refused.
fn taken_from(map: [u8], wants_ledger: Bool) -> Previous? {
  Fs.files["map.svg"] = map
  read_previous("map.svg", wants_ledger) catch Unusable(_) { none }
}

fn expect_refused_or_harmless(damaged: [u8], whole: [u8]) {
  for wants_ledger in [false, true] {
    taken = taken_from(damaged, wants_ledger)
    expect taken is none or taken == taken_from(whole, wants_ledger)
  }
}

test "whichever character of what a map carries is changed, it's refused or reads as before" {
  whole = compose(home_with(photos + [("vm.img", 64 << 20)]), Layout {}, "").picture.into_bytes()
  layout_at = whole.find_bytes(`<desc id="layout">`) else panic("a map has a layout")
  for at in (whole.find_bytes("<defs>") else panic("it carries things"))..whole.size {
    var damaged = copy whole
    damaged[at] = if whole[at] == 'A' { 'B' } else { 'A' }
    expect_refused_or_harmless(damaged, whole)
    if at < layout_at { expect taken_from(damaged, wants_ledger: false) is not none }
  }
}

// A run of bytes is replaced, at this distance from the end of the file.
data Accident { back: u16, lost: Loss, added: List<u8>, is_as_long: Bool }

// This is less than a whole ledger, since a map without one is just a map with no record.
type Loss = Int where 0 <= it <= 64

test "after any accident, a map is refused or reads as before" (
  files: [SampleFile; 4],
  accident: Accident,
) {
  whole = compose(linked_by_size(generated(files)), Layout {}, "").picture.into_bytes()
  start = whole.size - Int(accident.back) % whole.size
  lost = if accident.is_as_long { accident.added.size } else { accident.lost }
  rest = whole[min(start + lost, whole.size)..]
  expect_refused_or_harmless(concat([whole[..start], accident.added, rest]), whole)
}

test "a map's ledger is still read if part of another map has been added to it" {
  whole = compose(home_with(photos), Layout {}, "").picture
  expect_refused_or_harmless(whole + `<defs><desc id="layout">`, whole)
}
