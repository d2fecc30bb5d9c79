// The paths that --skip names, and what a survey found at them.
import markup
import system
import unicode
import ./labels
import ./markers { row_height }
import ./survey { Entry }

// A file or folder that a survey found and skipped.
pub data LeftOut { path: Text, is_folder: Bool }

// They're in order of path.
pub fn left_out_of(entries: [Entry]) -> List<LeftOut> {
  var found = List<LeftOut>(), names = List<Str>()
  for entry in entries[1..] {
    names.truncate(entry.depth - 1)
    names.push(entry.name)
    if entry.is_skipped {
      found.push(LeftOut { path: names.join("/"), is_folder: entry.kind is :folder })
    }
  }

  found.sorted_by(thing => system.raw_name_bytes(thing.path))
}

// The key's rows, which go below its first `rows_above`.
pub fn key(left_out: [LeftOut], width: Int, rows_above: Int) -> List<Html> {
  start = "Left out: "
  var rows = List<Html>()
  for at, thing in left_out {
    path = labels.show_path(thing.path) + if thing.is_folder { "/" } else { "" }
    line = start + unicode.truncate_start(path, labels.columns_in(width) - start.size)
    rows.push(
      "\n<text y=\"{(rows_above + at + 1) * row_height + labels.to_baseline}\">{line}</text>"
    )
  }

  rows
}
