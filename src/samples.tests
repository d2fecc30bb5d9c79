// Surveys and helpers for tests to share.
import ./records { Record }
import ./survey { Entry, FileId, Gap }

// The survey of a tree that has these files, with their sizes, and the folders on their paths. A
// path that ends in `?` is a folder that can't be read.
pub fn survey_of(files: [(Text, Int)]) -> List<Entry> {
  var entries: List<Entry> = [Entry { name: "", depth: 0, kind: :folder, bytes: 0 }]
  var listed = Set<Text>()
  for (path, bytes) in files.sorted_by(((path, _)) => path.replace("/", "\u{1}")) {
    names = path.split('/').list()
    for at, name in names {
      so_far = names[..at + 1].join("/")
      if listed.has(so_far) { continue }

      var entry = Entry { name, depth: at + 1, kind: :folder, bytes: 0 }
      if so_far == path {
        entry.bytes = bytes
        if name.ends_with("?") {
          entry.gap = Box.of(Gap { path, cause: :unreadable(:denied) })
        } else {
          entry.kind = :file
        }
      }

      listed.add(so_far)
      entries.push(entry)
    }
  }

  entries
}

// Each entry, after its path.
pub fn with_paths(entries: [Entry]) -> List<(Text, Entry)> {
  var found = List<(Text, Entry)>(), names = List<Text>()
  for entry in entries {
    names.truncate(max(entry.depth - 1, 0))
    if entry.depth > 0 { names.push(entry.name) }
    found.push((names.join("/"), entry))
  }

  found
}

// The path of each thing in a record.
pub fn recorded_paths(record: Record) -> List<Text> {
  var paths: List<Text> = [""]
  for thing in record.things[1..] { paths.push(survey.path_in(paths[thing.folder], thing.name)) }
  paths
}

// Makes all the files of one size names for the same data.
pub fn linked_by_size(take entries: List<Entry>) -> List<Entry> {
  for edit entry in entries {
    if entry.kind is :file {
      entry.kind = :linked(FileId { device: 1, inode: entry.bytes })
    }
  }

  entries
}

// What the survey would have been, had it skipped these paths.
pub fn skipping(paths: [Text], whole: [Entry]) -> List<Entry> {
  var entries = List<Entry>()
  for (path, entry) in with_paths(whole) {
    if paths.any(skipped => path.starts_with("{skipped}/")) { continue }

    entries.push(
      if entry.depth > 0 and paths.has(path) {
        Entry { ..entry, bytes: 0, gap: none, is_skipped: true }
      } else {
        entry
      }
    )
  }

  entries
}

// A file for a generated tree. There are few names, so two trees have many in common, and sizes
// range from nothing to terabytes.
pub data SampleFile {
  folders: Folders,
  number: FileNumber,
  is_unreadable: Bool,
  size: u8,
  scale: Scale,
}

pub type FolderName = a | b | c
pub type Folders = List<FolderName> where it.size <= 3
pub type FileNumber = Int where 0 <= it < 12

pub table Scale | bytes: Int {
  block         | 512
  small         | 1 << 26
  medium        | 1 << 28
  large         | 1 << 30
  huge          | 1 << 35
}

pub fn SampleFile.path(self) -> Text {
  folders = @folders.map(folder => "{folder.name}/").join("")
  ending = if @is_unreadable { "?" } else { "" }
  "{folders}{@number}{ending}"
}

pub fn generated(files: [SampleFile]) -> List<Entry> {
  var entries = survey_of(files.map(file => (file.path(), file.scale.bytes * file.size)))
  for edit entry in entries {
    if entry.kind is :folder { entry.bytes += 4096 }
  }

  entries
}

// The text after the first `start`, up to the next `end`.
pub fn between(text: Str, start: Str, end: Str) -> Text {
  rest = text.cut_text(start).1 else panic("the start is missing")
  "{rest.cut_text(end).0}"
}
