// Surveys a simulated disk of hard links, as they come and go and are put out of sight.
import file_details
import io
import system { FakeDisk }
import ./changes { Line }
import ./map_files { Previous }
import ./maps { Tracking }
import ./samples
import ./survey
import ./walks { Scope }

with Fs, Disk, FileInfo, FileControl = FakeDisk.new()

table Folder | path: Str {
  left       | "a"
  inner      | "a/x"
  right      | "b"
  far        | "c/y/z"
}

// Each is one piece of data, which has this name in every folder that it's linked in.
table File | kib: Int {
  tiny     | 4
  twin     | 4
  large    | 256
}

type Step =
  | toggle_link(Folder, File)
  | toggle_growth(File)
  | toggle_lock(Folder)
  | toggle_skip(Folder, File?)
  | show_all

fn path_of(folder: Folder, file: File) -> Text { "{folder.path}/{file.name}" }

fn on_disk(path: Str) -> Path {
  top: Path = "top"
  top.inside(path) else panic("the names are plain")
}

type Drive {
  links: Set<(Folder, File)> = Set(),
  locked: Set<Folder> = Set(),
  skipped: Set<Text> = Set(),
  previous: Previous = Previous {},
}

// The ballast is too much for any file but the large one to get a rectangle.
fn Drive.new(links: [(Folder, File)]) -> Drive {
  for folder in Folder.all { io.make_folders(on_disk(folder.path), durable: false) }
  Fs.files["top/ballast"] = List.filled(2 << 20, u8(1))

  var drive = Drive {}
  for (folder, file) in Set.of(links) { drive.apply(:toggle_link(folder, file)) }
  _ = drive.survey()
  drive
}

fn Drive.folders_with(self, file: File) -> List<Folder> {
  Folder.all.filter(folder => @links.has((folder, file)))
}

fn toggle<T: Key + Copy>(edit set: Set<T>, take item: T) {
  if set.has(item) { set.swap_remove(item) } else { set.add(item) }
}

fn Drive.apply(edit self, step: Step) {
  match step {
    :toggle_link(folder, file) => {
      path = on_disk(path_of(folder, file))
      if @links.has((folder, file)) {
        io.remove(path, durable: false)
      } else if @folders_with(file).first() is some(other) {
        file_details.make_hard_link(on_disk(path_of(other, file)), path)
      } else {
        io.save(path, List.filled(file.kib << 10, u8(1)), durable: false)
      }

      toggle(edit @links, (folder, file))
    }
    :toggle_growth(file) => if @folders_with(file).first() is some(folder) {
      opened = io.open_to_write(on_disk(path_of(folder, file)), durable: false)
      least = file.kib << 10
      if opened.size() > least {
        opened.resize(least)
      } else {
        opened.add(List.filled(least, u8(1)))
      }
    }
    :toggle_lock(folder) => toggle(edit @locked, folder)
    :toggle_skip(folder, some(file)) => toggle(edit @skipped, path_of(folder, file))
    :toggle_skip(folder, none) => toggle(edit @skipped, "{folder.path}")
    :show_all => {
      @locked.clear()
      @skipped.clear()
    }
  }
}

// Returns the report's lines. A repeat has to give the same file.
fn Drive.survey(edit self) -> List<Line> {
  locked = Folder.all.filter(folder => @locked.has(folder))
  for folder in reverse locked { file_details.chmod(on_disk(folder.path), 0) }
  entries = walks.walk("top", Scope { skips: Set.of(@skipped.map(path => copy path.bytes)) })
  for folder in locked { file_details.chmod(on_disk(folder.path), 0o755) }

  outcome = @follow(entries)
  expect @follow(entries).picture == outcome.picture
  outcome.report?.lines else []
}

fn Drive.follow(edit self, entries: [survey.Entry]) -> maps.Outcome {
  tracking: Tracking = if @previous.ledger is some(ledger) { :compare(ledger) } else { :record }
  outcome = maps.compose(entries, @previous.layout, "", tracking)
  Fs.files["map.svg"] = copy outcome.picture.bytes
  @previous = map_files.read_previous("map.svg", wants_ledger: true)
  outcome
}

fn Drive.could_see(self, folder: Folder, file: File) -> Bool {
  hiding = @skipped.keys() + @locked.map(one => "{one.path}")
  not hiding.any(path => "{path_of(folder, file)}/".starts_with("{path}/"))
}

// The folders in which the latest map counted this data.
fn Drive.holders(self, file: File) -> List<Folder> {
  record = @previous.ledger?.record else panic("it has a record")
  paths = samples.recorded_paths(record)
  Folder.all.filter(
    folder => paths.find(path_of(folder, file)) is some(at) and record.things[at].bytes > 0
  )
}

test "linked data counts once, and under its own name whenever that's in sight" (
  links: [(Folder, File); 9],
  history: [[Step; 2]; 6],
) {
  var drive = Drive(links)

  // Where each counted when everything was last in sight, unless that's been seen to be over.
  var homes = Map<File, Folder>()
  for steps in history {
    for file in File.all {
      names = drive.folders_with(file)
      if homes.get(file) is some(home) and drive.could_see(home, file) {
        if not names.has(home) or names.size == 1 { homes.swap_remove(file) }
      }

      if drive.locked.is_empty() and drive.skipped.is_empty() and names.size > 1 {
        homes[file] = drive.holders(file)[0]
      }
    }

    for step in steps { drive.apply(step) }
    _ = drive.survey()
    for file in File.all {
      seen = drive.folders_with(file).filter(folder => drive.could_see(folder, file))
      expect drive.holders(file).size == min(seen.size, 1)
      if homes.get(file) is some(home) and seen.has(home) { expect drive.holders(file) == [home] }
    }
  }
}

fn Step.file_changed(self) -> File? {
  match self {
    :toggle_link(_, file) | :toggle_growth(file) => file
    :toggle_lock(_) | :toggle_skip(_, _) | :show_all => none
  }
}

test "all that a report says of data that nobody touched is that it's unseen" (
  links: [(Folder, File); 9],
  history: [[Step; 2]; 6],
) {
  var drive = Drive(links)
  for steps in history {
    for step in steps { drive.apply(step) }
    touched = steps.filter_map(step => step.file_changed())
    for line in drive.survey() {
      if line.word is :unseen { continue }

      // A small change may pass up to a folder's line.
      expect touched.any(file => line.is_folder or line.path.ends_with("/{file.name}"))
    }
  }
}
