// These tests run the real main on a simulated machine.
import codec
import file_details
import io
import server/scenarios {
  CommandResult, check_all_or_nothing, check_concurrent, main_host, read_file, run_command,
  write_file,
}

fn write_kib(path: Str, kib: Int) { write_file(path, List.filled(kib * 1024, u8(1))) }

// Each folder takes 4 KiB, so home's total is 2,084,864 bytes. It has no map yet.
fn with_home(scene: fn()) {
  scenarios.run(main, autostart: false, () => {
    write_kib("home/Downloads/old.zip", 1024)
    for at, name in ["a", "b", "c", "d"] { write_kib("home/Photos/{name}", 100 * (at + 1)) }
    scene()
  })
}

// Runs a command that has to succeed quietly, and returns the picture in map.svg.
fn drawn(command: Str = "home map.svg") -> Text {
  expect run_command(command) == CommandResult {}
  read_file("map.svg") else panic("no map was written")
}

test "a map names its folders and files, with their sizes" with scenarios {
  with_home(() => {
    map = drawn()
    expect map.contains("<title>Disk map of /here/home</title>")
    expect map.contains("<title>Photos/b: 200.0 KiB (204,800 bytes)</title>")
    expect map.contains(">old.zip</text>") and map.contains(">1.0 MiB</text>")
  })
}

test "a name can't add markup to the picture" with scenarios {
  with_home(() => {
    write_kib("home/<script>&\u{1b}", 400)
    map = drawn()
    expect map.contains(">&lt;script&gt;&amp;\u{fffd}</text>") and not map.contains("<script")
  })
}

test "each kind of failure has its exit code" with scenarios {
  with_home(() => {
    expect run_command("nowhere map.svg")
      == CommandResult { exit_code: 1, stderr: "diskmap: \"nowhere\": no such file or folder\n" }
    expect run_command("home/Photos/a map.svg").exit_code == 1
    expect run_command("home nowhere/map.svg").exit_code == 1
    expect run_command("home").exit_code == 2
    expect read_file("map.svg") is none
  })
}

test "an unreadable folder is marked and reported, and its contents aren't counted" with scenarios {
  with_home(() => {
    file_details.chmod("home/Photos", 0)
    outcome = run_command("home map.svg")
    expect outcome == CommandResult {
      stderr: "diskmap: Photos: size unknown, couldn't be read (access is denied)\n",
    }

    map = read_file("map.svg") else panic("no map was written")
    expect map.contains("<title>Photos: size unknown") and map.contains("<circle")
    expect map.contains("/here/home · 1.0 MiB + ?") and bytes_at(".") == 1_060_864
  })
}

test "another file system gets a gray marker, unless it's entered" with scenarios {
  with_home(() => {
    main_host().edit_disk(disk => disk.mount("home/Photos"))
    expect run_command("home map.svg")
      == CommandResult { stderr: "diskmap: Photos: another file system, not entered\n" }

    map = read_file("map.svg") else panic("no map was written")
    expect map.contains("<title>Photos: another file system") and map.contains(`fill="#667085"`)
    expect map.contains("/here/home · 1.0 MiB<") and not map.contains("+ ?")
    expect bytes_at(".") == 1_056_768
    expect drawn("home map.svg --cross-mounts").contains("/here/home · 2.0 MiB<")
    expect bytes_at(".") == 2_084_864
  })
}

test "a new hard link changes neither the total nor the place of its data" with scenarios {
  with_home(() => {
    _ = drawn()
    file_details.make_hard_link("home/Downloads/old.zip", "home/A-copy.zip")
    map = drawn()
    expect map.contains("/here/home · 2.0 MiB<") and bytes_at(".") == 2_084_864
    expect map.contains("<title>Downloads/old.zip: 1.0 MiB") and not map.contains("A-copy.zip")
    expect drawn() == map
  })
}

test "an unchanged tree gives the same picture, even with the map inside it" with scenarios {
  with_home(() => {
    first = drawn(". map.svg")
    expect drawn(". map.svg") == first and drawn("/here/ map.svg") == first
  })
}

test "an unchanged tree gives the same picture, even if a backup has a link to the map"
    with scenarios {
  with_home(() => {
    _ = drawn(". map.svg")
    file_details.make_hard_link("map.svg", "home/map.svg")
    first = drawn(". map.svg")
    expect drawn(". map.svg") == first
  })
}

test "what a killed survey left of its map isn't drawn" with scenarios {
  with_home(() => {
    first = drawn(". map.svg")
    write_file(".map.svg.230521a48333dff8.saving~", first)
    expect drawn(". map.svg") == first
  })
}

test "a map isn't counted under another spelling, on a disk that ignores case" with scenarios {
  with_home(() => {
    main_host().edit_disk(disk => disk.ignores_case = true)
    first = drawn(". map.svg")
    expect run_command(". MAP.svg") == CommandResult {} and io.read_text("map.svg") == first
  })
}

// A name that could be taken for the map's, in its folder or in another.
data Lookalike { folder: Place, name: LookalikeName, is_link: Bool }

type Place = top | inner | outside

fn Place.path_of(self, name: Literal) -> Path {
  match self {
    :top => "home/{name}"
    :inner => "home/Downloads/{name}"
    :outside => "{name}"
  }
}

table LookalikeName | file_name: Literal {
  same              | "map.svg"
  longer            | "map.svg.bak"
  unfinished        | ".map.svg.230521a48333dff8.saving~"
  other_unfinished  | ".map.svgz.230521a48333dff8.saving~"
}

// What `du` would say of home, if these names were removed.
fn space_apart_from(paths: [Text]) -> Int {
  var sizes = Map<Int, Int>()
  for entry in io.walk("home", _ => true) {
    metadata = file_details.metadata(entry.path, false) else panic("it was just listed")
    if not paths.has("home/{entry.name}") { sizes[metadata.inode] = metadata.blocks * 512 }
  }

  4096 + sizes.values().sum()
}

test "a map counts all but itself and its unfinished saves, wherever it is" (
  place: Place,
  is_named_by_link: Bool,
  has_earlier_map: Bool,
  lookalikes: List<Lookalike>,
) with scenarios {
  with_home(() => {
    map = place.path_of("map.svg")
    file_details.make_symlink(map, "link.svg")
    command = if is_named_by_link { "home link.svg" } else { "home {map}" }
    if has_earlier_map { expect run_command(command) == CommandResult {} }

    for Lookalike { folder, name, is_link } in lookalikes {
      path = folder.path_of(name.file_name)
      if io.exists(path) or (folder == place and name is :same) { continue }

      if is_link and has_earlier_map {
        file_details.make_hard_link(map, path)
      } else {
        write_kib("{path}", 8)
      }
    }

    expect run_command(command) == CommandResult {}
    picture = io.read_text(map)
    space = space_apart_from(["{map}", "{place.path_of(LookalikeName.unfinished.file_name)}"])
    expect picture.contains("<g data-total=\"{space}\" data-own=\"4096\"><title>.:")
    expect run_command(command) == CommandResult {} and io.read_text(map) == picture
  })
}

test "a map keeps to its own layout, or another's, unless it's told to start over" with scenarios {
  with_home(() => {
    write_file("monday.svg", drawn())
    write_kib("home/Photos/a", 900)
    steady = drawn()
    expect drawn("home map.svg --cross-mounts") == steady
    expect drawn("home map.svg --fresh") != steady
    expect drawn("home map.svg --previous monday.svg") == steady
    expect run_command("home map.svg --previous sunday.svg").exit_code == 1
    expect run_command("home map.svg --previous monday.svg --fresh").exit_code == 2
  })
}

test "what's hidden is taken from another map too, and forgotten on starting over" with scenarios {
  with_home(() => {
    _ = drawn()
    write_kib("home/Photos/a", 900)
    learned = drawn()
    expect run_command("home first.svg") == CommandResult {} and read_file("first.svg") != learned

    file_details.chmod("home/Photos", 0)
    expect run_command("home map.svg").exit_code == 0
    file_details.chmod("home/Photos", 0o755)
    expect run_command("home new.svg --previous map.svg") == CommandResult {}
    expect read_file("new.svg") == learned
    expect drawn("home map.svg --fresh") == read_file("first.svg")
  })
}

test "a file that isn't a map is never replaced" with scenarios {
  with_home(() => {
    _ = drawn()
    write_file("logo.svg", "<svg>precious</svg>")
    for option in ["", " --fresh", " --previous map.svg"] {
      expect run_command("home logo.svg{option}") == CommandResult {
        exit_code: 1,
        stderr: "diskmap: \"logo.svg\" isn't a disk map, so it was left alone\n",
      }
    }

    expect read_file("logo.svg") == "<svg>precious</svg>"
  })
}

test "a file that isn't a map is kept, however short it is" (first: u8, rest: List<u8>)
    with scenarios {
  with_home(() => {
    contents: List<u8> = [first] + rest
    write_file("precious", contents)
    expect run_command("home precious --fresh").exit_code == 1 and io.read("precious") == contents
  })
}

test "a damaged map is only replaced on request, and an empty file always" with scenarios {
  with_home(() => {
    whole = drawn()
    write_file("map.svg", whole.first_bytes(500))
    expect run_command("home map.svg").stderr.contains("Use --fresh")
    expect drawn("home map.svg --fresh") == whole

    write_file("map.svg", "")
    expect drawn() == whole
  })
}

test "whatever interrupts a survey, the map is the old one or the new one" with scenarios {
  with_home(() => {
    _ = drawn()
    write_kib("home/download", 300)

    // A failed read rightly gives a third map, with a marker, so errors have the next test.
    check_all_or_nothing("home map.svg", except: [:error])
  })
}

test "whichever call fails, the map is whole, and says so if it missed anything" with scenarios {
  with_home(() => {
    earlier = drawn()
    write_kib("home/download", 300)
    later = drawn()
    for passing_calls in 0..120 {
      write_file("map.svg", earlier)
      main_host().edit_disk(disk => disk.failing_calls = [passing_calls])
      outcome = run_command("home map.svg")
      has_failed = main_host().edit_disk(disk => disk.failing_calls.pop() is none)
      if not has_failed { return }

      map = read_file("map.svg") else panic("the map is gone")
      if outcome.exit_code != 0 {
        expect outcome.exit_code == 1 and (map == earlier or map == later)
      } else if outcome.stderr.contains("size unknown") {
        expect map.contains("size unknown") and map.ends_with("</svg>\n")
      } else {
        expect map == later
      }
    }

    panic("some calls weren't tried")
  })
}

test "two surveys at once act as if one ran after the other" with scenarios {
  with_home(() => {
    _ = drawn()
    write_kib("home/download", 300)
    check_concurrent("home map.svg", "home map.svg")
  })
}

test "two surveys at once don't draw each other's maps" with scenarios {
  with_home(() => {
    _ = drawn(". map.svg")
    check_concurrent(". map.svg", ". map.svg")
  })
}

test "a map records what's too small to draw, unless it's told not to" with scenarios {
  with_home(() => {
    write_kib("home/download", 8000)
    write_kib("home/secret.txt", 4)
    recorded = drawn()
    record = map_files.ledger_in(recorded)?.record else panic("it has no record")
    expect record.things.any(thing => thing.name == "secret.txt" and thing.bytes == 4096)
    expect stored_in(recorded).contains("secret.txt")

    bare = drawn("home map.svg --fresh --no-record")
    expect not bare.contains("secret") and not stored_in(bare).contains("secret")
    expect bare.cut_text("<defs>").0 == recorded.cut_text("<defs>").0
  })
}

// All that a map carries and doesn't show.
fn stored_in(map: Str) -> List<u8> {
  map.split_text("<desc ").list()[1..].flat_map(element => {
    encoded = element.cut('>').1 else panic("a tag ends")
    codec.from_base64(encoded.cut('<').0) else panic("it's in base 64")
  })
}

// Each line of the report, as its bytes, word and path.
fn reported(command: Str = "home map.svg --changes") -> List<Text> {
  outcome = run_command(command)
  expect outcome.exit_code == 0
  outcome.stdout.lines().map(line => {
    [bytes, _, word, path] = line.split('\t').list() else panic("a line has four fields")
    "{bytes} {word} {path}"
  })
}

// The tooltip of each mark.
fn marks_on(map: Path) -> List<Text> {
  picture = io.read_text(map)
  (_, some(marks)) =
    picture.cut_text(`<g id="markers">`).0.cut_text(`<g id="changes">`) else return []
  marks.split_text("<title>").list()[1..].map(rest => "{rest.cut('<').0}")
}

fn rectangles() -> Text {
  tiles = io.read_text("map.svg").cut_text(`<g id="tiles"`).1 else panic("it has tiles")
  "{tiles.cut_text("<g pointer-events").0}"
}

test "a report says what grew, came and went, and moves no rectangle" with scenarios {
  with_home(() => {
    _ = drawn()
    io.copy_file("map.svg", "base.svg")
    write_kib("home/Photos/a", 600)
    write_kib("home/Photos/b", 204)
    io.remove("home/Photos/d")
    for name in ["x", "y"] { write_kib("home/Music/{name}", 100) }
    expect run_command("home map.svg --changes") == CommandResult {
      stdout: """
        +512000\t+500.0 KiB\tgrew\tPhotos/a
        +208896\t+204.0 KiB\tnew\tMusic/
        +4096\t+4.0 KiB\tgrew\t./
        -409600\t-400.0 KiB\tgone\tPhotos/d
        +315392\t+308.0 KiB\ttotal\t./

        """,
    }

    with_changes = rectangles()
    _ = drawn("home map.svg --previous base.svg")
    expect rectangles() == with_changes
  })
}

test "many small changes are one line for their folder" with scenarios {
  with_home(() => {
    _ = drawn()
    for at in 0..300 { write_kib("home/Cache/{at}", 4) }
    _ = drawn()
    for at in 0..300 { write_kib("home/Cache/{at}", 8) }
    expect reported() == ["+1228800 grew Cache/", "+1228800 total ./"]
  })
}

test "what goes out of sight and comes back is unseen" with scenarios {
  with_home(() => {
    _ = drawn()
    file_details.chmod("home/Photos", 0)
    write_kib("home/Downloads/old.zip", 2048)
    expect reported()
      == ["+1048576 grew Downloads/old.zip", "-1024000 unseen Photos/", "+24576 total ./"]

    expect marks_on("map.svg") == ["+1.0 MiB grew Downloads/old.zip (1,048,576 bytes)"]
    expect io.read_text("map.svg").contains("<title>Photos: size unknown")

    file_details.chmod("home/Photos", 0o755)
    expect reported() == ["+1024000 unseen Photos/", "+1024000 total ./"]
    expect marks_on("map.svg").is_empty()
  })
}

test "a file system that only one survey entered is unseen" with scenarios {
  with_home(() => {
    _ = drawn()
    main_host().edit_disk(disk => disk.mount("home/Photos"))
    expect reported() == ["-1028096 unseen Photos/", "-1028096 total ./"]
    expect reported("home map.svg --changes --cross-mounts")
      == ["+1028096 unseen Photos/", "+1028096 total ./"]
  })
}

test "a new hard link is no change, until the data is drawn under it" with scenarios {
  with_home(() => {
    _ = drawn()
    file_details.make_hard_link("home/Downloads/old.zip", "home/z")
    expect reported() == ["0 total ./"]

    io.remove("home/Downloads/old.zip")
    expect reported() == ["+1048576 grew z", "-1048576 gone Downloads/old.zip", "0 total ./"]
  })
}

test "a survey can be compared with another map, which is left alone" with scenarios {
  with_home(() => {
    _ = drawn()
    monday = io.read_text("map.svg")
    write_file("monday.svg", monday)
    write_kib("home/Photos/a", 200)
    expect reported() == ["+102400 grew Photos/a", "+102400 total ./"]

    write_kib("home/Photos/a", 300)
    command = "home map.svg --changes --previous monday.svg"
    expect reported(command) == ["+204800 grew Photos/a", "+204800 total ./"]
    map = read_file("map.svg")
    expect reported(command) == ["+204800 grew Photos/a", "+204800 total ./"]
    expect read_file("map.svg") == map and read_file("monday.svg") == monday
  })
}

test "with no earlier record, the map is written and there's no report" with scenarios {
  with_home(() => {
    _ = drawn()
    whole = read_file("map.svg")
    if each(true, false) { io.remove("map.svg") } else { _ = drawn("home map.svg --no-record") }
    expect run_command("home map.svg --changes") == CommandResult {
      stderr: "diskmap: there's nothing to compare with, since no earlier map has a record\n",
    }

    expect read_file("map.svg") == whole
    expect run_command("home map.svg --changes") == CommandResult { stdout: "0\t0 B\ttotal\t./\n" }
  })
}

test "a run that's refused or fails prints no report, and leaves the map alone" with scenarios {
  with_home(() => {
    _ = drawn()
    map = read_file("map.svg")
    write_kib("home/download", 300)
    for (command, exit_code) in [
      ("home map.svg --fresh", 2),
      ("home map.svg --no-record", 2),
      ("home map.svg --previous sunday.svg", 1),
      ("home nowhere/map.svg --previous map.svg", 1),
    ] {
      outcome = run_command("{command} --changes")
      expect outcome.exit_code == exit_code and outcome.stdout == "" and read_file("map.svg") == map
    }

    file_details.chmod("map.svg", 0o444)
    outcome = run_command("home map.svg --changes")
    expect outcome.exit_code == 1 and outcome.stdout == "" and read_file("map.svg") == map
  })
}

test "a damaged record is only refused by a survey that needs it" with scenarios {
  with_home(() => {
    _ = drawn()
    whole = io.read_text("map.svg")
    write_file("map.svg", whole.replace(`<desc id="ledger">`, `<desc id="ledger">AAAA`))
    outcome = run_command("home map.svg --changes")
    expect outcome.exit_code == 1 and outcome.stderr.contains("has a record that's damaged")
    expect drawn() == whole
  })
}

test "marks stay while the disk is unchanged, and go without --changes" with scenarios {
  with_home(() => {
    _ = drawn()
    write_kib("home/Photos/a", 200)
    command = each("home map.svg --changes", "home map.svg --changes --previous ./map.svg")
    _ = reported(command)
    expect marks_on("map.svg") == ["+100.0 KiB grew Photos/a (102,400 bytes)"]

    map = read_file("map.svg")
    expect reported(command) == ["0 total ./"] and read_file("map.svg") == map
    _ = drawn()
    expect marks_on("map.svg").is_empty()
  })
}

test "another map's marks aren't copied, and don't keep MAP's" with scenarios {
  with_home(() => {
    _ = drawn()
    write_kib("home/Photos/a", 200)
    _ = reported()
    command = "home tuesday.svg --changes --previous map.svg"
    expect reported(command) == ["0 total ./"] and marks_on("tuesday.svg").is_empty()

    tuesday = read_file("tuesday.svg")
    expect reported(command) == ["0 total ./"] and read_file("tuesday.svg") == tuesday
    expect reported("home map.svg --changes --previous tuesday.svg") == ["0 total ./"]
    expect marks_on("map.svg").is_empty()
  })
}

test "two reports on the same earlier map act as if one ran after the other" with scenarios {
  with_home(() => {
    _ = drawn()
    write_kib("home/download", 300)
    io.copy_file("map.svg", "monday.svg")
    command = "home map.svg --changes --previous monday.svg"
    check_concurrent(command, command)
  })
}

fn add_vm() { write_kib("home/vm.img", 64 * 1024) }

// The bytes of the rectangle at this path, where the top's is a dot.
fn bytes_at(path: Str) -> Int? {
  picture = io.read_text("map.svg")
  (before, some(_)) = picture.cut_text("><title>{path}: ") else return none
  tag = try before.cut_last('<').1
  (try tag.split('"').get(1)).to_int()
}

// What the key says was left out.
fn left_out() -> List<Text> {
  io.read_text("map.svg").split_text(">Left out: ").list()[1..].map(rest => "{rest.cut('<').0}")
}

fn has_doubts(map: Str) -> Bool { map.contains("+ ?") or map.contains("<circle") }

fn not_found(paths: [Str]) -> CommandResult {
  lines = paths.map(path => "diskmap: {path}: not found, so there was nothing to skip\n")
  CommandResult { stderr: lines.join("") }
}

test "a skipped file is in the key, and the rest is drawn as if it weren't there" with scenarios {
  with_home(() => {
    add_vm()
    map = drawn("home map.svg --skip vm.img")
    expect bytes_at(".") == 2_084_864 and not has_doubts(map) and left_out() == ["vm.img"]
    expect drawn("home map.svg --skip vm.img") == map

    skipped = rectangles()
    io.remove("home/vm.img")
    _ = drawn("home map.svg --fresh")
    expect rectangles() == skipped
  })
}

test "the order, spelling, repeats and nesting of skips make no difference" with scenarios {
  with_home(() => {
    add_vm()
    map = drawn("home map.svg --skip vm.img --skip Photos")
    expect bytes_at(".") == 1_056_768 and left_out() == ["Photos/", "vm.img"]
    for options in [
      "--skip ./Photos/ --skip Photos/a --skip vm.img --skip vm.img",
      "--skip Photos/nothing --skip vm.img/ --skip Photos",
    ] {
      io.remove("map.svg")
      expect drawn("home map.svg {options}") == map
    }
  })
}

test "a skipped file adds nothing to the folders above it" with scenarios {
  with_home(() => {
    _ = drawn("home map.svg --skip Photos/d")
    expect bytes_at("Photos") == 618_496 and bytes_at(".") == 1_675_264
  })
}

test "a path that isn't found is named on standard error, and not in the key" with scenarios {
  with_home(() => {
    expect run_command("home map.svg --skip d --skip 'Photos/*'") == not_found(["Photos/*", "d"])
    expect bytes_at(".") == 2_084_864 and left_out().is_empty()
    expect io.read_text("map.svg") == drawn("home map.svg --fresh")
  })
}

test "an unreadable folder that's skipped causes no doubt" with scenarios {
  with_home(() => {
    file_details.chmod("home/Photos", 0)
    expect not has_doubts(drawn("home map.svg --skip Photos")) and bytes_at(".") == 1_056_768
  })
}

test "a symbolic link can be skipped, but isn't followed" with scenarios {
  with_home(() => {
    file_details.make_symlink("Photos", "home/pics")
    expect run_command("home map.svg --skip pics/a") == not_found(["pics/a"])
    expect bytes_at("Photos") == 1_028_096

    io.remove("map.svg")
    _ = drawn("home map.svg --skip pics")
    expect bytes_at("Photos") == 1_028_096 and left_out() == ["pics"]
  })
}

test "a report has no line for what both surveys skip" with scenarios {
  with_home(() => {
    add_vm()
    _ = drawn("home map.svg --skip vm.img")
    write_kib("home/vm.img", 96 * 1024)
    write_kib("home/Photos/a", 200)
    expect reported("home map.svg --skip vm.img --changes")
      == ["+102400 grew Photos/a", "+102400 total ./"]
  })
}

test "a path that isn't below the top is a wrong command line" with scenarios {
  with_home(() => {
    for path in ["''", ".", "/Photos", "Downloads/../Photos"] {
      expect run_command("home map.svg --skip {path}").exit_code == 2
      expect read_file("map.svg") is none
    }
  })
}

test "skipping for one survey is unseen in the reports, and the map comes back" with scenarios {
  with_home(() => {
    _ = drawn()
    write_kib("home/Photos/a", 500)  // No first map would have this layout.
    learned = drawn()
    (path, bytes) = each(("Photos/", 1_437_696), ("Photos/a", 512_000))
    expect reported("home map.svg --changes --skip {path}")
      == ["-{bytes} unseen {path}", "-{bytes} total ./"]
    expect marks_on("map.svg").is_empty()
    expect reported() == ["+{bytes} unseen {path}", "+{bytes} total ./"]
    expect io.read_text("map.svg") == learned
  })
}

test "skipping the map itself finds nothing, so a repeat gives the same file" with scenarios {
  with_home(() => {
    expect run_command(". map.svg --skip map.svg") == not_found(["map.svg"])
    first = read_file("map.svg")
    expect run_command(". map.svg --skip map.svg") == not_found(["map.svg"])
    expect read_file("map.svg") == first
  })
}

test "a map can be saved in a folder that's skipped" with scenarios {
  with_home(() => {
    command = "home home/Downloads/map.svg --skip Downloads"
    expect run_command(command) == CommandResult {}
    first = io.read_text("home/Downloads/map.svg")
    expect first.contains(">Left out: Downloads/<") and run_command(command) == CommandResult {}
    expect io.read_text("home/Downloads/map.svg") == first
  })
}

test "a map that the earlier one counted is unseen once it's MAP, and isn't marked" with scenarios {
  with_home(() => {
    _ = drawn()
    expect run_command("home home/today.svg") == CommandResult {}
    expect run_command("home week.svg") == CommandResult {}
    bytes = (file_details.metadata("home/today.svg", true)?.blocks else panic("it's there")) * 512
    expect reported("home home/today.svg --previous week.svg --changes")
      == ["-{bytes} unseen today.svg", "-{bytes} total ./"]

    io.copy_file("home/today.svg", "map.svg")
    expect bytes_at(".") == 2_084_864 and marks_on("map.svg").is_empty() and left_out().is_empty()
    expect not has_doubts(io.read_text("map.svg"))
  })
}

// What a survey is told: where MAP is, how it's spelled, and what to skip.
data Request { place: Place, is_upper_case: Bool, skipped: Skippable? }

table Skippable | path: Str {
  folder        | "Downloads"
  map           | "map.svg"
  inner_map     | "Downloads/map.svg"
}

fn Request.command(self) -> Text {
  skip = if @skipped is some(skipped) { " --skip {skipped.path}" } else { "" }
  "home {@place.path_of(if @is_upper_case { "MAP.svg" } else { "map.svg" })}{skip}"
}

test "whatever two surveys leave out, nothing that's there is called gone" (
  requests: [Request; 2],
  lookalikes: List<(Place, LookalikeName)>,
) with scenarios {
  with_home(() => {
    main_host().edit_disk(disk => disk.ignores_case = requests.any(one => one.is_upper_case))
    map = drawn("home map.svg")
    for (folder, name) in lookalikes { write_file("{folder.path_of(name.file_name)}", map) }
    expect run_command(requests[0].command()).exit_code == 0
    io.copy_file(requests[0].place.path_of("map.svg"), "week.svg")

    // A save may clear away what a killed one left, so this looks at the disk as the walk does.
    present = io.walk("home", _ => true).map(entry => entry.name.lower_ascii())
    lines = reported("{requests[1].command()} --previous week.svg --changes")
    gone = lines.filter_map(line => line.cut_text(" gone ").1?.trim_suffix("/").lower_ascii())
    expect not gone.any(path => present.has(path))
  })
}

test "a report that MAP was counted in gives the same file, whether or not MAP was there"
    with scenarios {
  with_home(() => {
    _ = drawn()
    io.copy_file("map.svg", "home/today.svg")
    _ = drawn()
    io.remove("home/today.svg")
    command = "home home/today.svg --previous map.svg --changes"
    report = reported(command)
    first = read_file("home/today.svg")
    expect reported(command) == report and read_file("home/today.svg") == first
  })
}

test "a record in which one letter of a name has changed is refused" with scenarios {
  with_home(() => {
    whole = drawn()
    encoded = (whole.cut_text(`<desc id="ledger">`).1 else panic("it has a record")).cut('<').0
    saved = codec.from_base64(encoded) else panic("it's in base 64")
    damaged = whole.replace(encoded, codec.base64(saved.replace("old.zip", "old.zit")))
    write_file("map.svg", damaged)
    outcome = run_command("home map.svg --changes")
    expect outcome.stdout == "" and outcome.exit_code == 1 and read_file("map.svg") == damaged
  })
}

// Gives old.zip another name, in snap/1 or the like.
fn add_snapshot(number: Int = 1) {
  io.make_folders("home/snap/{number}")
  file_details.make_hard_link("home/Downloads/old.zip", "home/snap/{number}/old.zip")
}

fn three_sizes() -> List<Int?> { [".", "Downloads", "snap"].map(bytes_at) }

// The tooltip and the place of each rectangle.
fn each_rectangle() -> Set<Text> {
  Set.of(rectangles().split_text("<title>").list()[1..].map(rest => "{rest.cut_text("/>").0}"))
}

test "hard-linked data comes back to a folder that was skipped" with scenarios {
  with_home(() => {
    add_snapshot()
    _ = drawn()
    first = each_rectangle()
    expect three_sizes() == [2_093_056, 1_052_672, 8192]

    _ = reported("home map.svg --changes --skip Downloads")
    expect three_sizes() == [2_088_960, none, 1_056_768]

    _ = reported()
    expect three_sizes() == [2_093_056, 1_052_672, 8192] and each_rectangle().has_all(first)
  })
}

fn expect_only_unseen(lines: [Text]) {
  expect lines.filter(line => not line.contains(" unseen ")) == ["0 total ./"]
}

test "hard-linked data comes back to its name after several surveys" with scenarios {
  with_home(() => {
    add_snapshot()
    _ = drawn()
    first = each_rectangle()
    (mode, option) = each((0, ""), (0o755, " --skip Downloads/old.zip"))
    file_details.chmod("home/Downloads", mode)
    var maps = Set<Text>()
    for _ in 0..3 {
      expect_only_unseen(reported("home map.svg --changes{option}"))
      maps.add(io.read_text("map.svg"))
    }

    expect maps.size == 1 and bytes_at("snap") == 1_056_768

    file_details.chmod("home/Downloads", 0o755)
    expect_only_unseen(reported())
    expect three_sizes() == [2_093_056, 1_052_672, 8192] and each_rectangle().has_all(first)
  })
}

test "hard-linked data that's too small to draw comes back, whichever side is skipped"
    with scenarios {
  with_home(() => {
    add_snapshot()
    write_kib("home/snap/own", 1024)
    io.make_folders("home/snap/1/Mail")
    for at in 0..500 {
      write_kib("home/Mail/{at}", 4)
      file_details.make_hard_link("home/Mail/{at}", "home/snap/1/Mail/{at}")
    }

    _ = drawn()
    expect bytes_at("Mail") == 2_048_000 + 4096
    for folder in each(["Mail", "snap"], ["snap", "Mail"]) {
      lines = reported("home map.svg --changes --skip {folder}") + reported()
      expect lines.all(line => line.contains(" unseen ") or line.ends_with(" total ./"))
      expect lines.has("+2048000 unseen snap/1/Mail/") == (folder == "Mail")
      expect bytes_at("Mail") == 2_048_000 + 4096
    }
  })
}

test "hard-linked data stays where it is if its name was deleted out of sight" with scenarios {
  with_home(() => {
    add_snapshot()
    _ = drawn()
    _ = reported("home map.svg --changes --skip Downloads")
    io.remove("home/Downloads/old.zip")
    _ = drawn()
    expect bytes_at(".") == 2_093_056 and bytes_at("snap") == 1_056_768
  })
}

test "a file that had a rectangle gets its data back, even if it was linked out of sight"
    with scenarios {
  with_home(() => {
    _ = drawn()
    add_snapshot()
    expect reported("home map.svg --changes --skip Downloads") == [
      "+1048576 unseen snap/",
      "+8192 new snap/",
      "-1052672 unseen Downloads/",
      "+4096 total ./",
    ]
    expect bytes_at("snap") == 1_056_768

    _ = reported()
    expect three_sizes() == [2_093_056, 1_052_672, 8192]
  })
}

test "hard-linked data that only changes names for a skip is unseen, both ways" with scenarios {
  with_home(() => {
    add_snapshot()
    _ = drawn()
    expect reported("home map.svg --changes --skip Downloads")
      == ["+1048576 unseen snap/1/old.zip", "-1052672 unseen Downloads/", "-4096 total ./"]
    expect marks_on("map.svg").is_empty()
    expect reported()
      == ["+1052672 unseen Downloads/", "-1048576 unseen snap/1/old.zip", "+4096 total ./"]
  })
}

test "hard-linked data that only changes names for an unreadable folder is unseen" with scenarios {
  with_home(() => {
    add_snapshot()
    _ = drawn()
    file_details.chmod("home/Downloads", 0)
    expect reported()
      == ["+1048576 unseen snap/1/old.zip", "-1048576 unseen Downloads/", "0 total ./"]
    expect reported() == ["0 total ./"]

    file_details.chmod("home/Downloads", 0o755)
    expect reported()
      == ["+1048576 unseen Downloads/", "-1048576 unseen snap/1/old.zip", "0 total ./"]
  })
}

test "what really changes while hard-linked data changes names is still reported" with scenarios {
  with_home(() => {
    add_snapshot()
    _ = drawn()
    io.open_to_write("home/snap/1/old.zip").add(List.filled(512 * 1024, u8(1)))
    write_kib("home/twin", 1024)
    file_details.make_hard_link("home/twin", "elsewhere")
    expect reported("home map.svg --changes --skip Downloads") == [
      "+1048576 unseen snap/1/old.zip",
      "+1048576 new twin",
      "+524288 grew snap/1/old.zip",
      "-1052672 unseen Downloads/",
      "+1568768 total ./",
    ]

    io.remove("home/snap/1/old.zip")
    expect reported()
      == ["+1576960 unseen Downloads/", "-1572864 gone snap/1/old.zip", "+4096 total ./"]
  })
}

test "a new file whose names are all in sight isn't taken for one that went out of sight"
    with scenarios {
  with_home(() => {
    _ = drawn()
    write_kib("home/twin", 1024)
    file_details.make_hard_link("home/twin", "home/Photos/twin")
    expect reported("home map.svg --changes --skip Downloads")
      == ["+1048576 new Photos/twin", "-1052672 unseen Downloads/", "-4096 total ./"]
  })
}
