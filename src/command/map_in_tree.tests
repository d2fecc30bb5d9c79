// A map doesn't count itself, even if it's in the tree that it shows.
import file_details
import io
import server/scenarios { CommandResult, main_host, read_file, run_command, write_file }
import ../main {
  bytes_at, drawn, has_doubts, left_out, marks_on, not_found, reported, with_home, write_kib,
}

test "an unchanged tree gives the same picture, even with the map inside it" with scenarios {
  with_home(() => {
    first = drawn(". map.svg")
    expect drawn(". map.svg") == first and drawn("/here/ map.svg") == first
  })
}

test "an unchanged tree gives the same picture, even if a backup has a link to the map"
    with scenarios {
  with_home(() => {
    _ = drawn(". map.svg")
    file_details.make_hard_link("map.svg", "home/map.svg")
    first = drawn(". map.svg")
    expect drawn(". map.svg") == first
  })
}

test "what a killed survey left of its map isn't drawn" with scenarios {
  with_home(() => {
    first = drawn(". map.svg")
    write_file(".map.svg.230521a48333dff8.saving~", first)
    expect drawn(". map.svg") == first
  })
}

test "a map isn't counted under another spelling, on a disk that ignores case" with scenarios {
  with_home(() => {
    main_host().edit_disk(disk => disk.ignores_case = true)
    first = drawn(". map.svg")
    expect run_command(". MAP.svg") == CommandResult {} and io.read_text("map.svg") == first
  })
}

// A name that could be taken for the map's, in its folder or in another.
data Lookalike { folder: Place, name: LookalikeName, is_link: Bool }

type Place = top | inner | outside

fn Place.path_of(self, name: Literal) -> Path {
  match self {
    :top => "home/{name}"
    :inner => "home/Downloads/{name}"
    :outside => "{name}"
  }
}

table LookalikeName | file_name: Literal {
  same              | "map.svg"
  longer            | "map.svg.bak"
  unfinished        | ".map.svg.230521a48333dff8.saving~"
  other_unfinished  | ".map.svgz.230521a48333dff8.saving~"
}

// What `du` would say of home, if these names were removed.
fn space_apart_from(paths: [Text]) -> Int {
  var sizes = Map<Int, Int>()
  for entry in io.walk("home", _ => true) {
    metadata = file_details.metadata(entry.path, false) else panic("it was just listed")
    if not paths.has("home/{entry.name}") { sizes[metadata.inode] = metadata.blocks * 512 }
  }

  4096 + sizes.values().sum()
}

test "a map counts all but itself and its unfinished saves, wherever it is" (
  place: Place,
  is_named_by_link: Bool,
  has_earlier_map: Bool,
  lookalikes: List<Lookalike>,
) with scenarios {
  with_home(() => {
    map = place.path_of("map.svg")
    file_details.make_symlink(map, "link.svg")
    command = if is_named_by_link { "home link.svg" } else { "home {map}" }
    if has_earlier_map { expect run_command(command) == CommandResult {} }

    for Lookalike { folder, name, is_link } in lookalikes {
      path = folder.path_of(name.file_name)
      if io.exists(path) or (folder == place and name is :same) { continue }

      if is_link and has_earlier_map {
        file_details.make_hard_link(map, path)
      } else {
        write_kib("{path}", 8)
      }
    }

    expect run_command(command) == CommandResult {}
    picture = io.read_text(map)
    space = space_apart_from(["{map}", "{place.path_of(LookalikeName.unfinished.file_name)}"])
    expect picture.contains("<g data-total=\"{space}\" data-own=\"4096\"><title>.:")
    expect run_command(command) == CommandResult {} and io.read_text(map) == picture
  })
}

test "skipping the map itself finds nothing, so a repeat gives the same file" with scenarios {
  with_home(() => {
    expect run_command(". map.svg --skip map.svg") == not_found(["map.svg"])
    first = read_file("map.svg")
    expect run_command(". map.svg --skip map.svg") == not_found(["map.svg"])
    expect read_file("map.svg") == first
  })
}

test "a map can be saved in a folder that's skipped" with scenarios {
  with_home(() => {
    command = "home home/Downloads/map.svg --skip Downloads"
    expect run_command(command) == CommandResult {}
    first = io.read_text("home/Downloads/map.svg")
    expect first.contains(">Left out: Downloads/<") and run_command(command) == CommandResult {}
    expect io.read_text("home/Downloads/map.svg") == first
  })
}

test "a map that the earlier one counted is unseen once it's MAP, and isn't marked" with scenarios {
  with_home(() => {
    _ = drawn()
    expect run_command("home home/today.svg") == CommandResult {}
    expect run_command("home week.svg") == CommandResult {}
    bytes = (file_details.metadata("home/today.svg", true)?.blocks else panic("it's there")) * 512
    expect reported("home home/today.svg --previous week.svg --changes")
      == ["-{bytes} unseen today.svg", "-{bytes} total ./"]

    io.copy_file("home/today.svg", "map.svg")
    expect bytes_at(".") == 2_084_864 and marks_on("map.svg").is_empty() and left_out().is_empty()
    expect not has_doubts(io.read_text("map.svg"))
  })
}

test "a report that MAP was counted in gives the same file, whether or not MAP was there"
    with scenarios {
  with_home(() => {
    _ = drawn()
    io.copy_file("map.svg", "home/today.svg")
    _ = drawn()
    io.remove("home/today.svg")
    command = "home home/today.svg --previous map.svg --changes"
    report = reported(command)
    first = read_file("home/today.svg")
    expect reported(command) == report and read_file("home/today.svg") == first
  })
}

// What a survey is told: where MAP is, how it's spelled, and what to skip.
data Request { place: Place, is_upper_case: Bool, skipped: Skippable? }

table Skippable | path: Str {
  folder        | "Downloads"
  map           | "map.svg"
  inner_map     | "Downloads/map.svg"
}

fn Request.command(self) -> Text {
  skip = if @skipped is some(skipped) { " --skip {skipped.path}" } else { "" }
  "home {@place.path_of(if @is_upper_case { "MAP.svg" } else { "map.svg" })}{skip}"
}

test "whatever two surveys leave out, nothing that's there is called gone" (
  requests: [Request; 2],
  lookalikes: List<(Place, LookalikeName)>,
) with scenarios {
  with_home(() => {
    main_host().edit_disk(disk => disk.ignores_case = requests.any(one => one.is_upper_case))
    map = drawn("home map.svg")
    for (folder, name) in lookalikes { write_file("{folder.path_of(name.file_name)}", map) }
    expect run_command(requests[0].command()).exit_code == 0
    io.copy_file(requests[0].place.path_of("map.svg"), "week.svg")

    // A save may clear away what a killed one left, so this looks at the disk as the walk does.
    present = io.walk("home", _ => true).map(entry => entry.name.lower_ascii())
    lines = reported("{requests[1].command()} --previous week.svg --changes")
    gone = lines.filter_map(line => line.cut_text(" gone ").1?.trim_suffix("/").lower_ascii())
    expect not gone.any(path => present.has(path))
  })
}
