// These tests run the real main on a simulated machine.
import file_details
import server/scenarios { CommandResult, read_file, run_command, write_file }

fn write_kib(path: Str, kib: Int) { write_file(path, List.filled(kib * 1024, u8(1))) }

fn with_tree(scene: fn()) {
  scenarios.run(main, autostart: false, () => {
    write_kib("home/music/song.ogg", 400)
    write_kib("home/photos/cat.jpg", 200)
    write_kib("home/photos/dog.jpg", 100)
    write_kib("home/notes.txt", 60)
    scene()
  })
}

// Runs a command that has to succeed quietly, and returns the picture in map.svg.
fn drawn(command: Str = "home map.svg") -> Text {
  expect run_command(command) == CommandResult {}
  read_file("map.svg") else panic("no map was written")
}

test "a map names its folders and files, with their sizes" with scenarios {
  with_tree(() => {
    map = drawn()
    expect map.contains("<title>Disk map of /here/home</title>")
    expect map.contains("<title>photos/cat.jpg: 200.0 KiB (204,800 bytes)</title>")
    expect map.contains(">song.ogg</text>") and map.contains(">400.0 KiB</text>")
  })
}

test "a name can't add markup to the picture" with scenarios {
  with_tree(() => {
    write_kib("home/<script>&\u{1b}", 400)
    map = drawn()
    expect map.contains(">&lt;script&gt;&amp;\u{fffd}</text>") and not map.contains("<script")
  })
}

test "each kind of failure has its exit code" with scenarios {
  with_tree(() => {
    expect run_command("nowhere map.svg")
      == CommandResult { exit_code: 1, stderr: "diskmap: \"nowhere\": no such file or folder\n" }
    expect run_command("home/notes.txt map.svg").exit_code == 1
    expect run_command("home nowhere/map.svg").exit_code == 1
    expect run_command("home").exit_code == 2
    expect read_file("map.svg") is none
  })
}

test "an unreadable folder is marked and reported, and its contents aren't counted" with scenarios {
  with_tree(() => {
    file_details.chmod("home/photos", 0)
    outcome = run_command("home map.svg")
    expect outcome == CommandResult {
      stderr: "diskmap: photos: size unknown, couldn't be read (access is denied)\n",
    }

    map = read_file("map.svg") else panic("no map was written")
    expect map.contains("<title>photos: size unknown") and map.contains("<circle")
    expect map.contains("/here/home · 472.0 KiB + ?")  // Each of three folders takes 4 KiB.
  })
}
