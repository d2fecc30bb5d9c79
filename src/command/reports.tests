// What --changes prints, and marks on the map.
import file_details
import io
import server/scenarios { CommandResult, main_host, read_file, run_command, write_file }
import ../main { drawn, marks_on, rectangles, reported, with_home, write_kib }

test "a report says what grew, came and went, and moves no rectangle" with scenarios {
  with_home(() => {
    _ = drawn()
    io.copy_file("map.svg", "base.svg")
    write_kib("home/Photos/a", 600)
    write_kib("home/Photos/b", 204)
    io.remove("home/Photos/d")
    for name in ["x", "y"] { write_kib("home/Music/{name}", 100) }
    expect run_command("home map.svg --changes") == CommandResult {
      stdout: """
        +512000\t+500.0 KiB\tgrew\tPhotos/a
        +208896\t+204.0 KiB\tnew\tMusic/
        +4096\t+4.0 KiB\tgrew\t./
        -409600\t-400.0 KiB\tgone\tPhotos/d
        +315392\t+308.0 KiB\ttotal\t./

        """,
    }

    with_changes = rectangles()
    _ = drawn("home map.svg --previous base.svg")
    expect rectangles() == with_changes
  })
}

test "many small changes are one line for their folder" with scenarios {
  with_home(() => {
    _ = drawn()
    for at in 0..300 { write_kib("home/Cache/{at}", 4) }
    _ = drawn()
    for at in 0..300 { write_kib("home/Cache/{at}", 8) }
    expect reported() == ["+1228800 grew Cache/", "+1228800 total ./"]
  })
}

test "what goes out of sight and comes back is unseen" with scenarios {
  with_home(() => {
    _ = drawn()
    file_details.chmod("home/Photos", 0)
    write_kib("home/Downloads/old.zip", 2048)
    expect reported()
      == ["+1048576 grew Downloads/old.zip", "-1024000 unseen Photos/", "+24576 total ./"]

    expect marks_on("map.svg") == ["+1.0 MiB grew Downloads/old.zip (1,048,576 bytes)"]
    expect io.read_text("map.svg").contains("<title>Photos: size unknown")

    file_details.chmod("home/Photos", 0o755)
    expect reported() == ["+1024000 unseen Photos/", "+1024000 total ./"]
    expect marks_on("map.svg").is_empty()
  })
}

test "a file system that only one survey entered is unseen" with scenarios {
  with_home(() => {
    _ = drawn()
    main_host().edit_disk(disk => disk.mount("home/Photos"))
    expect reported() == ["-1028096 unseen Photos/", "-1028096 total ./"]
    expect reported("home map.svg --changes --cross-mounts")
      == ["+1028096 unseen Photos/", "+1028096 total ./"]
  })
}

test "a survey can be compared with another map, which is left alone" with scenarios {
  with_home(() => {
    _ = drawn()
    monday = io.read_text("map.svg")
    write_file("monday.svg", monday)
    write_kib("home/Photos/a", 200)
    expect reported() == ["+102400 grew Photos/a", "+102400 total ./"]

    write_kib("home/Photos/a", 300)
    command = "home map.svg --changes --previous monday.svg"
    expect reported(command) == ["+204800 grew Photos/a", "+204800 total ./"]
    map = read_file("map.svg")
    expect reported(command) == ["+204800 grew Photos/a", "+204800 total ./"]
    expect read_file("map.svg") == map and read_file("monday.svg") == monday
  })
}

test "with no earlier record, the map is written and there's no report" with scenarios {
  with_home(() => {
    _ = drawn()
    whole = read_file("map.svg")
    if each(true, false) { io.remove("map.svg") } else { _ = drawn("home map.svg --no-record") }
    expect run_command("home map.svg --changes") == CommandResult {
      stderr: "diskmap: there's nothing to compare with, since no earlier map has a record\n",
    }

    expect read_file("map.svg") == whole
    expect run_command("home map.svg --changes") == CommandResult { stdout: "0\t0 B\ttotal\t./\n" }
  })
}

test "a run that's refused or fails prints no report, and leaves the map alone" with scenarios {
  with_home(() => {
    _ = drawn()
    map = read_file("map.svg")
    write_kib("home/download", 300)
    for (command, exit_code) in [
      ("home map.svg --fresh", 2),
      ("home map.svg --no-record", 2),
      ("home map.svg --previous sunday.svg", 1),
      ("home nowhere/map.svg --previous map.svg", 1),
    ] {
      outcome = run_command("{command} --changes")
      expect outcome.exit_code == exit_code and outcome.stdout == "" and read_file("map.svg") == map
    }

    file_details.chmod("map.svg", 0o444)
    outcome = run_command("home map.svg --changes")
    expect outcome.exit_code == 1 and outcome.stdout == "" and read_file("map.svg") == map
  })
}

test "marks stay while the disk is unchanged, and go without --changes" with scenarios {
  with_home(() => {
    _ = drawn()
    write_kib("home/Photos/a", 200)
    command = each("home map.svg --changes", "home map.svg --changes --previous ./map.svg")
    _ = reported(command)
    expect marks_on("map.svg") == ["+100.0 KiB grew Photos/a (102,400 bytes)"]

    map = read_file("map.svg")
    expect reported(command) == ["0 total ./"] and read_file("map.svg") == map
    _ = drawn()
    expect marks_on("map.svg").is_empty()
  })
}

test "another map's marks aren't copied, and don't keep MAP's" with scenarios {
  with_home(() => {
    _ = drawn()
    write_kib("home/Photos/a", 200)
    _ = reported()
    command = "home tuesday.svg --changes --previous map.svg"
    expect reported(command) == ["0 total ./"] and marks_on("tuesday.svg").is_empty()

    tuesday = read_file("tuesday.svg")
    expect reported(command) == ["0 total ./"] and read_file("tuesday.svg") == tuesday
    expect reported("home map.svg --changes --previous tuesday.svg") == ["0 total ./"]
    expect marks_on("map.svg").is_empty()
  })
}

test "MAP keeps its marks if it follows a copy of itself" with scenarios {
  with_home(() => {
    _ = drawn()
    write_kib("home/Photos/a", 200)
    _ = reported()
    io.copy_file("map.svg", "copy.svg")
    expect reported("home map.svg --changes --previous copy.svg") == ["0 total ./"]
    expect read_file("map.svg") == read_file("copy.svg") and marks_on("map.svg").size == 1
  })
}
