// What may be replaced by a map, and what a failure or a second survey leaves there.
import file_details
import io
import server/scenarios {
  CommandResult, check_all_or_nothing, check_concurrent, main_host, read_file, run_command,
  write_file,
}
import ../main { drawn, reported, with_home, write_kib }

test "a file that isn't a map is never replaced" with scenarios {
  with_home(() => {
    _ = drawn()
    write_file("logo.svg", "<svg>precious</svg>")
    for option in ["", " --fresh", " --previous map.svg"] {
      expect run_command("home logo.svg{option}") == CommandResult {
        exit_code: 1,
        stderr: "diskmap: \"logo.svg\" isn't a disk map, so it was left alone\n",
      }
    }

    expect read_file("logo.svg") == "<svg>precious</svg>"
  })
}

test "a file that isn't a map is kept, however short it is" (first: u8, rest: List<u8>)
    with scenarios {
  with_home(() => {
    contents: List<u8> = [first] + rest
    write_file("precious", contents)
    expect run_command("home precious --fresh").exit_code == 1 and io.read("precious") == contents
  })
}

test "if the top folder can't be read, the map stays as it was" with scenarios {
  with_home(() => {
    kept = drawn()
    file_details.chmod("home", 0)
    expect run_command("home map.svg --changes")
      == CommandResult { exit_code: 1, stderr: "diskmap: \"home\": access is denied\n" }
    expect read_file("map.svg") == kept
  })
}

test "the folder and the map may be named by symbolic links, which stay links" with scenarios {
  with_home(() => {
    kept = drawn()
    file_details.make_symlink("home", "here")
    file_details.make_symlink("map.svg", "link.svg")
    expect reported("here link.svg --changes") == ["0 total ./"]
    expect file_details.metadata("link.svg", follow: false)?.kind == :link
    expect read_file("map.svg") == kept
  })
}

test "whatever interrupts a survey, the map is the old one or the new one" with scenarios {
  with_home(() => {
    _ = drawn()
    write_kib("home/download", 300)

    // A failed read rightly gives a third map, with a pin, so errors have the next test.
    check_all_or_nothing("home map.svg", except: [:error])
  })
}

test "whichever call fails, the map is whole, and says so if it missed anything" with scenarios {
  with_home(() => {
    earlier = drawn()
    write_kib("home/download", 300)
    later = drawn()
    for passing_calls in 0..120 {
      write_file("map.svg", earlier)
      main_host().edit_disk(disk => disk.failing_calls = [passing_calls])
      outcome = run_command("home map.svg")
      has_failed = main_host().edit_disk(disk => disk.failing_calls.pop() is none)
      if not has_failed { return }

      map = read_file("map.svg") else panic("the map is gone")
      if outcome.exit_code != 0 {
        expect outcome.exit_code == 1 and (map == earlier or map == later)
      } else if outcome.stderr.contains("size unknown") {
        expect map.contains("size unknown") and map.ends_with("</svg>\n")
      } else {
        expect map == later
      }
    }

    panic("some calls weren't tried")
  })
}

test "two surveys at once act as if one ran after the other" with scenarios {
  with_home(() => {
    _ = drawn()
    write_kib("home/download", 300)
    check_concurrent("home map.svg", "home map.svg")
  })
}

test "two surveys at once don't draw each other's maps" with scenarios {
  with_home(() => {
    _ = drawn(". map.svg")
    check_concurrent(". map.svg", ". map.svg")
  })
}

test "two reports on the same earlier map act as if one ran after the other" with scenarios {
  with_home(() => {
    _ = drawn()
    write_kib("home/download", 300)
    io.copy_file("map.svg", "monday.svg")
    command = "home map.svg --changes --previous monday.svg"
    check_concurrent(command, command)
  })
}
