// What --skip leaves out, and what the map and the report say of it.
import file_details
import io
import server/scenarios { CommandResult, read_file, run_command }
import ../main {
  bytes_at, drawn, has_doubts, left_out, marks_on, not_found, rectangles, reported, with_home,
  write_kib,
}

fn add_vm() { write_kib("home/vm.img", 64 * 1024) }

test "a skipped file is in the legend, and the rest is drawn as if it weren't there"
    with scenarios {
  with_home(() => {
    add_vm()
    map = drawn("home map.svg --skip vm.img")
    expect bytes_at(".") == 2_084_864 and not has_doubts(map) and left_out() == ["vm.img"]
    expect drawn("home map.svg --skip vm.img") == map

    skipped = rectangles()
    io.remove("home/vm.img")
    _ = drawn("home map.svg --fresh")
    expect rectangles() == skipped
  })
}

test "the order, spelling, repeats and nesting of skips make no difference" with scenarios {
  with_home(() => {
    add_vm()
    map = drawn("home map.svg --skip vm.img --skip Photos")
    expect bytes_at(".") == 1_056_768 and left_out() == ["Photos/", "vm.img"]
    for options in [
      "--skip ./Photos/ --skip Photos/a --skip vm.img --skip vm.img",
      "--skip Photos/nothing --skip vm.img/ --skip Photos",
    ] {
      io.remove("map.svg")
      expect drawn("home map.svg {options}") == map
    }
  })
}

test "a skipped file adds nothing to the folders above it" with scenarios {
  with_home(() => {
    _ = drawn("home map.svg --skip Photos/d")
    expect bytes_at("Photos") == 618_496 and bytes_at(".") == 1_675_264
  })
}

test "a path that isn't found is named on standard error, and not in the legend" with scenarios {
  with_home(() => {
    expect run_command("home map.svg --skip d --skip 'Photos/*'") == not_found(["Photos/*", "d"])
    expect bytes_at(".") == 2_084_864 and left_out().is_empty()
    expect io.read_text("map.svg") == drawn("home map.svg --fresh")
  })
}

test "a path that isn't below the top is a wrong command line" with scenarios {
  with_home(() => {
    for path in ["''", ".", "/Photos", "Downloads/../Photos"] {
      expect run_command("home map.svg --skip {path}").exit_code == 2
      expect read_file("map.svg") is none
    }
  })
}

test "an unreadable folder that's skipped causes no doubt" with scenarios {
  with_home(() => {
    file_details.chmod("home/Photos", 0)
    expect not has_doubts(drawn("home map.svg --skip Photos")) and bytes_at(".") == 1_056_768
  })
}

test "a path in an unreadable folder isn't found" with scenarios {
  with_home(() => {
    _ = drawn()
    file_details.chmod("home/Photos", 0)
    warning = "diskmap: Photos: size unknown, couldn't be read (access is denied)\n"
    expect run_command("home map.svg --skip Photos/a")
      == CommandResult { stderr: warning + not_found(["Photos/a"]).stderr }
    expect io.read_text("map.svg").contains("<title>.: 1.0 MiB + ? (1,060,864 bytes seen)<")
    expect left_out().is_empty()
  })
}

test "a symbolic link can be skipped, but isn't followed" with scenarios {
  with_home(() => {
    file_details.make_symlink("Photos", "home/pics")
    expect run_command("home map.svg --skip pics/a") == not_found(["pics/a"])
    expect bytes_at("Photos") == 1_028_096

    io.remove("map.svg")
    _ = drawn("home map.svg --skip pics")
    expect bytes_at("Photos") == 1_028_096 and left_out() == ["pics"]
  })
}

test "a report has no line for what both surveys skip" with scenarios {
  with_home(() => {
    add_vm()
    _ = drawn("home map.svg --skip vm.img")
    write_kib("home/vm.img", 96 * 1024)
    write_kib("home/Photos/a", 200)
    expect reported("home map.svg --skip vm.img --changes")
      == ["+102400 grew Photos/a", "+102400 total ./"]
  })
}

test "skipping for one survey is unseen in the reports, and the map comes back" with scenarios {
  with_home(() => {
    _ = drawn()
    write_kib("home/Photos/a", 500)  // No first map would have this layout.
    learned = drawn()
    (path, bytes) = each(("Photos/", 1_437_696), ("Photos/a", 512_000))
    expect reported("home map.svg --changes --skip {path}")
      == ["-{bytes} unseen {path}", "-{bytes} total ./"]
    expect marks_on("map.svg").is_empty()
    expect reported() == ["+{bytes} unseen {path}", "+{bytes} total ./"]
    expect io.read_text("map.svg") == learned
  })
}
