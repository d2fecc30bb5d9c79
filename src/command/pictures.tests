// What the picture shows, and how a run ends.
import file_details
import server/scenarios { CommandResult, main_host, read_file, run_command }
import ../main { bytes_at, drawn, reported, with_home, write_kib }

test "a map names its folders and files, with their sizes" with scenarios {
  with_home(() => {
    map = drawn()
    expect map.contains("<title>Disk map of /here/home</title>")
    expect map.contains("<title>Photos/b: 200.0 KiB (204,800 bytes)</title>")
    expect map.contains(">old.zip</text>") and map.contains(">1.0 MiB</text>")
  })
}

test "a name can't add markup to the picture" with scenarios {
  with_home(() => {
    write_kib("home/<script>&\u{1b}", 400)
    map = drawn()
    expect map.contains(">&lt;script&gt;&amp;\u{fffd}</text>") and not map.contains("<script")
  })
}

test "an unreadable folder gets a pin and a warning, and its contents aren't counted"
    with scenarios {
  with_home(() => {
    file_details.chmod("home/Photos", 0)
    outcome = run_command("home map.svg")
    expect outcome == CommandResult {
      stderr: "diskmap: Photos: size unknown, couldn't be read (access is denied)\n",
    }

    map = read_file("map.svg") else panic("no map was written")
    expect map.contains("<title>Photos: size unknown") and map.contains("<circle")
    expect map.contains("/here/home · 1.0 MiB + ?") and bytes_at(".") == 1_060_864
  })
}

test "another file system gets a gray pin, unless it's entered" with scenarios {
  with_home(() => {
    main_host().edit_disk(disk => disk.mount("home/Photos"))
    expect run_command("home map.svg")
      == CommandResult { stderr: "diskmap: Photos: another file system, not entered\n" }

    map = read_file("map.svg") else panic("no map was written")
    expect map.contains("<title>Photos: another file system") and map.contains(`fill="#667085"`)
    expect map.contains("/here/home · 1.0 MiB<") and not map.contains("+ ?")
    expect bytes_at(".") == 1_056_768
    expect drawn("home map.svg --cross-mounts").contains("/here/home · 2.0 MiB<")
    expect bytes_at(".") == 2_084_864
  })
}

test "each kind of failure has its exit code" with scenarios {
  with_home(() => {
    expect run_command("nowhere map.svg")
      == CommandResult { exit_code: 1, stderr: "diskmap: \"nowhere\": no such file or folder\n" }
    expect run_command("home/Photos/a map.svg").exit_code == 1
    expect run_command("home nowhere/map.svg").exit_code == 1
    expect run_command("home").exit_code == 2
    expect read_file("map.svg") is none
  })
}
