// Which name hard-linked data is drawn under, and what a report says when that changes.
import file_details
import io
import server/scenarios
import ../main { bytes_at, drawn, marks_on, rectangles, reported, with_home, write_kib }

// Gives old.zip another name, in snap/1 or the like.
fn add_snapshot(number: Int = 1) {
  io.make_folders("home/snap/{number}")
  file_details.make_hard_link("home/Downloads/old.zip", "home/snap/{number}/old.zip")
}

fn three_sizes() -> List<Int?> { [".", "Downloads", "snap"].map(bytes_at) }

// The tooltip and the place of each rectangle.
fn each_rectangle() -> Set<Text> {
  Set.of(rectangles().split_text("<title>").list()[1..].map(rest => "{rest.cut_text("/>").0}"))
}

fn expect_only_unseen(lines: [Text]) {
  expect lines.filter(line => not line.contains(" unseen ")) == ["0 total ./"]
}

test "a new hard link changes neither the total nor the place of its data" with scenarios {
  with_home(() => {
    _ = drawn()
    file_details.make_hard_link("home/Downloads/old.zip", "home/A-copy.zip")
    map = drawn()
    expect map.contains("/here/home · 2.0 MiB<") and bytes_at(".") == 2_084_864
    expect map.contains("<title>Downloads/old.zip: 1.0 MiB") and not map.contains("A-copy.zip")
    expect drawn() == map
  })
}

test "a new hard link is no change, until the data is drawn under it" with scenarios {
  with_home(() => {
    _ = drawn()
    file_details.make_hard_link("home/Downloads/old.zip", "home/z")
    expect reported() == ["0 total ./"]

    io.remove("home/Downloads/old.zip")
    expect reported() == ["+1048576 grew z", "-1048576 gone Downloads/old.zip", "0 total ./"]
  })
}

test "hard-linked data comes back to a folder that was skipped" with scenarios {
  with_home(() => {
    add_snapshot()
    _ = drawn()
    first = each_rectangle()
    expect three_sizes() == [2_093_056, 1_052_672, 8192]

    _ = reported("home map.svg --changes --skip Downloads")
    expect three_sizes() == [2_088_960, none, 1_056_768]

    _ = reported()
    expect three_sizes() == [2_093_056, 1_052_672, 8192] and each_rectangle().has_all(first)
  })
}

test "hard-linked data comes back to its name after several surveys" with scenarios {
  with_home(() => {
    add_snapshot()
    _ = drawn()
    first = each_rectangle()
    (mode, option) = each((0, ""), (0o755, " --skip Downloads/old.zip"))
    file_details.chmod("home/Downloads", mode)
    var maps = Set<Text>()
    for _ in 0..3 {
      expect_only_unseen(reported("home map.svg --changes{option}"))
      maps.add(io.read_text("map.svg"))
    }

    expect maps.size == 1 and bytes_at("snap") == 1_056_768

    file_details.chmod("home/Downloads", 0o755)
    expect_only_unseen(reported())
    expect three_sizes() == [2_093_056, 1_052_672, 8192] and each_rectangle().has_all(first)
  })
}

test "hard-linked data goes from one stand-in to the next, and back the same way" with scenarios {
  with_home(() => {
    for number in [1, 2] { add_snapshot(number) }
    _ = drawn()
    expect bytes_at(".") == 2_097_152
    for (options, holder, change) in [
      ("--skip Downloads", "snap/1", "-4096"),
      ("--skip Downloads --skip snap/1", "snap/2", "-4096"),
      ("--skip Downloads", "snap/1", "+4096"),
      ("", "Downloads", "+4096"),
    ] {
      [gain, loss, total] =
        reported("home map.svg --changes {options}") else panic("it has three lines")
      expect gain.contains(" unseen ") and loss.contains(" unseen ")
      expect total == "{change} total ./" and bytes_at(holder) == 1_052_672
    }
  })
}

test "starting over forgets the name that hard-linked data had" with scenarios {
  with_home(() => {
    add_snapshot()
    _ = drawn()
    _ = drawn("home map.svg --fresh --skip Downloads")
    _ = drawn()
    expect bytes_at(".") == 2_093_056 and bytes_at("snap") == 1_056_768
  })
}

test "hard-linked data that's too small to draw comes back, whichever side is skipped"
    with scenarios {
  with_home(() => {
    add_snapshot()
    write_kib("home/snap/own", 1024)
    io.make_folders("home/snap/1/Mail")
    for at in 0..500 {
      write_kib("home/Mail/{at}", 4)
      file_details.make_hard_link("home/Mail/{at}", "home/snap/1/Mail/{at}")
    }

    _ = drawn()
    expect bytes_at("Mail") == 2_048_000 + 4096
    for folder in each(["Mail", "snap"], ["snap", "Mail"]) {
      lines = reported("home map.svg --changes --skip {folder}") + reported()
      expect lines.all(line => line.contains(" unseen ") or line.ends_with(" total ./"))
      expect lines.has("+2048000 unseen snap/1/Mail/") == (folder == "Mail")
      expect bytes_at("Mail") == 2_048_000 + 4096
    }
  })
}

test "hard-linked data stays where it is if its name was deleted out of sight" with scenarios {
  with_home(() => {
    add_snapshot()
    _ = drawn()
    _ = reported("home map.svg --changes --skip Downloads")
    io.remove("home/Downloads/old.zip")
    _ = drawn()
    expect bytes_at(".") == 2_093_056 and bytes_at("snap") == 1_056_768
  })
}

test "a file that had a rectangle gets its data back, even if it was linked out of sight"
    with scenarios {
  with_home(() => {
    _ = drawn()
    add_snapshot()
    expect reported("home map.svg --changes --skip Downloads") == [
      "+1048576 unseen snap/",
      "+8192 new snap/",
      "-1052672 unseen Downloads/",
      "+4096 total ./",
    ]
    expect bytes_at("snap") == 1_056_768

    _ = reported()
    expect three_sizes() == [2_093_056, 1_052_672, 8192]
  })
}

test "hard-linked data that only changes names for a skip is unseen, both ways" with scenarios {
  with_home(() => {
    add_snapshot()
    _ = drawn()
    expect reported("home map.svg --changes --skip Downloads")
      == ["+1048576 unseen snap/1/old.zip", "-1052672 unseen Downloads/", "-4096 total ./"]
    expect marks_on("map.svg").is_empty()
    expect reported()
      == ["+1052672 unseen Downloads/", "-1048576 unseen snap/1/old.zip", "+4096 total ./"]
  })
}

test "hard-linked data that only changes names for an unreadable folder is unseen" with scenarios {
  with_home(() => {
    add_snapshot()
    _ = drawn()
    file_details.chmod("home/Downloads", 0)
    expect reported()
      == ["+1048576 unseen snap/1/old.zip", "-1048576 unseen Downloads/", "0 total ./"]
    expect reported() == ["0 total ./"]

    file_details.chmod("home/Downloads", 0o755)
    expect reported()
      == ["+1048576 unseen Downloads/", "-1048576 unseen snap/1/old.zip", "0 total ./"]
  })
}

test "what really changes while hard-linked data changes names is still reported" with scenarios {
  with_home(() => {
    add_snapshot()
    _ = drawn()
    io.open_to_write("home/snap/1/old.zip").add(List.filled(512 * 1024, u8(1)))
    write_kib("home/twin", 1024)
    file_details.make_hard_link("home/twin", "elsewhere")
    expect reported("home map.svg --changes --skip Downloads") == [
      "+1048576 unseen snap/1/old.zip",
      "+1048576 new twin",
      "+524288 grew snap/1/old.zip",
      "-1052672 unseen Downloads/",
      "+1568768 total ./",
    ]

    io.remove("home/snap/1/old.zip")
    expect reported()
      == ["+1576960 unseen Downloads/", "-1572864 gone snap/1/old.zip", "+4096 total ./"]
  })
}

test "a new file whose names are all in sight isn't taken for one that went out of sight"
    with scenarios {
  with_home(() => {
    _ = drawn()
    write_kib("home/twin", 1024)
    file_details.make_hard_link("home/twin", "home/Photos/twin")
    expect reported("home map.svg --changes --skip Downloads")
      == ["+1048576 new Photos/twin", "-1052672 unseen Downloads/", "-4096 total ./"]
  })
}
