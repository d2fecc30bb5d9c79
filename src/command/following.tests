// Which earlier map a survey follows, and what it takes from that.
import codec
import file_details
import io
import server/scenarios { CommandResult, read_file, run_command, write_file }
import ../main { bytes_at, lines_of, rectangles, reported, drawn, with_home, write_kib }
import ../map_format

test "a map keeps to its own layout, or another's, unless it's told to start over" with scenarios {
  with_home(() => {
    write_file("monday.svg", drawn())
    write_kib("home/Photos/a", 900)
    steady = drawn()
    expect drawn("home map.svg --cross-mounts") == steady
    expect drawn("home map.svg --fresh") != steady
    expect drawn("home map.svg --previous monday.svg") == steady
    expect run_command("home map.svg --previous sunday.svg").exit_code == 1
    expect run_command("home map.svg --previous monday.svg --fresh").exit_code == 2
  })
}

test "what's hidden is taken from another map too, and forgotten on starting over" with scenarios {
  with_home(() => {
    _ = drawn()
    write_kib("home/Photos/a", 900)
    learned = drawn()
    expect run_command("home first.svg") == CommandResult {} and read_file("first.svg") != learned

    file_details.chmod("home/Photos", 0)
    expect run_command("home map.svg").exit_code == 0
    file_details.chmod("home/Photos", 0o755)
    expect run_command("home new.svg --previous map.svg") == CommandResult {}
    expect read_file("new.svg") == learned
    expect drawn("home map.svg --fresh") == read_file("first.svg")
  })
}

test "a kept map brings back the learned picture, even after a redraw" with scenarios {
  with_home(() => {
    kept = drawn()
    learned = rectangles()
    write_file("kept.svg", kept)
    write_kib("home/Downloads/big.iso", 64 * 1024)
    _ = drawn()
    io.remove("home/Downloads/big.iso")
    _ = drawn()
    expect rectangles() != learned
    expect drawn("home map.svg --previous kept.svg") == kept
  })
}

test "a map of another folder is compared with and replaced, with no warning" with scenarios {
  with_home(() => {
    _ = drawn()
    outcome = run_command("home/Photos map.svg --changes")
    expect outcome.exit_code == 0 and outcome.stderr == "" and bytes_at(".") == 1_028_096
    expect lines_of(outcome.stdout) == [
      "+409600 new d",
      "+307200 new c",
      "+204800 new b",
      "+102400 new a",
      "-1028096 gone Photos/",
      "-1052672 gone Downloads/",
      "-1056768 total ./",
    ]
  })
}

test "a map records what's too small to draw, unless it's told not to" with scenarios {
  with_home(() => {
    write_kib("home/download", 8000)
    write_kib("home/secret.txt", 4)
    recorded = drawn()
    record = map_format.ledger_in(recorded)?.record else panic("it has no record")
    expect record.things.any(thing => thing.name == "secret.txt" and thing.bytes == 4096)
    expect stored_in(recorded).contains("secret.txt")

    bare = drawn("home map.svg --fresh --no-record")
    expect not bare.contains("secret") and not stored_in(bare).contains("secret")
    expect bare.cut_text("<defs>").0 == recorded.cut_text("<defs>").0
  })
}

// All that a map carries and doesn't show.
fn stored_in(map: Str) -> List<u8> {
  map.split_text("<desc ").list()[1..].flat_map(element => {
    encoded = element.cut('>').1 else panic("a tag ends")
    codec.from_base64(encoded.cut('<').0) else panic("it's in base 64")
  })
}

test "a damaged map is only replaced on request, and an empty file always" with scenarios {
  with_home(() => {
    whole = drawn()
    write_file("map.svg", whole.first_bytes(500))
    expect run_command("home map.svg").stderr.contains("Use --fresh")
    expect drawn("home map.svg --fresh") == whole

    write_file("map.svg", "")
    expect drawn() == whole
  })
}

test "a damaged map is replaced if another is followed" with scenarios {
  with_home(() => {
    kept = drawn()
    write_file("kept.svg", kept)
    write_file("map.svg", kept.first_bytes(500))
    expect run_command("home map.svg").exit_code == 1
    expect reported("home map.svg --previous kept.svg --changes") == ["0 total ./"]
    expect read_file("map.svg") == kept
  })
}

test "a damaged record is only refused by a survey that needs it" with scenarios {
  with_home(() => {
    _ = drawn()
    whole = io.read_text("map.svg")
    write_file("map.svg", whole.replace(`<desc id="ledger">`, `<desc id="ledger">AAAA`))
    outcome = run_command("home map.svg --changes")
    expect outcome.exit_code == 1 and outcome.stderr.contains("has a record that's damaged")
    expect drawn() == whole
  })
}

test "a record in which one letter of a name has changed is refused" with scenarios {
  with_home(() => {
    whole = drawn()
    encoded = (whole.cut_text(`<desc id="ledger">`).1 else panic("it has a record")).cut('<').0
    saved = codec.from_base64(encoded) else panic("it's in base 64")
    damaged = whole.replace(encoded, codec.base64(saved.replace("old.zip", "old.zit")))
    write_file("map.svg", damaged)
    outcome = run_command("home map.svg --changes")
    expect outcome.stdout == "" and outcome.exit_code == 1 and read_file("map.svg") == damaged
  })
}
