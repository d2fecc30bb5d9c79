// What the tests in command/ share. They run the real main on a simulated machine.
import io
import server/scenarios { CommandResult, read_file, run_command, write_file }
import ./samples { between }

pub fn write_kib(path: Str, kib: Int) { write_file(path, List.filled(kib * 1024, u8(1))) }

// Each folder takes 4 KiB, so home's total is 2,084,864 bytes. It has no map yet.
pub fn with_home(scene: fn()) {
  scenarios.run(main, autostart: false, () => {
    write_kib("home/Downloads/old.zip", 1024)
    for at, name in ["a", "b", "c", "d"] { write_kib("home/Photos/{name}", 100 * (at + 1)) }
    scene()
  })
}

// Runs a command that has to succeed quietly, and returns the picture in map.svg.
pub fn drawn(command: Str = "home map.svg") -> Text {
  expect run_command(command) == CommandResult {}
  read_file("map.svg") else panic("no map was written")
}

// Runs a command that has to succeed, and returns its report.
pub fn reported(command: Str = "home map.svg --changes") -> List<Text> {
  outcome = run_command(command)
  expect outcome.exit_code == 0
  lines_of(outcome.stdout)
}

// Each line as its bytes, word and path.
pub fn lines_of(report: Str) -> List<Text> {
  report.lines().map(line => {
    [bytes, _, word, path] = line.split('\t').list() else panic("a line has four fields")
    "{bytes} {word} {path}"
  })
}

// The tooltip of each mark.
pub fn marks_on(map: Path) -> List<Text> {
  picture = io.read_text(map)
  (_, some(marks)) =
    picture.cut_text(`<g id="markers">`).0.cut_text(`<g id="changes">`) else return []
  marks.split_text("<title>").list()[1..].map(rest => "{rest.cut('<').0}")
}

pub fn rectangles() -> Text {
  between(io.read_text("map.svg"), `<g id="tiles"`, "<g pointer-events")
}

// The bytes of the rectangle at this path, where the top's is a dot.
pub fn bytes_at(path: Str) -> Int? {
  picture = io.read_text("map.svg")
  (before, some(_)) = picture.cut_text("><title>{path}: ") else return none
  tag = try before.cut_last('<').1
  (try tag.split('"').get(1)).to_int()
}

// What the legend says was left out.
pub fn left_out() -> List<Text> {
  io.read_text("map.svg").split_text(">Left out: ").list()[1..].map(rest => "{rest.cut('<').0}")
}

pub fn has_doubts(map: Str) -> Bool { map.contains("+ ?") or map.contains("<circle") }

pub fn not_found(paths: [Str]) -> CommandResult {
  lines = paths.map(path => "diskmap: {path}: not found, so there was nothing to skip\n")
  CommandResult { stderr: lines.join("") }
}
