// diskmap FOLDER MAP.svg
import cli
import io
import ./drawing
import ./labels
import ./survey { Scope }
import ./tiles

// Draws the space that FOLDER uses as nested rectangles, in the SVG file MAP.
data Options {
  folder: cli.File,
  map: cli.File,
  cross_mounts: Bool,  // also enter other file systems
}

Options is cli.Cli { folder as "FOLDER", map as "MAP" }

fn run(options: Options) {
  entries = survey.walk(options.folder.path(), Scope { crosses_mounts: options.cross_mounts })
  for entry in entries {
    gap = entry.gap else continue
    io.print_error("diskmap: {labels.describe_gap(gap.value)}")
  }

  title = io.real_path(options.folder.path())
  io.save(options.map.path(), drawing.draw(tiles.lay_out(entries), title))
}

fn main() -> u8 {
  options = cli.read<Options>("diskmap") catch e { return cli.report(e) }
  run(options) catch e { return io.report(1, "diskmap: {e}") }
  0
}
