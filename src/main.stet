// diskmap FOLDER MAP.svg
import cli
import io
import ./changes { Report }
import ./labels
import ./map_files { Source }
import ./maps { Tracking }
import ./outputs
import ./skips { SkipPath }
import ./walks { Scope }

// The one write is the map's, and it only happens once what's there has been accepted.
claim never uses files except [files.read, io.save]
claim never uses io.save except [update_map]

// Draws the space that FOLDER uses as nested rectangles, in the SVG file MAP. If MAP is there from
// an earlier survey, things stay where they were in it.
data Options {
  folder: cli.File,
  map: cli.File,
  previous: cli.File?,   // keep to the layout of this map, and not MAP's
  fresh: Bool,           // forget the earlier layout
  cross_mounts: Bool,    // also enter other file systems
  skip: List<SkipPath>,  // leave out this file or folder, counted from FOLDER, with no wildcards
  no_record: Bool,       // leave the record of sizes out of the map
  changes: Bool,         // print what grew and shrank since the earlier map
}
  where not fresh or previous is none, "--fresh can't be used with --previous",
    not changes or not fresh, "--changes can't be used with --fresh",
    not changes or not no_record, "--changes can't be used with --no-record"

Options is cli.Cli { folder as "FOLDER", map as "MAP", skip as "--skip PATH" }

fn Options.source(self) -> Source {
  if @previous is some(other) { :given(other.path()) } else if @fresh { :nothing } else { :own_map }
}

fn update_map(folder: Path, map: Path, options: Options) -> Report? {
  claim before io.save(path, _, _) {
    identical(path, map) and map_files.holds_map(path) returned _
  }

  // It's checked again once the picture is ready, since a walk can take a long time.
  claim before io.save(path, _, _) {
    after maps.compose(_, _, _, _) returned _ { map_files.holds_map(path) returned _ }
  }

  // What's saved is the map of just what the walk found.
  claim before maps.compose(entries, _, _, _) { walks.walk returned entries }
  claim before io.save(_, picture, _) {
    any maps.compose(_, _, _, _) returned composed { picture == composed.picture }
  }

  previous = map_files.previous_for(map, options.source(), wants_ledger: options.changes)
  scope = Scope {
    crosses_mounts: options.cross_mounts,
    output: outputs.output_at(map),
    skips: skips.plain_paths(options.skip),
  }

  entries = walks.walk(folder, scope)
  for entry in entries {
    gap = entry.gap else continue
    io.print_error("diskmap: {labels.describe_gap(gap.value)}")
  }

  for path in skips.not_found(scope.skips, skips.skipped_in(entries)) {
    io.print_error("diskmap: {labels.show_path(path)}: not found, so there was nothing to skip")
  }

  tracking: Tracking = match previous.ledger {
    some(earlier) => :compare(earlier)
    none => if options.no_record { :no_record } else { :record }
  }

  outcome = maps.compose(entries, previous.layout, io.real_path(folder), tracking)
  _ = map_files.holds_map(map)  // Another file may have taken the name during a long walk.
  io.save(map, outcome.picture)
  outcome.report
}

fn main() -> u8 {
  options = cli.read<Options>("diskmap") catch e { return cli.report(e) }
  report = update_map(options.folder.path(), options.map.path(), options) catch e {
    return io.report(1, "diskmap: {e}")
  }

  if report is some(found) {
    io.write_stdout(found.text()) catch e {
      return io.report(1, "diskmap: the map was saved, but its report was lost: {e}")
    }
  } else if options.changes {
    io.print_error("diskmap: there's nothing to compare with, since no earlier map has a record")
  }

  0
}
