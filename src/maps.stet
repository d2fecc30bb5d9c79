// Composes a survey's map, from its entries and what the earlier map left for it. It uses no files.
import ./changes { Report }
import ./drawing
import ./hard_links
import ./homes
import ./layouts { Layout }
import ./ledgers { Ledger }
import ./pins
import ./records
import ./remembering
import ./skips
import ./survey { Entry, Gap }
import ./tiles { Tile }

part proofs/maps

// What a survey does about sizes.
pub type Tracking = no_record | record | compare(Ledger)

// The contents of a survey's map, and its report if it was compared with an earlier one.
pub data Outcome { picture: Text, report: Report? }

pub fn compose(
  take entries: List<Entry>,
  previous: Layout,
  title: Str,
  tracking: Tracking = :record,
) -> Outcome {
  claim any drawing.draw(_, _, _, _, _) returned drawn { result.picture == drawn }

  // The map follows the previous layout, and carries its own.
  claim before drawing.draw(top, _, _, _, _) { top.follows(previous) }
  claim before drawing.draw(_, _, saved, _, _) {
    if chart_of(entries, previous) returns chart and chart.layout.encode() returns text {
      saved == text
    }
  }

  // Its total counts each file's data once.
  claim before drawing.draw(top, _, _, _, _) {
    if hard_links.links_agree(entries) { top.facts.total == hard_links.space_used(entries) }
  }

  // Each gap in the survey is on a pin, and an unreadable one makes the total incomplete.
  claim before drawing.draw(top, _, _, _, _) {
    if pins.place(top) returns placed {
      every gap: Gap {
        pins.gap_count(placed, gap) == survey.gap_count(entries, gap)
      }
    }
  }

  claim before drawing.draw(top, _, _, _, _) {
    top.facts.is_incomplete == any entry in entries { entry.is_unreadable() }
  }

  // Whatever is reported or marked, the rectangles are the same.
  claim before drawing.draw(top, _, _, _, _) {
    if chart_of(entries, previous) returns chart { identical(top, chart.top) }
  }

  // The record has the map's total, and a report's lines add up to the change in that.
  claim before drawing.draw(top, _, _, ledger, _) {
    if ledger is some(kept) {
      kept.record.total() == top.facts.total
    } else {
      tracking is :no_record
    }
  }

  claim if tracking is :compare(earlier) and chart_of(entries, previous) returns chart {
    result.report is some(report)
      and report.adds_up()
      and report.total == chart.top.facts.total - earlier.record.total()
  }

  chart = chart_of(entries, previous)
  (ledger, report) = track(tracking, chart.counted)
  skipped = skips.skipped_in(chart.counted)
  picture = drawing.draw(chart.top, title, chart.layout.encode(), ledger, skipped)
  Outcome { picture, report }
}

fn track(tracking: Tracking, counted: [Entry]) -> (Ledger?, Report?) {
  match tracking {
    :no_record => (none, none)
    :record => (Ledger { record: records.record_of(counted) }, none)
    :compare(earlier) => {
      (ledger, report) = earlier.compare(counted)
      (ledger, report)
    }
  }
}

// If a survey follows its own map, it gives that map again, byte for byte, and reports no change.
// - That the layout and the ledger read back from the map's text is only tested.
pub proof fn unchanged_tree_gives_same_map(
  entries: [Entry],
  previous: Layout,
  title: Str,
  tracking: Tracking,
) {
  require survey.has_sound_names(entries), hard_links.links_agree(entries)
  claim if chart_of(entries, previous) returns chart
      and tracking is not :compare(_)
      and compose(entries, previous, title, tracking) returns first
      and compose(entries, chart.layout, title, tracking) returns second {
    first.picture == second.picture
  }

  // With --changes, whether or not the first survey had anything to compare with.
  claim if chart_of(entries, previous) returns chart
      and track(tracking, chart.counted) returns tracked
      and tracked.0 is some(ledger)
      and compose(entries, previous, title, tracking) returns first
      and compose(entries, chart.layout, title, :compare(ledger)) returns second {
    first.picture == second.picture
      and second.report is some(report)
      and report.lines.is_empty()
      and report.total == 0
  }

  chart = chart_of(entries, previous)
  charted_again(chart, chart_of(entries, chart.layout), entries, previous)
}

// In the layout that a map carries, any two things of a folder, hidden or not, are on the same
// sides of each other as in the one before, unless that would have left a sliver in the folder.
// The next survey follows those places, as `compose` claims.
pub proof fn hidden_things_keep_their_places(entries: [Entry], previous: Layout) {
  claim if chart_of(entries, previous) returns chart { chart.keeps_places_of(previous) }

  // The rest of the layout is just what was drawn, and what's hidden has no bytes in it.
  claim if chart_of(entries, previous) returns chart {
    layouts.draw_as(chart.layout.plans, chart.top.layout().plans)
  }

  places_are_kept(chart_of(entries, previous), entries, previous)
}

spec fn Chart.keeps_places_of(self, previous: Layout) -> Bool {
  every folder, after in @layout.plans {
    if previous.plans.get(folder) is some(before) {
      after.keeps_cuts_of(before) or @top.had_sliver_at(folder, before)
    }
  }
}

// What a map shows, and what it leaves for the next survey. `counted` is the survey, with
// hard-linked data under one name.
data Chart { top: Tile, layout: Layout, counted: List<Entry> }

fn chart_of(take entries: List<Entry>, previous: Layout) -> Chart {
  claim result.is_of(entries, previous)
  claim result.top.facts.total == result.counted.sum(entry => entry.bytes)

  hard_links.count_once(edit entries, previous)
  top = tiles.lay_out(entries, previous)
  var unforced = remembering.remember(top.layout(), previous, entries)
  unforced.homes = homes.renew(previous.homes, unforced.hidden, entries)
  layout = hard_links.with_forced_owners(unforced, entries)
  chart = Chart { top, layout, counted: entries }
  prove chart.is_made_from(chart.counted, old entries, previous)
  chart
}
