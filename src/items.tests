import ./samples { SampleFile, survey_of }

fn outline(item: Item) -> Text {
  name = if item.facts.key is :named(text) { copy text } else { "{item.facts.entry_count} small" }
  inner = if item.children.is_empty() { "" } else { "({item.children.map(outline).join(", ")})" }
  "{name}={item.facts.total}{inner}"
}

fn all_gaps(item: Item) -> List<Gap> { item.facts.gaps + item.children.flat_map(all_gaps) }

test "the tiny items of each folder merge into one" {
  entries = survey_of([("a/big", 50), ("a/x", 1), ("a/y", 2), ("b/x", 3), ("c", 4), ("d", 10)])
  expect outline(gather(entries, "", Threshold { least_bytes: 10 }))
    == "=70(a=53(big=50, 2 small=3), d=10, 3 small=7)"
}

test "an unreadable folder adds no size, and makes the totals above it incomplete" {
  top = gather(survey_of([("a/big", 50), ("a/locked?", 0), ("b", 20)]), "", Threshold {
    least_bytes: 10,
  })

  expect outline(top) == "=70(a=50(big=50, 1 small=0), b=20)"
  expect top.facts.is_incomplete
    and top.children.map(child => child.facts.is_incomplete) == [true, false]
  expect top.children[0].children[1].facts.gaps.map(gap => gap.path) == ["a/locked?"]
}

test "what's skipped isn't among the small items" {
  whole = survey_of([("a/big", 50), ("a/vm", 900), ("b/x", 3), ("b/y", 2), ("c/z", 70)])
  entries = samples.skipping(["a/vm", "b/y", "c"], whole)
  expect outline(gather(entries, "", Threshold { least_bytes: 10 }))
    == "=53(a=50(big=50), 2 small=3)"
}

test "the items are those of the survey without what's skipped" (
  files: List<SampleFile>,
  chosen: List<SampleFile>,
  least: u32,
) {
  paths = chosen.map(file => file.path().first_bytes(file.number + 1).trim_suffix("/") + "")
  entries = samples.skipping(paths, samples.generated(files + chosen))
  threshold = Threshold { least_bytes: least }
  expect gather(entries, "", threshold)
    == gather(entries.filter(entry => not entry.is_skipped), "", threshold)
}

test "each gap ends up on exactly one item" (files: List<SampleFile>, least: u32) {
  entries = samples.generated(files)
  expected = entries.filter_map(entry => entry.gap?.value.path).sorted()
  expect all_gaps(gather(entries, "", Threshold { least_bytes: least }))
      .map(gap => gap.path)
      .sorted()
    == expected
}

test "a name that's listed twice has one slot" {
  entries = survey_of([("a", 50)])
  expect outline(gather(entries + [entries[1]], "", Threshold { least_bytes: 0 }))
    == "=100(a=50, 1 small=50)"
}

test "a very deep tree is counted to its bottom" {
  entries = List.filled_by(50_000, depth => Entry { name: "d", depth, kind: :folder, bytes: 2 })
  expect gather(entries, "", Threshold { least_bytes: 0 }).facts.total == 100_000
}
