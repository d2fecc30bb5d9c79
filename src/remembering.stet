// Keeps the places of the files and folders that have lost their rectangles, but aren't gone.
import ./layouts { Layout, Thing, most_hidden }
import ./lookup { Index }
import ./plans { ByteCount, Key, Plan }
import ./restoring
import ./revising
import ./survey { Entry }

part proofs/remembering

// Adds what's hidden to the layout of what a survey shows.
pub fn remember(shown: Layout, previous: Layout, entries: [Entry]) -> Layout {
  // What had a rectangle or was hidden keeps its place, unless it's gone or 1,000 others are
  // hidden.
  claim every thing: Thing {
    if previous.has_place_for(thing)
        and was_known(thing, previous)
        and not is_gone(thing, entries) {
      result.has_place_for(thing) or result.hidden.size == 1000
    }
  }

  // Nothing else has a place, unless it's shown.
  claim result.hidden.size <= 1000
  claim every thing: Thing {
    if result.has_place_for(thing) and not shown.has_place_for(thing) {
      result.hidden.has(thing) and not is_gone(thing, entries)
    }
  }

  claim result.forced_owners.is_empty() and remembers(result, shown, previous, entries)

  hidden = copy out_of_sight(shown, previous, entries).last_items(most_hidden)
  var saved = Map<Text, Plan>()
  folders = folders_of(shown, hidden)
  for at, folder in folders {
    invariant saved.keys() == folders[..at]
    invariant every done, plan in saved { is_plan_for(plan, done, shown, previous, hidden) }

    saved[folder] = plan_for(folder, shown, previous, hidden)
  }

  Layout { plans: saved, hidden }
}

// Those that have been hidden longest come first, and a folder comes after all that's in it.
fn out_of_sight(shown: Layout, previous: Layout, entries: [Entry]) -> List<Thing> {
  claim every thing: Thing {
    result.has(thing) == is_out_of_sight(thing, shown, previous, entries)
  }

  claim if is_up_to_date(previous, shown, entries) { result == previous.hidden }

  drawn = Set.of(shown.drawn_things())
  earlier = previous.hidden.filter(thing => not drawn.has(thing))
  latest = previous.drawn_things().filter(thing => not drawn.has(thing))
  prove if is_up_to_date(previous, shown, entries) {
    earlier == previous.hidden and latest.is_empty()
  }

  missing = earlier + latest.sorted_by(thing => -thing.path().count("/"))
  if missing.is_empty() { return [] }  // This saves indexing the whole survey.

  index = Index(entries)
  missing.filter(thing => not index.is_gone(thing.path()))
}

fn folders_of(shown: Layout, hidden: [Thing]) -> List<Text> {
  claim result.all_distinct(folder => folder)
  claim every folder: Text {
    result.has(folder)
      == (shown.plans.has(folder) or any thing in hidden { thing.folder == folder })
  }

  Set.of(shown.plans.keys() + hidden.map(thing => thing.folder)).keys()
}

fn plan_for(folder: Text, shown: Layout, previous: Layout, hidden: [Thing]) -> Plan {
  claim is_plan_for(result, folder, shown, previous, hidden)

  keys = hidden.filter(thing => thing.folder == folder).map(thing => Key.named(thing.name))
  if keys.is_empty() {
    plan = shown.plans[folder]
    proof plans.includes_itself(plan)
    proof if previous.plans.get(folder) is some(before)
        and before.includes(plan)
        and before.has_slots_of(plan) {
      plans.includes_no_more(before, plan)
    }

    return plan
  }

  // Its own bytes and its small items are part of the layout that a folder comes back with.
  with_hidden(previous.plans[folder], shown.plans.get(folder), keys + [Key.own_bytes, :small_items])
}

// A folder's new plan, in which each of the `kept` slots that isn't shown has no bytes.
fn with_hidden(before: Plan, shown: Plan?, kept: [Key]) -> Plan {
  claim every key: Key {
    result.size_of(key)
      == (shown?.size_of(key) else if before.has(key) and kept.has(key) { some(0) } else { none })
  }

  claim if shown is some(plan) { result.includes(plan) }
  claim if is_carried_over(before, shown) { result.keeps_cuts_of(before) }
  claim if (if shown is some(plan) { before.includes(plan) } else { true })
      and result.has_slots_of(before) {
    result == before
  }

  earlier = revising.resize(before, sizes_for(shown, kept))
  plan = shown else return earlier else panic("a hidden thing has a slot")
  restored = restoring.restore(earlier, plan)
  proof if is_carried_over(before, shown) { cuts_survive(before, earlier, plan, restored) }
  proof if before.includes(plan) and restored.has_slots_of(before) {
    nothing_changes(before, earlier, plan, restored)
  }

  restored
}

fn sizes_for(shown: Plan?, kept: [Key]) -> Map<Key, ByteCount> {
  claim every key: Key {
    result.get(key) == (shown?.size_of(key) else if kept.has(key) { some(0) } else { none })
  }

  var sizes = Map.of(kept, key => (key, ByteCount(0)))
  plan = shown else return sizes
  for key, bytes in revising.sizes_of(plan.slots()) { sizes[key] = bytes }
  sizes
}
