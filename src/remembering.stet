// Keeps the places of the files and folders that have lost their rectangles, but aren't gone.
import ./layouts { Layout, Thing, most_hidden }
import ./lookup { Index }
import ./plans { ByteCount, Key, Plan }
import ./restoring
import ./revising
import ./survey { Entry }

// Adds what's hidden to the layout of what a survey shows.
pub fn remember(shown: Layout, previous: Layout, entries: [Entry]) -> Layout {
  hidden = copy out_of_sight(shown, previous, entries).last_items(most_hidden)
  var saved = Map<Text, Plan>()
  for folder in folders_of(shown, hidden) {
    saved[folder] = plan_for(folder, shown, previous, hidden)
  }

  Layout { plans: saved, hidden }
}

// Those that have been hidden longest come first, and a folder comes after all that's in it.
fn out_of_sight(shown: Layout, previous: Layout, entries: [Entry]) -> List<Thing> {
  drawn = Set.of(shown.drawn_things())
  known = previous.hidden + previous.drawn_things().sorted_by(thing => -thing.path().count("/"))
  missing = known.filter(thing => not drawn.has(thing))
  if missing.is_empty() { return [] }  // This saves indexing the whole survey.

  index = Index(entries)
  missing.filter(thing => not index.is_gone(thing.path()))
}

fn folders_of(shown: Layout, hidden: [Thing]) -> List<Text> {
  Set.of(shown.plans.keys() + hidden.map(thing => thing.folder)).keys()
}

fn plan_for(folder: Text, shown: Layout, previous: Layout, hidden: [Thing]) -> Plan {
  keys = hidden.filter(thing => thing.folder == folder).map(thing => Key.named(thing.name))
  if keys.is_empty() { return shown.plans[folder] }

  // Its own bytes and its small items are part of the layout that a folder comes back with.
  with_hidden(previous.plans[folder], shown.plans.get(folder), keys + [Key.own_bytes, :small_items])
}

// A folder's new plan, in which each of the `kept` slots that isn't shown has no bytes.
fn with_hidden(before: Plan, shown: Plan?, kept: [Key]) -> Plan {
  var sizes = Map.of(kept, key => (key, ByteCount(0)))
  plan = shown else return revising.resize(before, sizes) else panic("a hidden thing has a slot")
  for slot in plan.slots() { sizes[slot.key] = slot.bytes }
  restoring.restore(revising.resize(before, sizes), plan)
}
