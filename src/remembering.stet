// Keeps the places of the files and folders that have lost their rectangles, but aren't gone.
import ./layouts { Layout, Thing, most_hidden }
import ./lookup { Index }
import ./plans { ByteCount, Key, Plan }
import ./restoring
import ./revising
import ./survey { Entry }

// Adds what's hidden to the layout of what a survey shows.
pub fn remember(shown: Layout, previous: Layout, entries: [Entry]) -> Layout {
  hidden = copy out_of_sight(shown, previous, entries).last_items(most_hidden)
  folders = Set.of(hidden.map(thing => thing.folder)).keys()
  var layout = Layout { ..shown, hidden }
  for folder in folders {
    before = previous.plans.get(folder) else continue
    layout.plans[folder] =
      with_hidden(before, shown.plans.get(folder), keys_in(folder, hidden)) else continue
  }

  layout
}

// Those that have been hidden longest come first, and a folder comes after all that's in it.
fn out_of_sight(shown: Layout, previous: Layout, entries: [Entry]) -> List<Thing> {
  drawn = Set.of(shown.drawn_things())
  known = previous.hidden + previous.drawn_things().sorted_by(thing => -thing.path().count("/"))
  missing = known.filter(thing => not drawn.has(thing))
  if missing.is_empty() { return [] }  // This saves indexing the whole survey.

  index = Index(entries)
  missing.filter(thing => not index.is_gone(thing.path()))
}

// The slots to keep in a folder, whether or not they're shown. Its own bytes and its small items
// are among them, since they're part of the layout that it comes back with.
fn keys_in(folder: Str, hidden: [Thing]) -> List<Key> {
  hidden.filter(thing => thing.folder == folder).map(thing => Key.named(thing.name))
    + [Key.own_bytes, :small_items]
}

// A folder's new plan, in which each of the `kept` slots that isn't shown has no bytes.
fn with_hidden(before: Plan, shown: Plan?, kept: [Key]) -> Plan? {
  var sizes = Map.of(kept, key => (key, ByteCount(0)))
  plan = shown else return revising.resize(before, sizes)
  for slot in plan.slots() { sizes[slot.key] = slot.bytes }
  restoring.restore(revising.resize(before, sizes), plan)
}
