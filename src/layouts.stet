// What one survey leaves for the next, and how that's saved.
import bytes { Bytes }
import ./geometry { Axis }
import ./homes { Home, SavedHome }
import ./plans { Plan, Slot }
import ./seals
import ./survey

// The most files and folders that a map remembers without showing them.
pub const most_hidden = 1000

// More than fit on a page, and all that may be hidden. It keeps a forged map from making the
// program recurse without end.
const most_slots = 1000 + most_hidden

// A hidden thing has a slot with no bytes in its folder's plan, so the next survey carries its
// place over like any other.
pub data Layout {
  // for each folder that has something drawn or hidden, by its path
  plans: Map<Text, Plan> = Map(),
  forced_owners: Set<LinkId> = Set(),  // from `hard_links.with_forced_owners`
  hidden: List<Thing> = [],            // in the order in which they'll be forgotten
  homes: List<Home> = [],              // the oldest first
}

// A file or a folder.
pub data Thing { folder: Text, name: Text }

pub fn Thing.path(self) -> Text { survey.path_in(@folder, @name) }

// One name of a hard-linked file. Paths can be made to share a hash, so `number` says which it is
// of the survey's links that have this one, counting from 1.
pub data LinkId { path_hash: u64, number: Int }

// A plan is saved in postfix order, since it can nest deeper than the format allows.
type Step = slot(Slot) | join(Axis)

data SavedLayout {
  plans: Map<Text, List<Step>>,
  forced_owners: Set<u64>,  // the hashes of those whose number is 1, as nearly all are
  other_forced_owners: Set<LinkId> = Set(),
  hidden: List<Thing> = [],
  homes: List<SavedHome> = [],
}

SavedLayout is Bytes {
  is_saved = true
  forced_owners as "pinned_links"
  other_forced_owners as "other_pinned_links"
}

pub spec fn Layout.has_place_for(self, thing: Thing) -> Bool {
  @plans.get(thing.folder) is some(plan) and plan.has(:named(thing.name))
}

// This file or folder had a rectangle of its own.
pub spec fn draws(saved: Map<Text, Plan>, thing: Thing) -> Bool {
  saved.get(thing.folder) is some(plan)
    and plan.size_of(:named(thing.name)) is some(bytes)
    and bytes > 0
}

pub spec fn has_slot_for(saved: Map<Text, Plan>, path: [u8]) -> Bool {
  any thing: Thing {
    draws(saved, thing) and path == survey.joined(thing.folder, thing.name)
  }
}

// These are the `shown` plans, and besides them nothing but hidden slots, which have no bytes.
pub spec fn draw_as(saved: Map<Text, Plan>, shown: Map<Text, Plan>) -> Bool {
  every folder: Text {
    if shown.get(folder) is some(plan) {
      saved.get(folder) is some(whole) and whole.draws_as(plan)
    } else {
      every key: plans.Key { (saved.get(folder)?.size_of(key) else 0) == 0 }
    }
  }
}

pub proof fn same_things_are_drawn(saved: Map<Text, Plan>, shown: Map<Text, Plan>) {
  require draw_as(saved, shown)
  claim every thing: Thing { draws(saved, thing) == draws(shown, thing) }
  claim every path: Text { has_slot_for(saved, path) == has_slot_for(shown, path) }
}

pub fn Layout.drawn_things(self) -> List<Thing> {
  claim every thing: Thing { result.has(thing) == draws(@plans, thing) }

  var things = List<Thing>()
  for folder, plan in @plans {
    invariant every thing: Thing {
      things.has(thing) == (draws(@plans, thing) and not _rest.has(thing.folder))
    }

    things.append(drawn_in(folder, plan))
  }

  things
}

fn drawn_in(folder: Text, plan: Plan) -> List<Thing> {
  claim every thing: Thing {
    result.has(thing) == (thing.folder == folder and (plan.size_of(:named(thing.name)) else 0) > 0)
  }

  plan.slots().filter_map(slot => if slot.key is :named(name) and slot.bytes > 0 {
    Thing { folder, name }
  } else {
    none
  })
}

pub fn Layout.drawn_paths(self) -> Set<Text> {
  claim every path: Text { result.has(path) == has_slot_for(@plans, path) }

  Set.of(@drawn_things().map(thing => thing.path()))
}

pub fn Layout.encode(self) -> Text {
  saved = SavedLayout {
    plans: Map.of_pairs(@plans.map((path, plan) => (path, steps_of(plan)))),
    forced_owners: Set.of(
      @forced_owners.filter(link => link.number == 1).map(link => link.path_hash)
    ),
    other_forced_owners: @forced_owners.filter(link => link.number != 1),
    hidden: @hidden,
    homes: homes.pack(@homes),
  }

  seals.seal(bytes.encode(saved))
}

pub fn decode(text: Str) -> Layout? {
  saved = try bytes.try_decode<SavedLayout>(try seals.unseal(text))
  var layout = Layout {
    forced_owners: saved.other_forced_owners,
    hidden: saved.hidden,
    homes: try homes.unpack(saved.homes),
  }

  for path_hash in saved.forced_owners { layout.forced_owners.add(LinkId { path_hash, number: 1 }) }
  for path, steps in saved.plans { layout.plans[path] = try plan_of(steps) }
  if saved.hidden.all(thing => saved.has_place_for(thing)) { layout } else { none }
}

fn SavedLayout.has_place_for(self, hidden: Thing) -> Bool {
  place = Step.slot(Slot { key: :named(hidden.name), bytes: 0 })
  @plans.get(hidden.folder) is some(steps) and steps.has(place)
}

fn steps_of(plan: Plan) -> List<Step> {
  match plan {
    :slot(slot) => [:slot(slot)]
    :cut(cut) => steps_of(cut.first.value) + steps_of(cut.second.value) + [Step.join(cut.axis)]
  }
}

fn plan_of(steps: [Step]) -> Plan? {
  var stack = List<Plan>(), keys = Set<plans.Key>(), total = 0
  for step in steps {
    invariant every plan in stack {
      every key: plans.Key { not plan.has(key) or keys.has(key) }
    }

    invariant every i, a in stack {
      every j, b in stack { i == j or a.shares_no_key_with(b) }
    }

    match step {
      :slot(slot) => {
        if keys.has(slot.key) or keys.size == most_slots { return none }

        keys.add(slot.key)
        total = try total.checked_add(slot.bytes)
        stack.push(:slot(slot))
      }
      :join(axis) => {
        second = try stack.pop()
        first = try stack.pop()
        stack.push(plans.join(axis, first, second))
      }
    }
  }

  if stack.size == 1 { stack.pop() } else { none }
}
