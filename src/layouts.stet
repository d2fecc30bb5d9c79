// What one survey leaves for the next, and how that's saved.
import bytes { Bytes }
import codec
import ./geometry { Axis }
import ./plans { Plan, Slot }
import ./survey

// More than fit on a page. It keeps a forged map from making the program recurse without end.
const most_slots = 1000

pub data Layout {
  plans: Map<Text, Plan> = Map(),     // for each folder that was drawn, by its path
  pinned_links: Set<LinkId> = Set(),  // from `hard_links.pin_owners`
}

// One name of a hard-linked file. Paths can be made to share a hash, so `number` says which it is
// of the survey's links that have this one, counting from 1.
pub data LinkId { path_hash: u64, number: Int }

// A plan is saved in postfix order, since it can nest deeper than the format allows.
type Step = slot(Slot) | join(Axis)

data SavedLayout {
  plans: Map<Text, List<Step>>,
  pinned_links: Set<u64>,  // the hashes of those whose number is 1, as nearly all are
  other_pinned_links: Set<LinkId> = Set(),
}

SavedLayout is Bytes { is_saved = true }

pub spec fn has_slot_for(saved: Map<Text, Plan>, path: [u8]) -> Bool {
  any folder, plan in saved { is_slot_of(plan, folder, path) }
}

spec fn is_slot_of(plan: Plan, folder: [u8], path: [u8]) -> Bool {
  any name: Text {
    plan.has(:named(name)) and path == survey.joined(folder, name)
  }
}

// The files and folders that had rectangles of their own.
pub fn Layout.drawn_paths(self) -> Set<Text> {
  claim every path: Text { result.has(path) == has_slot_for(@plans, path) }

  var paths = Set<Text>()
  for folder, plan in @plans { add_paths(edit paths, folder, plan) }
  paths
}

fn add_paths(edit paths: Set<Text>, folder: Str, plan: Plan) {
  claim every path: Text {
    paths.has(path) == ((old paths).has(path) or is_slot_of(plan, folder, path))
  }

  slots = plan.slots()
  for at, slot in slots {
    invariant every path: Text {
      paths.has(path)
        == ((old paths).has(path) or any i in 0..at {
          slots[i].key is :named(name) and path == survey.joined(folder, name)
        })
    }

    if slot.key is :named(name) { paths.add(survey.path_in(folder, name)) }
  }
}

pub fn Layout.encode(self) -> Text {
  saved = SavedLayout {
    plans: Map.of_pairs(@plans.map((path, plan) => (path, steps_of(plan)))),
    pinned_links: Set.of(
      @pinned_links.filter(link => link.number == 1).map(link => link.path_hash)
    ),
    other_pinned_links: @pinned_links.filter(link => link.number != 1),
  }

  codec.base64(bytes.encode(saved))
}

pub fn decode(text: Str) -> Layout? {
  saved = try bytes.try_decode<SavedLayout>(try codec.from_base64(text))
  var layout = Layout { pinned_links: saved.other_pinned_links }
  for path_hash in saved.pinned_links { layout.pinned_links.add(LinkId { path_hash, number: 1 }) }
  for path, steps in saved.plans { layout.plans[path] = try plan_of(steps) }
  layout
}

fn steps_of(plan: Plan) -> List<Step> {
  match plan {
    :slot(slot) => [:slot(slot)]
    :cut(cut) => steps_of(cut.first.value) + steps_of(cut.second.value) + [Step.join(cut.axis)]
  }
}

fn plan_of(steps: [Step]) -> Plan? {
  var stack = List<Plan>(), keys = Set<plans.Key>(), total = 0
  for step in steps {
    invariant every plan in stack {
      every key: plans.Key { not plan.has(key) or keys.has(key) }
    }

    invariant every i, a in stack {
      every j, b in stack { i == j or a.shares_no_key_with(b) }
    }

    match step {
      :slot(slot) => {
        if keys.has(slot.key) or keys.size == most_slots { return none }

        keys.add(slot.key)
        total = try total.checked_add(slot.bytes)
        stack.push(:slot(slot))
      }
      :join(axis) => {
        second = try stack.pop()
        first = try stack.pop()
        stack.push(plans.join(axis, first, second))
      }
    }
  }

  if stack.size == 1 { stack.pop() } else { none }
}
