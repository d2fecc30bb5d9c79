// Carries one folder's plan over to a new survey, moving as little as it can.
import ./geometry { Axis, Rect }
import ./plans { ByteCount, Key, Placed, Plan, Slot, join }

// Returns a plan for exactly these slots, whose keys all differ.
pub fn revise(previous: Plan?, slots: [Slot], rect: Rect) -> Plan {
  before = previous else return plans.by_size(slots, rect)
  sizes = Map.of(slots, slot => (slot.key, slot.bytes))
  kept = resize(before, sizes) else return plans.by_size(slots, rect)

  known = Set.of(before.slots().map(slot => slot.key))
  newcomers = slots.filter(slot => not known.has(slot.key))
  if newcomers.is_empty() { return kept }

  cheapest(insertions(kept, newcomers, rect), rect, before.place(rect))
    else panic("there is always a place")
}

// Gives each slot its new size. One that has none is dropped, and its neighbor takes its place.
fn resize(plan: Plan, sizes: Map<Key, ByteCount>) -> Plan? {
  match plan {
    :slot(slot) => :slot(Slot { key: slot.key, bytes: try sizes.get(slot.key) })
    :cut(cut) => {
      first = resize(cut.first.value, sizes) else return resize(cut.second.value, sizes)
      join(cut.axis, first, resize(cut.second.value, sizes) else return first)
    }
  }
}

// Every way to put the newcomers, as one block, beside a region of the plan. None of them changes a
// cut that's already there.
fn insertions(plan: Plan, newcomers: [Slot], rect: Rect) -> List<Plan> {
  added = newcomers.sum(slot => slot.bytes)
  total = plan.bytes() + added
  var found = List<Plan>()
  for axis in Axis.all {
    found.push(join(axis, plan, plans.by_size(newcomers, rect.split(axis, plan.bytes(), total).1)))
    found.push(join(axis, plans.by_size(newcomers, rect.split(axis, added, total).0), plan))
  }

  :cut(cut) = plan else return found
  (first, second) = (cut.first.value, cut.second.value)
  for grown in insertions(first, newcomers, rect.split(cut.axis, first.bytes() + added, total).0) {
    found.push(join(cut.axis, grown, second))
  }

  for grown in insertions(second, newcomers, rect.split(cut.axis, first.bytes(), total).1) {
    found.push(join(cut.axis, first, grown))
  }

  found
}

fn cheapest(choices: [Plan], rect: Rect, earlier: [Placed]) -> read Plan? {
  choices.min_by(plan => cost(plan.place(rect), earlier))
}

// How much these places would bother a reader who knew the `earlier` ones, as an area. It counts
// the ground that each slot didn't cover before, the gaps that open between slots that were next to
// each other, and a little for shapes that are long and narrow.
fn cost(places: [Placed], earlier: [Placed]) -> Int {
  rects = Map.of(places, placed => (placed.key, placed.rect))
  var total = places.sum(placed => stretch(placed.rect))
  var neighbor: (Rect, Rect)? = none
  for Placed { key, rect: before } in earlier {
    after = rects.get(key) else continue
    total += after.area() - after.shared_area(before)
    if neighbor is some((neighbor_before, neighbor_after)) {
      total += max(after.gap_to(neighbor_after) - before.gap_to(neighbor_before), 0).pow(2)
    }

    neighbor = (before, after)
  }

  total
}

// It's capped so that a hairline, which can hardly be seen, hardly counts.
fn stretch(rect: Rect) -> Int {
  min((rect.length(rect.longer_axis()).pow(2) - rect.area()) / 8, 4 * rect.area())
}
