// Puts the slots that are out of sight back into a folder's new plan.
import ./plans { Cut, Key, Plan, join }
import ./revising { resize, sizes_of }

part proofs/restoring

// Adds to `shown` the slots that only `earlier` has. Each keeps its side of every cut that wasn't
// redrawn.
pub fn restore(earlier: Plan?, shown: Plan) -> Plan {
  claim every key: Key {
    result.size_of(key) == (shown.size_of(key) else earlier?.size_of(key))
  }

  claim result.includes(shown)
  claim if earlier is some(plan) and lines_up(plan, shown) { result.includes(plan) }

  proof plans.includes_itself(shown)
  plan = earlier else return shown
  drawn = keys_of(shown)
  if not has_any(plan, drawn) { return join(:side_by_side, shown, plan) }

  proof if plan is :slot(slot) { plans.includes_its_slot(shown, slot) }
  :cut(was) = plan else return shown
  (before, after) = (was.first.value, was.second.value)
  if not has_any(before, drawn) { return join(was.axis, before, restore(after, shown)) }
  if not has_any(after, drawn) { return join(was.axis, restore(before, shown), after) }

  :cut(cut) = shown else panic("it has a slot from each part")
  as_before = divide_as_before(was, cut)

  // A redraw often moves just the small items, and what's hidden beside them needn't go along.
  things = drawn.filter(key => key is :named(_))
  if as_before is none and not (has_any(before, things) and has_any(after, things)) {
    staying = plan.slots().filter(slot => things.has(slot.key) or not drawn.has(slot.key))
    return restore(resize(plan, sizes_of(staying)), shown)
  }

  (first, second) = as_before else divide_by_neighbors(plan, cut)
  join(cut.axis, restore(first, cut.first.value), restore(second, cut.second.value))
}

// What belongs on each side of a cut that only sets newcomers apart, or is the one that was there.
// Returns none for any other cut, which a redraw made.
fn divide_as_before(was: Cut, cut: Cut) -> (Plan?, Plan?)? {
  claim if result is some((first, second)) { divides(:cut(was), cut, first, second) }
  claim if is_on_both_sides(was, :cut(cut)) and lines_up(:cut(was), :cut(cut)) {
    result is some((first, second)) and parts_line_up(was, cut, first, second)
  }

  region = Plan.cut(was)
  (first, second) = (keys_of(cut.first.value), keys_of(cut.second.value))
  if not has_any(region, first) { return (none, region) }
  if not has_any(region, second) { return (region, none) }
  if was.axis != cut.axis or has_any(was.first.value, second) or has_any(was.second.value, first) {
    return none
  }

  (was.first.value, was.second.value)
}

// Each hidden slot goes to the side of the cut that its neighbor is on.
fn divide_by_neighbors(region: Plan, cut: Cut) -> (Plan?, Plan?) {
  claim divides(region, cut, result.0, result.1)

  (first, second) = (keys_of(cut.first.value), keys_of(cut.second.value))
  neighbors = Map.of_pairs(neighbors_in(region))
  slots = region.slots()
  leading = Set.of(slots.map(slot => slot.key).filter(key => {
    first.has(key) or (not second.has(key) and neighbors.get(key) is some(near) and first.has(near))
  }))

  (
    resize(region, sizes_of(slots.filter(slot => leading.has(slot.key)))),
    resize(region, sizes_of(slots.filter(slot => not leading.has(slot.key)))),
  )
}

// Pairs each slot with a drawn file or folder across the innermost cut that has one. `outer` is the
// one across the cuts around the plan.
fn neighbors_in(plan: Plan, outer: Key? = none) -> List<(Key, Key)> {
  match plan {
    :slot(slot) => [(slot.key, outer else return [])]
    :cut(cut) => {
      before = cut.first.slots().last_where(slot => slot.is_drawn_thing())?.key
      after = cut.second.slots().first_where(slot => slot.is_drawn_thing())?.key
      neighbors_in(cut.first.value, after else outer)
        + neighbors_in(cut.second.value, before else outer)
    }
  }
}

fn keys_of(plan: Plan) -> Set<Key> {
  claim every key: Key { result.has(key) == plan.has(key) }

  Set.of(plan.slots().map(slot => slot.key))
}

fn has_any(plan: Plan, keys: Set<Key>) -> Bool {
  claim result == any key: Key { plan.has(key) and keys.has(key) }

  match plan {
    :slot(slot) => keys.has(slot.key)
    :cut(cut) => has_any(cut.first.value, keys) or has_any(cut.second.value, keys)
  }
}
