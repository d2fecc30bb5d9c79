// Puts the slots that are out of sight back into a folder's new plan.
import ./plans { Cut, Key, Plan, join }
import ./revising { resize, sizes_of }

// Adds to `shown` the slots that only `earlier` has. Each keeps its side of every cut that wasn't
// redrawn.
pub fn restore(earlier: Plan?, shown: Plan) -> Plan {
  plan = earlier else return shown
  drawn = keys_of(shown)
  if not has_any(plan, drawn) { return join(:side_by_side, shown, plan) }

  :cut(was) = plan else return shown
  (before, after) = (was.first.value, was.second.value)
  if not has_any(before, drawn) { return join(was.axis, before, restore(after, shown)) }
  if not has_any(after, drawn) { return join(was.axis, restore(before, shown), after) }

  :cut(cut) = shown else panic("it has a slot from each part")
  (first, second) = divide(was, cut)
  join(cut.axis, restore(first, cut.first.value), restore(second, cut.second.value))
}

// What belongs on each side of a cut, out of the region that was there before.
fn divide(was: Cut, cut: Cut) -> (Plan?, Plan?) {
  region = Plan.cut(was)
  (first, second) = (keys_of(cut.first.value), keys_of(cut.second.value))

  // The cut may only set newcomers apart, or be the old one.
  if not has_any(region, first) { return (none, region) }
  if not has_any(region, second) { return (region, none) }
  if was.axis == cut.axis
      and not has_any(was.first.value, second)
      and not has_any(was.second.value, first) {
    return (was.first.value, was.second.value)
  }

  // The region was redrawn, so each hidden slot goes where its neighbor went.
  neighbors = Map.of_pairs(neighbors_in(region, :small_items))
  slots = region.slots()
  leading = Set.of(slots.map(slot => slot.key).filter(key => {
    first.has(key) or (not second.has(key) and first.has(neighbors[key]))
  }))

  (
    resize(region, sizes_of(slots.filter(slot => leading.has(slot.key)))),
    resize(region, sizes_of(slots.filter(slot => not leading.has(slot.key)))),
  )
}

// Pairs each slot with a drawn file or folder across the innermost cut that has one. If there's no
// such cut, its neighbor is `outer`.
fn neighbors_in(plan: Plan, outer: Key) -> List<(Key, Key)> {
  match plan {
    :slot(slot) => [(slot.key, outer)]
    :cut(cut) => {
      before = cut.first.slots().last_where(slot => slot.is_drawn_thing())?.key
      after = cut.second.slots().first_where(slot => slot.is_drawn_thing())?.key
      neighbors_in(cut.first.value, after else outer)
        + neighbors_in(cut.second.value, before else outer)
    }
  }
}

fn keys_of(plan: Plan) -> Set<Key> { Set.of(plan.slots().map(slot => slot.key)) }

fn has_any(plan: Plan, keys: Set<Key>) -> Bool {
  match plan {
    :slot(slot) => keys.has(slot.key)
    :cut(cut) => has_any(cut.first.value, keys) or has_any(cut.second.value, keys)
  }
}
