// Carries one folder's plan over to a new survey, moving as little as it can.
import ./geometry { Axis, Rect, px }
import ./labels { line_height }
import ./plans { ByteCount, Key, Placed, Plan, Slot, have_distinct_keys, join }

// A slot with less area than this needs no label, whatever its shape.
const least_labeled_area = 1000 * px * px

// The most `cost` that's worth paying to make room for one label.
const label_worth = 60_000 * px * px

// A region with more cuts than this inside one another is a tangle.
const deepest_tidy_region = 32

// Some tile is under 14 pixels across, though it has the 1,000 square pixels that merit a label.
pub spec fn has_sliver(plan: Plan, rect: Rect) -> Bool {
  any key: Key {
    plan.has(key)
      and key is not :own_bytes
      and plan.rect_of(key, rect).area() >= 1000 * px * px
      and min(plan.rect_of(key, rect).width(), plan.rect_of(key, rect).height()) < 14 * px
  }
}

// The plan keeps every earlier cut, unless carrying those over leaves a sliver.
pub spec fn follows(plan: Plan, before: Plan, slots: [Slot], rect: Rect) -> Bool {
  (plan.keeps_cuts_of(before) and plan.agrees_with(before)) or leaves_sliver(before, slots, rect)
}

pub spec fn leaves_sliver(before: Plan, slots: [Slot], rect: Rect) -> Bool {
  slots.size <= Size.max_items()
    and have_distinct_keys(slots)
    and has_sliver(carry_over(before, slots, rect), rect)
}

// Nothing is left over for the next survey to redraw.
pub spec fn is_settled(plan: Plan, rect: Rect) -> Bool { redraw_thin(plan, rect) is none }

pub fn revise(previous: Plan?, slots: [Slot], rect: Rect) -> Plan {
  proved require have_distinct_keys(slots)
  claim result.is_for(slots)
  claim if previous is some(before) { follows(result, before, slots, rect) }
  claim is_settled(result, rect)

  // So revising the result for the same slots changes nothing, whatever is hidden in it.
  claim every shown: Plan {
    if previous is some(before)
        and before.draws_as(shown)
        and shown.is_for(slots)
        and is_settled(shown, rect) {
      result == shown
    }
  }

  var plan = if previous is some(before) {
    carry_over(before, slots, rect)
  } else {
    plans.by_size(slots, rect)
  }

  has_comeback = previous is some(before) and brings_back(before, slots)
  spec first = plan
  loop {
    invariant plan.is_for(slots) and (plan == first or has_sliver(first, rect))
    decreases thin_count(plan, rect)

    untangled = if has_comeback { redraw_tangle(plan, rect) } else { none }
    plan = untangled else redraw_thin(plan, rect) else return plan
  }
}

// Whether something that was hidden has a rectangle again.
fn brings_back(before: Plan, slots: [Slot]) -> Bool {
  claim result == any slot in slots { slot.is_drawn_thing() and before.size_of(slot.key) == 0 }

  sizes = sizes_of(before.slots())
  slots.any(slot => slot.is_drawn_thing() and sizes.get(slot.key) == 0)
}

fn carry_over(before: Plan, slots: [Slot], rect: Rect) -> Plan {
  proved require have_distinct_keys(slots)
  claim result.is_for(slots) and result.keeps_cuts_of(before) and result.agrees_with(before)
  claim every shown: Plan {
    if before.includes(shown) and shown.is_for(slots) { result == shown }
  }

  kept = resize(before, sizes_of(slots)) else return plans.by_size(slots, rect)
  proof plans.includes_itself(kept)
  prove every shown: Plan {
    if before.includes(shown) and shown.is_for(slots) { kept == shown }
  } by {
    plans.includes_no_more(kept, shown)
  }

  known = sizes_of(kept.slots())
  newcomers = slots.filter(slot => not known.has(slot.key))
  prove kept.is_shared_by(kept, before)
  if newcomers.is_empty() { return kept }

  prove not before.has(newcomers[0].key)
  grown = cheapest(insertions(kept, newcomers, rect), rect, before.place(rect))
    else panic("there is always a place")
  prove kept.is_shared_by(grown, before)
  grown
}

fn is_too_thin(placed: Placed) -> Bool {
  rect = placed.rect
  placed.key is not :own_bytes
    and rect.area() >= least_labeled_area
    and min(rect.width(), rect.height()) < line_height
}

fn thin_count(plan: Plan, rect: Rect) -> Int { plan.place(rect).count(is_too_thin) }

// Redraws the smallest regions in which that helps, or returns none if it helps nowhere.
fn redraw_thin(plan: Plan, rect: Rect) -> Plan? {
  // This holds of every region, since the function calls itself on each.
  claim if not plan.place(rect).any(is_too_thin) { result is none }
  claim if not has_sliver(plan, rect) { result is none }
  claim if result is some(redrawn) { thin_count(redrawn, rect) < thin_count(plan, rect) }
  claim if result is some(redrawn) { redrawn.has_slots_of(plan) }

  :cut(cut) = plan else return none
  thin = thin_count(plan, rect)
  if thin == 0 { return none }

  (first_rect, second_rect) = cut.split(rect)
  first = redraw_thin(cut.first.value, first_rect) else cut.first.value
  second = redraw_thin(cut.second.value, second_rect) else cut.second.value
  in_parts = join(cut.axis, first, second)
  if thin_count(in_parts, rect) < thin { in_parts } else { redraw_whole(plan, rect) }
}

// Things that were drawn at different times can come back at once, in hundreds of nested strips.
// Curing those from the inside out would take minutes, so this redraws the smallest region that has
// all the thin shapes, if it's a tangle.
fn redraw_tangle(plan: Plan, rect: Rect) -> Plan? {
  claim if not has_sliver(plan, rect) { result is none }
  claim if result is some(redrawn) { thin_count(redrawn, rect) < thin_count(plan, rect) }
  claim if result is some(redrawn) { redrawn.has_slots_of(plan) }

  :cut(cut) = plan else return none
  if depth_of(plan) <= deepest_tidy_region or thin_count(plan, rect) == 0 { return none }

  (first, second) = (cut.first.value, cut.second.value)
  (first_rect, second_rect) = cut.split(rect)
  if thin_count(first, first_rect) > 0 and thin_count(second, second_rect) > 0 {
    return redraw_whole(plan, rect)
  }

  in_parts = join(
    cut.axis,
    redraw_tangle(first, first_rect) else first,
    redraw_tangle(second, second_rect) else second,
  )
  if thin_count(in_parts, rect) < thin_count(plan, rect) { in_parts } else { none }
}

fn depth_of(plan: Plan) -> Int {
  :cut(cut) = plan else return 0
  1 + max(depth_of(cut.first.value), depth_of(cut.second.value))
}

// The least disturbing way to redraw the region with fewer thin shapes, if any is worth it.
fn redraw_whole(plan: Plan, rect: Rect) -> Plan? {
  places = plan.place(rect)
  thin = places.count(is_too_thin)
  helpful = redrawings(plan, rect).filter(other => thin_count(other, rect) < thin)
  best = try cheapest(helpful, rect, places)
  if cost(best.place(rect), places) < cost(places, places) { best } else { none }
}

// The region with new cuts, and with just its thin slots moved to each other place in it.
fn redrawings(plan: Plan, rect: Rect) -> List<Plan> {
  claim every other in result { other.has_slots_of(plan) }

  slots = plan.slots()
  var found: List<Plan> = [plans.in_order(slots, rect), plans.by_size(slots, rect)]

  thin = Set.of(plan.place(rect).filter(is_too_thin).map(placed => placed.key))
  if resize(plan, sizes_of(slots.filter(slot => not thin.has(slot.key)))) is some(others) {
    found.append(insertions(others, slots.filter(slot => thin.has(slot.key)), rect))
  }

  found
}

pub fn sizes_of(slots: [Slot]) -> Map<Key, ByteCount> {
  Map.of(slots, slot => (slot.key, slot.bytes))
}

// Gives each slot its new size. One that has none is dropped, and its neighbor takes its place.
pub fn resize(plan: Plan, sizes: Map<Key, ByteCount>) -> Plan? {
  claim every key: Key {
    result?.size_of(key) == if plan.has(key) { sizes.get(key) } else { none }
  }

  claim if result is some(resized) { resized.keeps_cuts_of(plan) and plan.includes(resized) }
  claim every inner: Plan {
    if plan.includes(inner) and every key: Key { not inner.has(key) or sizes.has(key) } {
      result is some(resized) and resized.includes(inner)
    }
  }

  claim if every key: Key { not plan.has(key) or sizes.get(key) == plan.size_of(key) } {
    result == plan
  }

  match plan {
    :slot(slot) => :slot(Slot { key: slot.key, bytes: try sizes.get(slot.key) })
    :cut(cut) => {
      first = resize(cut.first.value, sizes) else return resize(cut.second.value, sizes)
      join(cut.axis, first, resize(cut.second.value, sizes) else return first)
    }
  }
}

// Every way to put the newcomers, as one block, beside a region of the plan. None of them changes a
// cut that's already there.
fn insertions(plan: Plan, newcomers: [Slot], rect: Rect) -> List<Plan> {
  proved require have_distinct_keys(newcomers)
  proved require every slot in newcomers { not plan.has(slot.key) }
  claim every grown in result {
    extends(grown, plan, newcomers) and grown.keeps_cuts_of(plan) and grown.includes(plan)
  }

  proof plans.includes_itself(plan)
  added = newcomers.sum(slot => slot.bytes)
  total = plan.bytes() + added
  var found = List<Plan>()
  for axis in Axis.all {
    found.push(join(axis, plan, plans.by_size(newcomers, rect.split(axis, plan.bytes(), total).1)))
    found.push(join(axis, plans.by_size(newcomers, rect.split(axis, added, total).0), plan))
  }

  :cut(cut) = plan else return found
  (first, second) = (cut.first.value, cut.second.value)
  for grown in insertions(first, newcomers, rect.split(cut.axis, first.bytes() + added, total).0) {
    found.push(join(cut.axis, grown, second))
  }

  for grown in insertions(second, newcomers, rect.split(cut.axis, first.bytes(), total).1) {
    found.push(join(cut.axis, first, grown))
  }

  found
}

// `grown` has the slots of `plan` and the newcomers, and no others.
spec fn extends(grown: Plan, plan: Plan, newcomers: [Slot]) -> Bool {
  (every slot in newcomers { grown.size_of(slot.key) == slot.bytes }) and every key: Key {
    grown.size_of(key) == plan.size_of(key) or any slot in newcomers { slot.key == key }
  }
}

fn cheapest(choices: [Plan], rect: Rect, earlier: [Placed]) -> read Plan? {
  choices.min_by(plan => cost(plan.place(rect), earlier))
}

// How much these places would bother a reader who knew the `earlier` ones, as an area. It counts
// the ground that each slot didn't cover before, the gaps that open between slots that were next to
// each other, the labels that are lost, and a little for shapes that are long and narrow.
fn cost(places: [Placed], earlier: [Placed]) -> Int {
  rects = Map.of(places, placed => (placed.key, placed.rect))
  var total = places.count(is_too_thin) * label_worth + places.sum(placed => stretch(placed.rect))
  var neighbor: (Rect, Rect)? = none
  for Placed { key, rect: before } in earlier {
    after = rects.get(key) else continue
    total += after.area() - after.shared_area(before)
    if neighbor is some((neighbor_before, neighbor_after)) {
      total += max(after.gap_to(neighbor_after) - before.gap_to(neighbor_before), 0).pow(2)
    }

    neighbor = (before, after)
  }

  total
}

// It's capped so that a hairline, which can hardly be seen, hardly counts.
fn stretch(rect: Rect) -> Int {
  min((rect.length(rect.longer_axis()).pow(2) - rect.area()) / 8, 4 * rect.area())
}
