part of plans

pub proof fn lone_slot(plan: Plan, key: Key, bytes: ByteCount) {
  require plan.size_of(key) == bytes, every other: Key { other == key or not plan.has(other) }
  claim plan == :slot(Slot { key, bytes })

  if plan is :cut(cut) {
    prove cut.first.has(first_key(cut.first.value)) and cut.second.has(first_key(cut.second.value))
  }
}

pub spec fn first_key(plan: Plan) -> Key {
  claim plan.has(result)

  match plan {
    :slot(slot) => slot.key
    :cut(cut) => first_key(cut.first.value)
  }
}

pub proof fn includes_itself(plan: Plan) { claim plan.includes(plan) }

pub proof fn includes_its_slot(plan: Plan, slot: Slot) {
  require plan.has(slot.key)
  claim plan.includes(:slot(slot))

  if plan is :cut(cut) {
    includes_its_slot(
      if cut.first.has(slot.key) { cut.first.value } else { cut.second.value },
      slot,
    )
  }
}

pub proof fn including_keeps_cuts(plan: Plan, inner: Plan) {
  require plan.includes(inner)
  claim plan.keeps_cuts_of(inner)

  if plan is :cut(cut) {
    if cut.first.includes(inner) {
      including_keeps_cuts(cut.first.value, inner)
    } else if cut.second.includes(inner) {
      including_keeps_cuts(cut.second.value, inner)
    } else if inner is :cut(same) {
      including_keeps_cuts(cut.first.value, same.first.value)
      including_keeps_cuts(cut.second.value, same.second.value)
    }
  }
}

// A plan that includes another, and has nothing more, is that plan.
pub proof fn includes_no_more(plan: Plan, inner: Plan) {
  require plan.includes(inner), plan.has_slots_of(inner)
  claim plan == inner

  if plan is :cut(cut) {
    prove cut.first.has(first_key(cut.first.value)) and cut.second.has(first_key(cut.second.value))
    if inner is :cut(same) {
      includes_no_more(cut.first.value, same.first.value)
      includes_no_more(cut.second.value, same.second.value)
    }
  }
}

pub proof fn bytes_add_up(plan: Plan, slots: [Slot]) {
  require plan.is_for(slots), have_distinct_keys(slots)
  claim plan.bytes() == slots.sum(slot => slot.bytes)

  if plan is :cut(cut) {
    bytes_add_up(cut.first.value, slots.filter(slot => cut.first.has(slot.key)))
    bytes_add_up(cut.second.value, slots.filter(slot => not cut.first.has(slot.key)))
  }
}

// What `keeps_cuts_of` means on the page: of any two slots, one was left of the other or above it,
// and it still is, whatever their sizes and their folder's rectangle have become.
pub proof fn kept_cuts_keep_bearings(
  before: Plan,
  was: Rect,
  after: Plan,
  now: Rect,
  a: Key,
  b: Key,
) {
  require after.keeps_cuts_of(before), a != b
  require before.has(a), before.has(b), after.has(a), after.has(b)

  spec (old_a, old_b) = (before.rect_of(a, was), before.rect_of(b, was))
  spec (new_a, new_b) = (after.rect_of(a, now), after.rect_of(b, now))
  claim (old_a.right <= old_b.left and new_a.right <= new_b.left)
    or (old_b.right <= old_a.left and new_b.right <= new_a.left)
    or (old_a.bottom <= old_b.top and new_a.bottom <= new_b.top)
    or (old_b.bottom <= old_a.top and new_b.bottom <= new_a.top)

  some_cut_parts(before, a, b)
  cuts_show(before, was, a, b)
  cuts_show(before, was, b, a)
  cuts_show(after, now, a, b)
  cuts_show(after, now, b, a)
}

pub proof fn slots_are_apart(plan: Plan, rect: Rect) {
  claim every a: Key {
    every b: Key {
      if a != b and plan.has(a) and plan.has(b) {
        plan.rect_of(a, rect).is_apart_from(plan.rect_of(b, rect))
      }
    }
  }

  if plan is :cut(cut) {
    slots_are_apart(cut.first.value, cut.split(rect).0)
    slots_are_apart(cut.second.value, cut.split(rect).1)
  }
}

proof fn some_cut_parts(plan: Plan, a: Key, b: Key) {
  require plan.has(a), plan.has(b), a != b
  claim plan.puts_before(a, b, :side_by_side)
    or plan.puts_before(b, a, :side_by_side)
    or plan.puts_before(a, b, :stacked)
    or plan.puts_before(b, a, :stacked)
}

proof fn cuts_show(plan: Plan, rect: Rect, a: Key, b: Key) {
  claim if plan.puts_before(a, b, :side_by_side) {
    plan.rect_of(a, rect).right <= plan.rect_of(b, rect).left
  }

  claim if plan.puts_before(a, b, :stacked) {
    plan.rect_of(a, rect).bottom <= plan.rect_of(b, rect).top
  }

  if plan is :cut(cut) {
    cuts_show(cut.first.value, cut.split(rect).0, a, b)
    cuts_show(cut.second.value, cut.split(rect).1, a, b)
  }
}

pub proof fn area_is_share(plan: Plan, key: Key, bytes: Int, rect: Rect) {
  require plan.size_of(key) == bytes
  claim 0 <= bytes <= plan.bytes()
  claim is_share(plan.rect_of(key, rect), rect, bytes, plan.bytes(), plan.cuts_to(key))

  if plan is :cut(cut) {
    (first, second) = cut.split(rect)
    side = if cut.first.has(key) { cut.first.value } else { cut.second.value }
    middle = if cut.first.has(key) { first } else { second }
    area_is_share(side, key, bytes, middle)
    halves_are_shares(rect, cut.axis, cut.first.bytes(), cut.bytes)
    share_of_share(
      side.rect_of(key, middle),
      middle,
      rect,
      bytes,
      side.bytes(),
      cut.bytes,
      side.cuts_to(key),
    )
  }
}

proof fn halves_are_shares(rect: Rect, axis: Axis, share: Int, whole: Int) {
  require 0 <= share <= whole
  claim is_share(rect.split(axis, share, whole).0, rect, share, whole, 1)
  claim is_share(rect.split(axis, share, whole).1, rect, whole - share, whole, 1)

  (first, second) = rect.split(axis, share, whole)
  across = if axis is :stacked { rect.width() } else { rect.height() }
  longer = max(rect.width(), rect.height())
  cut_error(
    first.area(),
    second.area(),
    rect.area(),
    first.length(axis),
    rect.length(axis),
    across,
    longer,
    share,
    whole,
  )
}

proof fn cut_error(
  first: Int,
  second: Int,
  area: Int,
  cut_at: Int,
  length: Int,
  across: Int,
  longer: Int,
  share: Int,
  whole: Int,
) {
  require first == cut_at * across, area == length * across, first + second == area
  require 0 <= across <= longer, 2 * (length * share - cut_at * whole).abs() <= whole
  claim 2 * (first * whole - area * share).abs() <= longer * whole
  claim 2 * (second * whole - area * (whole - share)).abs() <= longer * whole
}

proof fn scale_error(error: Int, limit: Int, factor: Int, most: Int) {
  require 2 * error.abs() <= limit, 0 <= factor <= most
  claim 2 * (error * factor).abs() <= limit * most
}

// The rounding errors add up, and no more.
proof fn share_of_share(
  inner: Rect,
  middle: Rect,
  outer: Rect,
  bytes: Int,
  subtotal: Int,
  total: Int,
  cuts: Int,
) {
  require outer.contains(middle), middle.contains(inner), 0 <= bytes <= subtotal <= total, cuts >= 0
  require is_share(inner, middle, bytes, subtotal, cuts),
    is_share(middle, outer, subtotal, total, 1)
  claim is_share(inner, outer, bytes, total, cuts + 1)

  longer = max(outer.width(), outer.height())
  errors_add(
    inner.area(),
    middle.area(),
    outer.area(),
    bytes,
    subtotal,
    total,
    cuts * longer,
    longer,
  )
}

proof fn errors_add(
  inner: Int,
  middle: Int,
  outer: Int,
  bytes: Int,
  subtotal: Int,
  total: Int,
  inner_slack: Int,
  outer_slack: Int,
) {
  require 0 <= inner <= middle, 0 <= bytes <= subtotal <= total, inner_slack >= 0
  require 2 * (inner * subtotal - middle * bytes).abs() <= inner_slack * subtotal
  require 2 * (middle * total - outer * subtotal).abs() <= outer_slack * total
  claim 2 * (inner * total - outer * bytes).abs() <= (inner_slack + outer_slack) * total

  if subtotal == 0 { return }

  error = inner * total - outer * bytes
  limit = (inner_slack + outer_slack) * total

  // Times `subtotal`, the error is the inner one times `total` plus the outer one times `bytes`.
  scale_error(inner * subtotal - middle * bytes, inner_slack * subtotal, total, total)
  scale_error(middle * total - outer * subtotal, outer_slack * total, bytes, subtotal)
  prove 2 * (error * subtotal).abs() <= limit * subtotal
}
