part of plans

pub proof fn bytes_add_up(plan: Plan, slots: [Slot]) {
  require plan.is_for(slots), have_distinct_keys(slots)
  claim plan.bytes() == slots.sum(slot => slot.bytes)

  if plan is :cut(cut) {
    bytes_add_up(cut.first.value, slots.filter(slot => cut.first.has(slot.key)))
    bytes_add_up(cut.second.value, slots.filter(slot => not cut.first.has(slot.key)))
  } else {
    prove slots.size == 1
  }
}

pub proof fn area_is_share(plan: Plan, key: Key, bytes: Int, rect: Rect) {
  require plan.size_of(key) == bytes
  claim 0 <= bytes <= plan.bytes()
  claim is_share(plan.rect_of(key, rect), rect, bytes, plan.bytes(), plan.cuts_to(key))

  if plan is :cut(cut) {
    (first, second) = cut.split(rect)
    side = if cut.first.has(key) { cut.first.value } else { cut.second.value }
    middle = if cut.first.has(key) { first } else { second }
    area_is_share(side, key, bytes, middle)
    halves_are_shares(rect, cut.axis, cut.first.bytes(), cut.bytes)
    share_of_share(
      side.rect_of(key, middle),
      middle,
      rect,
      bytes,
      side.bytes(),
      cut.bytes,
      side.cuts_to(key),
    )
  }
}

proof fn halves_are_shares(rect: Rect, axis: Axis, share: Int, whole: Int) {
  require 0 <= share <= whole
  claim is_share(rect.split(axis, share, whole).0, rect, share, whole, 1)
  claim is_share(rect.split(axis, share, whole).1, rect, whole - share, whole, 1)

  (first, second) = rect.split(axis, share, whole)
  across = if axis is :stacked { rect.width() } else { rect.height() }
  longer = max(rect.width(), rect.height())
  prove first.area() == first.length(axis) * across and rect.area() == rect.length(axis) * across
  cut_error(
    first.area(),
    second.area(),
    rect.area(),
    first.length(axis),
    rect.length(axis),
    across,
    longer,
    share,
    whole,
  )
}

proof fn cut_error(
  first: Int,
  second: Int,
  area: Int,
  cut_at: Int,
  length: Int,
  across: Int,
  longer: Int,
  share: Int,
  whole: Int,
) {
  require first == cut_at * across, area == length * across, first + second == area
  require 0 <= across <= longer, 2 * (length * share - cut_at * whole).abs() <= whole
  claim 2 * (first * whole - area * share).abs() <= longer * whole
  claim 2 * (second * whole - area * (whole - share)).abs() <= longer * whole

  error = length * share - cut_at * whole
  multiply_both_sides(first, cut_at * across, whole)
  multiply_both_sides(area, length * across, share)
  multiply_both_sides(first + second, area, whole)
  scale_error(error, whole, across, longer)
}

proof fn scale_error(error: Int, limit: Int, factor: Int, most: Int) {
  require 2 * error.abs() <= limit, 0 <= factor <= most
  claim 2 * (error * factor).abs() <= limit * most

  product_grows(2 * error.abs(), factor, limit, most)
}

// The rounding errors add up, and no more.
proof fn share_of_share(
  inner: Rect,
  middle: Rect,
  outer: Rect,
  bytes: Int,
  subtotal: Int,
  total: Int,
  cuts: Int,
) {
  require outer.contains(middle), middle.contains(inner), 0 <= bytes <= subtotal <= total, cuts >= 0
  require is_share(inner, middle, bytes, subtotal, cuts),
    is_share(middle, outer, subtotal, total, 1)
  claim is_share(inner, outer, bytes, total, cuts + 1)

  longer = max(outer.width(), outer.height())
  mul_nonnegative(cuts, subtotal)
  mul_monotonic(max(middle.width(), middle.height()), longer, cuts * subtotal)
  product_grows(inner.width(), inner.height(), middle.width(), middle.height())
  errors_add(
    inner.area(),
    middle.area(),
    outer.area(),
    bytes,
    subtotal,
    total,
    cuts * longer,
    longer,
  )
}

proof fn errors_add(
  inner: Int,
  middle: Int,
  outer: Int,
  bytes: Int,
  subtotal: Int,
  total: Int,
  inner_slack: Int,
  outer_slack: Int,
) {
  require 0 <= inner <= middle, 0 <= bytes <= subtotal <= total, inner_slack >= 0
  require 2 * (inner * subtotal - middle * bytes).abs() <= inner_slack * subtotal
  require 2 * (middle * total - outer * subtotal).abs() <= outer_slack * total
  claim 2 * (inner * total - outer * bytes).abs() <= (inner_slack + outer_slack) * total

  if subtotal == 0 {
    product_grows(inner, total, middle, total)
    mul_nonnegative(inner_slack, total)
    return
  }

  error = inner * total - outer * bytes
  limit = (inner_slack + outer_slack) * total
  scale_error(inner * subtotal - middle * bytes, inner_slack * subtotal, total, total)
  scale_error(middle * total - outer * subtotal, outer_slack * total, bytes, subtotal)
  prove 2 * (error * subtotal).abs() <= limit * subtotal
  unscale_error(error, limit, subtotal)
}

proof fn unscale_error(error: Int, limit: Int, factor: Int) {
  require factor > 0, 2 * (error * factor).abs() <= limit * factor
  claim 2 * error.abs() <= limit
}
