part of restoring

// Each slot of the region is in just one part, which is its own side if it's shown.
spec fn divides(region: Plan, cut: Cut, first: Plan?, second: Plan?) -> Bool {
  every key: Key {
    region.size_of(key) == (first?.size_of(key) else second?.size_of(key))
      and (first?.size_of(key) is none
        or (second?.size_of(key) is none and not cut.second.has(key)))
      and (second?.size_of(key) is none or not cut.first.has(key))
  }
}

// This is `agrees_with`, in the steps that `restore` takes.
pub spec fn lines_up(earlier: Plan, shown: Plan) -> Bool {
  if earlier.shares_no_key_with(shown) { return true }

  :cut(was) = earlier else return true
  if was.first.shares_no_key_with(shown) { return lines_up(was.second.value, shown) }
  if was.second.shares_no_key_with(shown) { return lines_up(was.first.value, shown) }

  :cut(cut) = shown else return false
  if earlier.shares_no_key_with(cut.first.value) { return lines_up(earlier, cut.second.value) }
  if earlier.shares_no_key_with(cut.second.value) { return lines_up(earlier, cut.first.value) }

  was.axis == cut.axis
    and was.first.shares_no_key_with(cut.second.value)
    and was.second.shares_no_key_with(cut.first.value)
    and lines_up(was.first.value, cut.first.value)
    and lines_up(was.second.value, cut.second.value)
}

spec fn is_on_both_sides(was: Cut, shown: Plan) -> Bool {
  not was.first.shares_no_key_with(shown) and not was.second.shares_no_key_with(shown)
}

// The region is whole on one side of the cut, or the cut is its own.
spec fn parts_line_up(was: Cut, cut: Cut, first: Plan?, second: Plan?) -> Bool {
  match (first, second) {
    (some(a), some(b)) => was.axis == cut.axis
      and a == was.first.value
      and b == was.second.value
      and lines_up(a, cut.first.value)
      and lines_up(b, cut.second.value)
    (some(a), none) => a == :cut(was) and lines_up(a, cut.first.value)
    (none, some(b)) => b == :cut(was) and lines_up(b, cut.second.value)
    (none, none) => false
  }
}

pub proof fn sharing_lines_up(earlier: Plan, shown: Plan, common: Plan) {
  require common.is_shared_by(earlier, shown)
  claim lines_up(earlier, shown)

  prove common.has(plans.first_key(common))

  :cut(was) = earlier else return
  if common is :cut(both) {
    prove both.first.has(plans.first_key(both.first.value))
      and both.second.has(plans.first_key(both.second.value))
  }

  if was.first.shares_no_key_with(shown) {
    sharing_lines_up(was.second.value, shown, common)
  } else if was.second.shares_no_key_with(shown) {
    sharing_lines_up(was.first.value, shown, common)
  } else if shown is :cut(cut) {
    if earlier.shares_no_key_with(cut.first.value) {
      sharing_lines_up(earlier, cut.second.value, common)
    } else if earlier.shares_no_key_with(cut.second.value) {
      sharing_lines_up(earlier, cut.first.value, common)
    } else if common is :cut(both) {
      sharing_lines_up(was.first.value, cut.first.value, both.first.value)
      sharing_lines_up(was.second.value, cut.second.value, both.second.value)
    }
  }
}
