import ./geometry { Axis, Rect }
import ./plans { Slot }

// Reads a plan such as `((a/B)|*)`, where `|` is side by side and `/` is stacked. A capital is
// hidden, `*` is the small items and `.` is the folder's own bytes.
fn plan_of(shape: Str) -> Plan {
  var parts = List<Plan>(), axes = List<Axis>()
  for sign in shape.chars {
    match sign {
      '(' => {}
      '|' => axes.push(:side_by_side)
      '/' => axes.push(:stacked)
      ')' => {
        (some(second), some(first), some(axis)) =
          (parts.pop(), parts.pop(), axes.pop()) else panic("a cut has two parts")
        parts.push(join(axis, first, second))
      }
      '*' => parts.push(:slot(Slot { key: :small_items, bytes: 1 }))
      '.' => parts.push(:slot(Slot { key: :own_bytes, bytes: 1 }))
      'A'..='Z' => parts.push(:slot(Slot { key: :named("{sign}"), bytes: 0 }))
      else => parts.push(:slot(Slot { key: :named("{sign}"), bytes: 1 }))
    }
  }

  parts[0]
}

fn restored(earlier: Str, shown: Str) -> Plan { restore(plan_of(earlier), plan_of(shown)) }

test "hidden slots keep their sides of each other and of the rest" {
  expect restored("((A/b)|((C|D)/e))", "(b|e)") == plan_of("((A/b)|((C|D)/e))")
}

test "a newcomer leaves the hidden slots where they were" {
  expect restored("((A/b)|(C/d))", "((b|x)|d)") == plan_of("((A/(b|x))|(C/d))")
  expect restored("((A/b)|(C/d))", "(x/(b|d))") == plan_of("(x/((A/b)|(C/d)))")
}

test "a redraw moves nothing that's hidden outside its region" {
  expect restored("((A/(b|c))|(D/e))", "((c/b)|e)") == plan_of("((A/(c/b))|(D/e))")
}

test "what's hidden in a redrawn region goes with a neighbor" {
  expect restored("((A/b)|((c|D)/e))", "((e|c)/b)") == plan_of("((e|(c|D))/(A/b))")
}

test "a redraw in a folder that's drawn whole doesn't split what's hidden there" {
  expect restored("((A|*)/(B|.))", "(*|.)") == plan_of("((*|.)|(A/B))")
}

test "a redraw that moves only the small items leaves what's hidden beside them" {
  expect restored("((a/b)|(C/*))", "(a/(*|b))") == plan_of("((a/(*|b))|C)")
}

// A slot's size in the earlier plan and in the one that's shown, where 0 leaves it out.
data Sizes { earlier: u8, shown: u8 }

test "what's restored takes no area, however the two plans differ" (sizes: List<Sizes>) {
  page = Rect.of_pixels(1440, 810)
  var earlier: List<Slot> = [Slot { key: :own_bytes, bytes: 1 }]
  var drawn: List<Slot> = [Slot { key: :small_items, bytes: 1 }]
  var all = List<Slot>()
  for at, size in sizes {
    key = Key.named("{at}")
    if size.earlier > 0 { earlier.push(Slot { key, bytes: size.earlier }) }
    if size.shown > 0 { drawn.push(Slot { key, bytes: size.shown }) }
    all.push(Slot { key, bytes: size.shown })
  }

  (before, shown) = (plans.by_size(earlier, page), plans.by_size(drawn, page))
  plan = restore(resize(before, sizes_of(all + [Slot { key: :own_bytes, bytes: 0 }])), shown)
  expect keys_of(plan) == keys_of(shown).union(keys_of(before))
  expect plan.place(page).filter(placed => keys_of(shown).has(placed.key)) == shown.place(page)
  expect restore(plan, shown) == plan
}

// Redraws the region that these turns lead to, and returns the new plan and the region.
fn redrawn(plan: Plan, turns: [Bool]) -> (Plan, Plan) {
  if plan is :cut(cut) and turns.first() is some(is_first) {
    (part, region) = redrawn(if is_first { cut.first.value } else { cut.second.value }, turns[1..])
    if is_first { return (join(cut.axis, part, cut.second.value), region) }

    return (join(cut.axis, cut.first.value, part), region)
  }

  (plans.in_order(plan.slots().reversed(), Rect.of_pixels(100, 300)), plan)
}

// Which way the cut between two slots runs, and whether `a` is the first of them.
fn cut_between(plan: Plan, a: Key, b: Key) -> (Axis, Bool) {
  :cut(cut) = plan else panic("two slots have a cut between them")
  first = keys_of(cut.first.value)
  if first.has(a) != first.has(b) { return (cut.axis, first.has(a)) }

  cut_between(if first.has(a) { cut.first.value } else { cut.second.value }, a, b)
}

test "only slots that are both in a redrawn region can change sides" (
  sizes: [Sizes; 12],
  turns: [Bool; 2],
) {
  slots = List.filled_by(12, at => Slot { key: :named("{at}"), bytes: sizes[at].earlier })
  later = List.filled_by(12, at => Slot { ..slots[at], bytes: sizes[at].shown % 3 })
  earlier = resize(plans.in_order(slots, Rect.of_pixels(1440, 810)), sizes_of(later))
    else panic("it has every slot")
  carried = resize(earlier, sizes_of(later.filter(slot => slot.bytes > 0))) else return

  (shown, region) = redrawn(carried, turns)
  inside = keys_of(smallest_around(earlier, keys_of(region)))
  plan = restore(earlier, shown)
  for a in keys_of(earlier) {
    for b in keys_of(earlier) {
      if a == b or (inside.has(a) and inside.has(b)) { continue }

      expect cut_between(plan, a, b) == cut_between(earlier, a, b)
    }
  }
}

fn smallest_around(plan: Plan, keys: Set<Key>) -> Plan {
  :cut(cut) = plan else return plan
  for part in [cut.first.value, cut.second.value] {
    if keys_of(part).has_all(keys) { return smallest_around(part, keys) }
  }

  plan
}
