import ./geometry { Axis, Rect }
import ./plans { Slot }

// Reads a plan such as `((a/B)|*)`, where `|` is side by side and `/` is stacked. A capital is
// hidden, `*` is the small items and `.` is the folder's own bytes.
fn plan_of(shape: Str) -> Plan {
  var parts = List<Plan>(), axes = List<Axis>()
  for sign in shape.chars {
    match sign {
      '(' => {}
      '|' => axes.push(:side_by_side)
      '/' => axes.push(:stacked)
      ')' => {
        (some(second), some(first), some(axis)) =
          (parts.pop(), parts.pop(), axes.pop()) else panic("a cut has two parts")
        parts.push(join(axis, first, second))
      }
      '*' => parts.push(:slot(Slot { key: :small_items, bytes: 1 }))
      '.' => parts.push(:slot(Slot { key: :own_bytes, bytes: 1 }))
      'A'..='Z' => parts.push(:slot(Slot { key: :named("{sign}"), bytes: 0 }))
      else => parts.push(:slot(Slot { key: :named("{sign}"), bytes: 1 }))
    }
  }

  parts[0]
}

fn restored(earlier: Str, shown: Str) -> Plan { restore(plan_of(earlier), plan_of(shown)) }

test "hidden slots keep their sides of each other and of the rest" {
  expect restored("((A/b)|((C|D)/e))", "(b|e)") == plan_of("((A/b)|((C|D)/e))")
}

test "a newcomer leaves the hidden slots where they were" {
  expect restored("((A/b)|(C/d))", "((b|x)|d)") == plan_of("((A/(b|x))|(C/d))")
  expect restored("((A/b)|(C/d))", "(x/(b|d))") == plan_of("(x/((A/b)|(C/d)))")
}

test "a redraw moves nothing that's hidden outside its region" {
  expect restored("((A/(b|c))|(D/e))", "((c/b)|e)") == plan_of("((A/(c/b))|(D/e))")
}

test "what's hidden in a redrawn region goes with a neighbor" {
  expect restored("((A/b)|((c|D)/e))", "((e|c)/b)") == plan_of("((e|(c|D))/(A/b))")
}

test "a redraw in a folder that's drawn whole doesn't split what's hidden there" {
  expect restored("((A|*)/(B|.))", "(*|.)") == plan_of("(((A|*)/B)|.)")
}

// A slot's size in the earlier plan and in the one that's shown, where 0 leaves it out.
data Sizes { earlier: u8, shown: u8 }

test "what's restored takes no area, however the two plans differ" (sizes: List<Sizes>) {
  page = Rect.of_pixels(1440, 810)
  var earlier: List<Slot> = [Slot { key: :own_bytes, bytes: 1 }]
  var drawn: List<Slot> = [Slot { key: :small_items, bytes: 1 }]
  var all = List<Slot>()
  for at, size in sizes {
    key = Key.named("{at}")
    if size.earlier > 0 { earlier.push(Slot { key, bytes: size.earlier }) }
    if size.shown > 0 { drawn.push(Slot { key, bytes: size.shown }) }
    all.push(Slot { key, bytes: size.shown })
  }

  (before, shown) = (plans.by_size(earlier, page), plans.by_size(drawn, page))
  plan = restore(resize(before, sizes_of(all + [Slot { key: :own_bytes, bytes: 0 }])), shown)
  expect keys_of(plan) == keys_of(shown).union(keys_of(before))
  expect plan.place(page).filter(placed => keys_of(shown).has(placed.key)) == shown.place(page)
  expect restore(plan, shown) == plan
}
