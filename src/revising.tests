const page = Rect.of_pixels(1440, 810)

// Slots named a, b, c and so on. A size of 0 leaves its letter out.
fn lettered(sizes: [Int]) -> List<Slot> {
  List
    .filled_by(sizes.size, at => Slot { key: :named("{Char(u8(97 + at))}"), bytes: sizes[at] })
    .filter(slot => slot.bytes > 0)
}

// Writes `|` for side by side, and `/` for stacked.
fn shape(plan: Plan) -> Text {
  match plan {
    :slot(slot) => if slot.key is :named(name) { name } else { "*" }
    :cut(cut) => {
      sign = if cut.axis is :stacked { "/" } else { "|" }
      "({shape(cut.first.value)}{sign}{shape(cut.second.value)})"
    }
  }
}

// The plan's shape among just these slots.
fn shape_among(plan: Plan, slots: [Slot]) -> Text? { shape(try resize(plan, sizes_of(slots))) }

fn shape_after(sizes: [Int]) -> Text {
  first = revise(none, lettered([30, 26, 24, 20]), page)
  expect shape(first) == "((a/b)|(c/d))"
  shape(revise(first, lettered(sizes), page))
}

test "slots keep their places when their order of size changes" {
  expect shape_after([10, 20, 30, 200]) == "((a/b)|(c/d))"
}

test "a removed slot leaves its place to its neighbor" {
  expect shape_after([30, 0, 24, 20]) == "(a|(c/d))"
}

test "a renamed slot stays where it was" {
  expect shape_after([30, 0, 24, 20, 26]) == "((a/e)|(c/d))"
}

test "a large download squeezes the rest without rearranging it" {
  expect shape_after([30, 26, 24, 20, 300]) == "(((a/b)|(c/d))|e)"
}

// One survey of a folder. Sizes are cubed, so that they differ widely.
type Sizes = List<u8> where it.size <= 20

fn slots_for(sizes: Sizes) -> List<Slot> {
  lettered(sizes.map(size => Int(size).pow(3))) + [Slot { key: :own_bytes, bytes: 1 }]
}

test "a revised plan has just the new slots, and revising it again changes nothing" (
  surveys: List<Sizes>,
) {
  var previous: Plan? = none
  for sizes in surveys {
    slots = slots_for(sizes)
    plan = revise(previous, slots, page)
    expect plan.slots().size == slots.size and slots.all(slot => plan.slots().has(slot))
    expect revise(plan, slots, page) == plan
    previous = plan
  }
}

test "slots that stay are on the same sides of each other, unless one would be too thin" (
  earlier: Sizes,
  later: Sizes,
) {
  before = revise(none, slots_for(earlier), page)
  carried = carry_over(before, slots_for(later), page)
  expect shape_among(carried, slots_for(earlier)) == shape_among(before, slots_for(later))
  if thin_count(carried, page) == 0 { expect revise(before, slots_for(later), page) == carried }
}

test "a region is redrawn just when it's under 14 pixels, and the rest is left alone" {
  expect shape_after([7960, 140, 4000, 4100]) == "((a/b)|(c/d))"
  expect shape_after([100, 100, 10_000, 10_000]) == "((a/b)|(c/d))"
  expect shape_after([7961, 139, 100, 100]) == "((a|b)|(c/d))"
  expect shape_after([7960, 140, 100, 100]) == "((a/b)|(c/d))"
}

test "a sliver beside a giant moves in with slots of its own size" {
  first = revise(none, lettered([30, 26, 24, 20]), page)
  slots = lettered([9000, 30, 300, 300])
  expect thin_count(carry_over(first, slots, page), page) == 1

  plan = revise(first, slots, page)
  expect thin_count(plan, page) == 0
  expect shape_among(plan, lettered([1, 0, 1, 1])) == "(a|(c/d))"
}

// Hidden slots, each of which was drawn beside all the later ones, around `core`.
fn tangle(take core: Plan, count: Int) -> Plan {
  var plan = core
  for at in 0..count {
    plan = join(:side_by_side, plan, :slot(Slot { key: :named("{at}"), bytes: 0 }))
  }

  plan
}

test "hundreds of strips that come back at once are redrawn together, and the rest is left alone" {
  learned = revise(none, lettered([30, 26, 24, 20]), page)
  before = join(:stacked, learned, tangle(:slot(Slot { key: :own_bytes, bytes: 1 }), 300))
  kept = lettered([20, 24, 26, 30])
  slots = kept + List.filled_by(300, at => Slot { key: :named("{at}"), bytes: 1 })
  carried = carry_over(before, slots, page)
  expect thin_count(carried, page) == 300

  plan = revise(before, slots, page)
  expect plan == redraw_tangle(carried, page) and thin_count(plan, page) == 0
  expect plan.place(page)[..4] == carried.place(page)[..4]
}

test "a tangle with no thin shape comes back as it was" {
  before = tangle(:slot(Slot { key: :own_bytes, bytes: 1 }), 100)
  slots = List.filled_by(100, at => Slot { key: :named("{at}"), bytes: 1 })
  expect revise(before, slots, page) == resize(before, sizes_of(slots))
}
