const page = Rect.of_pixels(1440, 810)

fn numbered(sizes: [u32]) -> List<Slot> {
  List.filled_by(sizes.size, at => Slot { key: :named("{at}"), bytes: sizes[at] })
}

test "the largest slot of a new plan is at the top left" {
  placed = by_size(numbered([1, 2, 1]), page).place(page)
  expect placed[0] == Placed { key: :named("1"), rect: Rect.of_pixels(720, 810) }
}

test "each slot's area is its share of the bytes" (first: u32, others: List<u32>) {
  slots = numbered([first] + others)
  total = slots.sum(slot => slot.bytes)
  placed = in_order(slots, page).place(page)

  expect placed.map(one => one.key) == slots.map(slot => slot.key)
  expect placed.sum(one => one.rect.area()) == page.area()
  for at, slot in slots {
    exact = page.area().mul_div(slot.bytes, total, :floor) else continue  // There are no bytes.

    // Rounding costs less than a line, half a pixel wide, across the page.
    expect (placed[at].rect.area() - exact).abs() < page.width() * geometry.px / 2
  }
}

test "equal slots are nearly square" {
  for one in by_size(numbered(List.filled(each(2, 7, 100, 500), u32(4096))), page).place(page) {
    expect one.rect.width() < 3 * one.rect.height() and one.rect.height() < 3 * one.rect.width()
  }
}
