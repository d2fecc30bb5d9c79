// A plan says how one folder's rectangle is divided: in two, and each part in two again, down to
// single slots. It holds no coordinates, so when sizes change the cuts slide, and every slot stays
// on the same side of each of them.
import ./geometry { Axis, Rect }

part proofs/plans

pub type ByteCount = Int where it >= 0

// What a slot is for: a file or a folder, the merged small items, or the folder's own bytes.
pub type Key = named(Text) | small_items | own_bytes

pub data Slot { key: Key, bytes: ByteCount }
pub data Placed { key: Key, rect: Rect }

pub type Plan = slot(Slot) | cut(Cut)

// The parts are shared, since choosing a plan means trying many that differ in one place.
pub type Cut {
  pub readonly axis: Axis,
  pub readonly first: Frozen<Plan>,
  pub readonly second: Frozen<Plan>,
  pub readonly bytes: ByteCount,
}
  claim @bytes == @first.bytes() + @second.bytes()
  claim @first.shares_no_key_with(@second.value)

// A file or a folder with no bytes never has a rectangle, so its slot only keeps its place.
pub fn Slot.is_drawn_thing(self) -> Bool { @key is :named(_) and @bytes > 0 }

pub fn Plan.bytes(self) -> ByteCount {
  match self {
    :slot(slot) => slot.bytes
    :cut(cut) => cut.bytes
  }
}

// The bytes of this key's slot, or none if it has no slot.
pub spec fn Plan.size_of(self, key: Key) -> Int? {
  match self {
    :slot(slot) => if slot.key == key { slot.bytes } else { none }
    :cut(cut) => cut.first.size_of(key) else cut.second.size_of(key)
  }
}

pub spec fn Plan.has(self, key: Key) -> Bool { @size_of(key) is not none }

pub spec fn Plan.shares_no_key_with(self, other: Plan) -> Bool {
  every key: Key { not (@has(key) and other.has(key)) }
}

pub spec fn Plan.has_slots_of(self, other: Plan) -> Bool {
  every key: Key { @size_of(key) == other.size_of(key) }
}

pub spec fn have_distinct_keys(slots: [Slot]) -> Bool { slots.all_distinct(slot => slot.key) }

// The plan has each of these slots, at its size, and no others.
pub spec fn Plan.is_for(self, slots: [Slot]) -> Bool {
  (every slot in slots { @size_of(slot.key) == slot.bytes }) and every key: Key {
    not @has(key) or any slot in slots { slot.key == key }
  }
}

pub fn join(axis: Axis, take first: Plan, take second: Plan) -> Plan {
  proved require first.shares_no_key_with(second)

  bytes = first.bytes() + second.bytes()
  :cut(Cut { axis, first: Frozen.of(first), second: Frozen.of(second), bytes })
}

pub fn Cut.split(self, rect: Rect) -> (Rect, Rect) { rect.split(@axis, @first.bytes(), @bytes) }

pub fn Plan.slots(self) -> List<Slot> {
  claim @is_for(result) and have_distinct_keys(result)
  claim result.sum(slot => slot.bytes) == @bytes()

  match self {
    :slot(slot) => [slot]
    :cut(cut) => cut.first.slots() + cut.second.slots()
  }
}

// The part of `rect` that this key's slot gets.
pub spec fn Plan.rect_of(self, key: Key, rect: Rect) -> Rect {
  claim rect.contains(result)

  :cut(cut) = self else return rect
  (first, second) = cut.split(rect)
  if cut.first.has(key) { cut.first.rect_of(key, first) } else { cut.second.rect_of(key, second) }
}

// A cut along this axis has `a` in its first part and `b` in its second.
pub spec fn Plan.puts_before(self, a: Key, b: Key, axis: Axis) -> Bool {
  claim if result { @has(a) and @has(b) }

  :cut(cut) = self else return false
  (cut.axis == axis and cut.first.has(a) and cut.second.has(b))
    or cut.first.puts_before(a, b, axis)
    or cut.second.puts_before(a, b, axis)
}

// Any two slots that are in both plans are on the same sides of each other as they were.
pub spec fn Plan.keeps_cuts_of(self, earlier: Plan) -> Bool {
  every a: Key {
    every b: Key {
      every axis: Axis {
        if earlier.puts_before(a, b, axis) and @has(a) and @has(b) { @puts_before(a, b, axis) }
      }
    }
  }
}

// `inner` has this plan's cuts, with some of the slots left out. Their sizes don't matter.
pub spec fn Plan.includes(self, inner: Plan) -> Bool {
  claim if result {
    every key: Key { not inner.has(key) or @has(key) }
  }

  match self {
    :slot(slot) => inner is :slot(same) and same.key == slot.key
    :cut(cut) => cut.first.includes(inner)
      or cut.second.includes(inner)
      or (inner is :cut(same)
        and same.axis == cut.axis
        and cut.first.includes(same.first.value)
        and cut.second.includes(same.second.value))
  }
}

// This is `shown` with hidden slots added, none of which has any bytes.
pub spec fn Plan.draws_as(self, shown: Plan) -> Bool {
  @includes(shown) and every key: Key {
    if shown.has(key) { @size_of(key) == shown.size_of(key) } else { (@size_of(key) else 0) == 0 }
  }
}

// Nothing was redrawn between the two plans: the slots that they share are cut apart in one way.
pub spec fn Plan.agrees_with(self, other: Plan) -> Bool {
  @shares_no_key_with(other) or any common: Plan { common.is_shared_by(self, other) }
}

pub spec fn Plan.is_shared_by(self, a: Plan, b: Plan) -> Bool {
  a.includes(self)
    and b.includes(self)
    and every key: Key { not (a.has(key) and b.has(key)) or @has(key) }
}

// The number of cuts that it takes to get from the whole rectangle to this key's slot.
pub spec fn Plan.cuts_to(self, key: Key) -> Int {
  claim result >= 0

  :cut(cut) = self else return 0
  1 + if cut.first.has(key) { cut.first.cuts_to(key) } else { cut.second.cuts_to(key) }
}

// The area of `part` is `bytes / total` of the area of `whole`, give or take a strip for each cut,
// which is half a unit wide and as long as `whole`.
pub spec fn is_share(part: Rect, whole: Rect, bytes: Int, total: Int, cuts: Int) -> Bool {
  2 * (part.area() * total - whole.area() * bytes).abs()
    <= cuts * max(whole.width(), whole.height()) * total
}

// Gives each slot its part of `rect`.
pub fn Plan.place(self, rect: Rect) -> List<Placed> {
  claim every placed in result {
    @has(placed.key) and placed.rect == @rect_of(placed.key, rect)
  }

  claim every placed in result { rect.contains(placed.rect) }
  claim every i, a in result {
    every j, b in result { i == j or a.rect.is_apart_from(b.rect) }
  }

  match self {
    :slot(slot) => [Placed { key: slot.key, rect }]
    :cut(cut) => {
      (first, second) = cut.split(rect)
      cut.first.place(first) + cut.second.place(second)
    }
  }
}

// Makes a plan that keeps the slots in order, by halving their bytes across the longer side.
pub fn in_order(slots: [Slot], rect: Rect) -> Plan {
  require not slots.is_empty()
  proved require have_distinct_keys(slots)
  claim result.is_for(slots)

  if slots is [only] { return :slot(only) }

  total = slots.sum(slot => slot.bytes)
  var count = 1, share = slots[0].bytes

  // A slot goes in the first half if its middle is there.
  while count < slots.size - 1 and share + slots[count].bytes / 2 < total / 2 {
    share += slots[count].bytes
    count += 1
  }

  axis = rect.longer_axis()
  (first, second) = rect.split(axis, share, total)
  join(axis, in_order(slots[..count], first), in_order(slots[count..], second))
}

// Makes a plan from scratch. Slots of like size end up together, which keeps them nearly square.
pub fn by_size(slots: [Slot], rect: Rect) -> Plan {
  proved require have_distinct_keys(slots)
  claim result.is_for(slots)

  in_order(slots.sorted_by(slot => -slot.bytes), rect)
}
