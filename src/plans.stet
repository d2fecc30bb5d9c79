// A plan says how one folder's rectangle is divided: in two, and each part in two again, down to
// single slots. It holds no coordinates, so when sizes change the cuts slide, and every slot stays
// on the same side of each of them.
import ./geometry { Axis, Rect }

pub type ByteCount = Int where it >= 0

// What a slot is for: a file or a folder, the merged small items, or the folder's own bytes.
pub type Key = named(Text) | small_items | own_bytes

pub data Slot { key: Key, bytes: ByteCount }
pub data Placed { key: Key, rect: Rect }

pub type Plan = slot(Slot) | cut(Cut)

// The parts are shared, since choosing a plan means trying many that differ in one place.
pub type Cut {
  pub readonly axis: Axis,
  pub readonly first: Frozen<Plan>,
  pub readonly second: Frozen<Plan>,
  pub readonly bytes: ByteCount,
}
  claim @bytes == @first.bytes() + @second.bytes()

pub fn Plan.bytes(self) -> ByteCount {
  match self {
    :slot(slot) => slot.bytes
    :cut(cut) => cut.bytes
  }
}

pub fn join(axis: Axis, take first: Plan, take second: Plan) -> Plan {
  bytes = first.bytes() + second.bytes()
  :cut(Cut { axis, first: Frozen.of(first), second: Frozen.of(second), bytes })
}

pub fn Cut.split(self, rect: Rect) -> (Rect, Rect) { rect.split(@axis, @first.bytes(), @bytes) }

pub fn Plan.slots(self) -> List<Slot> {
  match self {
    :slot(slot) => [slot]
    :cut(cut) => cut.first.slots() + cut.second.slots()
  }
}

// Gives each slot its part of `rect`.
pub fn Plan.place(self, rect: Rect) -> List<Placed> {
  claim every placed in result { rect.contains(placed.rect) }
  claim every i, a in result {
    every j, b in result { i == j or a.rect.is_apart_from(b.rect) }
  }

  match self {
    :slot(slot) => [Placed { key: slot.key, rect }]
    :cut(cut) => {
      (first, second) = cut.split(rect)
      cut.first.place(first) + cut.second.place(second)
    }
  }
}

// Makes a plan that keeps the slots in order, by halving their bytes across the longer side.
pub fn in_order(slots: [Slot], rect: Rect) -> Plan {
  require not slots.is_empty()

  if slots is [only] { return :slot(only) }

  total = slots.sum(slot => slot.bytes)
  var count = 1, share = slots[0].bytes

  // A slot goes in the first half if its middle is there.
  while count < slots.size - 1 and share + slots[count].bytes / 2 < total / 2 {
    share += slots[count].bytes
    count += 1
  }

  axis = rect.longer_axis()
  (first, second) = rect.split(axis, share, total)
  join(axis, in_order(slots[..count], first), in_order(slots[count..], second))
}

// Makes a plan from scratch. Slots of like size end up together, which keeps them nearly square.
pub fn by_size(slots: [Slot], rect: Rect) -> Plan {
  in_order(slots.sorted_by(slot => -slot.bytes), rect)
}
