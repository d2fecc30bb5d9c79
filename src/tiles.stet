// Gives each item its rectangle. Folders have no margins, so the whole map has one scale.
import ./geometry { Rect, px }
import ./items { Facts, Item }
import ./plans { Plan, Slot }
import ./survey { Entry }

pub const page = Rect.of_pixels(1440, 810)

// An item that would cover less than this is merged.
const least_area = 2400 * px * px

pub type Tile {
  pub readonly facts: Facts,
  pub readonly rect: Rect,
  pub readonly plan: Plan,
  pub readonly children: List<Tile>,
}
  claim every child in @children { @rect.contains(child.rect) }
  claim every i, a in @children {
    every j, b in @children { i == j or a.rect.is_apart_from(b.rect) }
  }
  claim @facts.total == @facts.own + @children.sum(child => child.facts.total)

pub fn lay_out(entries: [Entry]) -> Tile {
  claim result.rect == page and result.facts.total == entries.sum(entry => entry.bytes)

  total = entries.sum(entry => entry.bytes)
  least_bytes =
    total.mul_div(least_area, page.area(), :ceiling) else panic("a share of an Int fits")
  top = items.gather(entries, "", (_, bytes) => bytes == 0 or bytes < least_bytes)
  place(top, page)
}

fn place(item: Item, rect: Rect) -> Tile {
  claim result.rect == rect and result.facts.total == item.facts.total

  plan = plans.by_size(slots_of(item), rect)
  placed = plan.place(rect)
  var children = List<Tile>()
  for child in item.children {
    spot = placed.first_where(one => one.key == child.facts.key) else panic("each child has a slot")
    children.push(place(child, spot.rect))
  }

  Tile { facts: item.facts, rect, plan, children }
}

fn slots_of(item: Item) -> List<Slot> {
  var slots = item.children.map(child => Slot { key: child.facts.key, bytes: child.facts.total })
  slots.push(Slot { key: :own_bytes, bytes: item.facts.own })
  slots
}

// Calls `visit` for this tile and then for each one inside it, with how many levels down it is.
pub fn Tile.visit_all(self, level: Int = 0, visit: fn(Tile, Int)) {
  visit(self, level)
  for child in @children { child.visit_all(level + 1, visit) }
}
