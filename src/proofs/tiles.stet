part of tiles

proof fn children_are_apart(children: [Tile], item: Item, plan: Plan, rect: Rect) {
  require children.size == item.children.size,
    every child in item.children { plan.has(child.facts.key) }
  require every i, tile in children {
    tile.facts == item.children[i].facts and tile.rect == plan.rect_of(tile.facts.key, rect)
  }

  claim every i, a in children {
    every j, b in children { i == j or a.rect.is_apart_from(b.rect) }
  }

  plans.slots_are_apart(plan, rect)
}

spec fn Tile.shows(self, item: Item) -> Bool {
  @facts == item.facts
    and @children.size == item.children.size
    and every i, child in @children { child.shows(item.children[i]) }
}

// Every plan is settled, and is the previous one if that was settled and had the same slots.
spec fn Tile.is_placed_from(self, previous: Layout) -> Bool {
  revising.is_settled(@plan, @rect)
    and (if previous.plans.get(@facts.path) is some(before) {
      @plan == before or not (before.has_slots_of(@plan) and revising.is_settled(before, @rect))
    } else {
      true
    })
    and every child in @children { child.is_placed_from(previous) }
}

// Each folder's plan is under its path, and the path of a file has none.
spec fn Tile.is_saved_in(self, saved: Map<Text, Plan>) -> Bool {
  @facts.key is :small_items
    or ((if @children.is_empty() {
      not saved.has(@facts.path)
    } else {
      saved.get(@facts.path) == @plan
    }) and every child in @children { child.is_saved_in(saved) })
}

// The same items get the same tiles, if the layout that they follow is their own.
pub proof fn placed_again(first: Tile, second: Tile, item: Item, previous: Layout, own: Layout) {
  require first.shows(item), second.shows(item), first.rect == second.rect
  require first.is_placed_from(previous), second.is_placed_from(own), first.is_saved_in(own.plans)
  claim first == second

  if first.children.is_empty() {
    plans.lone_slot(first.plan, :own_bytes, item.facts.own)
    plans.lone_slot(second.plan, :own_bytes, item.facts.own)
    return
  }

  prove first.plan.has_slots_of(second.plan)
  prove first.plan == second.plan
  prove every i in 0..item.children.size { first.children[i] == second.children[i] } by {
    placed_again(first.children[i], second.children[i], item.children[i], previous, own)
  }
}
