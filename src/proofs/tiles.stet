part of tiles

proof fn children_are_apart(children: [Tile], item: Item, plan: Plan, rect: Rect) {
  require children.size == item.children.size,
    every child in item.children { plan.has(child.facts.key) }
  require every i, tile in children {
    tile.facts == item.children[i].facts and tile.rect == plan.rect_of(tile.facts.key, rect)
  }

  claim every i, a in children {
    every j, b in children { i == j or a.rect.is_apart_from(b.rect) }
  }

  plans.slots_are_apart(plan, rect)
}
