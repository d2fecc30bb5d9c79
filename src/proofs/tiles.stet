part of tiles

proof fn children_are_apart(children: [Tile], item: Item, plan: Plan, rect: Rect) {
  require children.size == item.children.size,
    every child in item.children { plan.has(child.facts.key) }
  require every i, tile in children {
    tile.facts == item.children[i].facts and tile.rect == plan.rect_of(tile.facts.key, rect)
  }

  claim every i, a in children {
    every j, b in children { i == j or a.rect.is_apart_from(b.rect) }
  }

  claim children.all_distinct(child => child.facts.key)

  plans.slots_are_apart(plan, rect)
}

spec fn Tile.shows(self, item: Item) -> Bool {
  @facts == item.facts
    and @children.size == item.children.size
    and every i, child in @children { child.shows(item.children[i]) }
}

// Every plan is settled, and is what the previous one drew if that was settled and had the same
// slots.
spec fn Tile.is_placed_from(self, previous: Layout) -> Bool {
  revising.is_settled(@plan, @rect)
    and (if previous.plans.get(@facts.path) is some(before) {
      every shown: Plan {
        if before.draws_as(shown)
            and shown.has_slots_of(@plan)
            and revising.is_settled(shown, @rect) {
          @plan == shown
        }
      }
    } else {
      true
    })
    and every child in @children { child.is_placed_from(previous) }
}

// This tile, or one inside it, has this path and this plan.
pub spec fn Tile.has_plan(self, path: Text, plan: Plan) -> Bool {
  (@facts.path == path and @plan == plan) or any child in @children { child.has_plan(path, plan) }
}

pub proof fn each_plan_follows(tile: Tile, previous: Layout, path: Text, plan: Plan, before: Plan) {
  require tile.follows(previous), tile.has_plan(path, plan), previous.plans.get(path) == before
  claim (plan.keeps_cuts_of(before) and plan.agrees_with(before))
    or tile.had_sliver_at(path, before)

  prove every child in tile.children {
    if child.has_plan(path, plan) {
      (plan.keeps_cuts_of(before) and plan.agrees_with(before)) or child.had_sliver_at(path, before)
    }
  } by {
    each_plan_follows(child, previous, path, plan, before)
  }
}

// Each folder's plan is under its path, and the path of a file has none.
spec fn Tile.is_saved_in(self, saved: Map<Text, Plan>) -> Bool {
  @facts.key is :small_items
    or ((if @children.is_empty() {
      not saved.has(@facts.path)
    } else {
      saved.get(@facts.path) == @plan
    }) and every child in @children { child.is_saved_in(saved) })
}

// The same items get the same tiles, if the layout that they follow is their own.
proof fn placed_again(
  first: Tile,
  second: Tile,
  item: Item,
  previous: Layout,
  own: Layout,
  shown: Map<Text, Plan>,
) {
  require first.shows(item), second.shows(item), first.rect == second.rect
  require first.is_placed_from(previous), second.is_placed_from(own), first.is_saved_in(shown)
  require layouts.draw_as(own.plans, shown)
  claim first == second

  if first.children.is_empty() {
    plans.lone_slot(first.plan, :own_bytes, item.facts.own)
    plans.lone_slot(second.plan, :own_bytes, item.facts.own)
    return
  }

  prove first.plan.has_slots_of(second.plan)
  prove every i in 0..item.children.size { first.children[i] == second.children[i] } by {
    placed_again(first.children[i], second.children[i], item.children[i], previous, own, shown)
  }
}

spec fn Tile.has_sound_names(self) -> Bool {
  every child in @children {
    (if child.facts.key is :named(name) { is_name(name) } else { true }) and child.has_sound_names()
  }
}

spec fn have_sound_names(saved: Map<Text, Plan>) -> Bool {
  every _, plan in saved {
    every name: Text { not plan.has(:named(name)) or is_name(name) }
  }
}

proof fn names_stay_sound(tile: Tile, item: Item) {
  require tile.shows(item), item.has_sound_names()
  claim tile.has_sound_names()

  prove every i, child in tile.children {
    child.has_sound_names() and child.facts == item.children[i].facts
  } by {
    names_stay_sound(child, item.children[i])
  }
}

// `path` is the folder's, or that of something below it.
spec fn is_within(path: [u8], folder: [u8]) -> Bool {
  opaque

  folder.is_empty()
    or (folder.is_prefix_of(path) and (path.size == folder.size or path[folder.size] == '/'))
}

proof fn paths_nest(folder: [u8], name: [u8]) {
  require is_name(name)
  claim is_within(folder, folder) and not is_within(folder, joined(folder, name))
  claim every path: Text {
    if is_within(path, joined(folder, name)) { is_within(path, folder) }
  }
}

// Nothing is within two siblings.
proof fn paths_part(path: [u8], folder: [u8], a: [u8], b: [u8]) {
  require is_name(a),
    is_name(b),
    is_within(path, joined(folder, a)),
    is_within(path, joined(folder, b))
  claim a == b

  start = if folder.is_empty() { 0 } else { folder.size + 1 }
  prove a == path[start..start + a.size] and b == path[start..start + b.size]
  prove if a.size < b.size { b[a.size] == '/' }
  prove if b.size < a.size { a[b.size] == '/' }
}

// A path splits into a folder and a name in just one way.
proof fn path_has_one_reading(folder: [u8], name: [u8], other_folder: [u8], other_name: [u8]) {
  require is_name(name),
    is_name(other_name),
    joined(folder, name) == joined(other_folder, other_name)
  claim folder == other_folder and name == other_name

  path = joined(folder, name)
  prove name == path[path.size - name.size..] and other_name == path[path.size - other_name.size..]
  prove if name.size < other_name.size { other_name[other_name.size - name.size - 1] == '/' }
  prove if other_name.size < name.size { name[name.size - other_name.size - 1] == '/' }
}

spec fn is_free(saved: Map<Text, Plan>, folder: [u8]) -> Bool {
  every path: Text { not is_within(path, folder) or not saved.has(path) }
}

spec fn differ_only_within(before: Map<Text, Plan>, after: Map<Text, Plan>, folder: [u8]) -> Bool {
  every path: Text {
    is_within(path, folder) or after.get(path) == before.get(path)
  }
}

// What `save_plans` does.
spec fn is_saving(before: Map<Text, Plan>, after: Map<Text, Plan>, tile: Tile) -> Bool {
  (not tile.children.is_empty() or identical(before, after))
    and differ_only_within(before, after, tile.facts.path)
    and (not have_sound_names(before) or have_sound_names(after))
    and (not is_free(before, tile.facts.path) or tile.is_saved_in(after))
}

// What it has done once it has got through `done` children.
spec fn is_saving_to(
  before: Map<Text, Plan>,
  after: Map<Text, Plan>,
  tile: Tile,
  done: Int,
) -> Bool {
  differ_only_within(before, after, tile.facts.path)
    and (not have_sound_names(before) or have_sound_names(after))
    and after.get(tile.facts.path) == tile.plan
    and (not is_free(before, tile.facts.path) or every i, child in tile.children {
      if i < done {
        child.is_saved_in(after)
      } else {
        child.facts.key is :small_items or is_free(after, child.facts.path)
      }
    })
}

proof fn saves_own_plan(before: Map<Text, Plan>, after: Map<Text, Plan>, tile: Tile) {
  require tile.has_sound_names()
  require every path: Text {
    after.get(path) == if path == tile.facts.path { some(tile.plan) } else { before.get(path) }
  }

  claim is_saving_to(before, after, tile, 0)
}

proof fn saves_one_more(
  start: Map<Text, Plan>,
  before: Map<Text, Plan>,
  after: Map<Text, Plan>,
  tile: Tile,
  at: Int,
) {
  require tile.has_sound_names(), 0 <= at < tile.children.size
  require is_saving_to(start, before, tile, at), is_saving(before, after, tile.children[at])
  claim is_saving_to(start, after, tile, at + 1)

  if tile.children[at].facts.key is :named(name) {
    paths_nest(tile.facts.path, name)
    prove every i, other in tile.children {
      if i != at and other.facts.key is :named(_) {
        agree_within(before, after, other.facts.path)
          and other.is_saved_in(before) == other.is_saved_in(after)
      }
    } by {
      if i != at and other.facts.key is :named(other_name) {
        sibling_is_untouched(before, after, tile.facts.path, name, other_name)
        stays_saved(other, before, after)
      }
    }
  }
}

proof fn sibling_is_untouched(
  before: Map<Text, Plan>,
  after: Map<Text, Plan>,
  folder: [u8],
  name: [u8],
  sibling: [u8],
) {
  require is_name(name),
    is_name(sibling),
    name != sibling,
    differ_only_within(before, after, joined(folder, name))
  claim agree_within(before, after, joined(folder, sibling))

  // This is where sound names matter: with a slash in one, two folders could share a path.
  prove every path: Text {
    if is_within(path, joined(folder, sibling)) { not is_within(path, joined(folder, name)) }
  } by {
    paths_part(path, folder, name, sibling)
  }
}

spec fn agree_within(a: Map<Text, Plan>, b: Map<Text, Plan>, folder: [u8]) -> Bool {
  every path: Text { not is_within(path, folder) or a.get(path) == b.get(path) }
}

proof fn stays_saved(tile: Tile, before: Map<Text, Plan>, after: Map<Text, Plan>) {
  require tile.has_sound_names(), agree_within(before, after, tile.facts.path)
  claim tile.is_saved_in(before) == tile.is_saved_in(after)

  prove every child in tile.children { child.is_saved_in(before) == child.is_saved_in(after) } by {
    if child.facts.key is :named(name) {
      paths_nest(tile.facts.path, name)
      stays_saved(child, before, after)
    }
  }
}

proof fn saved_is_drawn(tile: Tile, item: Item, saved: Map<Text, Plan>, drawn: Set<Text>) {
  require tile.shows(item), tile.is_saved_in(saved), have_sound_names(saved)
  require every path: Text { drawn.has(path) == layouts.has_slot_for(saved, path) }
  claim item.is_drawn_as(drawn)

  if item.facts.key is :small_items { return }

  prove every i, child in item.children {
    child.is_drawn_as(drawn) and child.facts == tile.children[i].facts
  } by {
    saved_is_drawn(tile.children[i], child, saved, drawn)
  }

  prove every name: Text {
    if is_name(name) {
      survey.is_among(joined(tile.facts.path, name), drawn) == tile.plan.has(:named(name))
    }
  } by {
    child_is_drawn(tile, name, saved, drawn)
  }
}

proof fn child_is_drawn(tile: Tile, name: Text, saved: Map<Text, Plan>, drawn: Set<Text>) {
  require tile.facts.key is not :small_items,
    tile.is_saved_in(saved),
    have_sound_names(saved),
    is_name(name)
  require every path: Text { drawn.has(path) == layouts.has_slot_for(saved, path) }
  claim survey.is_among(joined(tile.facts.path, name), drawn) == tile.plan.has(:named(name))

  // No other folder's plan can put this path among those that are drawn.
  prove every folder: Text {
    every other: Text {
      if is_name(other) and joined(folder, other) == joined(tile.facts.path, name) {
        folder == tile.facts.path and other == name
      }
    }
  } by {
    path_has_one_reading(folder, other, tile.facts.path, name)
  }

  if tile.children.first_where(child => child.facts.key == :named(name)) is some(child) {
    prove layouts.draws(saved, layouts.Thing { folder: tile.facts.path, name })
    prove layouts.has_slot_for(saved, child.facts.path)
  }
}

// The steps that `lay_out` takes.
spec fn is_made_from(
  top: Tile,
  item: Item,
  threshold: Threshold,
  entries: [Entry],
  previous: Layout,
) -> Bool {
  threshold.least_bytes == (entries.sum(entry => entry.bytes) * least_area).ceil_div(page.area())
    and (every path: Text {
      threshold.drawn.has(path) == layouts.has_slot_for(previous.plans, path)
    })
    and item.facts.path == ""
    and item.is_gathered(entries, threshold)
    and top.rect == page
    and top.shows(item)
    and top.is_placed_from(previous)
}

pub spec fn Tile.is_laid_out(self, entries: [Entry], previous: Layout) -> Bool {
  any item: Item {
    any threshold: Threshold { is_made_from(self, item, threshold, entries, previous) }
  }
}

// The same survey gets the same tiles, when it follows the plans that it got the first time.
pub proof fn laid_out_again(
  first: Tile,
  second: Tile,
  entries: [Entry],
  previous: Layout,
  own: Layout,
  shown: Map<Text, Plan>,
) {
  require survey.has_sound_names(entries),
    first.is_laid_out(entries, previous),
    second.is_laid_out(entries, own)
  require first.is_recorded_in(shown), layouts.draw_as(own.plans, shown)
  claim first == second

  // Hidden slots don't count as drawn, so the same items are merged.
  layouts.same_things_are_drawn(own.plans, shown)
  prove every item: Item {
    every earlier: Threshold {
      every again: Item {
        every later: Threshold {
          if is_made_from(first, item, earlier, entries, previous)
              and is_made_from(second, again, later, entries, own) {
            first == second
          }
        }
      }
    }
  } by {
    items.names_stay_sound(item, entries, earlier)
    names_stay_sound(first, item)
    saved_is_drawn(first, item, shown, later.drawn)
    items.gathered_again(item, again, entries, earlier, later)
    placed_again(first, second, item, previous, own, shown)
  }
}

pub spec fn Tile.is_recorded_in(self, saved: Map<Text, Plan>) -> Bool {
  not @has_sound_names() or (@is_saved_in(saved) and have_sound_names(saved))
}
