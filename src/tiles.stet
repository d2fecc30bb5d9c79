// Gives each item its rectangle. Folders have no margins, so the whole map has one scale.
import ./geometry { Rect, px }
import ./items { Facts, Item, Threshold }
import ./layouts { Layout }
import ./plans { Key, Plan, Slot }
import ./revising
import ./survey { Entry, Gap, is_name, joined }

part proofs/tiles

pub const page = Rect.of_pixels(1440, 810)

// An item that would cover less than this is merged, unless it already has a rectangle.
const least_area = 2400 * px * px

pub type Tile {
  pub readonly facts: Facts,
  pub readonly rect: Rect,
  pub readonly plan: Plan,
  pub readonly children: List<Tile>,
}
  claim every child in @children { @rect.contains(child.rect) }
  claim every i, a in @children {
    every j, b in @children { i == j or a.rect.is_apart_from(b.rect) }
  }
  claim @facts.total == @facts.own + @children.sum(child => child.facts.total)
  claim @children.all_distinct(child => child.facts.key)

  // A named slot with no bytes can stand for something hidden, since no tile has one.
  claim every child in @children { child.facts.key is not :named(_) or child.facts.total > 0 }

  // The plan divides the rectangle among the children and the folder's own bytes, and nothing else.
  claim every child in @children { @plan.size_of(child.facts.key) == child.facts.total }
  claim @plan.size_of(:own_bytes) == @facts.own
  claim every key: Key {
    not @plan.has(key) or key is :own_bytes or any child in @children { child.facts.key == key }
  }

  claim every child in @children {
    if child.facts.key is :named(name) {
      child.facts.path == joined(@facts.path, name)
    } else {
      child.facts.key is :small_items and child.children.is_empty()
    }
  }
  claim every child in @children { child.rect == @plan.rect_of(child.facts.key, @rect) }
  claim every child in @children {
    plans.is_share(
      child.rect,
      @rect,
      child.facts.total,
      @facts.total,
      @plan.cuts_to(child.facts.key),
    )
  }

  // A total is incomplete just when an unreadable folder is on this tile or on one inside it.
  claim @facts.is_incomplete
    == (@facts.has_unreadable_gap() or any child in @children { child.facts.is_incomplete })

// How often this gap is on the tile, or on one inside it.
pub spec fn Tile.gap_count(self, gap: Gap) -> Int {
  @facts.gaps.count_of(gap) + @children.sum(child => child.gap_count(gap))
}

spec fn Tile.slots(self) -> [Slot] {
  @children.map(child => Slot { key: child.facts.key, bytes: child.facts.total })
    + [Slot { key: :own_bytes, bytes: @facts.own }]
}

// This tile, and each one in it, follows the plan that its path had in the previous layout.
pub spec fn Tile.follows(self, previous: Layout) -> Bool {
  (if previous.plans.get(@facts.path) is some(before) {
    revising.follows(@plan, before, @slots(), @rect)
  } else {
    true
  }) and every child in @children { child.follows(previous) }
}

// This tile, or one inside it, is the folder at `path`, where carrying `before` over leaves a
// sliver.
pub spec fn Tile.had_sliver_at(self, path: Text, before: Plan) -> Bool {
  (@facts.path == path and revising.leaves_sliver(before, @slots(), @rect))
    or any child in @children { child.had_sliver_at(path, before) }
}

pub fn lay_out(entries: [Entry], previous: Layout = Layout {}) -> Tile {
  claim result.rect == page and result.facts.total == entries.sum(entry => entry.bytes)
  claim result.follows(previous)
  claim every gap: Gap { result.gap_count(gap) == survey.gap_count(entries, gap) }
  claim result.facts.is_incomplete == any entry in entries { entry.is_unreadable() }
  claim if survey.has_sound_names(entries) { result.is_laid_out(entries, previous) }

  total = entries.sum(entry => entry.bytes)
  least_bytes =
    total.mul_div(least_area, page.area(), :ceiling) else panic("a share of an Int fits")
  top = items.gather(entries, "", Threshold { least_bytes, drawn: previous.drawn_paths() })
  place(top, page, previous)
}

fn place(item: Item, rect: Rect, previous: Layout) -> Tile {
  claim result.rect == rect and result.facts == item.facts
  claim result.follows(previous)
  claim every gap: Gap { result.gap_count(gap) == item.gap_count(gap) }
  claim result.shows(item) and result.is_placed_from(previous)

  plan = revising.revise(previous.plans.get(item.facts.path), slots_of(item), rect)
  proof plans.bytes_add_up(plan, slots_of(item))
  placed = plan.place(rect)
  var children = List<Tile>()
  for at, child in item.children {
    invariant children.size == at
    invariant every i, tile in children {
      tile.shows(item.children[i]) and tile.is_placed_from(previous)
    }

    invariant every i, tile in children {
      tile.facts == item.children[i].facts
        and tile.rect == plan.rect_of(tile.facts.key, rect)
        and tile.follows(previous)
    }

    invariant every tile in children {
      plans.is_share(
        tile.rect,
        rect,
        tile.facts.total,
        item.facts.total,
        plan.cuts_to(tile.facts.key),
      )
    }

    invariant every gap: Gap {
      children.sum(tile => tile.gap_count(gap))
        == item.children[..at].sum(one => one.gap_count(gap))
    }

    spot = placed.first_where(one => one.key == child.facts.key) else panic("each child has a slot")
    proof plans.area_is_share(plan, child.facts.key, child.facts.total, rect)
    children.push(place(child, spot.rect, previous))
  }

  proof children_are_apart(children, item, plan, rect)
  prove children.map(child => Slot { key: child.facts.key, bytes: child.facts.total })
    == item.children.map(child => Slot { key: child.facts.key, bytes: child.facts.total })
  Tile { facts: item.facts, rect, plan, children }
}

fn slots_of(item: Item) -> List<Slot> {
  var slots = item.children.map(child => Slot { key: child.facts.key, bytes: child.facts.total })
  slots.push(Slot { key: :own_bytes, bytes: item.facts.own })
  slots
}

// Calls `visit` for this tile and then for each one inside it, with how many levels down it is.
pub fn Tile.visit_all(self, level: Int = 0, visit: fn(Tile, Int)) {
  visit(self, level)
  for child in @children { child.visit_all(level + 1, visit) }
}

// A folder that has nothing but small items is drawn as one piece, under its own name.
pub fn Tile.is_open(self) -> Bool { @children.any(child => child.facts.key is :named(_)) }

pub fn Tile.layout(self) -> Layout {
  claim result.forced_owners.is_empty()
  claim @is_recorded_in(result.plans)
  claim every path, plan in result.plans { @has_plan(path, plan) }

  var layout = Layout {}
  @save_plans(edit layout.plans)
  layout
}

fn Tile.save_plans(self, edit saved: Map<Text, Plan>) {
  claim if @has_sound_names() { is_saving(old saved, saved, self) }
  claim every path, plan in saved { (old saved).get(path) == plan or @has_plan(path, plan) }

  if @children.is_empty() { return }

  saved[@facts.path] = @plan
  proof if @has_sound_names() { saves_own_plan(old saved, saved, self) }
  for at, child in @children {
    // The children so far have been saved, and every new plan is some tile's.
    invariant if @has_sound_names() { is_saving_to(old saved, saved, self, at) }
    invariant every path, plan in saved { (old saved).get(path) == plan or @has_plan(path, plan) }

    spec before = saved
    child.save_plans(edit saved)
    proof if @has_sound_names() { saves_one_more(old saved, before, saved, self, at) }
  }
}
