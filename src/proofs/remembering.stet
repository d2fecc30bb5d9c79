part of remembering

spec fn is_gone(thing: Thing, entries: [Entry]) -> Bool {
  entries.size <= Size.max_items() and Index(entries).is_gone(thing.path())
}

spec fn was_known(thing: Thing, previous: Layout) -> Bool {
  layouts.draws(previous.plans, thing) or previous.hidden.has(thing)
}

// It has had a rectangle and now has none, but the survey doesn't show that it's gone.
spec fn is_out_of_sight(thing: Thing, shown: Layout, previous: Layout, entries: [Entry]) -> Bool {
  was_known(thing, previous)
    and not layouts.draws(shown.plans, thing)
    and not is_gone(thing, entries)
}

// The layout already draws and hides what this survey would.
spec fn is_up_to_date(layout: Layout, shown: Layout, entries: [Entry]) -> Bool {
  (every thing: Thing {
    layouts.draws(layout.plans, thing) == layouts.draws(shown.plans, thing)
  }) and every thing in layout.hidden { is_out_of_sight(thing, shown, layout, entries) }
}

// The folder isn't drawn, or nothing in it was redrawn.
pub spec fn is_carried_over(before: Plan, shown: Plan?) -> Bool {
  plan = shown else return true
  plan.keeps_cuts_of(before) and plan.agrees_with(before)
}

spec fn is_kept(key: Key, folder: Text, hidden: [Thing]) -> Bool {
  any thing in hidden {
    thing.folder == folder and (key is not :named(_) or key == :named(thing.name))
  }
}

spec fn is_plan_for(
  plan: Plan,
  folder: Text,
  shown: Layout,
  previous: Layout,
  hidden: [Thing],
) -> Bool {
  (drawn, earlier) = (shown.plans.get(folder), previous.plans.get(folder))
  (every key: Key {
    plan.size_of(key)
      == (drawn?.size_of(key)
        else if earlier?.size_of(key) is not none and is_kept(key, folder, hidden) {
          some(0)
        } else {
          none
        })
  })
    and (if drawn is some(part) { plan.includes(part) } else { true })
    and if earlier is some(before) {
      (not is_carried_over(before, drawn) or plan.keeps_cuts_of(before))
        and (plan == before
          or not plan.has_slots_of(before)
          or (drawn is some(part) and not before.includes(part)))
    } else {
      true
    }
}

// What `remember` returns.
pub spec fn remembers(layout: Layout, shown: Layout, previous: Layout, entries: [Entry]) -> Bool {
  hidden = layout.hidden
  hidden.size <= most_hidden
    and (every thing in hidden { is_out_of_sight(thing, shown, previous, entries) })
    and (hidden.size == most_hidden or every thing: Thing {
      not is_out_of_sight(thing, shown, previous, entries) or hidden.has(thing)
    })
    and (not is_up_to_date(previous, shown, entries)
      or previous.hidden.size > most_hidden
      or hidden == previous.hidden)
    and folders_of(shown, hidden) returns _
    and layout.plans.keys() == folders_of(shown, hidden)
    and every folder, plan in layout.plans { is_plan_for(plan, folder, shown, previous, hidden) }
}

// The steps that `with_hidden` takes.
spec fn is_restored(before: Plan, earlier: Plan?, shown: Plan, restored: Plan) -> Bool {
  (every key: Key {
    restored.size_of(key) == (shown.size_of(key) else earlier?.size_of(key))
      and (not (shown.has(key) and before.has(key)) or earlier?.size_of(key) == shown.size_of(key))
  })
    and (every inner: Plan {
      if before.includes(inner) and every key: Key { not inner.has(key) or shown.has(key) } {
        earlier is some(part) and part.includes(inner)
      }
    })
    and if earlier is some(part) {
      before.includes(part)
        and part.keeps_cuts_of(before)
        and (not restoring.lines_up(part, shown) or restored.includes(part))
    } else {
      true
    }
}

proof fn cuts_survive(before: Plan, earlier: Plan?, shown: Plan, restored: Plan) {
  require is_restored(before, earlier, shown, restored), shown.agrees_with(before)
  claim restored.keeps_cuts_of(before)

  part = earlier else return
  prove every common: Plan {
    if common.is_shared_by(shown, before) { restoring.lines_up(part, shown) }
  } by {
    restoring.sharing_lines_up(part, shown, common)
  }

  plans.including_keeps_cuts(restored, part)
}

proof fn nothing_changes(before: Plan, earlier: Plan?, shown: Plan, restored: Plan) {
  require is_restored(before, earlier, shown, restored),
    before.includes(shown),
    restored.has_slots_of(before)
  claim restored == before

  part = earlier else return
  plans.includes_itself(shown)
  restoring.sharing_lines_up(part, shown, shown)
  plans.includes_no_more(before, part)
  plans.includes_no_more(restored, part)
}

pub proof fn draws_what_is_shown(
  layout: Layout,
  shown: Layout,
  previous: Layout,
  entries: [Entry],
) {
  require remembers(layout, shown, previous, entries)
  claim layouts.draw_as(layout.plans, shown.plans)
}

// The same survey remembers the same things in the same places, when it follows its own layout.
pub proof fn remembered_again(
  first: Layout,
  second: Layout,
  shown: Layout,
  previous: Layout,
  entries: [Entry],
) {
  require remembers(first, shown, previous, entries), remembers(second, shown, first, entries)
  claim first.hidden == second.hidden and identical(first.plans, second.plans)

  maps_go_by_entries()
  draws_what_is_shown(first, shown, previous, entries)
  layouts.same_things_are_drawn(first.plans, shown.plans)
  prove is_up_to_date(first, shown, entries)
  prove first.plans.keys() == second.plans.keys()
}
