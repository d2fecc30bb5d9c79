fn slot(name: Str, size: Int = 1) -> Step { :slot(Slot { key: :named(name), bytes: size }) }

test "steps that aren't a plan are refused" {
  join = Step.join(:stacked)
  expect plan_of([slot("a"), slot("b"), join]) is not none
  expect plan_of([]) is none
  expect plan_of([slot("a"), join]) is none
  expect plan_of([slot("a"), slot("b")]) is none
  expect plan_of([slot("a"), slot("a"), join]) is none
  expect plan_of([slot("a", Int.max_value()), slot("b"), join]) is none
}

test "the deepest possible plan reads back, and a larger one is refused" {
  var steps: List<Step> = [slot("0")]
  for at in 1..most_slots { steps.append([slot("{at}"), :join(:stacked)]) }

  layout = Layout { plans: Map.of_pairs([("a", plan_of(steps) else panic("it's a plan"))]) }
  expect decode(layout.encode()) == layout
  expect plan_of(steps + [slot("more"), :join(:stacked)]) is none
}

test "a layout from before links were numbered keeps its plans and its forced owner" {
  layout = decode(
    "gnlrfptmQGXB5DeCeaC1tcFDgEFhGwAgoAXB5DeCeaC1tcDGHBoAoAHB5DeCeaC1tcDAIhkAEMFbdcCy/MFbdcAEikFhY8HkN4J5oLW1wUOAQWIbABCgBcHkN4J5oLW1wMAiGQAQwVt1wASKQ2EvYmXB5DeCeaC1tcFDgENiaWcbAACgBcHkN4J5oLW1wMAiGQAQweQ3gnmgtbXAxhwAwVt1wLL8wVt1wASKYR8QaBlG9DIRww=="
  ) else panic("it didn't read")
  expect layout.plans.keys() == ["", "a", "a/b"]
  expect layout.forced_owners.map(link => link.number) == [1]
}

// The names of saved fields are part of the text, so renaming one takes an `as`.
test "a layout with every part is saved as it always has been" {
  plan = plan_of([slot("hidden", 0), slot("drawn"), :join(:stacked)]) else panic("it's a plan")
  layout = Layout {
    plans: Map.of_pairs([("a", plan)]),
    forced_owners: Set.of([1, 2].map(number => LinkId { path_hash: 7, number })),
    hidden: [Thing { folder: "a", name: "hidden" }],
    homes: [Home { path_hash: 8, folders: [0, 9] }],
  }

  saved = "c2VhbGVkapurxrF4HZ6FIQdNO3lrfptqu6EC3zCzbEZoaWRkZW5BYaEDtaks4LDuQgAJAAhiQWFjweQ3gnmgtbXBQ4BGaGlkZGVuAMHkN4J5oLW1wUOARWRyYXduAcFbdcCy/GEHYYJ2a7DuAgc="
  expect layout.encode() == saved and decode(saved) == layout
}

test "a layout is refused if something that's hidden has no place in it" {
  plan = plan_of([slot("hidden", 0), slot("drawn"), :join(:stacked)]) else panic("it's a plan")
  for (folder, name) in [("a", "hidden"), ("a", "drawn"), ("a", "other"), ("b", "hidden")] {
    layout = Layout { plans: Map.of_pairs([("a", plan)]), hidden: [Thing { folder, name }] }
    expect decode(layout.encode()) == if (folder, name) == ("a", "hidden") { layout } else { none }
  }
}
