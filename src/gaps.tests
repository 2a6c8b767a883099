fn leaves(at: Int, full: Bool = false) -> Event {
  Event { bus: "b1", stop: "gym", kind: :departure, at, full }
}

fn lengths(events: [Event]) -> List<Int> {
  gaps_at("gym", Span { start: 100, end: 200 }, events).map(gap => gap.seconds())
}

test "gaps run from opening, between buses in any order, to closing" {
  expect lengths([leaves(170), leaves(110), leaves(110)]) == [10, 0, 60, 30]
  expect lengths([]) == [100]
}

test "a full bus, an arrival or a bus at another stop ends no wait" {
  useless = each(
    leaves(150, full: true),
    Event { ..leaves(150), kind: :arrival },
    Event { ..leaves(150), stop: "union" },
  )

  expect lengths([leaves(110), useless, leaves(170)]) == [10, 60, 30]
}

test "a bus counts at opening and at closing, and not a second outside them" {
  expect lengths([leaves(99), leaves(100), leaves(200), leaves(201)]) == [0, 100, 0]
}
