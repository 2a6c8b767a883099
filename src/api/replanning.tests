// Putting a route again once it has events.
import tasks
import server/scenarios { anonymous }
import ./campus {
  answers, daily, departure, monday, new_bus, plan, post_departures, post_events, put_route,
  route_json, with_plans,
}

with scenarios

fn long_days(starts: Str = "2026-12-01", stops: Str = "union library gym") -> Text {
  plan([daily("08:00", "18:00")], starts, stops)
}

test "a put that would leave an event before the first plan, or without its stop, is refused" {
  has_event = each(true, false)
  body = each(
    route_json([long_days("2026-12-08")]),
    route_json([long_days(stops: "union library")]),
    route_json([long_days(monday)], "Pacific/Honolulu"),
  )

  with_plans([long_days()], () => {
    if has_event { post_departures("b1", "gym", "08:20") }
    before = answers()
    reply = put_route(body)
    expect reply.status() == if has_event { 409 } else { 200 }
    if has_event {
      expect reply.text_at("error") == "route_has_events"
      expect reply.text_at("message").contains("Keep the old plans")
      expect answers() == before
    }
  })
}

test "a route that has events can still be renamed, corrected or given another plan" {
  body = each(
    route_json([long_days()], name: "Lark"),
    route_json([long_days(monday)]),
    route_json([long_days(stops: "union gym")]),
    route_json([plan([daily("09:00", "18:00")])]),
    route_json([long_days(), long_days("2027-01-01", "union library")]),
  )

  with_plans([long_days()], () => {
    post_departures("b1", "gym", "08:20")
    reply = put_route(body)
    expect reply.status() == 200 and anonymous().get("/routes/blue").body == reply.body
  })
}

test "when a stop is taken away while a bus posts at it, just one of them succeeds" {
  with_plans([long_days()], () => {
    (bus, event) = (new_bus("b1"), departure("gym", "08:20:00"))
    without_gym = route_json([long_days(stops: "union library")])
    statuses = simulate(only: [], () => tasks.map_index(2, caller => {
      reply = if caller == 0 { put_route(without_gym) } else { post_events(bus, [event]) }
      reply.status()
    }))

    expect statuses == [200, 400] or statuses == [409, 200]
  })
}
