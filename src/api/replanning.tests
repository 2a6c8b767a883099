// Putting a route again once it has events.
import json
import tasks
import server/scenarios { Reply, anonymous }
import ./campus { departure, dispatcher, new_bus, post_events }
import ./changeover { hours, plan, with_plans }

with scenarios

const monday = "2026-12-07"

fn daily(
  starts: Str = "2026-12-01",
  stops: Str = "union library gym",
  opens: Str = "08:00",
) -> Text {
  plan([hours("mon tue wed thu fri sat sun", opens, "18:00")], starts, stops)
}

fn route(plans: [Text], time_zone: Str = "UTC", name: Str = "Owl") -> Text {
  json.object()
    .put("name", name)
    .put("time_zone", time_zone)
    .put("plans", plans.map(one => json.decode<json.RawJson>(one)))
    .finish()
}

fn put(body: Str) -> Reply { dispatcher().put("/routes/blue", body) }

fn leave_gym() -> Reply {
  post_events(new_bus("b1"), [departure("gym", "08:20:00", date: monday)])
}

fn answers() -> List<Text> {
  ["", "/stops/gym/waits", "/stops/gym/gaps", "/laps"].map(path => {
    dispatcher().get("/routes/blue{path}?date={monday}&from={monday}&to={monday}").body
  })
}

test "a put that would leave an event before the first plan, or without its stop, is refused" {
  has_event = each(true, false)
  body = each(
    route([daily("2026-12-08")]),
    route([daily(stops: "union library")]),
    route([daily(monday)], "Pacific/Honolulu"),
  )

  with_plans([daily()], () => {
    if has_event { expect leave_gym().status() == 200 }
    before = answers()
    reply = put(body)
    expect reply.status() == if has_event { 409 } else { 200 }
    if has_event {
      expect reply.text_at("error") == "route_has_events"
      expect reply.text_at("message").contains("Keep the old plans")
      expect answers() == before
    }
  })
}

test "a route that has events can still be renamed, corrected or given another plan" {
  body = each(
    route([daily()], name: "Lark"),
    route([daily(monday)]),
    route([daily(stops: "union gym")]),
    route([daily(opens: "09:00")]),
    route([daily(), daily("2027-01-01", "union library")]),
  )

  with_plans([daily()], () => {
    expect leave_gym().status() == 200
    reply = put(body)
    expect reply.status() == 200 and anonymous().get("/routes/blue").body == reply.body
  })
}

test "when a stop is taken away while a bus posts at it, just one of them succeeds" {
  with_plans([daily()], () => {
    (bus, event) = (new_bus("b1"), departure("gym", "08:20:00", date: monday))
    without_gym = route([daily(stops: "union library")])
    statuses = simulate(only: [], () => tasks.map_index(2, caller => {
      reply = if caller == 0 { put(without_gym) } else { post_events(bus, [event]) }
      reply.status()
    }))

    expect statuses == [200, 400] or statuses == [409, 200]
  })
}
