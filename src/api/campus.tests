// What the scenes share. Each one starts on Monday 2027-03-01, just after 09:00 UTC.
import json
import server/scenarios { Reply, TestClient, as_user }
import ../main

const token = "a-token-only-for-tests"

pub fn with_server(scene: fn()) {
  scenarios.run(main.main, settings: ["DISPATCHER_TOKENS=dana:{token}"], scene)
}

pub fn dispatcher() -> TestClient {
  as_user("dana").with_header("authorization", "Bearer {token}")
}

pub const blue_loop = `{"name":"Blue Loop","time_zone":"UTC","plans":[{"starts":"2027-01-01",`
  + `"stops":["union","library","gym"],`
  + `"hours":[{"days":["mon","tue","wed","thu","fri"],"opens":"08:00","closes":"10:00"}]}]}`

// Runs a scene on a server that has the route "blue".
pub fn with_blue_loop(scene: fn()) {
  with_server(() => {
    expect dispatcher().put("/routes/blue", blue_loop).status() == 201
    scene()
  })
}

pub fn new_bus(id: Str) -> TestClient {
  key = dispatcher().post("/buses/{id}/key", "").text_at("key")
  as_user(id).with_header("authorization", "Bearer {key}")
}

// `at` is a time on the scene's first day, such as "08:10:00", unless `date` is given.
pub fn departure(stop: Str, at: Str, full: Bool = false, date: Str = "2027-03-01") -> Text {
  json.object()
    .put("stop", stop)
    .put("kind", "departure")
    .put("at", "{date}T{at}Z")
    .put("full", full)
    .finish()
}

pub fn arrival(stop: Str, at: Str, date: Str = "2027-03-01") -> Text {
  departure(stop, at, date: date).replace("departure", "arrival")
}

pub fn post_events(bus: TestClient, events: [Text]) -> Reply {
  bus.post("/routes/blue/events", `{"events":[` + events.join(",") + "]}")
}
