// What the scenes share. A helper that a second file needs belongs here.
import json
import server/scenarios { Reply, TestClient, anonymous, as_user }
import ../event { Kind }
import ../main

// Each scene starts on this Monday, just after 09:00 UTC.
pub const today = "2027-03-01"

// Three days that are long over. Helpers that take a date default to the first.
pub const monday = "2026-12-07"
pub const tuesday = "2026-12-08"
pub const wednesday = "2026-12-09"

// Callers

const token = "a-token-only-for-tests"

pub fn dispatcher() -> TestClient {
  as_user("dana").with_header("authorization", "Bearer {token}")
}

// Issues the bus a key, which replaces any that it had.
pub fn new_bus(id: Str) -> TestClient {
  key = dispatcher().post("/buses/{id}/key", "").text_at("key")
  as_user(id).with_header("authorization", "Bearer {key}")
}

// Routes

pub const blue_loop = `{"name":"Blue Loop","time_zone":"UTC","plans":[{"starts":"2026-12-01",`
  + `"stops":["union","library","gym"],`
  + `"hours":[{"days":["mon","tue","wed","thu","fri"],"opens":"08:00","closes":"10:00"}]}]}`

pub fn hours(days: Str, opens: Str, closes: Str) -> Text {
  json.object().put("days", days.words().list()).put("opens", opens).put("closes", closes).finish()
}

pub fn daily(opens: Str, closes: Str) -> Text {
  hours("mon tue wed thu fri sat sun", opens, closes)
}

pub fn plan(week: [Text], starts: Str = "2026-12-01", stops: Str = "union library gym") -> Text {
  json.object()
    .put("starts", starts)
    .put("stops", stops.words().list())
    .put("hours", week.map(listed => json.decode<json.RawJson>(listed)))
    .finish()
}

pub fn route_json(plans: [Text], time_zone: Str = "UTC", name: Str = "Blue Loop") -> Text {
  json.object()
    .put("name", name)
    .put("time_zone", time_zone)
    .put("plans", plans.map(listed => json.decode<json.RawJson>(listed)))
    .finish()
}

pub fn put_route(body: Str, route_id: Str = "blue") -> Reply {
  dispatcher().put("/routes/{route_id}", body)
}

// Scenes. All but `with_server` begin with the route "blue", which other helpers default to.

pub fn with_server(scene: fn()) {
  scenarios.run(main.main, settings: ["DISPATCHER_TOKENS=dana:{token}"], scene)
}

fn with_route(body: Str, scene: fn()) {
  with_server(() => {
    expect put_route(body).status() == 201
    scene()
  })
}

pub fn with_blue_loop(scene: fn()) { with_route(blue_loop, scene) }
pub fn with_plans(plans: [Text], scene: fn()) { with_route(route_json(plans), scene) }

pub fn with_daily_hours(opens: Str, closes: Str, scene: fn()) {
  with_plans([plan([daily(opens, closes)])], scene)
}

// Events. `at` is a time of day in UTC, such as "08:10:00".

pub fn clock_at(since_midnight: Int) -> Text {
  (hour, minute, second) = (since_midnight / 3600, since_midnight / 60 % 60, since_midnight % 60)
  [hour, minute, second].map(part => part.zero_pad(2)).join(":")
}

pub fn event_json(kind: Kind, stop: Str, at: Str, date: Str = monday, full: Bool = false) -> Text {
  json.object()
    .put("stop", stop)
    .put("kind", kind.name)
    .put("at", "{date}T{at}Z")
    .put("full", full)
    .finish()
}

pub fn arrival(stop: Str, at: Str, date: Str = monday) -> Text {
  event_json(:arrival, stop, at, date)
}

pub fn departure(stop: Str, at: Str, date: Str = monday, full: Bool = false) -> Text {
  event_json(:departure, stop, at, date, full)
}

pub fn post_events(bus: TestClient, events: [Text], route_id: Str = "blue") -> Reply {
  bus.post("/routes/{route_id}/events", `{"events":[` + events.join(",") + "]}")
}

// Posts with a new key for the bus, and expects the events to be accepted.
pub fn post_as(bus: Str, events: [Text], route_id: Str = "blue") {
  expect post_events(new_bus(bus), events, route_id).status() == 200
}

// The same, for departures at whole minutes, such as "08:00 08:30".
pub fn post_departures(bus: Str, stop: Str, minutes: Str, date: Str = monday, full: Bool = false) {
  post_as(bus, minutes.words().map(at => departure(stop, "{at}:00", date, full)))
}

// Outages

// The times are whole, such as "2026-12-07T08:10:00Z". With no `stops`, it covers every one.
pub fn outage_json(start: Str, end: Str?, stops: Str? = none, reason: Str = "roadworks") -> Text {
  var outage = json.object().put("start", start).put("reason", reason)
  if end is some(at) { outage = outage.put("end", at) }
  if stops is some(only) { outage = outage.put("stops", only.words().list()) }
  outage.finish()
}

pub fn put_outage(id: Str, body: Str, route_id: Str = "blue") -> Reply {
  dispatcher().put("/routes/{route_id}/outages/{id}", body)
}

// Reports

pub const waits_path = "/routes/blue/stops/gym/waits"
pub const gaps_path = "/routes/blue/stops/gym/gaps"

// Reads one day's report, such as "laps" or "stops/gym/waits". A student reads a stop's reports,
// and a dispatcher all else.
pub fn report(name: Str, date: Str = monday, route_id: Str = "blue") -> Reply {
  reader = if name.starts_with("stops/") { anonymous() } else { dispatcher() }
  reader.get("/routes/{route_id}/{name}?date={date}&from={date}&to={date}")
}

// Monday's average gap, average wait and even wait at the stop, or "null".
pub fn between_buses(stop: Str) -> Text {
  gaps = report("stops/{stop}/gaps")
  if gaps.json_at("between_buses") == "null" { return "null" }
  ["average_gap", "average_wait", "even_wait"]
    .map(figure => gaps.json_at("between_buses.{figure}_seconds"))
    .join(" ")
}

// The stops that one of Monday's laps visits, such as "union gym".
pub fn lap_stops(index: Int) -> Text {
  (laps, visits) = (report("laps"), "laps.{index}.visits")
  List.filled_by(laps.int_at("{visits}.size"), at => laps.text_at("{visits}.{at}.stop")).join(" ")
}

const all_reports = "outages stops/gym/waits stops/gym/gaps laps clumps hotspots"

// The status and the body of the route and of its reports on Monday, to compare across a change.
pub fn answers(route_id: Str = "blue", reports: Str = all_reports) -> List<(Int, Text)> {
  var replies: List<Reply> = [dispatcher().get("/routes/{route_id}")]
  for name in reports.words() { replies.push(report(name, monday, route_id)) }
  replies.map(reply => (reply.status(), copy reply.body))
}
