// What outages do to the reports.
import json
import server/scenarios { Reply, anonymous }
import ./campus { departure, dispatcher, new_bus, post_events }
import ./changeover { hours, plan, with_plans }

with scenarios

const monday = "2026-12-07"
const tuesday = "2026-12-08"

fn with_hours(opens: Str, closes: Str, scene: fn()) {
  with_plans([plan([hours("mon tue wed thu fri sat sun", opens, closes)])], scene)
}

fn leave_gym(times: Str, date: Str = monday, bus: Str = "b1") {
  events = times.words().map(at => departure("gym", "{at}:00", date: date))
  expect post_events(new_bus(bus), events).status() == 200
}

const usual_buses =
  "08:00 08:10 08:20 08:30 10:10 10:20 10:30 10:40 10:50 11:00 11:10 11:20 11:30 11:40 11:50 12:00"

fn with_usual_buses(scene: fn()) {
  with_hours("08:00", "12:00", () => {
    leave_gym(usual_buses)
    scene()
  })
}

// Returns the reply's status. With no `stops`, it covers every one.
fn mark(id: Str, start: Str, end: Str?, stops: Str? = none, date: Str = monday) -> Int {
  var outage = json.object().put("start", "{date}T{start}Z").put("reason", "roadworks")
  if end is some(at) { outage = outage.put("end", "{date}T{at}Z") }
  if stops is some(only) { outage = outage.put("stops", only.words().list()) }
  dispatcher().put("/routes/blue/outages/{id}", outage.finish()).status()
}

fn gaps(date: Str = monday) -> Reply { anonymous().get("/routes/blue/stops/gym/gaps?date={date}") }

// When each of Monday's gaps that's caught starts and ends.
fn caught_gaps() -> List<Text> {
  report = gaps()
  var caught = List<Text>()
  for gap in 0..report.int_at("gaps.size") {
    (start, end) = (report.text_at("gaps.{gap}.start"), report.text_at("gaps.{gap}.end"))
    if report.json_at("gaps.{gap}.in_outage") == "true" {
      caught.push("{start[11..16]}-{end[11..16]}")
    }
  }

  caught
}

// The average gap, the average wait and the even wait.
fn between_buses() -> Text {
  report = gaps()
  ["average_gap", "average_wait", "even_wait"]
    .map(figure => report.json_at("between_buses.{figure}_seconds"))
    .join(" ")
}

test "a gap that's caught is flagged, and left out of the figures between buses" {
  (start, end) = each(("08:35:00", "10:05:00"), ("08:30:00", "10:10:00"))
  with_usual_buses(() => {
    expect caught_gaps() == [] and between_buses() == "960.0 1425.0 480.0"
    expect mark("a", start, end) == 201
    expect gaps().int_at("gaps.size") == 15
    expect caught_gaps() == ["08:30-10:10"] and between_buses() == "600.0 300.0 300.0"

    expect mark("a", "08:29:59", end) == 200
    expect caught_gaps() == ["08:20-08:30", "08:30-10:10"]
  })
}

test "an outage with no end leaves later days no figures between buses" {
  with_usual_buses(() => {
    leave_gym(usual_buses, tuesday)
    expect mark("a", "11:05:00", none) == 201
    expect between_buses() == "1200.0 1800.0 600.0"
    expect gaps(tuesday).json_at("between_buses") == "null"
  })
}

test "the gap between buses that leave together is caught inside an outage, and not at its edge" {
  with_hours("08:00", "12:00", () => {
    leave_gym("08:00 09:00 10:00 11:00")
    leave_gym("09:00", bus: "b2")
    expect mark("a", "08:59:00", "09:01:00") == 201
    expect caught_gaps() == ["08:00-09:00", "09:00-09:00", "09:00-10:00"]
    expect between_buses() == "3600.0 1800.0 1800.0"

    expect mark("a", "08:59:00", "09:00:00") == 200 and mark("b", "09:00:00", "09:01:00") == 201
    expect caught_gaps() == ["08:00-09:00", "09:00-10:00"]
    expect between_buses() == "1800.0 1800.0 900.0"

    expect mark("c", "10:30:00", "10:31:00") == 201
    expect gaps().json_at("between_buses") == "null"
  })
}

test "the figures between buses go by their own gaps, which end when a visit does" {
  with_hours("08:00", "12:00", () => {
    leave_gym("08:00 08:10 08:11 08:31")
    expect mark("a", "08:10:10", "08:10:20") == 201
    expect caught_gaps() == ["08:10-08:11"] and between_buses() == "1200.0 600.0 600.0"
  })
}
