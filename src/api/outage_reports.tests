// What outages do to the reports.
import server/scenarios { Reply, anonymous, kill, start }
import ./campus {
  answers, between_buses, dispatcher, event_json, monday, outage_json, post_as, post_departures,
  put_outage, put_route, report, tuesday, waits_path, wednesday, with_daily_hours,
}

with scenarios

const usual_buses =
  "08:00 08:10 08:20 08:30 10:10 10:20 10:30 10:40 10:50 11:00 11:10 11:20 11:30 11:40 11:50 12:00"

fn with_usual_buses(scene: fn()) {
  with_daily_hours("08:00", "12:00", () => {
    post_departures("b1", "gym", usual_buses)
    scene()
  })
}

// Returns the reply's status. With no `stops`, it covers every one.
fn mark(id: Str, from: Str, to: Str?, stops: Str? = none, date: Str = monday) -> Int {
  end = to.map(at => "{date}T{at}Z")
  put_outage(id, outage_json("{date}T{from}Z", end, stops)).status()
}

// When each of Monday's gaps that's caught starts and ends.
fn caught_gaps() -> List<Text> {
  reply = report("stops/gym/gaps")
  var caught = List<Text>()
  for gap in 0..reply.int_at("gaps.size") {
    (from, to) = (reply.text_at("gaps.{gap}.start"), reply.text_at("gaps.{gap}.end"))
    if reply.json_at("gaps.{gap}.in_outage") == "true" {
      caught.push("{from[11..16]}-{to[11..16]}")
    }
  }

  caught
}

test "a gap that's caught is flagged, and left out of the figures between buses" {
  (from, to) = each(("08:35:00", "10:05:00"), ("08:30:00", "10:10:00"))
  with_usual_buses(() => {
    expect caught_gaps() == [] and between_buses("gym") == "960.0 1425.0 480.0"
    expect mark("a", from, to) == 201
    expect report("stops/gym/gaps").int_at("gaps.size") == 15
    expect caught_gaps() == ["08:30-10:10"] and between_buses("gym") == "600.0 300.0 300.0"

    expect mark("a", "08:29:59", to) == 200
    expect caught_gaps() == ["08:20-08:30", "08:30-10:10"]
  })
}

test "an outage with no end leaves later days no figures between buses" {
  with_usual_buses(() => {
    post_departures("b1", "gym", usual_buses, tuesday)
    expect mark("a", "11:05:00", none) == 201
    expect between_buses("gym") == "1200.0 1800.0 600.0"
    expect report("stops/gym/gaps", tuesday).json_at("between_buses") == "null"
  })
}

test "the gap between buses that leave together is caught inside an outage, and not at its edge" {
  with_daily_hours("08:00", "12:00", () => {
    post_departures("b1", "gym", "08:00 09:00 10:00 11:00")
    post_departures("b2", "gym", "09:00")
    expect mark("a", "08:59:00", "09:01:00") == 201
    expect caught_gaps() == ["08:00-09:00", "09:00-09:00", "09:00-10:00"]
    expect between_buses("gym") == "3600.0 1800.0 1800.0"

    expect mark("a", "08:59:00", "09:00:00") == 200 and mark("b", "09:00:00", "09:01:00") == 201
    expect caught_gaps() == ["08:00-09:00", "09:00-10:00"]
    expect between_buses("gym") == "1800.0 1800.0 900.0"

    expect mark("c", "10:30:00", "10:31:00") == 201
    expect report("stops/gym/gaps").json_at("between_buses") == "null"
  })
}

test "the figures between buses go by their own gaps, which end when a visit does" {
  with_daily_hours("08:00", "12:00", () => {
    post_departures("b1", "gym", "08:00 08:10 08:11 08:31")
    expect mark("a", "08:10:10", "08:10:20") == 201
    expect caught_gaps() == ["08:10-08:11"] and between_buses("gym") == "1200.0 600.0 600.0"
  })
}

fn waits(to: Str = monday) -> Reply { anonymous().get("{waits_path}?from={monday}&to={to}") }

// Each hour's average wait, measured seconds and outage seconds.
fn by_hour(reply: Reply) -> List<Text> {
  List.filled_by(reply.int_at("hours.size"), hour => {
    ["average_wait", "measured", "outage"]
      .map(figure => reply.json_at("hours.{hour}.{figure}_seconds"))
      .join(" ")
  })
}

// The days that were measured, in an outage and without events.
fn days(reply: Reply) -> (Int, Int, Int) {
  (
    reply.int_at("days_measured"),
    reply.int_at("days_in_outage"),
    reply.int_at("days_without_events"),
  )
}

test "riders whose wait is caught are left out, even if they turned up before the outage" {
  with_usual_buses(() => {
    expect by_hour(waits()) == ["2700.0 3600 0", "2400.0 3600 0", "300.0 3600 0", "300.0 3600 0"]
    expect mark("a", "08:35:00", "10:05:00") == 201

    reply = waits()
    expect days(reply) == (1, 0, 0)
    expect by_hour(reply) == ["300.0 1800 1800", "null 0 3600", "286.4 3300 300", "300.0 3600 0"]
    expect reply.json_at("hours.1")
      == `{"hour":9,"average_wait_seconds":null,"median_wait_seconds":null,`
        + `"nine_in_ten_wait_seconds":null,"longest_wait_seconds":null,`
        + `"measured_seconds":0,"unserved_seconds":0,"outage_seconds":3600}`

    expect reply.json_at("hours.2")
      == `{"hour":10,"average_wait_seconds":286.4,"median_wait_seconds":275,`
        + `"nine_in_ten_wait_seconds":534,"longest_wait_seconds":600,`
        + `"measured_seconds":3300,"unserved_seconds":0,"outage_seconds":300}`
  })
}

test "a wait that only touches an outage isn't caught" {
  with_usual_buses(() => {
    expect mark("a", "08:30:00", "10:10:00") == 201
    expect by_hour(waits()) == ["300.0 1800 1800", "null 0 3600", "300.0 3000 600", "300.0 3600 0"]
    expect mark("a", "08:29:59", "10:10:00") == 200
    expect by_hour(waits())[0] == "300.0 1200 2400"
  })
}

fn students_see() -> List<(Int, Text)> { answers(reports: "stops/gym/waits stops/gym/gaps") }

fn remove(id: Str) {
  expect dispatcher().delete("/routes/blue/outages/{id}").status() == 204
}

test "outages at a stop add up, outlast a restart, and leave no trace once they're removed" {
  with_usual_buses(() => {
    with_none = students_see()
    expect mark("whole", "08:35:00", "10:05:00") == 201
    with_whole = students_see()
    expect with_whole != with_none
    expect mark("whole", "08:35:00", "10:05:00", "library") == 200 and students_see() == with_none

    expect mark("a", "08:35:00", "09:30:00") == 201
    expect mark("b", "09:00:00", "10:05:00", "gym") == 201 and students_see() == with_whole
    kill()
    start([])
    expect students_see() == with_whole

    route = anonymous().get("/routes/blue").body
    expect put_route(route).status() == 200 and students_see() == with_whole
    for id in ["a", "b"] { remove(id) }
    expect students_see() == with_none
  })
}

test "a day with no riders left is in an outage, unless it has no events" {
  with_usual_buses(() => {
    expect mark("a", "11:05:00", none) == 201
    post_departures("b1", "gym", usual_buses, tuesday)

    reply = waits(to: wednesday)
    expect days(reply) == (1, 1, 1)
    expect by_hour(reply)[0] == "2700.0 3600 3600" and by_hour(reply)[3] == "null 0 7200"
  })
}

test "an outage after a changeover catches the waits that run on into it, and not the day's gap" {
  with_daily_hours("00:00", "00:00", () => {
    post_departures("b1", "gym", "23:00 23:30")
    post_departures("b1", "gym", "00:30", tuesday)
    expect mark("a", "00:10:00", "00:20:00", date: tuesday) == 201
    expect by_hour(waits())[23] == "900.0 1800 1800"
    expect waits().int_at("hours.23.unserved_seconds") == 0
    expect caught_gaps() == []

    // A next day that's all in an outage still has events, so the changeover is no closing.
    expect mark("a", "00:00:00", none, date: tuesday) == 200
    expect by_hour(waits())[23] == "900.0 1800 1800" and days(waits(to: tuesday)) == (1, 1, 0)
  })
}

test "an outage on another route, or while this one is closed, changes nothing" {
  with_daily_hours("08:00", "12:00", () => {
    post_departures("b1", "gym", "08:30")
    before = students_see()
    expect mark("early", "07:00:00", "08:00:00") == 201 and mark("late", "12:00:00", none) == 201

    route = anonymous().get("/routes/blue").body
    always = outage_json("2026-01-01T00:00:00Z", none)
    expect put_route(route, "blue-2").status() == 201
    expect put_outage("a", always, "blue-2").status() == 201
    expect students_see() == before
  })
}

// Two buses leave the union ten minutes apart, and reach the library together in under an hour.
fn with_slow_road(scene: fn()) {
  with_daily_hours("08:00", "12:00", () => {
    drive("b1", [("union", "08:00"), ("library", "08:50"), ("union", "09:10")])
    drive("b2", [("union", "08:10"), ("library", "08:51")])
    scene()
  })
}

// The bus leaves the first of these stops, and arrives at the others.
fn drive(bus: Str, stops: [(Str, Str)]) {
  events = List.filled_by(stops.size, index => {
    (stop, at) = stops[index]
    event_json(if index == 0 { :departure } else { :arrival }, stop, "{at}:00")
  })

  post_as(bus, events)
}

test "a lap that's caught at the first stop has no time, and keeps its visits" {
  with_slow_road(() => {
    before = report("laps").body
    expect report("laps").int_at("laps.0.seconds") == 4200
    expect mark("a", "08:15:00", "08:45:00", each(none, "union")) == 201
    expect report("laps").body == before.replace("4200", "null")

    expect mark("a", "08:15:00", "08:45:00", each("library", "gym")) == 200
    expect mark("early", "07:00:00", "08:00:00") == 201 and mark("late", "09:10:00", none) == 201
    expect report("laps").body == before
  })
}

fn hotspots() -> Text { report("hotspots").json_at("hotspots") }

const slow_road = `[{"place":{"kind":"stretch","from":"union","to":"library"},`

test "a clump whose origin is caught is still listed, and makes no hotspot" {
  with_slow_road(() => {
    before = report("clumps").body
    expect report("clumps").json_at("clumps.0.origin.in_outage") == "false"
    expect hotspots() == slow_road + `"clumps_formed":1,"joins":0}]`

    expect mark("a", "08:15:00", "08:45:00", each(none, "union", "library")) == 201
    expect report("clumps").body == before.replace(`"in_outage":false`, `"in_outage":true`)
    expect hotspots() == "[]"

    if each(false, true) { remove("a") } else { _ = mark("a", "08:15:00", "08:45:00", "gym") }
    expect report("clumps").body == before
      and hotspots() == slow_road + `"clumps_formed":1,"joins":0}]`
  })
}

test "hotspots still count the meetings of a clump that aren't caught" {
  with_slow_road(() => {
    drive("b3", [("union", "08:20"), ("library", "08:52")])
    expect mark("a", "08:05:00", "08:10:00") == 201
    expect hotspots() == slow_road + `"clumps_formed":0,"joins":1}]`

    expect mark("a", "08:51:00", none) == 200
    expect report("clumps").json_at("clumps.0.joins.0.in_outage") == "true"
    expect hotspots() == slow_road + `"clumps_formed":1,"joins":0}]`
  })
}
