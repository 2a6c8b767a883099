import server/scenarios { anonymous }
import ./campus {
  arrival, blue_loop, departure, dispatcher, hours, monday, new_bus, plan, post_as, put_route,
  report, today, tuesday, wednesday, with_blue_loop, with_daily_hours, with_plans,
}

with scenarios

// The bus leaves the union, reaches the library and leaves it, at these minutes past 8.
fn run_to_library(bus: Str, minutes: [Int; 3], date: Str = today) {
  [left, reached, went_on] =
    minutes.map(minute => "08:{minute.zero_pad(2)}:00") else panic("three times")
  events = [
    departure("union", left, date),
    arrival("library", reached, date),
    departure("library", went_on, date, full: true),
  ]

  post_as(bus, events)
}

test "a dispatcher follows a clump back to its stop, by the plan's own limit" {
  with_blue_loop(() => {
    run_to_library("b2", [10, 15, 16])
    run_to_library("b1", [0, 5, 15])
    expect dispatcher().get("/routes/blue/clumps").json_at("clumps")
      == `[{"buses":["b1","b2"],"origin":{"place":{"kind":"stop","stop":"library"},`
        + `"at":"2027-03-01T08:16:00.000Z","leader":"b1","follower":"b2",`
        + `"gap_before":600,"gap_after":60,"in_outage":false},`
        + `"joins":[],"sightings":[{"stop":"library",`
        + `"kind":"departure","at":"2027-03-01T08:15:00.000Z","buses":["b1","b2"]}]}]`

    stricter = blue_loop.replace(`"stops"`, `"clump_seconds":59,"stops"`)
    expect put_route(stricter).status() == 200
    expect dispatcher().get("/routes/blue/clumps").int_at("clumps.size") == 0
  })
}

test "the place where the most clumps formed is listed first" {
  with_blue_loop(() => {
    for bus, left in [0, 5, 10] { run_to_library("b{bus}", [left, 15, 16], "2027-02-25") }
    for date in ["2027-02-26", today] {
      run_to_library("b1", [0, 5, 15], date)
      run_to_library("b2", [10, 15, 16], date)
    }

    expect dispatcher().get("/routes/blue/hotspots").json_at("hotspots")
      == `[{"place":{"kind":"stop","stop":"library"},"clumps_formed":2,"joins":0},`
        + `{"place":{"kind":"stretch","from":"union","to":"library"},"clumps_formed":1,"joins":1}]`
  })
}

test "a bus that meets two others in one second met the first where it was first" {
  stops = each("union library gym", "library gym union", "gym union library")
  with_plans([plan([hours("mon", "08:00", "18:00")], stops: stops)], () => {
    for (bus, reached_gym, left_gym, reached_union) in [
      ("b1", "08:00:00", "08:09:30", "08:10:30"),
      ("b2", "08:05:00", "08:10:00", "08:10:00"),
      ("b3", "", "08:05:00", "08:09:45"),
    ] {
      var events: List<Text> = [departure("gym", left_gym), arrival("union", reached_union)]
      if reached_gym != "" { events.push(arrival("gym", reached_gym)) }
      post_as(bus, events)
    }

    at_gym = `{"place":{"kind":"stop","stop":"gym"},`
    on_road = `{"place":{"kind":"stretch","from":"gym","to":"union"},`
    reply = report("clumps")
    expect reply.int_at("clumps.size") == 1
    expect reply.json_at("clumps.0.origin")
      == at_gym
        + `"at":"2026-12-07T08:10:00.000Z","leader":"b1","follower":"b2",`
        + `"gap_before":300,"gap_after":30,"in_outage":false}`

    expect reply.json_at("clumps.0.joins")
      == "["
        + on_road
        + `"at":"2026-12-07T08:10:00.000Z","leader":"b3","follower":"b2",`
        + `"gap_before":300,"gap_after":15,"in_outage":false}]`

    expect dispatcher().get("/routes/blue/hotspots?to={monday}").json_at("hotspots")
      == "[" + at_gym + `"clumps_formed":1,"joins":0},` + on_road + `"clumps_formed":0,"joins":1}]`
  })
}

// b2's gap behind b1 falls from 600 seconds to 125 at the library, and to 120 on the road after it.
fn close_up_after_library(date: Str) {
  for (bus, reached, left, reached_gym) in [
    ("b1", "08:00:00", "08:08:15", "08:13:20"),
    ("b2", "08:10:00", "08:10:20", "08:15:20"),
  ] {
    post_as(bus, [
      arrival("library", reached, date),
      departure("library", left, date),
      arrival("gym", reached_gym, date),
    ])
  }
}

test "the blame goes to where the gap came within the limit, and not to the longest delay" {
  with_daily_hours("08:00", "18:00", () => {
    close_up_after_library(monday)
    reply = report("clumps")
    expect reply.int_at("clumps.size") == 1
    expect reply.json_at("clumps.0.origin.place")
      == `{"kind":"stretch","from":"library","to":"gym"}`
    expect reply.int_at("clumps.0.origin.gap_before") == 125
    expect reply.int_at("clumps.0.origin.gap_after") == 120
  })
}

test "hotspots count just the weekdays that are chosen" {
  with_daily_hours("08:00", "18:00", () => {
    for date in [monday, tuesday] { close_up_after_library(date) }
    period = "/routes/blue/hotspots?from={monday}&to={wednesday}"
    for (days, formed) in [("", 2), ("&day=tue", 1)] {
      reply = dispatcher().get("{period}{days}")
      expect reply.int_at("hotspots.size") == 1
      expect reply.int_at("hotspots.0.clumps_formed") == formed
    }

    expect dispatcher().get("{period}&day=wed").json_at("hotspots") == "[]"
  })
}

test "only dispatchers see clumps" {
  with_blue_loop(() => {
    for path in ["/routes/blue/clumps", "/routes/blue/hotspots"] {
      expect anonymous().get(path).status() == 401 and new_bus("b1").get(path).status() == 403
    }
  })
}
