// What the reports make of a bus that goes over an hour without reporting.
import server/scenarios
import ./campus {
  arrival, blue_loop, departure, lap_stops, post_as, post_departures, put_route, report,
  with_daily_hours,
}

with scenarios

// b1 leaves the union and the gym at these times, and reaches the union just behind b2.
fn come_back(left_union: Str, left_gym: Str) {
  post_as("b1", [
    departure("union", left_union),
    departure("gym", left_gym),
    arrival("union", "15:00:30"),
  ])
  post_as("b2", [departure("gym", "14:55:00"), arrival("union", "15:00:00")])
}

test "a bus that's back from a break is first seen, and its lap has no time" {
  (left_union, left_gym) = each(("09:50:00", "10:00:20"), ("13:50:00", "14:00:29"))
  with_daily_hours("08:00", "18:00", () => {
    come_back(left_union, left_gym)
    expect report("clumps").int_at("clumps.size") == 1
    expect report("clumps").json_at("clumps.0.origin")
      == `{"place":{"kind":"first_seen","stop":"union"},"at":"2026-12-07T15:00:30.000Z",`
        + `"leader":"b2","follower":"b1","gap_after":30,"in_outage":false}`

    expect report("hotspots").json_at("hotspots")
      == `[{"place":{"kind":"first_seen","stop":"union"},"clumps_formed":1,"joins":0}]`

    expect report("laps").json_at("laps.0.seconds") == "null"
  })
}

test "an hour exactly is a delay, and not a break" {
  with_daily_hours("08:00", "18:00", () => {
    come_back("13:50:00", "14:00:30")
    clumps = report("clumps")
    expect clumps.json_at("clumps.0.origin.place") == `{"kind":"stretch","from":"gym","to":"union"}`
    expect clumps.int_at("clumps.0.origin.gap_before") == 3270
    expect report("laps").int_at("laps.0.seconds") == 4230
  })
}

test "a break at a stop isn't blamed on it, and leaves the visit whole and the next lap timed" {
  with_daily_hours("08:00", "18:00", () => {
    post_as("b1", [arrival("gym", "10:00:00"), departure("gym", "14:55:30")])
    post_as("b2", [arrival("gym", "14:54:00"), departure("gym", "14:55:00")])
    clumps = report("clumps")
    expect clumps.json_at("clumps.0.origin.place") == `{"kind":"first_seen","stop":"gym"}`
    expect clumps.text_at("clumps.0.origin.at") == "2026-12-07T14:55:30.000Z"
    expect report("laps").json_at("laps.0.visits")
      == `[{"stop":"gym","arrived":"2026-12-07T10:00:00.000Z",`
        + `"departed":"2026-12-07T14:55:30.000Z","full":false}]`

    post_as("b1", [
      departure("union", "15:01:00"),
      departure("gym", "15:14:00"),
      arrival("union", "15:21:00"),
    ])
    expect report("laps").int_at("laps.1.seconds") == 1200
  })
}

test "a report on another route doesn't shorten a break, but a reopening does" {
  with_daily_hours("08:00", "18:00", () => {
    post_departures("b1", "union", "08:00")
    post_as("b1", [departure("gym", "08:10:00"), arrival("union", "09:10:30")])
    expect put_route(blue_loop, "red").status() == 201
    post_as("b1", [departure("gym", "08:40:00")], "red")
    expect report("laps").json_at("laps.0.seconds") == "null"

    post_as("b1", [departure("gym", "08:10:30")])
    laps = report("laps")
    expect laps.int_at("laps.size") == 1 and laps.int_at("laps.0.seconds") == 4230
    expect lap_stops(0) == "union gym"
  })
}
