import server/scenarios { anonymous }
import ./campus {
  arrival, departure, dispatcher, lap_stops, new_bus, post_as, post_events, report, today,
  with_blue_loop, with_daily_hours,
}

with scenarios

test "a dispatcher, and nobody else, sees the laps of the service day" {
  with_blue_loop(() => {
    bus = new_bus("b1")
    _ = post_events(bus, [
      arrival("union", "08:20:00", today),
      departure("gym", "08:12:00", today, full: true),
    ])
    _ = post_events(bus, [
      departure("gym", "07:50:00", today),
      departure("union", "08:00:00", today),
    ])

    expect dispatcher().get("/routes/blue/laps").json_at("laps")
      == `[{"bus":"b1","lap":1,"seconds":1200,"visits":[`
        + `{"stop":"union","arrived":null,"departed":"2027-03-01T08:00:00.000Z","full":false},`
        + `{"stop":"gym","arrived":null,"departed":"2027-03-01T08:12:00.000Z","full":true}]}]`

    expect dispatcher().get("/routes/blue/laps?date=2027-02-28").int_at("laps.size") == 0
    expect bus.get("/routes/blue/laps").status() == 403
    expect anonymous().get("/routes/blue/laps").status() == 401
  })
}

test "reports that are out of the loop's order split a lap" {
  with_daily_hours("08:00", "18:00", () => {
    post_as("b1", [
      departure("union", "08:00:00"),
      arrival("library", "08:05:00"),
      arrival("gym", "08:06:00"),
      departure("library", "08:06:01"),
      departure("gym", "08:06:20"),
      arrival("union", "08:20:00"),
    ])

    laps = report("laps")
    expect laps.int_at("laps.size") == 2
    expect laps.json_at("laps.0.seconds") == "null" and laps.json_at("laps.1.seconds") == "null"
    expect lap_stops(0) == "union library gym" and lap_stops(1) == "library gym"
  })
}
