import server/scenarios { anonymous }
import ./campus { arrival, departure, dispatcher, new_bus, post_events, today, with_blue_loop }

with scenarios

test "a dispatcher, and nobody else, sees the laps of the service day" {
  with_blue_loop(() => {
    bus = new_bus("b1")
    _ = post_events(bus, [
      arrival("union", "08:20:00", today),
      departure("gym", "08:12:00", today, full: true),
    ])
    _ = post_events(bus, [
      departure("gym", "07:50:00", today),
      departure("union", "08:00:00", today),
    ])

    expect dispatcher().get("/routes/blue/laps").json_at("laps")
      == `[{"bus":"b1","lap":1,"seconds":1200,"visits":[`
        + `{"stop":"union","arrived":null,"departed":"2027-03-01T08:00:00.000Z","full":false},`
        + `{"stop":"gym","arrived":null,"departed":"2027-03-01T08:12:00.000Z","full":true}]}]`

    expect dispatcher().get("/routes/blue/laps?date=2027-02-28").int_at("laps.size") == 0
    expect bus.get("/routes/blue/laps").status() == 403
    expect anonymous().get("/routes/blue/laps").status() == 401
  })
}
