// What the reports make of a bus that reopens its doors.
import server/scenarios
import ./campus {
  arrival, between_buses, departure, dispatcher, monday, post_as, report, with_daily_hours,
}

with scenarios

// b1, b2 and b3 leave the gym ten minutes apart, and there's one more departure just before b2's.
fn even_service(extra_bus: Str, extra_at: Str) {
  post_as("b1", [departure("gym", "08:10:00")])
  post_as(extra_bus, [departure("gym", extra_at)])
  post_as("b2", [departure("gym", "08:20:00")])
  post_as("b3", [departure("gym", "08:30:00")])
}

test "a bus that leaves twice is one bus, though each departure ends a rider's wait" {
  with_daily_hours("08:00", "09:00", () => {
    even_service("b2", "08:19:40")
    expect between_buses("gym") == "600.0 300.0 300.0"

    gaps = report("stops/gym/gaps")
    expect List.filled_by(gaps.int_at("gaps.size"), at => gaps.int_at("gaps.{at}.seconds"))
      == [600, 580, 20, 600, 1800]

    waits = dispatcher().get("/routes/blue/stops/gym/waits?to={monday}")
    expect waits.json_at("hours.0.average_wait_seconds") == "596.8"
  })
}

test "only the same bus leaving again within a minute counts once" {
  (bus, at, figures) = each(
    ("b4", "08:19:40", "400.0 290.4 200.0"),
    ("b2", "08:19:00", "600.0 300.0 300.0"),
    ("b2", "08:18:59", "400.0 272.7 200.0"),
  )

  with_daily_hours("08:00", "09:00", () => {
    even_service(bus, at)
    expect between_buses("gym") == figures
  })
}

test "a visit counts at its last departure with room, and not at all if it has none" {
  with_daily_hours("08:00", "09:00", () => {
    even_service("b2", "08:19:40")
    post_as("b2", [departure("gym", "08:20:30", full: true)])
    expect between_buses("gym") == "600.0 300.0 300.0"
    expect report("stops/gym/gaps").json_at("full_departures") == `["2026-12-07T08:20:30.000Z"]`

    post_as("b4", [arrival("gym", "08:24:00"), departure("gym", "08:25:00", full: true)])
    expect between_buses("gym") == "600.0 300.0 300.0"
  })
}

test "one visit has nothing between buses, but a report of another stop makes it two" {
  with_daily_hours("08:00", "09:00", () => {
    post_as("b1", [departure("gym", "08:10:00"), departure("gym", "08:10:20")])
    expect between_buses("gym") == "null"

    post_as("b1", [departure("union", "08:10:10", full: true)])
    expect between_buses("gym") == "20.0 10.0 10.0"
    expect report("stops/gym/gaps").json_at("full_departures") == "[]"
  })
}

// b1 drives one lap, and is held at the library after it has first left.
fn hold_at_library(arrives_again: Str) {
  post_as("b1", [
    departure("union", "08:00:00"),
    arrival("library", "08:05:00"),
    departure("library", "08:05:20"),
    arrival("library", arrives_again),
    departure("library", "08:07:00"),
    arrival("gym", "08:12:00"),
    departure("gym", "08:12:20"),
    arrival("union", "08:20:00"),
  ])
}

test "a bus that arrives again within a minute is on the same visit until it leaves" {
  arrives_again = each("08:05:20", "08:05:40", "08:06:20")
  with_daily_hours("08:00", "09:00", () => {
    hold_at_library(arrives_again)
    laps = report("laps")
    expect laps.int_at("laps.size") == 1 and laps.int_at("laps.0.seconds") == 1200
    expect laps.json_at("laps.0.visits.1")
      == `{"stop":"library","arrived":"2026-12-07T08:05:00.000Z",`
        + `"departed":"2026-12-07T08:07:00.000Z","full":false}`

    expect between_buses("library") == "null"
  })
}

test "a bus that arrives again after more than a minute is on another lap" {
  with_daily_hours("08:00", "09:00", () => {
    hold_at_library("08:06:21")
    laps = report("laps")
    expect laps.int_at("laps.size") == 2
    expect laps.json_at("laps.0.seconds") == "null" and laps.json_at("laps.1.seconds") == "null"
    expect between_buses("library") == "100.0 50.0 50.0"
  })
}

fn both_at_library(times: Str) -> List<Text> {
  times.words().list().flat_map(at => [arrival("library", at), departure("library", at)])
}

test "a bus that keeps reopening its doors in the very second of leaving is on one visit" {
  (reopens, left) =
    each(("08:05:00 08:07:00", "08:09:00"), ("08:05:00 08:07:00 08:09:00", "08:11:00"))
  with_daily_hours("08:00", "09:00", () => {
    post_as("b1", [
      departure("union", "08:00:00"),
      arrival("gym", "08:12:00"),
      arrival("union", "08:20:00"),
    ])
    post_as("b1", both_at_library(reopens) + [departure("library", left)])
    laps = report("laps")
    expect laps.int_at("laps.size") == 1 and laps.int_at("laps.0.seconds") == 1200
    expect laps.int_at("laps.0.visits.size") == 3
    expect laps.text_at("laps.0.visits.1.departed") == "{monday}T{left}.000Z"
    expect between_buses("library") == "null"
  })
}

test "a bus that only ever arrives and leaves in one second makes a visit each time" {
  with_daily_hours("08:00", "09:00", () => {
    post_as("b1", both_at_library("08:05:00 08:25:00"))
    expect report("laps").int_at("laps.size") == 2
    expect between_buses("library") == "1200.0 600.0 600.0"
  })
}

test "a clump that forms while the doors are open again is blamed on that stop" {
  with_daily_hours("08:00", "09:00", () => {
    hold_at_library("08:05:40")
    post_as("b2", [
      departure("union", "08:02:30"),
      arrival("library", "08:07:30"),
      departure("library", "08:07:50"),
    ])

    clumps = report("clumps")
    expect clumps.int_at("clumps.size") == 1
    expect clumps.json_at("clumps.0.origin")
      == `{"place":{"kind":"stop","stop":"library"},"at":"2026-12-07T08:07:50.000Z",`
        + `"leader":"b1","follower":"b2","gap_before":150,"gap_after":50,"in_outage":false}`

    expect dispatcher().get("/routes/blue/hotspots?to={monday}").json_at("hotspots")
      == `[{"place":{"kind":"stop","stop":"library"},"clumps_formed":1,"joins":0}]`

    expect between_buses("library") == "50.0 25.0 25.0"
  })
}
