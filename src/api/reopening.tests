// What the reports make of a bus that reopens its doors.
import server/scenarios { Reply }
import ./campus { arrival, blue_loop, departure, dispatcher, new_bus, post_events, with_server }

with scenarios

const date = "2027-01-04"

// Runs a scene in which the route "blue" is open from 08:00 to 09:00.
fn with_one_hour(scene: fn()) {
  with_server(() => {
    expect dispatcher().put("/routes/blue", blue_loop.replace("10:00", "09:00")).status() == 201
    scene()
  })
}

fn arrives(stop: Str, at: Str) -> Text { arrival(stop, at, date) }
fn leaves(stop: Str, at: Str, full: Bool = false) -> Text { departure(stop, at, full, date) }
fn post(bus: Str, events: [Text]) { expect post_events(new_bus(bus), events).status() == 200 }
fn report(name: Str) -> Reply { dispatcher().get("/routes/blue/{name}?date={date}") }

// b1 drives one lap, and is held at the library after it has first left.
fn hold_at_library(arrives_again: Str) {
  post("b1", [
    leaves("union", "08:00:00"),
    arrives("library", "08:05:00"),
    leaves("library", "08:05:20"),
    arrives("library", arrives_again),
    leaves("library", "08:07:00"),
    arrives("gym", "08:12:00"),
    leaves("gym", "08:12:20"),
    arrives("union", "08:20:00"),
  ])
}

test "a bus that arrives again within a minute is on the same visit until it leaves" {
  arrives_again = each("08:05:20", "08:05:40", "08:06:20")
  with_one_hour(() => {
    hold_at_library(arrives_again)
    laps = report("laps")
    expect laps.int_at("laps.size") == 1 and laps.int_at("laps.0.seconds") == 1200
    expect laps.json_at("laps.0.visits.1")
      == `{"stop":"library","arrived":"2027-01-04T08:05:00.000Z",`
        + `"departed":"2027-01-04T08:07:00.000Z","full":false}`
  })
}

test "a bus that arrives again after more than a minute is on another lap" {
  with_one_hour(() => {
    hold_at_library("08:06:21")
    laps = report("laps")
    expect laps.int_at("laps.size") == 2
    expect laps.json_at("laps.0.seconds") == "null" and laps.json_at("laps.1.seconds") == "null"
  })
}

test "a clump that forms while the doors are open again is blamed on that stop" {
  with_one_hour(() => {
    hold_at_library("08:05:40")
    post("b2", [
      leaves("union", "08:02:30"),
      arrives("library", "08:07:30"),
      leaves("library", "08:07:50"),
    ])

    clumps = report("clumps")
    expect clumps.int_at("clumps.size") == 1
    expect clumps.json_at("clumps.0.origin")
      == `{"place":{"kind":"stop","stop":"library"},"at":"2027-01-04T08:07:50.000Z",`
        + `"leader":"b1","follower":"b2","gap_before":150,"gap_after":50}`

    expect dispatcher().get("/routes/blue/hotspots?to={date}").json_at("hotspots")
      == `[{"place":{"kind":"stop","stop":"library"},"clumps_formed":1,"joins":0}]`
  })
}
