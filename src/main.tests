// These find the server's endpoints by themselves, so they cover any that are added later.
import server/access_test { Customer }
import server/request_search
import server/scenarios { Reply, anonymous }
import server/two_worlds
import ./api/campus {
  departure, dispatcher, new_bus, outage_json, post_events, put_outage, put_route, today,
  with_blue_loop,
}

with scenarios

const night_owl = `{"name":"Night Owl","time_zone":"America/Chicago","plans":[`
  + `{"starts":"2027-01-01","stops":["union","dorms"],"clump_seconds":90,"hours":[`
  + `{"days":["fri","sat"],"opens":"22:00","closes":"03:00"},`
  + `{"days":["sun"],"opens":"02:00","closes":"02:00"}]},`
  + `{"starts":"2027-06-01","stops":["union","gym"],"hours":[]}]}`

fn mark_outage(id: Str, reason: Str) -> Reply {
  put_outage(id, outage_json("{today}T08:20:00Z", "{today}T08:30:00Z", reason: reason))
}

fn set_up_bus(name: Str) -> Customer {
  for days in [`"tue"`, `"wed"`, `"thu"`, `"sat"`, `"fri","sat"`] {
    _ = put_route(night_owl.replace(`"fri","sat"`, days), "owl")
  }

  bus = new_bus(name)
  _ = post_events(bus, [departure("gym", "08:10:00", today)])

  // The access test loses the bus's sign-in if an outage has the same id as the bus.
  _ = mark_outage("{name}-tracker", "{name}'s tracker died")
  for report in ["waits", "gaps"] { _ = bus.get("/routes/blue/stops/gym/{report}") }
  Customer {
    people: [bus],
    staff: [dispatcher()],
    staff_only: [
      "/buses/*",
      "PUT /routes/:route_id",
      "DELETE /routes/:route_id",
      "/routes/:route_id/outages/*",
      "/routes/:route_id/laps",
      "/routes/:route_id/clumps",
      "/routes/:route_id/hotspots",
    ],
  }
}

test "no endpoint shows one bus to another, or lets it act as a dispatcher" {
  set_time_limit(5m)
  access_test.run(with_blue_loop, set_up_bus)
}

test "no sequence of requests breaks a rule or causes a panic" (seed: request_search.Seed) {
  request_search.run(with_blue_loop, seed, set_up_bus)
}

test "only a dispatcher can tell which bus made a trip" {
  set_time_limit(120s)
  full = each(false, true)
  trip = [departure("union", "08:05:00", today), departure("gym", "08:10:00", today, full)]
  two_worlds.run(with_blue_loop, worlds => {
    (b1, b2, other) = (new_bus("b1"), new_bus("b2"), new_bus("b3"))
    expect post_events(other, [departure("gym", "08:11:00", today)]).status() == 200
    _ = worlds.secretly_either(
      owner: dispatcher(),
      outsiders: [other, anonymous()],
      () => post_events(b1, trip),
      () => post_events(b2, trip),
    )

    expect post_events(other, trip).int_at("added") == 2
    for outsider in [other, anonymous()] { _ = outsider.delete("/routes/blue") }
    worlds.also_get([
      "/routes/blue/laps", "/routes/blue/stops/gym/waits", "/routes/blue/stops/gym/gaps",
    ])
  })
}

test "only a dispatcher can tell that a bus has a key" {
  two_worlds.run(with_blue_loop, worlds => {
    _ = worlds.secretly(
      owner: dispatcher(),
      outsiders: [new_bus("b2"), anonymous()],
      () => dispatcher().post("/buses/b1/key", ""),
    )
  })
}

test "only a dispatcher can tell an outage's id or reason" {
  set_time_limit(120s)
  two_worlds.run(with_blue_loop, worlds => {
    bus = new_bus("b1")
    expect post_events(bus, [departure("gym", "08:10:00", today)]).status() == 200
    _ = worlds.secretly_either(
      owner: dispatcher(),
      outsiders: [bus, anonymous()],
      () => mark_outage("tracker", "b2's tracker died"),
      () => mark_outage("road", "roadworks"),
    )

    for outsider in [bus, anonymous()] { _ = outsider.delete("/routes/blue") }
    worlds.also_get(["/routes/blue/stops/gym/waits", "/routes/blue/stops/gym/gaps"])
  })
}
