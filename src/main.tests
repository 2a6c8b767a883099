// These find the server's endpoints by themselves, so they cover any that are added later.
import server/access_test { Customer }
import server/request_search
import server/scenarios
import ./api/campus { departure, dispatcher, new_bus, post_events, with_blue_loop }

with scenarios

const night_owl = `{"name":"Night Owl","time_zone":"America/Chicago","plans":[`
  + `{"starts":"2027-01-01","stops":["union","dorms"],"hours":[`
  + `{"days":["fri","sat"],"opens":"22:00","closes":"03:00"},`
  + `{"days":["sun"],"opens":"02:00","closes":"02:00"}]},`
  + `{"starts":"2027-06-01","stops":["union","gym"],"hours":[]}]}`

fn set_up_bus(name: Str) -> Customer {
  _ = dispatcher().put("/routes/owl", night_owl)
  bus = new_bus(name)
  _ = post_events(bus, [departure("gym", "08:10:00")])
  for report in ["waits", "gaps"] { _ = bus.get("/routes/blue/stops/gym/{report}") }
  Customer {
    people: [bus],
    staff: [dispatcher()],
    staff_only: [
      "/buses/*",
      "PUT /routes/:route_id",
      "/routes/:route_id/laps",
      "/routes/:route_id/clumps",
      "/routes/:route_id/hotspots",
    ],
  }
}

test "no endpoint shows one bus to another, or lets it act as a dispatcher" {
  set_time_limit(5m)
  access_test.run(with_blue_loop, set_up_bus)
}

test "no sequence of requests breaks a rule or causes a panic" (seed: request_search.Seed) {
  request_search.run(with_blue_loop, seed, set_up_bus)
}
