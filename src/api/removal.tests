// Removing a route.
import tasks
import server/scenarios { Reply, TestClient, anonymous, kill, power_loss, start }
import ./campus {
  answers, arrival, daily, departure, dispatcher, monday, new_bus, outage_json, plan, post_events,
  put_outage, put_route, report, route_json, with_server,
}

with scenarios

fn put_loop(id: Str, stops: Str = "union library gym") -> Reply {
  put_route(route_json([plan([daily("08:00", "09:00")], stops: stops)]), id)
}

// Each id begins with the one before, so their rows are next to each other in the store.
const route_ids: List<Text> = ["blu", "blue", "blue2"]

// The scene is given the bus b1, which has only posted to "blue".
fn with_three_routes(scene: fn(TestClient)) {
  with_server(() => {
    for id in route_ids { expect put_loop(id).status() == 201 }
    bus = new_bus("b1")
    events = [departure("gym", "08:20:00"), departure("gym", "09:00:00")]
    expect post_events(bus, events).status() == 200
    scene(bus)
  })
}

const some_event = departure("gym", "08:20:00")

fn remove(id: Str) -> Reply { dispatcher().delete("/routes/{id}") }

fn mark(id: Str, outage: Str = "roadworks") -> Reply {
  put_outage(outage, outage_json("{monday}T08:45:00Z", "{monday}T09:00:00Z"), id)
}

fn listed() -> List<Text> {
  reply = anonymous().get("/routes")
  List.filled_by(reply.int_at("routes.size"), index => reply.text_at("routes.{index}.id"))
}

fn waits(id: Str) -> Reply { report("stops/gym/waits", monday, id) }

fn outages(id: Str) -> Reply { dispatcher().get("/routes/{id}/outages") }

test "a removed route is like one that was never put, also after a restart" {
  with_three_routes(_ => {
    expect mark("blu").status() == 201
    expect answers("blu").all(((status, _)) => status == 200)
    reply = remove("blu")
    expect reply.status() == 204 and reply.body == ""

    for _ in 0..2 {
      expect listed() == ["blue", "blue2"]
      expect answers("blu").all(((status, _)) => status == 404)
      expect answers("blu") == answers("green")
      expect mark("blu").status() == 404
      expect dispatcher().delete("/routes/blu/outages/roadworks").status() == 404
      power_loss()
      start([])
    }
  })
}

test "a route that's unknown or already removed isn't found" {
  with_three_routes(_ => {
    expect remove("blu").status() == 204
    for id in ["blu", "green", "Not-An-Id"] { expect remove(id).status() == 404 }
  })
}

test "only a dispatcher can remove a route" {
  with_three_routes(bus => {
    for id in ["blu", "blue", "green"] {
      expect anonymous().delete("/routes/{id}").status() == 401
      expect bus.delete("/routes/{id}").status() == 403
    }

    expect listed() == route_ids
  })
}

test "other routes keep their outages and answers, and buses their keys" {
  with_three_routes(bus => {
    expect waits("blue").json_at("hours.0.average_wait_seconds") == "1000.0"
    for id in route_ids { expect mark(id).status() == 201 }
    expect waits("blue").json_at("hours.0.average_wait_seconds") == "600.0"
    expect waits("blue").int_at("hours.0.measured_seconds") == 1200
    expect waits("blue").int_at("hours.0.outage_seconds") == 2400

    before = answers("blue")
    expect remove("blu").status() == 204 and remove("blue2").status() == 204
    expect outages("blue").text_at("outages.0.id") == "roadworks"
    expect answers("blue") == before

    expect post_events(bus, [departure("gym", "08:10:00")]).status() == 200
    expect waits("blue").json_at("hours.0.average_wait_seconds") == "300.0"
  })
}

test "a route that's put under a freed id has none of the old one's 1,000 outages" {
  set_time_limit(120s)
  with_three_routes(_ => {
    for id in 0..1000 { expect mark("blu", "{id}").status() == 201 }
    expect remove("blu").status() == 204
    expect put_loop("blu", "dorms arts").status() == 201

    for _ in 0..2 {
      expect anonymous().get("/routes/blu").json_at("plans.0.stops") == `["dorms","arts"]`
      expect outages("blu").json_at("outages") == "[]"
      kill()
      start([])
    }

    expect mark("blu", "500").status() == 201
  })
}

test "an event for a removed route is refused, and isn't there when it's put again" {
  with_three_routes(bus => {
    expect remove("blu").status() == 204
    expect post_events(bus, [some_event], "blu").status() == 404
    expect put_loop("blu").status() == 201
    fresh = waits("blu")
    expect fresh.json_at("hours") == "[]"
    expect fresh.int_at("days_measured") == 0 and fresh.int_at("days_without_events") == 1
  })
}

test "a route that has events isn't removed, and nor are its outages" {
  with_three_routes(_ => {
    expect mark("blue").status() == 201
    before = answers("blue")
    reply = remove("blue")
    expect reply.status() == 409 and reply.text_at("error") == "route_has_events"
    expect listed() == route_ids and answers("blue") == before
  })
}

test "an event that no report uses still keeps its route" {
  with_three_routes(bus => {
    expect post_events(bus, [arrival("gym", "03:00:00")], "blu").status() == 200
    expect put_loop("blu", "dorms arts").status() == 409
    expect put_loop("blu", "dorms gym").status() == 200
    expect dispatcher().delete("/buses/b1/key").status() == 204
    expect remove("blu").status() == 409
  })
}

test "a batch that's empty or refused doesn't keep a route" {
  with_three_routes(bus => {
    expect post_events(bus, [], "blu").status() == 200
    one_is_bad = [some_event, arrival("moon", "08:30:00")]
    expect post_events(bus, one_is_bad, "blu").status() == 400
    expect remove("blu").status() == 204
  })
}

test "when a route is removed while a bus posts to it, just one of them succeeds" {
  with_three_routes(bus => {
    statuses = simulate(only: [], () => tasks.map_index(2, caller => {
      reply = if caller == 0 { remove("blu") } else { post_events(bus, [some_event], "blu") }
      reply.status()
    }))

    is_removed = statuses[0] == 204
    expect statuses == if is_removed { [204, 404] } else { [409, 200] }
    expect put_loop("blu").status() == if is_removed { 201 } else { 200 }
    expect waits("blu").int_at("days_measured") == if is_removed { 0 } else { 1 }
  })
}

test "when a route is removed twice while an outage is put, it goes once and leaves no outage" {
  with_three_routes(_ => {
    statuses = simulate(only: [], () => tasks.map_index(3, caller => {
      reply = if caller < 2 { remove("blu") } else { mark("blu") }
      reply.status()
    }))

    expect statuses[..2].sorted() == [204, 404] and statuses[2] is 201 | 404
    expect put_loop("blu").status() == 201 and outages("blu").json_at("outages") == "[]"
  })
}

test "whatever fails, a route and its outages go together, and stay gone once that's acknowledged" {
  with_three_routes(_ => {
    for outage in ["a", "b"] { expect mark("blu", outage).status() == 201 }
    reply = simulate(() => remove("blu"))
    is_removed = put_loop("blu").status() == 201
    if reply.end is :status(204) { expect is_removed }
    expect outages("blu").int_at("outages.size") == if is_removed { 0 } else { 2 }
  })
}

type Action = put | remove | post | mark | power_cut
type RouteIndex = Int where 0 <= it <= 2
type Steps = List<(Action, RouteIndex)> where it.size <= 10
data Kept { has_event: Bool = false, outages: Int = 0 }

test "routes come and go as in a plain map, and no step changes another's answers" (steps: Steps) {
  with_three_routes(bus => {
    var kept = Map.of(route_ids, id => (id, Kept { has_event: id == "blue" }))
    for number, (action, index) in steps {
      id = route_ids[index]
      others = route_ids.filter(other => other != id)
      before = others.map(other => answers(other))
      exists = kept.has(id)
      match action {
        :put => {
          expect put_loop(id).status() == if exists { 200 } else { 201 }
          if not exists { kept[id] = Kept {} }
        }
        :remove => {
          status = if not exists { 404 } else if kept[id].has_event { 409 } else { 204 }
          expect remove(id).status() == status
          if status == 204 { _ = kept.swap_remove(id) }
        }
        :post => {
          expect post_events(bus, [some_event], id).status() == if exists { 200 } else { 404 }
          if edit kept.get(id) is some(route) { route.has_event = true }
        }
        :mark => {
          expect mark(id, "{number}").status() == if exists { 201 } else { 404 }
          if edit kept.get(id) is some(route) { route.outages += 1 }
        }
        :power_cut => {
          power_loss()
          start([])
        }
      }

      expect listed() == kept.keys().sorted()
      expect others.map(other => answers(other)) == before
      if kept.get(id) is some(route) {
        expect outages(id).int_at("outages.size") == route.outages
        expect (waits(id).int_at("days_without_events") == 0) == route.has_event
      }
    }
  })
}
