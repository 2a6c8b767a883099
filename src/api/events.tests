import tasks
import time
import server/scenarios { anonymous, power_loss, start }
import ./campus {
  arrival, clock_at, departure, dispatcher, new_bus, post_events, today, with_blue_loop,
  with_daily_hours,
}

with scenarios

test "an event outlasts a power cut, and is only added once" {
  with_blue_loop(() => {
    (bus, event) = (new_bus("b1"), departure("gym", "08:10:00", today))
    expect post_events(bus, [event, event]).body == `{"added":1,"repeated":1}`
    power_loss()
    start([])
    expect post_events(bus, [event.replace("08:10:00Z", "03:10:00.4-05:00")]).int_at("added") == 0
    expect post_events(new_bus("b2"), [event]).int_at("added") == 1
  })
}

test "only a bus posts events, and only its own" {
  with_blue_loop(() => {
    (bus, event) = (new_bus("b1"), departure("gym", "08:10:00", today))
    expect post_events(anonymous(), [event]).status() == 401
    expect post_events(dispatcher(), [event]).status() == 403
    expect post_events(bus, [event.replace(`"stop"`, `"bus":"b2","stop"`)]).status() == 400
    expect bus.post("/routes/red/events", `{"events":[]}`).status() == 404
  })
}

test "one bad event is named, and none of its batch is saved" {
  with_blue_loop(() => {
    (bus, good) = (new_bus("b1"), departure("gym", "09:04:00", today))
    for (bad, field) in [
      (departure("moon", "08:00:00", today), "stop"),
      (departure("gym", "09:10:00", today), "at"),
      (departure("gym", "08:00:00", "1970-01-01"), "at"),
      (good.replace(`,"full":false`, ""), "full"),
    ] {
      reply = post_events(bus, [good, bad])
      expect reply.status() == 400 and reply.text_at("field") == "events[1].{field}"
    }

    expect post_events(bus, [good]).int_at("added") == 1
  })
}

test "a batch holds up to 1,000 events" {
  with_daily_hours("08:00", "18:00", () => {
    bus = new_bus("b1")
    events = List.filled_by(1001, second => arrival("gym", clock_at(8 * 3600 + second)))
    refusal = post_events(bus, events)
    expect refusal.status() == 400 and refusal.text_at("field") == "events"

    receipt = post_events(bus, events[..1000])
    expect receipt.status() == 200 and receipt.int_at("added") == 1000
  })
}

test "events outside the service day use up the quota, and a batch that goes over it uses none" {
  set_time_limit(120s)
  with_daily_hours("08:00", "18:00", () => {
    bus = new_bus("b1")
    overnight = List.filled_by(4999, second => arrival("union", clock_at(second)))
    for batch in overnight.chunks(1000) { expect post_events(bus, batch).status() == 200 }

    departures = [departure("gym", "08:20:00"), departure("gym", "08:40:00")]
    refusal = post_events(bus, departures)
    expect refusal.status() == 409 and refusal.text_at("error") == "bus_quota"

    receipt = post_events(bus, departures[..1])
    expect receipt.status() == 200 and receipt.body == `{"added":1,"repeated":0}`
  })
}

const two_plans = `{"name":"Blue","time_zone":"America/Chicago","plans":[`
  + `{"starts":"2027-01-01","stops":["union","gym"],"hours":[]},`
  + `{"starts":"2027-02-01","stops":["union","library"],"hours":[]}]}`

// Whether an event is taken at 09:00 UTC on 2027-03-01.
fn is_accepted(stop: Str, at: Str) -> Bool {
  event = Posted { stop, kind: :arrival, at: time.parse(at) else panic("a time"), full: false }
  now = time.parse("2027-03-01T09:00:00Z") else panic("a time")
  route = json.decode<Route>(two_plans)
  check_events(route, [event], now) catch error.Error { status: 400, .. } { return false }
  true
}

test is_accepted {
  "gym", "2026-12-31T23:59:59-06:00"     => false
  "gym", "2027-01-01T00:00:00-06:00"     => true
  "library", "2027-01-01T00:00:00-06:00" => true
  "gym", "2027-03-01T09:05:00Z"          => true
  "gym", "2027-03-01T09:05:01Z"          => false
}

test "when the same event is posted three times at once, one post adds it" {
  with_blue_loop(() => {
    (bus, event) = (new_bus("b1"), departure("gym", "08:10:00", today))
    added =
      simulate(only: [], () => tasks.map_index(3, _ => post_events(bus, [event]).int_at("added")))
    expect added.sum() == 1
  })
}

test "whatever fails, a batch is saved whole or not at all, and is kept once it's acknowledged" {
  with_blue_loop(() => {
    buses = [new_bus("b1"), new_bus("b2")]
    batch = [departure("union", "08:00:00", today), departure("library", "08:05:00", today)]
    replies = simulate(() => tasks.map_index(2, i => post_events(buses[i], batch)))
    for i, reply in replies {
      missing = post_events(buses[i], batch).int_at("added")
      expect if reply.end is :status(200) { missing == 0 } else { missing is 0 | 2 }
    }
  })
}
