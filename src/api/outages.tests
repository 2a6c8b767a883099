import tasks
import server/scenarios { Reply, anonymous, power_loss, start }
import ./campus {
  blue_loop, departure, dispatcher, new_bus, post_events, put_outage, put_route, today,
  with_blue_loop,
}

with scenarios

const path = "/routes/blue/outages"
const at_nine = `{"start":"2026-12-07T09:00:00Z","reason":"b2's tracker died"}`

fn put(id: Str, body: Str = at_nine) -> Reply { put_outage(id, body) }
fn listed() -> Text { dispatcher().get(path).json_at("outages") }

// Adds a field to `at_nine`.
fn and_also(field: Str) -> Text { at_nine.replace(`"reason"`, field + `,"reason"`) }

test "an outage is added and replaced, and outlasts a power cut and a new route" {
  with_blue_loop(() => {
    expect put("a").status() == 201
    reply = put(
      "a",
      `{"start":"2030-01-01T03:00:00.9-06:00","end":"2030-01-01T09:00:01.9Z",`
        + `"stops":["gym","union"],"reason":"roadworks"}`,
    )

    expect reply.status() == 200
    expect reply.body
      == `{"id":"a","start":"2030-01-01T09:00:00.000Z",`
        + `"end":"2030-01-01T09:00:01.000Z","stops":["gym","union"],"reason":"roadworks"}`

    power_loss()
    start([])
    expect put_route(blue_loop.replace("gym", "pool")).status() == 200
    expect listed() == "[{reply.body}]"
  })
}

test "outages are listed by start and then id, with null for what they leave open" {
  with_blue_loop(() => {
    _ = put("b")
    _ = put("a", and_also(`"end":null,"stops":null`))
    _ = put("c", at_nine.replace("09:00:00", "08:00:00"))
    shown = [("c", "08"), ("a", "09"), ("b", "09")].map(((id, hour)) => {
      `{"id":"`
        + id
        + `","start":"2026-12-07T`
        + hour
        + `:00:00.000Z",`
        + `"end":null,"stops":null,"reason":"b2's tracker died"}`
    })

    expect listed() == "[" + shown.join(",") + "]"
  })
}

test "a bad field is named, and nothing is saved" {
  with_blue_loop(() => {
    for (body, field) in [
      (and_also(`"end":"2026-12-07T09:00:00Z"`), "end"),
      (and_also(`"end":"2026-12-07T08:59:59Z"`), "end"),
      (and_also(`"end":"2026-12-07T09:00:00.9Z"`).replace(":00Z", ":00.1Z"), "end"),
      (and_also(`"stops":[]`), "stops"),
      (and_also(`"stops":["gym","gym"]`), "stops"),
      (and_also(`"stops":["gym","moon"]`), "stops"),
      (at_nine.replace("b2's tracker died", ""), "reason"),
      (at_nine.replace("b2's tracker died", "é".repeat(100) + "!"), "reason"),
      (`{"reason":"roadworks"}`, "start"),
    ] {
      reply = put("a", body)
      expect reply.status() == 400 and reply.text_at("field") == field
    }

    expect listed() == "[]"
    expect put("a", at_nine.replace("b2's tracker died", "é".repeat(100))).status() == 201
  })
}

test "an outage may name a stop from any of the route's plans" {
  with_blue_loop(() => {
    later = `,{"starts":"2028-01-01","stops":["union","pool"],"hours":[]}]}`
    expect put_route(blue_loop.trim_suffix("]}") + later).status() == 200
    expect put("a", and_also(`"stops":["gym","pool"]`)).status() == 201
  })
}

test "an outage at either end of the calendar can be listed" {
  with_blue_loop(() => {
    reply = put(
      "a",
      `{"start":"0000-01-01T00:00:00+23:00","end":"9999-12-31T23:59:59-23:00",`
        + `"reason":"always"}`,
    )

    expect reply.text_at("start") == "-000001-12-31T01:00:00.000Z"
    expect reply.text_at("end") == "+010000-01-01T22:59:59.000Z"
    expect listed() == "[{reply.body}]"
  })
}

test "an unknown route or outage isn't found" {
  with_blue_loop(() => {
    expect put("a").status() == 201 and put("Not-An-Id").status() == 404
    expect dispatcher().get("/routes/red/outages").status() == 404
    expect dispatcher().put("/routes/red/outages/a", at_nine).status() == 404
    expect dispatcher().delete("/routes/red/outages/a").status() == 404
    expect dispatcher().delete("{path}/a").status() == 204
    expect dispatcher().delete("{path}/a").status() == 404
    expect listed() == "[]"
  })
}

test "a route holds 1,000 outages of its own, even if the last are put at once" {
  set_time_limit(120s)
  with_blue_loop(() => {
    for id in 0..999 { expect put("{id}").status() == 201 }
    statuses = simulate(only: [], () => tasks.map_index(3, id => put("last-{id}").status()))
    expect statuses.sorted() == [201, 409, 409]
    expect put("new").status() == 409 and put("0").status() == 200

    expect put_route(blue_loop, "blue-2").status() == 201
    expect dispatcher().put("/routes/blue-2/outages/0", at_nine).status() == 201
    expect dispatcher().get(path).int_at("outages.size") == 1000
    expect dispatcher().delete("{path}/0").status() == 204 and put("new").status() == 201
    expect dispatcher().get("/routes/blue-2/outages").int_at("outages.size") == 1
  })
}

test "only a dispatcher can change or list outages, or read a reason" {
  with_blue_loop(() => {
    bus = new_bus("b1")
    expect put("a").status() == 201
    expect post_events(bus, [departure("gym", "08:10:00", today)]).int_at("added") == 1
    for (caller, status) in [(anonymous(), 401), (bus, 403)] {
      expect caller.put("{path}/b", at_nine).status() == status
      expect caller.delete("{path}/a").status() == status
      expect caller.get(path).status() == status
    }

    expect dispatcher().get(path).int_at("outages.size") == 1
    for public in ["", "/stops/gym/waits", "/stops/gym/gaps"] {
      reply = anonymous().get("/routes/blue{public}")
      expect reply.status() == 200 and not reply.contains("tracker")
    }
  })
}
