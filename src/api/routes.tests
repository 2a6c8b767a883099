import server/scenarios { anonymous, kill, start }
import ./campus {
  blue_loop, daily, hours, plan, put_route, route_json, with_blue_loop, with_server,
}

with scenarios

test "a route can be replaced, and anyone can read it after a crash" {
  with_blue_loop(() => {
    expect put_route(blue_loop.replace("Blue", "Navy")).status() == 200
    kill()
    start([])
    expect anonymous().get("/routes").json_at("routes") == `[{"id":"blue","name":"Navy Loop"}]`
    expect anonymous().get("/routes/blue").text_at("plans.0.stops.1") == "library"
    expect anonymous().get("/routes/red").status() == 404
  })
}

test "a student can't change a route" {
  with_blue_loop(() => {
    expect anonymous().put("/routes/blue", blue_loop).status() == 401
  })
}

test "a route that makes no sense is refused, with the field at fault" {
  with_blue_loop(() => {
    for (good, bad, field) in [
      ("UTC", "Mars/Olympus", "time_zone"),
      ("gym", "union", "plans[0].stops"),
      (`,"library","gym"`, "", "plans[0].stops"),
      ("gym", "The Gym", "plans[0].stops[2]"),
      ("tue", "mon", "plans[0].hours"),
      ("10:00", "25:00", "plans[0].hours[0].closes"),
      ("2026", "9999", "plans[0].starts"),
      (`"plans":[`, `"plans":[{"starts":"2026-12-01","stops":["a","b"],"hours":[]},`, "plans"),
    ] {
      reply = put_route(blue_loop.replace(good, bad), "red")
      expect reply.status() == 400 and reply.text_at("field") == field
    }
  })
}

// "created", or else the field that a new route with this plan is refused for.
fn outcome(only_plan: Text) -> Text {
  reply = put_route(route_json([only_plan]))
  if reply.status() == 201 { return "created" }
  expect reply.status() == 400
  reply.text_at("field")
}

test "a plan's clump limit is from a second to an hour" {
  refused = "plans[0].clump_seconds"
  (seconds, expected) = each((0, refused), (1, "created"), (3600, "created"), (3601, refused))
  limit = `"clump_seconds":` + "{seconds}"
  with_server(() => {
    expect outcome(plan([daily("08:00", "18:00")]).replace(`"stops"`, limit + `,"stops"`))
      == expected
  })
}

test "a plan has up to 100 stops" {
  (count, expected) = each((100, "created"), (101, "plans[0].stops"))
  stops = List.filled_by(count, stop => "s{stop}").join(" ")
  with_server(() => {
    expect outcome(plan([daily("08:00", "18:00")], stops: stops)) == expected
  })
}

test "a plan can't close at midday and open again" {
  week = [hours("mon", "07:00", "10:00"), hours("mon", "15:00", "18:00")]
  with_server(() => { expect outcome(plan(week)) == "plans[0].hours" })
}
