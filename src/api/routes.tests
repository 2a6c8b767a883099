import server/scenarios { anonymous, kill, start }
import ./campus { blue_loop, put_route, with_blue_loop }

with scenarios

test "a route can be replaced, and anyone can read it after a crash" {
  with_blue_loop(() => {
    expect put_route(blue_loop.replace("Blue", "Navy")).status() == 200
    kill()
    start([])
    expect anonymous().get("/routes").json_at("routes") == `[{"id":"blue","name":"Navy Loop"}]`
    expect anonymous().get("/routes/blue").text_at("plans.0.stops.1") == "library"
    expect anonymous().get("/routes/red").status() == 404
  })
}

test "a student can't change a route" {
  with_blue_loop(() => {
    expect anonymous().put("/routes/blue", blue_loop).status() == 401
  })
}

test "a route that makes no sense is refused, with the field at fault" {
  with_blue_loop(() => {
    for (good, bad, field) in [
      ("UTC", "Mars/Olympus", "time_zone"),
      ("gym", "union", "plans[0].stops"),
      (`,"library","gym"`, "", "plans[0].stops"),
      ("gym", "The Gym", "plans[0].stops[2]"),
      ("tue", "mon", "plans[0].hours"),
      ("10:00", "25:00", "plans[0].hours[0].closes"),
      ("2026", "9999", "plans[0].starts"),
      (`"plans":[`, `"plans":[{"starts":"2026-12-01","stops":["a","b"],"hours":[]},`, "plans"),
    ] {
      reply = put_route(blue_loop.replace(good, bad), "red")
      expect reply.status() == 400 and reply.text_at("field") == field
    }
  })
}
