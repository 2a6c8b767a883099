import tasks
import server/scenarios { anonymous }
import ./campus {
  blue_loop, departure, dispatcher, new_bus, post_events, today, with_blue_loop, with_server,
}

with scenarios

test "only a dispatcher manages keys and routes" {
  with_server(() => {
    for (client, refusal) in [(new_bus("b1"), 403), (anonymous(), 401)] {
      expect client.get("/buses").status() == refusal
      expect client.post("/buses/b2/key", "").status() == refusal
      expect client.delete("/buses/b1/key").status() == refusal
      expect client.put("/routes/blue", blue_loop).status() == refusal
    }

    expect dispatcher().get("/buses").json_at("buses") == `["b1"]`
  })
}

test "a key that's been replaced or revoked no longer signs in" {
  with_server(() => {
    (first, second) = (new_bus("b1"), new_bus("b1"))
    expect first.get("/buses").status() == 401
    expect second.get("/buses").status() == 403

    expect dispatcher().delete("/buses/b1/key").status() == 204
    expect second.get("/buses").status() == 401
    expect dispatcher().delete("/buses/b1/key").status() == 404
  })
}

fn count_laps() -> Int { dispatcher().get("/routes/blue/laps").int_at("laps.size") }

test "once a key is revoked, no post that was already on its way is saved" {
  with_blue_loop(() => {
    bus = new_bus("b1")
    results = simulate(only: [], () => tasks.map_index(4, task => {
      if task > 0 {
        return post_events(bus, [departure("gym", "08:{task}0:00", today)]).status()
      }

      expect dispatcher().delete("/buses/b1/key").status() == 204
      count_laps()
    }))

    (laps_when_revoked, statuses) = (results[0], results[1..])
    expect count_laps() == laps_when_revoked
    expect statuses.count(status => status == 200) == laps_when_revoked
    expect statuses.count(status => status == 401) == 3 - laps_when_revoked
  })
}
