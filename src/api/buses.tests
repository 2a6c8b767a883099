import server/scenarios { anonymous }
import ./campus { blue_loop, dispatcher, new_bus, with_server }

with scenarios

test "only a dispatcher manages keys and routes" {
  with_server(() => {
    for (client, refusal) in [(new_bus("b1"), 403), (anonymous(), 401)] {
      expect client.get("/buses").status() == refusal
      expect client.post("/buses/b2/key", "").status() == refusal
      expect client.delete("/buses/b1/key").status() == refusal
      expect client.put("/routes/blue", blue_loop).status() == refusal
    }

    expect dispatcher().get("/buses").json_at("buses") == `["b1"]`
  })
}

test "a key that's been replaced or revoked no longer signs in" {
  with_server(() => {
    (first, second) = (new_bus("b1"), new_bus("b1"))
    expect first.get("/buses").status() == 401
    expect second.get("/buses").status() == 403

    expect dispatcher().delete("/buses/b1/key").status() == 204
    expect second.get("/buses").status() == 401
    expect dispatcher().delete("/buses/b1/key").status() == 404
  })
}
