// Dispatchers give each bus a key, with which it posts its events.
import codec
import error
import json { Json }
import server/auth
import server/http { Request, Response, Staff }
import server/verbs { Verbs }
import ../access { check_dispatcher }
import ../route { Id }
import ../state { BusKey, database }

pub fn add_routes(edit router: http.Router<Text>) {
  router.read("GET /buses", list)
  router.write("POST /buses/:bus/key", issue_key)
  router.write("DELETE /buses/:bus/key", revoke_key)
}

data Fleet is Json { buses: List<Text> }

fn list(_: Staff<Text>, request: Request) -> Fleet {
  database.read(request, state => Fleet { buses: state.buses.all().keys() })
}

// The new key replaces any that the bus had.
fn issue_key(dispatcher: Staff<Text>, request: Request, bus: Id) -> Response {
  database.write(request, dispatcher, (state, tx) => {
    check_dispatcher(tx)
    token = auth.new_token()
    state.buses.put(bus, BusKey { hash: codec.hex(token.hash) })
    http.json(201, json.object().put("bus", bus).finish()).with_token("key", token)
  })
}

fn revoke_key(dispatcher: Staff<Text>, request: Request, bus: Id) -> Response {
  database.write(request, dispatcher, (state, tx) => {
    check_dispatcher(tx)
    if not state.buses.has(bus) { fail error.not_found() }
    state.buses.remove(bus)
    http.empty(204)
  })
}
