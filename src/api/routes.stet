// Dispatchers describe the shuttle routes, and anyone can read them.
import error
import json { Json }
import server/http { Anyone, Request, Response, Staff }
import server/verbs { Verbs }
import ../access { check_dispatcher }
import ../route { Id, Route }
import ../state { database }

pub fn add_routes(edit router: http.Router<Text>) {
  router.read("GET /routes", list)
  router.read("GET /routes/:route_id", show)

  // allow(mass-assignment): a dispatcher decides every field of a route.
  router.write("PUT /routes/:route_id", save)
}

data Listed { id: Text, name: Text }
data Listing is Json { routes: List<Listed> }

fn list(_: Anyone, request: Request) -> Listing {
  database.read(request, state => {
    Listing {
      routes: state.routes.all().map(row => Listed { id: row.key(), name: row.value().name }),
    }
  })
}

fn show(_: Anyone, request: Request, route_id: Id) -> Route {
  error.found(database.read(request, state => state.routes.get(route_id)))
}

fn save(dispatcher: Staff<Text>, request: Request, route_id: Id, route: Route) -> Response {
  database.write(request, dispatcher, (state, tx) => {
    check_dispatcher(tx)
    is_new = not state.routes.has(route_id)
    state.routes.put(route_id, route)
    http.json_of(if is_new { 201 } else { 200 }, route)
  })
}
