// Dispatchers describe the shuttle routes, and anyone can read them.
import error
import json { Json }
import server/http { Anyone, Request, Response, Staff }
import server/verbs { Verbs }
import ../access { check_dispatcher }
import ../route { Id, Route }
import ../state { State, database }

pub fn add_routes(edit router: http.Router<Text>) {
  router.read("GET /routes", list)
  router.read("GET /routes/:route_id", show)

  // allow(mass-assignment): a dispatcher decides every field of a route.
  router.write("PUT /routes/:route_id", save)
  router.write("DELETE /routes/:route_id", delete)
}

data Listed { id: Text, name: Text }
data Listing is Json { routes: List<Listed> }

fn list(_: Anyone, request: Request) -> Listing {
  database.read(request, state => {
    Listing {
      routes: state.routes.all().map(row => Listed { id: row.key(), name: row.value().name }),
    }
  })
}

fn show(_: Anyone, request: Request, route_id: Id) -> Route {
  error.found(database.read(request, state => state.routes.get(route_id)))
}

fn save(dispatcher: Staff<Text>, request: Request, route_id: Id, route: Route) -> Response {
  database.write(request, dispatcher, (state, tx) => {
    check_dispatcher(tx)
    replaced = state.routes.get(route_id)
    if replaced is some(was) and state.strands_event(route_id, was, route) {
      fail error.conflict(
        "An event would be before the first plan, or at a stop that no plan has. Keep the old plans.",
        code: "route_has_events",
      )
    }

    state.routes.put(route_id, route)
    http.json_of(if replaced is none { 201 } else { 200 }, route)
  })
}

fn delete(dispatcher: Staff<Text>, request: Request, route_id: Id) -> Response {
  database.write(request, dispatcher, (state, tx) => {
    check_dispatcher(tx)
    remove_route(edit state, route_id)
    http.empty(204)
  })
}

fn remove_route(edit state: State, route_id: Str) {
  // Every route that has no events can be removed, and no other.
  claim succeeds
    == ((old state).routes.row(route_id) is not none
      and (old state).events.count_in(:under(route_id)) == 0)

  // A route that's later put under this id starts with no outages.
  claim if succeeds {
    state.routes.row(route_id) is none
      and every id: Text { state.outages.row((route_id, id)) is none }
  }

  claim if fails { identical(state, old state) }

  if not state.routes.has(route_id) { fail error.not_found() }

  // Events are only read through their route, so they'd be lost even if their rows stayed.
  if state.events.count_under(route_id) > 0 {
    fail error.conflict("The route has events, which are kept for good.", code: "route_has_events")
  }

  state.routes.remove(route_id)
  _ = state.outages.remove_range(:under(route_id))
}
