// Dispatchers mark outages. Nobody else may read them, since a reason may name a bus.
import error
import json { Json }
import server/http { Request, Response, Staff }
import server/verbs { Verbs }
import ../access { check_dispatcher }
import ../outage { CoveredStops, Outage, Reason }
import ../route { Id, Route }
import ../state { State, database }

pub fn add_routes(edit router: http.Router<Text>) {
  router.read("GET /routes/:route_id/outages", list)
  router.write("PUT /routes/:route_id/outages/:id", save)
  router.write("DELETE /routes/:route_id/outages/:id", delete)
}

const max_outages = 1000  // on one route

data OutageView { id: Text, start: Moment, end: Moment?, stops: CoveredStops?, reason: Text }
OutageView is Json { writes_null = true }

fn view(id: Str, outage: Outage) -> OutageView {
  OutageView {
    id,
    start: Moment.from_seconds(outage.start),
    end: outage.end.map(at => Moment.from_seconds(at)),
    stops: outage.stops,
    reason: outage.reason,
  }
}

data Listing is Json { outages: List<OutageView> }

fn list(_: Staff<Text>, request: Request, route_id: Id) -> Listing {
  database.read(request, state => {
    if not state.routes.has(route_id) { fail error.not_found() }
    var outages = state.outages.all().under(route_id).map(row => view(row.key().1, row.value()))
    outages.sort_by(outage => (outage.start, outage.id[..]))
    Listing { outages }
  })
}

data Marked is Json { start: Moment, end: Moment?, stops: CoveredStops?, reason: Reason }

fn save(dispatcher: Staff<Text>, request: Request, route_id: Id, id: Id, body: Marked) -> Response {
  database.write(request, dispatcher, (state, tx) => {
    check_dispatcher(tx)
    outage = checked(error.found(state.routes.get(route_id)), body)
    is_new = not state.outages.has((route_id, id))
    if is_new and state.outages.count_under(route_id) >= max_outages {
      fail error.conflict("The route has too many outages.", code: "outage_quota")
    }

    state.outages.put((route_id, id), Frozen.of(outage))
    http.json_of(if is_new { 201 } else { 200 }, view(id, outage))
  })
}

fn checked(route: Route, marked: Marked) -> Outage {
  (start, end) = (marked.start.seconds(), marked.end.map(at => at.seconds()))
  if end is some(last) and last <= start {
    fail error.with_field(error.bad_request("must be in a later second than start"), "end")
  }

  on_route = route.all_stops()
  if marked.stops is some(stops) and not stops.all(stop => on_route.has(stop)) {
    fail error.with_field(error.bad_request("must all be on this route"), "stops")
  }

  Outage { start, end, stops: marked.stops, reason: marked.reason }
}

fn delete(dispatcher: Staff<Text>, request: Request, route_id: Id, id: Id) -> Response {
  database.write(request, dispatcher, (state, tx) => {
    check_dispatcher(tx)
    if not state.outages.has((route_id, id)) { fail error.not_found() }
    state.outages.remove((route_id, id))
    http.empty(204)
  })
}
