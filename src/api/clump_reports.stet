// Dispatchers read a day's clumps, and the places where clumps keep forming.
import error
import json { Json }
import time
import server/http { Request, Staff }
import server/verbs { Verbs }
import ../clumps { Clump, find_clumps }
import ../downtime { Downtimes }
import ../history
import ../hotspots { Hotspot, Hotspots }
import ../laps { bus_days }
import ../route { Id }
import ../service_day { ServiceDay, service_day }
import ../state { State, database }
import ./period { DateQuery, PeriodQuery }

pub fn add_routes(edit router: http.Router<Text>) {
  router.read("GET /routes/:route_id/clumps", show_clumps)
  router.read("GET /routes/:route_id/hotspots", show_hotspots)
}

fn clumps_on(
  state: State,
  route_id: Str,
  day: ServiceDay,
  edit downtimes: Downtimes,
) -> List<Clump> {
  buses = bus_days(day.plan.stops, history.events_on(state, route_id, day))
  var clumps = find_clumps(day.plan.stops, day.plan.clump_seconds, buses)
  for edit clump in clumps { clump.flag_outages(edit downtimes) }
  clumps
}

data ClumpsReport is Json { date: time.Date, clumps: List<Clump> = [] }

fn show_clumps(_: Staff<Text>, request: Request, route_id: Id, query: DateQuery) -> ClumpsReport {
  now = Clock.now()
  database.read(request, state => {
    route = error.found(state.routes.get(route_id))
    date = query.resolve(route, now)
    day = service_day(route, date, now) else return ClumpsReport { date }
    var downtimes = Downtimes.new(state.outages_on(route_id))
    ClumpsReport { date, clumps: clumps_on(state, route_id, day, edit downtimes) }
  })
}

data HotspotsReport is Json { from: time.Date, to: time.Date, hotspots: List<Hotspot> }

fn show_hotspots(
  _: Staff<Text>,
  request: Request,
  route_id: Id,
  query: PeriodQuery,
) -> HotspotsReport {
  now = Clock.now()
  database.read(request, state => {
    period = query.resolve(error.found(state.routes.get(route_id)), now)
    var hotspots = Hotspots.new(), downtimes = Downtimes.new(state.outages_on(route_id))
    for day in period.days {
      for clump in clumps_on(state, route_id, day, edit downtimes) { hotspots.add(clump) }
    }

    HotspotsReport { from: period.from, to: period.to, hotspots: hotspots.worst_first() }
  })
}
