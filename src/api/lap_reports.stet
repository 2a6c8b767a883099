// Dispatchers read each bus's laps on a day.
import error
import json { Json }
import time
import server/http { Request, Staff }
import server/verbs { Verbs }
import ../downtime { Downtime }
import ../history
import ../laps { Lap, bus_days }
import ../route { Id }
import ../service_day { service_day }
import ../state { database }
import ./period { DateQuery }

pub fn add_routes(edit router: http.Router<Text>) {
  router.read("GET /routes/:route_id/laps", show_laps)
}

data VisitView { stop: Text, arrived: Moment?, departed: Moment?, full: Bool }
VisitView is Json { writes_null = true }

data LapView { bus: Text, lap: Int, seconds: Int?, visits: List<VisitView> }
LapView is Json { writes_null = true }

data LapsReport { date: time.Date, laps: List<LapView> = [] }
LapsReport is Json { writes_null = true }

fn show_laps(_: Staff<Text>, request: Request, route_id: Id, query: DateQuery) -> LapsReport {
  now = Clock.now()
  database.read(request, state => {
    route = error.found(state.routes.get(route_id))
    date = query.resolve(route, now)
    day = service_day(route, date, now) else return LapsReport { date }
    buses = bus_days(day.plan.stops, history.events_on(state, route_id, day))
    at_first_stop = Downtime.at(day.plan.stops[0], state.outages_on(route_id))
    laps = buses.flat_map(driven => {
      driven.laps().map(lap => view(day.plan.stops, driven.bus, lap, at_first_stop))
    })

    LapsReport { date, laps }
  })
}

fn view(stops: [Id], bus: Str, lap: Lap, at_first_stop: Downtime) -> LapView {
  visits = lap.visits.map(visit => VisitView {
    stop: stops[visit.position],
    arrived: visit.arrived.map(at => Moment.from_seconds(at)),
    departed: visit.departed.map(at => Moment.from_seconds(at)),
    full: visit.full,
  })

  is_caught = lap.timed is some(span) and at_first_stop.catches(span)
  seconds = if is_caught { none } else { lap.timed?.seconds() }
  LapView { bus, lap: lap.number, seconds, visits }
}
