// What anyone can read about a stop: its typical waits, and the gaps on one day.
import error
import json { Json }
import time
import server/http { Anyone, Request }
import server/verbs { Verbs }
import ../downtime { Downtime }
import ../event { Event }
import ../gaps { gaps_at, gaps_between_buses }
import ../history
import ../laps { bus_days }
import ../route { Id, Route }
import ../service_day { ServiceDay, service_day }
import ../spacing { Spacing }
import ../state { State, database }
import ../stop_waits { measure_waits }
import ../waits { TypicalWait }
import ./period { DateQuery, PeriodQuery }

pub fn add_routes(edit router: http.Router<Text>) {
  router.read("GET /routes/:route_id/stops/:stop/waits", show_waits)
  router.read("GET /routes/:route_id/stops/:stop/gaps", show_gaps)
}

fn route_with_stop(state: State, route_id: Str, stop: Str) -> Route {
  route = error.found(state.routes.get(route_id))
  if not route.has_stop(stop) { fail error.not_found() }
  route
}

data WaitsReport is Json {
  from: time.Date,
  to: time.Date,
  days_measured: Int,
  days_in_outage: Int,
  days_without_events: Int,
  hours: List<TypicalWait>,
}

fn show_waits(
  _: Anyone,
  request: Request,
  route_id: Id,
  stop: Id,
  query: PeriodQuery,
) -> WaitsReport {
  now = Clock.now()
  database.read(request, state => {
    route = route_with_stop(state, route_id, stop)
    period = query.resolve(route, now)
    waits = measure_waits(state, route_id, route, stop, period.days, now)
    WaitsReport {
      from: period.from,
      to: period.to,
      days_measured: waits.days_measured,
      days_in_outage: waits.days_in_outage,
      days_without_events: waits.days_without_events,
      hours: waits.hours,
    }
  })
}

data Gap { start: Moment, end: Moment, seconds: Int, ends_with_bus: Bool, in_outage: Bool }

data GapsReport {
  date: time.Date,
  between_buses: Spacing? = none,
  gaps: List<Gap> = [],
  full_departures: List<Moment> = [],
}

GapsReport is Json { writes_null = true }

fn show_gaps(_: Anyone, request: Request, route_id: Id, stop: Id, query: DateQuery) -> GapsReport {
  now = Clock.now()
  database.read(request, state => {
    route = route_with_stop(state, route_id, stop)
    date = query.resolve(route, now)
    day = service_day(route, date, now) else return GapsReport { date }
    downtime = Downtime.at(stop, state.outages_on(route_id))
    report_gaps(stop, day, history.events_on(state, route_id, day), downtime)
  })
}

// Takes the events of every stop, since a report from another one ends a bus's visit to this one.
fn report_gaps(stop: Str, day: ServiceDay, events: [Event], downtime: Downtime) -> GapsReport {
  position = day.plan.stops.find_where(id => id == stop) else return GapsReport { date: day.date }
  spans = gaps_at(stop, day.span, events)
  var gaps = List<Gap>()
  for index, span in spans {
    (seconds, ends_with_bus) = (span.seconds(), index + 1 < spans.size)
    is_between_buses = index > 0 and ends_with_bus

    // A bus that leaves right at opening or closing has no gap on that side.
    if is_between_buses or seconds > 0 {
      (start, end) = (Moment.from_seconds(span.start), Moment.from_seconds(span.end))
      gaps.push(Gap { start, end, seconds, ends_with_bus, in_outage: downtime.catches(span) })
    }
  }

  full_departures = events
    .filter(event => event.stop == stop and event.kind is :departure and event.full)
    .map(event => Moment.from_seconds(event.at))

  remaining = gaps_between_buses(position, bus_days(day.plan.stops, events))
    .filter(gap => not downtime.catches(gap))
    .map(gap => gap.seconds())

  GapsReport { date: day.date, between_buses: Spacing.of(remaining), gaps, full_departures }
}
