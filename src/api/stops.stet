// What anyone can read about a stop: its typical waits, and the gaps on one day.
import error
import json { Json }
import time
import server/http { Anyone, Request }
import server/verbs { Verbs }
import ../downtime { Downtime }
import ../event { Event }
import ../gaps { gaps_at, gaps_between_buses }
import ../history
import ../laps { bus_days }
import ../route { Id, Route }
import ../service_day { ServiceDay, Span, day_after_changeover, service_day }
import ../spacing { Spacing }
import ../state { State, database }
import ../waits { TypicalWait, Waits }
import ./period { DateQuery, PeriodQuery }

pub fn add_routes(edit router: http.Router<Text>) {
  router.read("GET /routes/:route_id/stops/:stop/waits", show_waits)
  router.read("GET /routes/:route_id/stops/:stop/gaps", show_gaps)
}

fn route_with_stop(state: State, route_id: Str, stop: Str) -> Route {
  route = error.found(state.routes.get(route_id))
  if not route.has_stop(stop) { fail error.not_found() }
  route
}

data WaitsReport is Json {
  from: time.Date,
  to: time.Date,
  days_measured: Int,
  days_in_outage: Int,
  days_without_events: Int,
  hours: List<TypicalWait>,
}

fn show_waits(
  _: Anyone,
  request: Request,
  route_id: Id,
  stop: Id,
  query: PeriodQuery,
) -> WaitsReport {
  now = Clock.now()
  database.read(request, state => {
    route = route_with_stop(state, route_id, stop)
    period = query.resolve(route, now)
    planned = period.days.filter(day => day.plan.stops.has(stop))
    with_departures = planned.filter(day => history.has_departures(state, route_id, day))
    downtime = Downtime.at(stop, state.outages_on(route_id))

    var waits = Waits.new(), days_measured = 0
    for day in with_departures {
      var events = history.events_at(state, route_id, stop, day), next_day: Span? = none

      // A changeover counts as closing, unless the next day has this stop and some departures.
      if day_after_changeover(route, day, now) is some(next)
          and next.plan.stops.has(stop)
          and history.has_departures(state, route_id, next) {
        next_day = next.span
        if history.first_pickup(state, route_id, stop, next) is some(bus) { events.push(bus) }
      }

      any_remain = waits.add_day(stop, day.span, events, day.clock_hours, next_day, downtime)
      if any_remain { days_measured += 1 }
    }

    WaitsReport {
      from: period.from,
      to: period.to,
      days_measured,
      days_in_outage: with_departures.size - days_measured,
      days_without_events: planned.size - with_departures.size,
      hours: waits.typical(),
    }
  })
}

data Gap { start: Moment, end: Moment, seconds: Int, ends_with_bus: Bool, in_outage: Bool }

data GapsReport {
  date: time.Date,
  between_buses: Spacing? = none,
  gaps: List<Gap> = [],
  full_departures: List<Moment> = [],
}

GapsReport is Json { writes_null = true }

fn show_gaps(_: Anyone, request: Request, route_id: Id, stop: Id, query: DateQuery) -> GapsReport {
  now = Clock.now()
  database.read(request, state => {
    route = route_with_stop(state, route_id, stop)
    date = query.resolve(route, now)
    day = service_day(route, date, now) else return GapsReport { date }
    downtime = Downtime.at(stop, state.outages_on(route_id))
    report_gaps(stop, day, history.events_on(state, route_id, day), downtime)
  })
}

// Takes the events of every stop, since a report from another one ends a bus's visit to this one.
fn report_gaps(stop: Str, day: ServiceDay, events: [Event], downtime: Downtime) -> GapsReport {
  position = day.plan.stops.find_where(id => id == stop) else return GapsReport { date: day.date }
  spans = gaps_at(stop, day.span, events)
  var gaps = List<Gap>()
  for index, span in spans {
    (seconds, ends_with_bus) = (span.seconds(), index + 1 < spans.size)
    is_between_buses = index > 0 and ends_with_bus

    // A bus that leaves right at opening or closing has no gap on that side.
    if is_between_buses or seconds > 0 {
      (start, end) = (Moment.from_seconds(span.start), Moment.from_seconds(span.end))
      gaps.push(Gap { start, end, seconds, ends_with_bus, in_outage: downtime.catches(span) })
    }
  }

  full_departures = events
    .filter(event => event.stop == stop and event.kind is :departure and event.full)
    .map(event => Moment.from_seconds(event.at))

  remaining = gaps_between_buses(position, bus_days(day.plan.stops, events))
    .filter(gap => not downtime.catches(gap))
    .map(gap => gap.seconds())

  GapsReport { date: day.date, between_buses: Spacing.of(remaining), gaps, full_departures }
}
