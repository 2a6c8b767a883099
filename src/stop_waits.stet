// A stop's typical waits over a period. This decides which days are measured, and which changeovers
// a wait runs on through, and waits.stet works out the figures.
import ./downtime { Downtime }
import ./history
import ./route { Id, Route }
import ./service_day { ServiceDay, Span, day_after_changeover }
import ./state { State }
import ./waits { TypicalWait, Waits }

// Each day whose plan has the stop is in one of the three counts.
pub data StopWaits {
  days_measured: Int,
  days_in_outage: Int,
  days_without_events: Int,
  hours: List<TypicalWait>,
}

pub fn measure_waits(
  state: State,
  route_id: Str,
  route: Route,
  stop: Id,
  days: [ServiceDay],
  now: Moment,
) -> StopWaits {
  planned = days.filter(day => day.plan.stops.has(stop))
  with_departures = planned.filter(day => history.has_departures(state, route_id, day))
  downtime = Downtime.at(stop, state.outages_on(route_id))

  var waits = Waits.new(), days_measured = 0
  for day in with_departures {
    var events = history.events_at(state, route_id, stop, day), next_day: Span? = none
    if day_after_changeover(route, day, now) is some(next)
        and can_wait_into(state, route_id, stop, next) {
      next_day = next.span
      if history.first_pickup(state, route_id, stop, next) is some(bus) { events.push(bus) }
    }

    any_remain = waits.add_day(stop, day.span, events, day.clock_hours, next_day, downtime)
    if any_remain { days_measured += 1 }
  }

  StopWaits {
    days_measured,
    days_in_outage: with_departures.size - days_measured,
    days_without_events: planned.size - with_departures.size,
    hours: waits.typical(),
  }
}

// A changeover counts as closing, unless the next day has this stop and some departures.
fn can_wait_into(state: State, route_id: Str, stop: Id, next: ServiceDay) -> Bool {
  next.plan.stops.has(stop) and history.has_departures(state, route_id, next)
}
