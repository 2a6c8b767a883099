// Turns a route's local hours into the stretch of real time that's measured on each date.
import time
import zone { LocalTime, Zone }
import ./route { Plan, Route, ServiceDate, Weekday }

// Times are whole seconds since 1970, here and wherever else they're measured.
pub data Span { start: Int, end: Int } where start <= end

pub fn Span.seconds(self) -> Int { @end - @start }

// A part of a service day during which the local clock shows one hour.
pub data ClockHour { hour: time.Hour, span: Span }

// The service that opens on `date`. It may run past midnight.
//
// A changeover is asked about in two ways. `ends_as_next_date_opens` goes by the timetable, and
// says whose departures those in the last second are. `day_after_changeover` finds service that has
// really run, for a wait to go on into. They agree, except that:
// - Only the first holds while the next date has had no service, because it's opening right now or
//   because the clock jumps over all of its hours.
// - Only the second holds where the clock jumps past midnight, to service that's two dates later.
pub data ServiceDay {
  date: time.Date,
  plan: Plan,
  span: Span,
  clock_hours: List<ClockHour>,
  ends_as_next_date_opens: Bool = false,
}

// Returns as much of the date's service as has run by `now`, or none if there's been none.
pub fn service_day(route: Route, date: ServiceDate, now: Moment) -> ServiceDay? {
  // Each second of the day is in one of its clock hours, and none is in the future.
  claim if result is some(day) {
    fill(day.clock_hours, day.span.start, day.span.end) and day.span.end <= now.seconds()
  }

  // It runs from opening to closing, the next opening or the present, whichever is first.
  spec hours = planned_span(route, route.local_zone(), date)
  spec next_opens = planned_span(route, route.local_zone(), day_after(date))?.start
  claim if result is some(day) {
    hours is some(open)
      and day.span.start == open.start
      and day.span.end == min(min(open.end, next_opens else open.end), now.seconds())
  }

  local = route.local_zone()
  planned = try planned_span(route, local, date)
  next = planned_span(route, local, day_after(date))
  span = try measured_part(planned, next?.start, now.seconds())
  ServiceDay {
    date,
    plan: try route.plan_on(date),
    span,
    clock_hours: clock_hours(local, span),
    ends_as_next_date_opens: next?.start == span.end,
  }
}

// The service day that opens in the second that `day` ends, if it has had any service by `now`.
pub fn day_after_changeover(route: Route, day: ServiceDay, now: Moment) -> ServiceDay? {
  claim if result is some(next) {
    next.span.start == day.span.end and next.span.end <= now.seconds()
  }

  [day_after(day.date), day_after(day_after(day.date))]
    .filter_map(date => service_day(route, try ServiceDate.of(date), now))
    .first_where(next => next.span.start == day.span.end)
}

// The local date, or the one before while its service is still running past midnight.
pub fn current_date(route: Route, now: Moment) -> ServiceDate {
  local = route.local_zone()
  today = local.to_local(now).date
  yesterday = today.plus_days(-1) else panic("the server's clock is past the year 0")
  is_running = planned_span(route, local, yesterday) is some(night) and now.seconds() < night.end
  if is_running and service_day(route, today, now) is none { yesterday } else { today }
}

fn day_after(date: time.Date) -> time.Date {
  date.plus_days(1) else panic("service dates end long before the calendar does")
}

fn planned_span(route: Route, local: Zone, date: time.Date) -> Span? {
  plan = try route.plan_on(date)
  hours = try plan.hours.first_where(listed => listed.days.has(Weekday.of(date)))
  closing_date = if hours.closes > hours.opens { date } else { day_after(date) }
  Span {
    start: when_clock_reaches(local, LocalTime { date, time: hours.opens }),
    end: when_clock_reaches(local, LocalTime { date: closing_date, time: hours.closes }),
  }
}

// A time that the clock shows twice is reached the first time. One that it skips is reached as
// the clock jumps.
fn when_clock_reaches(local: Zone, wall: LocalTime) -> Int {
  moment = match local.to_moment(wall) {
    :unique(at) | :ambiguous(at, _) => at
    :skipped(before_jump, _) => local.next_change(before_jump) else panic("the clock jumped")
  }

  moment.seconds()
}

// A late night stops where the next day opens, so that no second belongs to two days.
fn measured_part(planned: Span, next_opens: Int?, now: Int) -> Span? {
  claim every second: Int {
    (result is some(span) and span.start <= second < span.end)
      == (planned.start <= second < planned.end
        and second < now
        and not (next_opens is some(opens) and opens <= second))
  }

  end = min(min(planned.end, next_opens else planned.end), now)
  if planned.start < end { Span { start: planned.start, end } } else { none }
}

fn clock_hours(local: Zone, span: Span) -> List<ClockHour> {
  claim fill(result, span.start, span.end)

  var hours = List<ClockHour>(), start = span.start
  while start < span.end {
    moment = Moment.from_seconds(start)
    clock = local.to_local(moment).time
    var end = min(span.end, start + 3600 - clock.minute * 60 - clock.second)
    if local.next_change(moment) is some(jump) { end = min(end, jump.seconds()) }
    hours.push(ClockHour { hour: clock.hour, span: Span { start, end } })
    start = end
  }

  hours
}

// Whether the hours run from `start` to `end`, each beginning where the one before it ends.
spec fn fill(hours: [ClockHour], start: Int, end: Int) -> Bool {
  if hours.size == 0 { return start == end }
  hours[0].span.start == start
    and hours[hours.size - 1].span.end == end
    and every i in 1..hours.size { hours[i - 1].span.end == hours[i].span.start }
}
