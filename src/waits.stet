// The waits of riders who turn up at a stop at a random moment, by the hour when they turn up.
import time
import ./event { Event }
import ./gaps { gaps_at, takes_riders }
import ./service_day { ClockHour, Span }
import ./spacing { Seconds }

part proofs/waits

// Someone who turns up in the middle of a second, so they wait half a second less than `wait`.
// Claims put one at the stop in every second, where the code works with whole groups.
spec data Rider { wait: Int, is_served: Bool }

// They wait for the next bus that leaves with room, or else until `service` ends. That's their
// service day, and the next if they can wait on through a changeover.
spec fn rider_at(second: Int, stop: Str, service: Span, events: [Event]) -> Rider {
  boards = events
    .filter(event => takes_riders(event, stop) and second < event.at <= service.end)
    .map(event => event.at)
    .min()

  Rider { wait: (boards else service.end) - second, is_served: boards is not none }
}

pub proof fn full_buses_change_no_wait(second: Int, stop: Str, service: Span, events: [Event]) {
  claim rider_at(second, stop, service, events)
    == rider_at(second, stop, service, events.filter(event => not event.full))
}

pub proof fn filling_up_shortens_no_wait(
  second: Int,
  stop: Str,
  service: Span,
  others: [Event],
  event: Event,
) {
  require others.size < Size.max_items()
  claim rider_at(second, stop, service, others + [Event { ..event, full: true }]).wait
    >= rider_at(second, stop, service, others + [event]).wait
}

// A rider for each second of `service` that's in `part`.
spec fn riders_during(part: Span, stop: Str, service: Span, events: [Event]) -> List<Rider> {
  range_list(max(part.start, service.start), min(part.end, service.end))
    .map(second => rider_at(second, stop, service, events))
}

// Those who turn up during one gap and in one hour. Their waits are spread evenly over a range,
// which is as wide as the time in which they turn up.
data Riders { shortest_wait: Int, longest_wait: Int, are_served: Bool }
  where 0 <= shortest_wait < longest_wait

fn Riders.seconds(self) -> Int { @longest_wait - @shortest_wait }

spec fn Riders.members(self) -> List<Rider> {
  range_list(0, @longest_wait - @shortest_wait)
    .map(later => Rider { wait: @longest_wait - later, is_served: @are_served })
}

spec fn members_of(groups: [Riders]) -> List<Rider> { groups.flat_map(group => group.members()) }

// A wait runs to the end of its gap, even if that's in a later hour.
fn riders_in(gap: Span, hour: Span, are_served: Bool) -> Riders? {
  (first, last) = (max(gap.start, hour.start), min(gap.end, hour.end))
  if first >= last { return none }
  Riders { shortest_wait: gap.end - last, longest_wait: gap.end - first, are_served }
}

// One stop's riders, over any number of days.
pub type Waits { by_hour: List<List<Riders>> }
  claim @by_hour.size == 24

spec fn Waits.riders(self, hour: Int) -> List<Rider> {
  if 0 <= hour < @by_hour.size { members_of(@by_hour[hour]) } else { [] }
}

pub fn Waits.new() -> Waits {
  claim every hour in 0..24 { result.riders(hour).size == 0 }

  Waits { by_hour: List.filled(24, List<Riders>()) }
}

// Adds those who turn up in the day's `clock_hours`. If they can wait on into `next_day`, `events`
// has to include its first departure with room.
pub fn Waits.add_day(
  edit self,
  stop: Str,
  day: Span,
  events: [Event],
  clock_hours: [ClockHour],
  next_day: Span?,
) {
  // Nobody waits through a time when the route is closed.
  proved require if next_day is some(next) { next.start == day.end }

  // Each hour gains a rider for each of its seconds, and nobody else.
  spec both_days = Span { start: day.start, end: next_day?.end else day.end }
  claim every hour in 0..24 {
    @riders(hour)
      == (old self).riders(hour) + riders_of_hour(hour, clock_hours, stop, both_days, events)
  }

  service = if next_day is some(next) { Span { ..day, end: next.end } } else { day }
  gaps = gaps_at(stop, service, events)
  prove every index in 0..gaps.size {
    every second in gaps[index].start..gaps[index].end {
      rider_at(second, stop, service, events)
        == Rider { wait: gaps[index].end - second, is_served: index + 1 < gaps.size }
    }
  }

  for done, part in clock_hours {
    invariant @by_hour.size == 24
    invariant every hour in 0..24 {
      members_of(@by_hour[hour])
        == (old self).riders(hour)
          + riders_of_hour(hour, clock_hours[..done], stop, service, events)
    }

    groups = groups_during(part.span, gaps)
    prove members_of(groups) == riders_during(part.span, stop, service, events)
    prove members_of(@by_hour[part.hour] + groups)
      == members_of(@by_hour[part.hour]) + members_of(groups)
    @by_hour[part.hour].append(groups)
  }
}

spec fn riders_of_hour(
  hour: Int,
  clock_hours: [ClockHour],
  stop: Str,
  service: Span,
  events: [Event],
) -> List<Rider> {
  clock_hours.flat_map(part => if part.hour == hour {
    riders_during(part.span, stop, service, events)
  } else {
    []
  })
}

// `gaps` are as `gaps_at` returns them, so no bus ends the last one.
fn groups_during(part: Span, gaps: [Span]) -> List<Riders> {
  proved require gaps.size >= 1, every i in 1..gaps.size { gaps[i - 1].end == gaps[i].start }
  spec first = max(part.start, gaps[0].start)
  claim members_of(result).size == max(min(part.end, gaps[gaps.size - 1].end) - first, 0)
  claim every later, rider in members_of(result) { waits_out_gap(rider, first + later, gaps) }

  var groups = List<Riders>()
  for index, gap in gaps {
    invariant members_of(groups).size
      == if index == 0 { 0 } else { max(min(part.end, gaps[index - 1].end) - first, 0) }

    riders = riders_in(gap, part, are_served: index + 1 < gaps.size) else continue
    groups.push(riders)
  }

  groups
}

spec fn waits_out_gap(rider: Rider, second: Int, gaps: [Span]) -> Bool {
  any index, gap in gaps {
    gap.start <= second < gap.end
      and rider == Rider { wait: gap.end - second, is_served: index + 1 < gaps.size }
  }
}

pub data TypicalWait {
  hour: time.Hour,
  average_wait_seconds: Seconds,
  median_wait_seconds: Int,
  nine_in_ten_wait_seconds: Int,
  longest_wait_seconds: Int,
  measured_seconds: Int,
  unserved_seconds: Int,  // the part of that time whose riders got no bus
}

spec fn TypicalWait.describes(self, riders: [Rider]) -> Bool {
  tenths_waited = riders.sum(rider => 10 * rider.wait - 5)
  @measured_seconds == riders.size
    and 0 <= @average_wait_seconds.units * riders.size - tenths_waited < riders.size
    and is_percentile(@median_wait_seconds, 50, riders)
    and is_percentile(@nine_in_ten_wait_seconds, 90, riders)
    and is_percentile(@longest_wait_seconds, 100, riders)
    and @unserved_seconds == riders.count(rider => not rider.is_served)
}

spec fn is_percentile(wait: Int, percent: Int, riders: [Rider]) -> Bool {
  100 * done_within(wait - 1, riders) < percent * riders.size <= 100 * done_within(wait, riders)
}

spec fn done_within(wait: Int, riders: [Rider]) -> Int { riders.count(rider => rider.wait <= wait) }

// Leaves out the hours that had no service.
pub fn Waits.typical(self) -> List<TypicalWait> {
  // Each hour that has riders is shown once, in order, with the figures of its own riders.
  claim result.map(shown => Int(shown.hour))
    == range_list(0, 24).filter(hour => @riders(hour).size > 0)
  claim every shown in result { shown.describes(@riders(shown.hour)) }

  var typical = List<TypicalWait>()
  for hour, riders in @by_hour {
    invariant typical.map(shown => Int(shown.hour))
      == range_list(0, hour).filter(earlier => @riders(earlier).size > 0)

    if not riders.is_empty() { typical.push(summarize(hour, riders)) }
  }

  typical
}

fn summarize(hour: time.Hour, riders: [Riders]) -> TypicalWait {
  claim result.hour == hour and result.describes(members_of(riders))

  proof totals_by_group(riders)
  measured_seconds = riders.sum(group => group.seconds())
  twice_total = riders.sum(group => group.seconds() * (group.shortest_wait + group.longest_wait))
  TypicalWait {
    hour,
    average_wait_seconds: Seconds.units((5 * twice_total).ceil_div(measured_seconds)),
    median_wait_seconds: percentile(riders, 50),
    nine_in_ten_wait_seconds: percentile(riders, 90),
    longest_wait_seconds: longest_wait(riders),
    measured_seconds,
    unserved_seconds: riders.sum(group => if group.are_served { 0 } else { group.seconds() }),
  }
}

fn longest_wait(riders: [Riders]) -> Int {
  claim result > 0 and is_percentile(result, 100, members_of(riders))

  worst = riders.max_by(group => group.longest_wait) else panic("the hour has riders")
  proof longest_is_last_done(riders, worst)
  worst.longest_wait
}

// The fewest whole seconds within which `percent` of the waits are over.
fn percentile(riders: [Riders], percent: Int) -> Int {
  require 0 < percent <= 100
  claim is_percentile(result, percent, members_of(riders))

  proof totals_by_group(riders)
  proof done_by_group(-1, riders)
  everyone = riders.sum(group => group.seconds())
  var low = 0, high = longest_wait(riders)
  while low < high {
    invariant 0 <= low <= high
    invariant 100 * done_within(low - 1, members_of(riders)) < percent * everyone
    invariant percent * everyone <= 100 * done_within(high, members_of(riders))

    wait = (low + high) / 2
    proof done_by_group(wait, riders)
    done = riders.sum(group => (wait - group.shortest_wait).clamp(0, group.seconds()))
    if done * 100 >= everyone * percent { high = wait } else { low = wait + 1 }
  }

  low
}
