// The waits of riders who turn up at a stop at a random moment, by the hour when they turn up.
import json { Json }
import time
import ./downtime { Downtime }
import ./event { Event }
import ./gaps { gaps_at, takes_riders }
import ./service_day { ClockHour, Span }
import ./spacing { Seconds }

part proofs/waits

// Someone who turns up in the middle of a second, so they wait half a second less than `wait`.
// Claims put one at the stop in every second, where the code works with whole groups.
spec data Rider { wait: Int, is_served: Bool, is_caught: Bool }

// They wait for the next bus that leaves with room, or else until `service` ends. That's their
// service day, and the next if they can wait on through a changeover.
spec fn rider_at(
  second: Int,
  stop: Str,
  service: Span,
  events: [Event],
  downtime: Downtime,
) -> Rider {
  boards = events
    .filter(event => takes_riders(event, stop) and second < event.at <= service.end)
    .map(event => event.at)
    .min()

  waiting_until(boards else service.end, second, boards is not none, downtime)
}

spec fn waiting_until(end: Int, second: Int, is_served: Bool, downtime: Downtime) -> Rider {
  Rider { wait: end - second, is_served, is_caught: downtime.is_caught(second, end) }
}

pub proof fn outages_change_no_wait(
  second: Int,
  stop: Str,
  service: Span,
  events: [Event],
  marked: Downtime,
  other: Downtime,
) {
  spec rider = rider_at(second, stop, service, events, marked)
  spec otherwise = rider_at(second, stop, service, events, other)
  claim rider.wait == otherwise.wait and rider.is_served == otherwise.is_served
}

pub proof fn full_buses_change_no_wait(
  second: Int,
  stop: Str,
  service: Span,
  events: [Event],
  downtime: Downtime,
) {
  claim rider_at(second, stop, service, events, downtime)
    == rider_at(second, stop, service, events.filter(event => not event.full), downtime)
}

pub proof fn filling_up_shortens_no_wait(
  second: Int,
  stop: Str,
  service: Span,
  others: [Event],
  event: Event,
  downtime: Downtime,
) {
  require others.size < Size.max_items()
  claim rider_at(second, stop, service, others + [Event { ..event, full: true }], downtime).wait
    >= rider_at(second, stop, service, others + [event], downtime).wait
}

// A rider for each second of `service` that's in `part`.
spec fn riders_during(
  part: Span,
  stop: Str,
  service: Span,
  events: [Event],
  downtime: Downtime,
) -> List<Rider> {
  range_list(max(part.start, service.start), min(part.end, service.end))
    .map(second => rider_at(second, stop, service, events, downtime))
}

// Those who turn up during one gap and in one hour, and are all caught by an outage or all not.
// Their waits are spread evenly over a range, which is as wide as the time in which they turn up.
data Riders { shortest_wait: Int, longest_wait: Int, are_served: Bool, are_caught: Bool }
  where 0 <= shortest_wait < longest_wait

fn Riders.seconds(self) -> Int { @longest_wait - @shortest_wait }

spec fn Riders.members(self) -> List<Rider> {
  range_list(0, @longest_wait - @shortest_wait).map(later => Rider {
    wait: @longest_wait - later,
    is_served: @are_served,
    is_caught: @are_caught,
  })
}

spec fn members_of(groups: [Riders]) -> List<Rider> { groups.flat_map(group => group.members()) }

// A wait runs to the end of its gap, even if that's in a later hour.
fn add_riders(
  edit groups: List<Riders>,
  gap: Span,
  hour: Span,
  are_served: Bool,
  downtime: Downtime,
) {
  (first, last) = (max(gap.start, hour.start), min(gap.end, hour.end))
  if first >= last { return }

  split = downtime.caught_until(gap).clamp(first, last)
  (longest, middle, shortest) = (gap.end - first, gap.end - split, gap.end - last)
  if first < split {
    groups.push(Riders {
      shortest_wait: middle,
      longest_wait: longest,
      are_served,
      are_caught: true,
    })
  }

  if split < last {
    groups.push(Riders {
      shortest_wait: shortest,
      longest_wait: middle,
      are_served,
      are_caught: false,
    })
  }
}

// One stop's riders, over any number of days.
pub type Waits { by_hour: List<List<Riders>> }
  claim @by_hour.size == 24

spec fn Waits.riders(self, hour: Int) -> List<Rider> {
  if 0 <= hour < @by_hour.size { members_of(@by_hour[hour]) } else { [] }
}

pub fn Waits.new() -> Waits {
  claim every hour in 0..24 { result.riders(hour).size == 0 }

  Waits { by_hour: List.filled(24, List<Riders>()) }
}

// Adds those who turn up in the day's `clock_hours`. If they can wait on into `next_day`, `events`
// has to include its first departure with room. Returns whether any of them isn't caught.
pub fn Waits.add_day(
  edit self,
  stop: Str,
  day: Span,
  events: [Event],
  clock_hours: [ClockHour],
  next_day: Span?,
  downtime: Downtime,
) -> Bool {
  // Nobody waits through a time when the route is closed.
  proved require if next_day is some(next) { next.start == day.end }

  // Each hour gains a rider for each of its seconds, and nobody else.
  spec both_days = Span { start: day.start, end: next_day?.end else day.end }
  claim every hour in 0..24 {
    @riders(hour)
      == (old self).riders(hour)
        + riders_of_hour(hour, clock_hours, stop, both_days, events, downtime)
  }

  claim result == any part in clock_hours {
    riders_during(part.span, stop, both_days, events, downtime).any(rider => not rider.is_caught)
  }

  service = if next_day is some(next) { Span { ..day, end: next.end } } else { day }
  gaps = gaps_at(stop, service, events)
  prove every index in 0..gaps.size {
    every second in gaps[index].start..gaps[index].end {
      rider_at(second, stop, service, events, downtime)
        == waiting_until(gaps[index].end, second, index + 1 < gaps.size, downtime)
    }
  }

  var any_remain = false
  for done, part in clock_hours {
    invariant @by_hour.size == 24
    invariant every hour in 0..24 {
      members_of(@by_hour[hour])
        == (old self).riders(hour)
          + riders_of_hour(hour, clock_hours[..done], stop, service, events, downtime)
    }

    invariant any_remain == any earlier in clock_hours[..done] {
      riders_during(earlier.span, stop, service, events, downtime).any(rider => not rider.is_caught)
    }

    groups = groups_during(part.span, gaps, downtime)
    prove members_of(groups) == riders_during(part.span, stop, service, events, downtime)
    prove members_of(@by_hour[part.hour] + groups)
      == members_of(@by_hour[part.hour]) + members_of(groups)
    proof caught_by_group(groups)
    if groups.any(group => not group.are_caught) { any_remain = true }
    @by_hour[part.hour].append(groups)
  }

  any_remain
}

spec fn riders_of_hour(
  hour: Int,
  clock_hours: [ClockHour],
  stop: Str,
  service: Span,
  events: [Event],
  downtime: Downtime,
) -> List<Rider> {
  clock_hours.flat_map(part => if part.hour == hour {
    riders_during(part.span, stop, service, events, downtime)
  } else {
    []
  })
}

// `gaps` are as `gaps_at` returns them, so no bus ends the last one.
fn groups_during(part: Span, gaps: [Span], downtime: Downtime) -> List<Riders> {
  proved require gaps.size >= 1, every i in 1..gaps.size { gaps[i - 1].end == gaps[i].start }
  spec first = max(part.start, gaps[0].start)
  claim members_of(result).size == max(min(part.end, gaps[gaps.size - 1].end) - first, 0)
  claim every later, rider in members_of(result) {
    waits_out_gap(rider, first + later, gaps, downtime)
  }

  var groups = List<Riders>()
  for index, gap in gaps {
    invariant members_of(groups).size
      == if index == 0 { 0 } else { max(min(part.end, gaps[index - 1].end) - first, 0) }

    add_riders(edit groups, gap, part, are_served: index + 1 < gaps.size, downtime: downtime)
  }

  groups
}

spec fn waits_out_gap(rider: Rider, second: Int, gaps: [Span], downtime: Downtime) -> Bool {
  any index, gap in gaps {
    gap.start <= second < gap.end
      and rider == waiting_until(gap.end, second, index + 1 < gaps.size, downtime)
  }
}

// The four waits are none if every rider was caught.
pub data TypicalWait {
  hour: time.Hour,
  average_wait_seconds: Seconds? = none,
  median_wait_seconds: Int? = none,
  nine_in_ten_wait_seconds: Int? = none,
  longest_wait_seconds: Int? = none,
  measured_seconds: Int = 0,
  unserved_seconds: Int = 0,  // the part of that time whose riders got no bus
  outage_seconds: Int,        // the time whose riders were caught, which no other figure includes
}

pub TypicalWait is Json { writes_null = true }

spec fn TypicalWait.describes(self, everyone: [Rider]) -> Bool {
  riders = everyone.filter(rider => not rider.is_caught)
  @outage_seconds == everyone.count(rider => rider.is_caught)
    and @measured_seconds == riders.size
    and @unserved_seconds == riders.count(rider => not rider.is_served)
    and if riders.size == 0 { @has_no_waits() } else { @has_waits_of(riders) }
}

spec fn TypicalWait.has_no_waits(self) -> Bool {
  @average_wait_seconds is none
    and @median_wait_seconds is none
    and @nine_in_ten_wait_seconds is none
    and @longest_wait_seconds is none
}

spec fn TypicalWait.has_waits_of(self, riders: [Rider]) -> Bool {
  tenths_waited = riders.sum(rider => 10 * rider.wait - 5)
  (@average_wait_seconds is some(average)
      and 0 <= average.units * riders.size - tenths_waited < riders.size)
    and (@median_wait_seconds is some(median) and is_percentile(median, 50, riders))
    and (@nine_in_ten_wait_seconds is some(most) and is_percentile(most, 90, riders))
    and (@longest_wait_seconds is some(longest) and is_percentile(longest, 100, riders))
}

spec fn is_percentile(wait: Int, percent: Int, riders: [Rider]) -> Bool {
  100 * done_within(wait - 1, riders) < percent * riders.size <= 100 * done_within(wait, riders)
}

spec fn done_within(wait: Int, riders: [Rider]) -> Int { riders.count(rider => rider.wait <= wait) }

// Leaves out the hours that had no service.
pub fn Waits.typical(self) -> List<TypicalWait> {
  // Each hour that has riders is shown once, in order, with the figures of its own riders.
  claim result.map(shown => Int(shown.hour))
    == range_list(0, 24).filter(hour => @riders(hour).size > 0)
  claim every shown in result { shown.describes(@riders(shown.hour)) }

  // Whatever the outages are, each rider counts once.
  claim every shown in result {
    shown.measured_seconds + shown.outage_seconds == @riders(shown.hour).size
  }

  var typical = List<TypicalWait>()
  for hour, riders in @by_hour {
    invariant typical.map(shown => Int(shown.hour))
      == range_list(0, hour).filter(earlier => @riders(earlier).size > 0)

    if not riders.is_empty() { typical.push(summarize(hour, riders)) }
  }

  typical
}

fn summarize(hour: time.Hour, everyone: [Riders]) -> TypicalWait {
  claim result.hour == hour and result.describes(members_of(everyone))
  claim result.measured_seconds + result.outage_seconds == members_of(everyone).size

  proof caught_by_group(everyone)
  outage_seconds = everyone.sum(group => if group.are_caught { group.seconds() } else { 0 })
  riders = everyone.filter(group => not group.are_caught)
  if riders.is_empty() { return TypicalWait { hour, outage_seconds } }

  proof totals_by_group(riders)
  measured_seconds = riders.sum(group => group.seconds())
  twice_total = riders.sum(group => group.seconds() * (group.shortest_wait + group.longest_wait))
  TypicalWait {
    hour,
    average_wait_seconds: Seconds.units((5 * twice_total).ceil_div(measured_seconds)),
    median_wait_seconds: percentile(riders, 50),
    nine_in_ten_wait_seconds: percentile(riders, 90),
    longest_wait_seconds: longest_wait(riders),
    measured_seconds,
    unserved_seconds: riders.sum(group => if group.are_served { 0 } else { group.seconds() }),
    outage_seconds,
  }
}

fn longest_wait(riders: [Riders]) -> Int {
  claim result > 0 and is_percentile(result, 100, members_of(riders))

  worst = riders.max_by(group => group.longest_wait) else panic("the hour has riders")
  proof longest_is_last_done(riders, worst)
  worst.longest_wait
}

// The fewest whole seconds within which `percent` of the waits are over.
fn percentile(riders: [Riders], percent: Int) -> Int {
  require 0 < percent <= 100
  claim is_percentile(result, percent, members_of(riders))

  proof totals_by_group(riders)
  proof done_by_group(-1, riders)
  everyone = riders.sum(group => group.seconds())
  var low = 0, high = longest_wait(riders)
  while low < high {
    invariant 0 <= low <= high
    invariant 100 * done_within(low - 1, members_of(riders)) < percent * everyone
    invariant percent * everyone <= 100 * done_within(high, members_of(riders))

    wait = (low + high) / 2
    proof done_by_group(wait, riders)
    done = riders.sum(group => (wait - group.shortest_wait).clamp(0, group.seconds()))
    if done * 100 >= everyone * percent { high = wait } else { low = wait + 1 }
  }

  low
}
