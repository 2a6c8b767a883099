// Rebuilds a bus's day from its events: first its visits to stops, and then its laps.
// report_order.stet puts the events in order where they share a second.
import ./event { Event, Kind }
import ./route { Id }
import ./service_day { Span }
import ./stays {
  are_visits_of, ends_break, has_break, is_unbroken_since, position_in, stays_of, summarizes,
}

part report_order

// A bus that reports the stop again this soon after leaving it has only reopened its doors.
const reopening_seconds = 60

// A bus that goes longer than this without a report is on a break.
const break_seconds = 3600

// A time may be missing, if its event was never posted.
pub data Visit {
  lap: Int,
  position: Int,  // of the stop, in the loop
  arrived: Int? = none,
  departed: Int? = none,
  last_pickup: Int? = none,   // its last departure with room
  full: Bool = false,         // as it left, or else as it arrived
  is_standing: Bool = false,  // It has reported arriving, and not leaving since.
}

// `reports` are the bus's events, in the order that they're taken to have happened.
pub type BusDay {
  pub readonly bus: Text,
  pub readonly visits: List<Visit>,
  pub readonly reports: ProofOnly<List<Event>>,
  break_ends: List<Int>,
}
  claim has_every_break(@break_ends, @reports)

// When the bus last came back from a break, as of its report at `at`.
pub fn BusDay.resumed(self, at: Int) -> Int? {
  claim is_unbroken_since(result, @reports, at)

  @break_ends.filter(end => end <= at).max()
}

// The events may be in any order, and have to be at these stops. The result is in order of bus.
pub fn bus_days(stops: [Id], events: [Event]) -> List<BusDay> {
  // Each bus has one day, which is made from all of its events and no others, in order of time.
  claim every event in events {
    any day in result { day.bus == event.bus }
  }

  claim has_no_bus_twice(result)
  claim every day in result { day.is_made_from(events) }

  // Its visits and laps are exactly those that the rules give.
  claim every day in result { are_visits_of(day.visits, stops, day.reports) }

  positions = positions_of(stops)
  var days = List<BusDay>()
  by_bus = events.group_by(event => event.bus)
  for bus, own in by_bus {
    invariant every day in days { not _rest.has(day.bus) }
    invariant every event in events {
      _rest.has(event.bus) or any day in days { day.bus == event.bus }
    }

    invariant has_no_bus_twice(days)
    invariant every day in days { day.is_made_from(events) }
    invariant every day in days { are_visits_of(day.visits, stops, day.reports) }

    reports = in_driven_order(positions, own.sorted_by(event => event.at))
    visits = visits_from(positions, reports, proof_only(stops))
    days.push(BusDay {
      bus,
      visits,
      reports: proof_only(reports),
      break_ends: break_ends_in(reports),
    })
  }

  days.sort_by(day => day.bus[..])
  days
}

pub spec fn has_no_bus_twice(days: [BusDay]) -> Bool {
  every j in 0..days.size {
    every i in 0..j { days[i].bus != days[j].bus }
  }
}

spec fn BusDay.is_made_from(self, events: [Event]) -> Bool {
  is_permutation(@reports, events.filter(event => event.bus == @bus)) and is_in_time_order(@reports)
}

spec fn is_in_time_order(events: [Event]) -> Bool {
  every i in 1..events.size { events[i - 1].at <= events[i].at }
}

fn positions_of(stops: [Id]) -> Map<Text, Int> {
  claim are_positions_of(result, stops)

  var positions = Map<Text, Int>()
  for position, stop in stops {
    invariant are_positions_of(positions, stops[..position])

    positions[stop] = position
  }

  positions
}

fn position_of(positions: Map<Text, Int>, event: Event) -> Int {
  positions.get(event.stop) else panic("events are only read for the plan's stops")
}

spec fn are_positions_of(positions: Map<Text, Int>, stops: [Id]) -> Bool {
  every stop, position in positions { position >= 0 and position == position_in(stops, stop) }
}

fn visits_from(
  positions: Map<Text, Int>,
  reports: [Event],
  stops: ProofOnly<List<Id>>,
) -> List<Visit> {
  proved require are_positions_of(positions, stops)
  claim are_visits_of(result, stops, reports)

  var visits = List<Visit>()
  for index, event in reports {
    invariant are_visits_of(visits, stops, reports[..index])

    spec before = visits
    spec was = stays_of(reports[..index])
    spec now = stays_of(reports[..index + 1])
    position = position_of(positions, event)
    prove reports[..index + 1][..index] == reports[..index]
    prove position == position_in(stops, event.stop)
    prove if index > 0 {
      summarizes(before[before.size - 1], stops, was[was.size - 1])
    }

    add_event(edit visits, position, event)
    prove visits.size == now.size
    prove summarizes(visits[visits.size - 1], stops, now[now.size - 1])
    prove every i in 0..visits.size - 1 { visits[i] == before[i] and now[i] == was[i] }
  }

  visits
}

fn add_event(edit visits: List<Visit>, position: Int, event: Event) {
  match visits.last() {
    none => visits.push(Visit { lap: 1, position })
    some(last) => if not last.includes(position, event.at) {
      visits.push(Visit {
        lap: if position > last.position { last.lap } else { last.lap + 1 },
        position,
      })
    }
  }

  edit visit = visits[visits.size - 1]
  visit.is_standing = event.kind is :arrival
  match event.kind {
    :departure => {
      visit.departed = event.at
      if not event.full { visit.last_pickup = event.at }
      visit.full = event.full
    }
    :arrival => if visit.arrived is none and visit.departed is none {
      visit.arrived = event.at
      visit.full = event.full
    }
  }
}

fn Visit.includes(self, position: Int, at: Int) -> Bool {
  has_just_left = @departed is some(left) and at - left <= reopening_seconds
  position == @position and (@is_standing or has_just_left)
}

fn break_ends_in(reports: [Event]) -> List<Int> {
  claim has_every_break(result, reports)

  var ends = List<Int>()
  for index in 1..reports.size {
    if reports[index].at - reports[index - 1].at > break_seconds { ends.push(reports[index].at) }
  }

  ends
}

spec fn has_every_break(ends: [Int], reports: [Event]) -> Bool {
  every i in 1..reports.size {
    if ends_break(reports, i) { ends.has(reports[i].at) }
  }
}

// `timed` runs from leaving the first stop to arriving there again, if both were reported and
// the bus took no break in between.
pub data Lap { number: Int, visits: List<Visit>, timed: Span? }

pub fn BusDay.laps(self) -> List<Lap> {
  // The laps are the visits, cut where their lap changes. Only a last pull-in is left out.
  spec by_lap = @visits.chunks_by(visit => visit.lap)
  claim result.size <= by_lap.size
  claim every index, lap in result {
    lap.visits == by_lap[index] and lap.visits.first()?.lap == lap.number
  }

  claim every index in result.size..by_lap.size {
    index > 0
      and index + 1 == by_lap.size
      and by_lap[index] is [only]
      and only.position == 0
      and only.departed is none
  }

  // No lap is timed across a break.
  claim every lap in result {
    if lap.timed is some(span) { not has_break(@reports, span.start, span.end) }
  }

  runs = @visits.chunks_by(visit => visit.lap)
  var laps = List<Lap>()
  for index, visits in runs {
    // A bus that pulls in at the first stop for good has ended a lap, and hasn't begun another.
    is_final = index > 0 and index + 1 == runs.size
    if is_final and visits is [only] and only.position == 0 and only.departed is none { break }

    timed = if runs.get(index + 1) is some(next) { @lap_span(visits[0], next[0]) } else { none }
    laps.push(Lap { number: visits[0].lap, visits, timed })
  }

  laps
}

fn BusDay.lap_span(self, start: Visit, finish: Visit) -> Span? {
  if start.position != 0 or finish.position != 0 { return none }
  span = Span { start: try start.departed, end: try finish.arrived }
  if @resumed(span.start) == @resumed(span.end) { span } else { none }
}
