// Rebuilds a bus's day from its events: first its visits to stops, and then its laps.
import ./event { Event, Kind }
import ./route { Id }

// A bus that reports the stop again this soon after leaving it has only reopened its doors.
const reopening_seconds = 60

// A time may be missing, if its event was never posted.
pub data Visit {
  lap: Int,
  position: Int,  // of the stop, in the loop
  arrived: Int? = none,
  departed: Int? = none,
  last_pickup: Int? = none,   // its last departure with room
  full: Bool = false,         // as it left, or else as it arrived
  is_standing: Bool = false,  // It has reported arriving, and not leaving since.
}

pub data BusDay { bus: Text, visits: List<Visit> }

// The events may be in any order, and have to be at these stops. The result is in order of bus.
pub fn bus_days(stops: [Id], events: [Event]) -> List<BusDay> {
  var positions = Map<Text, Int>(), days = List<BusDay>()
  for position, stop in stops { positions[stop] = position }
  for bus, own in events.group_by(event => event.bus) {
    days.push(BusDay { bus, visits: visits_from(positions, own.sorted_by(event => event.at)) })
  }

  days.sort_by(day => day.bus[..])
  days
}

fn visits_from(positions: Map<Text, Int>, events: [Event]) -> List<Visit> {
  // A visit only takes riders when its bus leaves that stop with room.
  claim every visit in result { picks_up_with_room(visit, positions, events) }

  var visits = List<Visit>()
  for same_second in events.chunks_by(event => event.at) {
    invariant every visit in visits { picks_up_with_room(visit, positions, events) }

    // The clock can't order these, so take them in the order that the bus would reach them. A bus
    // arrives before it leaves, unless it's already standing at that stop.
    here = visits.last()?.position else 0
    is_standing = visits.last()?.is_standing else false
    in_order = same_second.sorted_by(event => {
      stops_ahead = (position_of(positions, event) - here).floor_mod(positions.size)
      first: Kind = if is_standing and stops_ahead == 0 { :departure } else { :arrival }
      (stops_ahead, event.kind != first)
    })

    for event in in_order {
      invariant every visit in visits { picks_up_with_room(visit, positions, events) }

      add_event(edit visits, position_of(positions, event), event)
    }
  }

  visits
}

spec fn picks_up_with_room(visit: Visit, positions: Map<Text, Int>, events: [Event]) -> Bool {
  if visit.last_pickup is some(at) {
    any event in events {
      event.kind is :departure
        and not event.full
        and event.at == at
        and positions.get(event.stop) == visit.position
    }
  } else {
    true
  }
}

fn position_of(positions: Map<Text, Int>, event: Event) -> Int {
  positions.get(event.stop) else panic("events are only read for the plan's stops")
}

fn add_event(edit visits: List<Visit>, position: Int, event: Event) {
  match visits.last() {
    none => visits.push(Visit { lap: 1, position })
    some(last) => if not last.includes(position, event.at) {
      visits.push(Visit {
        lap: if position > last.position { last.lap } else { last.lap + 1 },
        position,
      })
    }
  }

  edit visit = visits[visits.size - 1]
  visit.is_standing = event.kind is :arrival
  match event.kind {
    :departure => {
      visit.departed = event.at
      if not event.full { visit.last_pickup = event.at }
      visit.full = event.full
    }
    :arrival => if visit.arrived is none and visit.departed is none {
      visit.arrived = event.at
      visit.full = event.full
    }
  }
}

fn Visit.includes(self, position: Int, at: Int) -> Bool {
  has_just_left = @departed is some(left) and at - left <= reopening_seconds
  position == @position and (@is_standing or has_just_left)
}

// `seconds` runs from leaving the first stop to arriving there again, if both were reported.
pub data Lap { number: Int, visits: List<Visit>, seconds: Int? }

pub fn BusDay.laps(self) -> List<Lap> {
  runs = @visits.chunks_by(visit => visit.lap)
  var laps = List<Lap>()
  for index, visits in runs {
    // A bus that pulls in at the first stop for good has ended a lap, and hasn't begun another.
    is_final = index > 0 and index + 1 == runs.size
    if is_final and visits is [only] and only.position == 0 and only.departed is none { break }

    seconds = if runs.get(index + 1) is some(next) { lap_seconds(visits[0], next[0]) } else { none }
    laps.push(Lap { number: visits[0].lap, visits, seconds })
  }

  laps
}

fn lap_seconds(start: Visit, finish: Visit) -> Int? {
  if start.position != 0 or finish.position != 0 { return none }
  (try finish.arrived) - (try start.departed)
}
