// Drives a bus as a generated test says, and keeps what really happened beside what it reported.
import ./diary { loop_stops }
import ./event { Event }

// How many stops further on the next visit is. Four is a whole lap with no reports.
pub type Hop = Int where 1 <= it <= 4
pub type WithinAMinute = Int where 0 <= it <= 60

// The doors open again `after` the bus left. If there's a `hold`, it reports arriving and stays
// that long, and otherwise it only reports leaving again.
pub data Reopening { after: WithinAMinute, hold: u8?, full: Bool }
pub data Leg { hop: Hop, drive: u8, dwell: u8, full: Bool, reopenings: List<Reopening> }

// One real visit. `distance` counts the stops since the bus set out.
pub data Stay { distance: Int, arrived: Int, departures: List<Event> }
pub data Trip { stays: List<Stay> = [], events: List<Event> = [] }

pub fn drive(bus: Str, legs: [Leg]) -> Trip {
  var trip = Trip {}, distance = 0, clock = 0
  for leg in legs {
    distance += leg.hop
    clock += Int(leg.drive) + if leg.hop == 4 { 61 } else { 1 }
    arrival = Event { bus, stop: loop_stops[distance % 4], kind: :arrival, at: clock, full: false }

    // If it passed through this same stop last, doing so again and then reopening would give the
    // very reports of one visit with holds, and README.md says that they're read as that.
    just_passed = trip.events.last_items(2) is [came, went] and came.at == went.at
    is_unclear = leg.hop == 4 and just_passed and not leg.reopenings.is_empty()
    events =
      reports(arrival, if is_unclear { Leg { ..leg, dwell: max(leg.dwell, 1) } } else { leg })
    departures = events.filter(event => event.kind is :departure)
    trip.stays.push(Stay { distance, arrived: clock, departures })
    clock = events[events.size - 1].at
    trip.events.append(events)
  }

  trip
}

fn reports(arrival: Event, leg: Leg) -> List<Event> {
  var clock = arrival.at + leg.dwell, has_stood = leg.dwell > 0
  var events: List<Event> = [arrival, leaving(arrival, clock, leg.full)]
  for reopening in leg.reopenings {
    // Other ties can hide when the bus arrived, so laps.tests has a test of its own for them.
    can_tie = has_stood and reopening.hold is some(hold) and hold > 0
    clock += if can_tie { reopening.after } else { max(reopening.after, 1) }
    if reopening.hold is some(hold) {
      events.push(Event { ..arrival, at: clock })
      clock += hold
    }

    events.push(leaving(arrival, clock, reopening.full))
    has_stood = (reopening.hold else 0) > 0
  }

  events
}

fn leaving(arrival: Event, at: Int, full: Bool) -> Event {
  Event { ..arrival, kind: :departure, at, full }
}
