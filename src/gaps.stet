// Cuts a service day at one stop into the gaps between the buses that a rider could board.
import ./event { Event }
import ./laps { BusDay, Visit }
import ./service_day { Span }

// The first gap starts at opening, and the last one is ended by the end of the day and not by a
// bus. Buses that leave in the same second have an empty gap between them.
pub fn gaps_at(stop: Str, day: Span, events: [Event]) -> List<Span> {
  // The gaps cover each second of the service day once, and no other time.
  claim result.size >= 1 and result[0].start == day.start and result[result.size - 1].end == day.end
  claim every i in 1..result.size { result[i - 1].end == result[i].start }
  claim every gap in result { day.start <= gap.start and gap.end <= day.end }

  // Only a bus that leaves this stop with room ends a wait.
  claim every i in 0..result.size - 1 {
    any event in events { takes_riders(event, stop) and event.at == result[i].end }
  }

  // Nobody is counted as waiting on while such a bus leaves.
  claim every event in events {
    if takes_riders(event, stop) {
      every gap in result { not (gap.start < event.at < gap.end) }
    }
  }

  // Every such bus ends a gap, even one that leaves right at closing.
  claim every event in events {
    if takes_riders(event, stop) and event.at <= day.end {
      event.at <= result[result.size - 1].start
    }
  }

  pickups = events
    .filter(event => event.stop == stop and event.kind is :departure and not event.full)
    .map(event => event.at)
    .filter(at => day.start <= at <= day.end)
    .sorted()

  prove every event in events {
    if takes_riders(event, stop) and day.start <= event.at <= day.end { pickups.has(event.at) }
  }

  cut(day, pickups)
}

pub spec fn takes_riders(event: Event, stop: Str) -> Bool {
  event.stop == stop and event.kind is :departure and not event.full
}

fn cut(day: Span, times: [Int]) -> List<Span> {
  require times.is_sorted()
  claim every at in times {
    every gap in result { not (gap.start < at < gap.end) }
  }

  List.filled_by(times.size + 1, i => Span {
    start: if i == 0 { day.start } else { times[i - 1] },
    end: if i == times.size { day.end } else { times[i] },
  })
}

// The gaps from each bus to the next, at the stop with this position in the loop. A visit is one
// bus, at its last departure with room.
pub fn gaps_between_buses(position: Int, buses: [BusDay]) -> List<Span> {
  // There's one gap fewer than there are visits that took riders, and each runs to the next one.
  spec times = pickup_times(position, buses)
  claim result.size == max(times.size - 1, 0)
  claim any in_order: List<Int> {
    is_permutation(in_order, times)
      and in_order.is_sorted()
      and in_order.size == times.size
      and every i in 1..in_order.size {
        result.get(i - 1) is some(gap) and gap.start == in_order[i - 1] and gap.end == in_order[i]
      }
  }

  pickups = buses
    .flat_map(day => day.visits.filter(visit => visit.position == position))
    .filter_map(visit => visit.last_pickup)
    .sorted()

  prove is_permutation(pickups, times) by { pickups_by_bus(position, buses) }

  var gaps = List<Span>()
  for later in 1..pickups.size {
    gaps.push(Span { start: pickups[later - 1], end: pickups[later] })
  }

  gaps
}

spec fn pickup_times(position: Int, buses: [BusDay]) -> List<Int> {
  buses
    .flat_map(day => day.visits)
    .filter(visit => visit.position == position and visit.last_pickup is not none)
    .map(visit => visit.last_pickup else 0)
}

proof fn pickups_by_bus(position: Int, buses: [BusDay]) {
  claim pickup_times(position, buses)
    == buses
      .flat_map(day => day.visits.filter(visit => visit.position == position))
      .filter_map(visit => visit.last_pickup)

  if buses.last() is some(day) {
    pickups_by_bus(position, buses[..buses.size - 1])
    pickups_of_one_bus(position, day.visits)
  }
}

proof fn pickups_of_one_bus(position: Int, visits: [Visit]) {
  claim visits.filter(visit => visit.position == position).filter_map(visit => visit.last_pickup)
    == visits
      .filter(visit => visit.position == position and visit.last_pickup is not none)
      .map(visit => visit.last_pickup else 0)
}
