import random
import ../clumps { Clump, Meeting, Sighting, find_clumps }
import ./model { Seen, name_of }
import ../diary { loop_stops }
import ../event { Event }
import ../laps { bus_days }

// Buses whose trackers only tell the time to the half minute, and pass up to `most` points in one
// tick. Each one's first report is alone in its second, so that its order needs no first stop.
fn coarse_traffic(seed: u64, buses: Size, most: Int) -> List<Seen> {
  var rng = random.new(seed), seen = List<Seen>()
  for bus in 0..buses {
    var clock = 30 * rng.below(8), room = 0
    first = rng.below(8)
    for point in first..first + 12 {
      if room == 0 {
        clock += 30 * (1 + rng.below(4))
        room = if point == first { 1 } else { 1 + rng.below(most) }
      }

      room -= 1
      (stop, kind) = name_of(point)
      seen.push(Seen { event: Event { bus: "{bus}", stop, kind, at: clock, full: false }, point })
    }
  }

  seen
}

fn clumps_from(first_stop: Int, seen: [Seen]) -> List<Clump> {
  stops = loop_stops[first_stop..] + loop_stops[..first_stop]
  find_clumps(stops, 30, bus_days(stops, seen.map(one => copy one.event)))
}

test "clumps are the same whichever stop the loop is listed from" (seed: u64) {
  seen = coarse_traffic(seed, buses: 5, most: 4)
  for first_stop in 1..4 { expect clumps_from(first_stop, seen) == clumps_from(0, seen) }
}

// How far its buses had come, if they were there in its very second.
fn reached_by_meeting(meeting: Meeting, seen: [Seen]) -> List<Seen> {
  stop = match meeting.place {
    :stop(at) | :first_seen(at) => at.stop
    :stretch(road) | :between(road) => road.to
  }

  buses: List<Text> = if meeting.gap_after == 0 {
    [meeting.leader, meeting.follower]
  } else {
    [meeting.follower]
  }

  buses.filter_map(bus => seen.first_where(one => {
    one.event.bus == bus and one.event.stop == stop and one.event.at == meeting.at.seconds()
  }))
}

fn reached_by_sighting(sighting: Sighting, seen: [Seen]) -> List<Seen> {
  seen.filter(
    one => (one.event.stop, one.event.kind, one.event.at)
      == (sighting.stop, sighting.kind, sighting.at.seconds())
  )
}

fn is_as_driven(listed: [Seen]) -> Bool {
  listed.group_by(one => one.event.bus).all((_, own) => own.map(one => one.point).is_sorted())
}

// These buses are too few and too slow to cover the whole loop in one second.
test "what a bus does in one second is listed in the order that it drove" (seed: u64) {
  seen = coarse_traffic(seed, buses: 3, most: 3)
  for first_stop in 0..4 {
    clumps = clumps_from(first_stop, seen)
    expect is_as_driven(clumps.flat_map(clump => reached_by_meeting(clump.origin, seen)))
    for clump in clumps {
      expect is_as_driven(
        ([clump.origin] + clump.joins).flat_map(met => reached_by_meeting(met, seen))
      )
      expect is_as_driven(clump.sightings.flat_map(one => reached_by_sighting(one, seen)))
    }
  }
}
