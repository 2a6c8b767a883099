// A slow model of clumps, and the generated traffic that's compared with it. It goes by NOTES.md,
// and shares no code with what it checks.
import random
import ../clumps { AtStop, Clump, Meeting, Place, Sighting, Stretch, find_clumps }
import ../diary { diary_of, events_of_all, loop_stops }
import ../driving { Leg, drive }
import ../event { Event, Kind }
import ../laps { bus_days }

// An event that counts for clumps. Its bus has gone by `point` points, and taken `breaks` breaks.
pub data Seen { event: Event, point: Int, breaks: Int = 0 }

// A visit counts as the arrival that begins it and the departure that ends it, if it has them. The
// events are one bus's, in order, with no ties.
fn seen_of_bus(events: [Event]) -> List<Seen> {
  var seen = List<Seen>(), point = -1, breaks = 0
  for index, event in events {
    if index > 0 and event.at - events[index - 1].at > 3600 { breaks += 1 }
    is_same_visit = events.get(index - 1) is some(last)
      and last.stop == event.stop
      and (last.kind is :arrival or event.at - last.at <= 60)

    if not is_same_visit {
      point += 1
      while name_of(point) != (event.stop, event.kind) { point += 1 }
    } else if event.kind is :arrival {
      if point % 2 == 1 {
        _ = seen.pop()
        point -= 1
      }

      continue
    } else if point % 2 == 0 {
      point += 1
    } else {
      _ = seen.pop()
    }

    seen.push(Seen { event, point, breaks })
  }

  seen
}

pub fn name_of(point: Int) -> (Text, Kind) { (loop_stops[point / 2 % 4], Kind.all[point % 2]) }

// The one way to describe two buses that have just come together.
fn fair_meeting(seen: [Seen], leader: Seen, follower: Seen) -> Meeting {
  var place: Place = :first_seen(AtStop { stop: follower.event.stop }), gap_before: Int? = none
  var entered = leader.event.at
  for back in 1..=8 {
    first = earlier(seen, leader, back) else continue
    second = earlier(seen, follower, back) else continue
    road = Stretch { from: second.stop, to: follower.event.stop }
    gap_before = (first.at - second.at).abs()
    entered = min(first.at, second.at)
    place = match back {
      1 if road.from == road.to => :stop(AtStop { stop: road.to })
      1 => :stretch(road)
      else => :between(road)
    }

    break
  }

  Meeting {
    place,
    at: Moment.from_seconds(follower.event.at),
    leader: leader.event.bus,
    follower: follower.event.bus,
    gap_before,
    gap_after: follower.event.at - leader.event.at,
    entered,
  }
}

fn earlier(seen: [Seen], now: Seen, back: Int) -> Event? {
  seen.first_where(then => {
    then.event.bus == now.event.bus and then.point == now.point - back and then.breaks == now.breaks
  })?.event
}

// Each two buses that go by one point within a minute, with the leader first.
fn close_pairs(seen: [Seen]) -> List<(Seen, Seen)> {
  var pairs = List<(Seen, Seen)>()
  for a in seen {
    for b in seen {
      is_close = a.point % 8 == b.point % 8 and 0 <= b.event.at - a.event.at <= 60
      if is_close and a.event.bus != b.event.bus { pairs.push((a, b)) }
    }
  }

  pairs
}

fn expect_fair(clumps: [Clump], seen: [Seen]) {
  expect clumps.map(clump => clump.origin.at).is_sorted()
  for clump in clumps {
    expect clump.joins.all(join => join.at >= clump.origin.at)
    expect clump.sightings.map(sighting => sighting.at).is_sorted()
  }

  pairs = close_pairs(seen)
  for meeting in clumps.flat_map(clump => clump.joins + [clump.origin]) {
    if meeting.gap_before is some(gap) { expect gap > 60 }
    then = pairs.filter(((_, follower)) => follower.event.at == meeting.at.seconds())
    expect then.map(((leader, follower)) => fair_meeting(seen, leader, follower)).has(meeting)
  }

  sightings = clumps.flat_map(clump => clump.sightings)
  for (leader, follower) in pairs {
    expect sightings.any(sighting => {
      (sighting.stop, sighting.kind) == (leader.event.stop, leader.event.kind)
        and sighting.at.seconds() <= leader.event.at
        and sighting.buses.has(leader.event.bus)
        and sighting.buses.has(follower.event.bus)
    })
  }
}

// Each time that two or more buses go by a point, each within a minute of the one before.
fn convoys(seen: [Seen]) -> List<List<Seen>> {
  var found = List<List<Seen>>()
  for next in seen.sorted_by(one => (one.point % 8, one.event.at)) {
    follows = found.last()?.last() is some(last)
      and last.point % 8 == next.point % 8
      and next.event.at - last.event.at <= 60

    if follows { found[found.size - 1].push(next) } else { found.push([next]) }
  }

  found.filter(convoy => convoy.any(one => one.event.bus != convoy[0].event.bus))
}

// The convoys in which this bus was last with each of those ahead of it, unless they've parted.
fn came_from(seen: [Seen], all: [List<Seen>], ahead: [Seen], follower: Seen) -> List<Int> {
  own_last = ahead.find_last_where(one => one.event.bus == follower.event.bus) else -1
  ahead[own_last + 1..].filter_map(leader => last_convoy(seen, all, leader, follower))
}

fn last_convoy(seen: [Seen], all: [List<Seen>], leader: Seen, follower: Seen) -> Int? {
  for back in 1..=8 {
    first = earlier(seen, leader, back) else continue
    second = earlier(seen, follower, back) else continue
    for index, convoy in all {
      if convoy.count(one => one.event == first or one.event == second) == 2 { return index }
    }

    if (first.at - second.at).abs() > 120 { break }
  }

  none
}

// Two sightings are in one clump exactly if some buses went from one to the other without parting.
fn expect_grouped(clumps: [Clump], seen: [Seen]) {
  all = convoys(seen)
  var group_of = List.filled_by(all.size, index => Int(index))
  for index, convoy in all {
    for rank, follower in convoy {
      for source in came_from(seen, all, convoy[..rank], follower) {
        (merged, into) = (group_of[index], group_of[source])
        group_of = group_of.map(group => if group == merged { into } else { group })
      }
    }
  }

  clump_of = all.map(convoy => clumps.find_where(clump => clump.sightings.has(sighting_of(convoy))))
  expect clumps.sum(clump => clump.sightings.size) == all.size
  for a in 0..all.size {
    expect clump_of[a] is not none
    for b in 0..a {
      expect (clump_of[a] == clump_of[b]) == (group_of[a] == group_of[b])
    }
  }
}

// There's one meeting for each bus that's new to all of those ahead of it, and no other.
fn expect_newcomers_meet(clumps: [Clump], seen: [Seen]) {
  all = convoys(seen)
  var newcomers = List<(Int, Text)>()
  for convoy in all {
    for rank in 1..convoy.size {
      (ahead, follower) = (convoy[..rank], convoy[rank])
      is_new = ahead.all(one => one.event.bus != follower.event.bus)
        and came_from(seen, all, ahead, follower).is_empty()

      if is_new { newcomers.push((follower.event.at, follower.event.bus)) }
    }
  }

  meetings = clumps.flat_map(clump => clump.joins + [clump.origin])
  expect meetings.map(met => (met.at.seconds(), copy met.follower)).sorted() == newcomers.sorted()
}

fn sighting_of(convoy: [Seen]) -> Sighting {
  (first, buses) = (convoy[0].event, convoy.map(one => copy one.event.bus))
  Sighting { stop: first.stop, kind: first.kind, at: Moment.from_seconds(first.at), buses }
}

fn expect_by_the_rules(events: [Event], seen: [Seen]) {
  clumps = find_clumps(loop_stops, 60, bus_days(loop_stops, events))
  expect_fair(clumps, seen)
  expect_grouped(clumps, seen)
  expect_newcomers_meet(clumps, seen)
}

fn expect_diaries_by_the_rules(diaries: [Text]) {
  events = events_of_all(diaries)
  expect_by_the_rules(
    events,
    events.chunks_by(event => event.bus).flat_map(own => seen_of_bus(own)),
  )
}

type Legs = List<(u8, Bool)>

test "in any traffic, buses that are together are in a clump, and each place is blamed fairly" (
  a: Legs,
  b: Legs,
  c: Legs,
  d: Legs,
) {
  diaries = [a, b, c, d].map(
    legs => diary_of(0, legs.map(((seconds, is_lost)) => (1 + Int(seconds), not is_lost)))
  )
  expect_diaries_by_the_rules(diaries)
}

test "buses that keep meeting, overtaking and parting make just the clumps that the rules give" (
  seed: u64,
) {
  var rng = random.new(seed)
  diaries = List.filled_by(4, _ => {
    diary_of(0, List.filled_by(24, _ => (1 + rng.below(90), rng.below(3) > 0)))
  })

  expect_diaries_by_the_rules(diaries)
}

test "buses that reopen their doors are blamed by the visits that they really made" (
  a: List<Leg>,
  b: List<Leg>,
  c: List<Leg>,
) {
  var events = List<Event>(), seen = List<Seen>()
  for bus, legs in [a, b, c] {
    trip = drive("{bus}", legs)
    events.extend(trip.events)
    for stay in trip.stays {
      left = stay.departures[stay.departures.size - 1]
      arrived = Event { ..left, kind: :arrival, at: stay.arrived }
      seen.push(Seen { event: arrived, point: 2 * stay.distance })
      seen.push(Seen { event: left, point: 2 * stay.distance + 1 })
    }
  }

  expect_by_the_rules(events, seen)
}

// Buses that each make 16 reports, of either kind. Before each, `pause` seconds pass, and the bus
// goes on to the next stop one time in `moves_one_in`.
fn erratic_diaries(
  seed: u64,
  buses: Size,
  moves_one_in: Int,
  pause: fn(edit random.Rng) -> Int,
) -> List<Text> {
  var rng = random.new(seed)
  List.filled_by(buses, _ => {
    var diary = "", clock = 0, distance = 0
    for _ in 0..16 {
      clock += pause(edit rng)
      if rng.below(moves_one_in) == 0 { distance += 1 }
      stop = loop_stops[distance % 4]
      diary.add(if rng.below(2) == 0 { " {stop}:{clock}-" } else { " {stop}:-{clock}" })
    }

    diary
  })
}

test "buses that linger at a stop, and lose any of their reports, are blamed fairly" (seed: u64) {
  diaries = erratic_diaries(seed, buses: 3, moves_one_in: 3, pause: rng => 1 + rng.below(70))
  expect_diaries_by_the_rules(diaries)
}

test "buses that fall silent for about an hour are only followed back to their last break" (
  seed: u64,
) {
  diaries = erratic_diaries(seed, buses: 4, moves_one_in: 2, pause: rng => {
    if rng.below(5) == 0 { 3599 + rng.below(3) } else { 1 + rng.below(40) }
  })

  expect_diaries_by_the_rules(diaries)
}
