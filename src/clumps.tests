import random
import ./diary { events_of, loop_stops }
import ./driving { Leg }
import ./event { Event }
import ./laps { bus_days }
import ./outage { Outage }

// The buses are named 1, 2 and so on.
fn all_events(diaries: [Text]) -> List<Event> {
  var events = List<Event>()
  for index, diary in diaries { events.append(events_of("{index + 1}", diary)) }
  events
}

fn clumps_of(diaries: [Text]) -> List<Clump> {
  find_clumps(loop_stops, 60, bus_days(loop_stops, all_events(diaries)))
}

fn origins(diaries: [Text]) -> List<Place> {
  clumps_of(diaries).map(clump => copy clump.origin.place)
}

fn at_stop(stop: Str) -> Place { :stop(AtStop { stop }) }
fn on_stretch(from: Str, to: Str) -> Place { :stretch(Stretch { from, to }) }

test "buses that keep their distance make no clump, and nor does one bus alone" {
  expect origins(["a:-0 b:300-310", "a:-61 b:361-371"]) == []
  expect origins(["a:-0 c:10-20 a:30-40 c:50-60"]) == []
  expect origins([]) == []
}

test "a clump is traced to the stop where the leader was held up" {
  [clump] =
    clumps_of(["a:-0 b:300-560 c:860-870", "a:-300 b:600-620 c:900-910"]) else panic("one clump")
  expect clump.origin == Meeting {
    place: at_stop("b"),
    at: Moment.from_seconds(620),
    leader: "1",
    follower: "2",
    gap_before: 300,
    gap_after: 60,
    entered: 300,
  }

  expect clump.sightings.map(seen => "{seen.kind} {seen.stop}")
    == ["departure b", "arrival c", "departure c"]
}

test "a clump is traced to a stretch, even the one that closes the loop" {
  expect origins(["d:-0 a:590-600", "d:-300 a:600-610"]) == [on_stretch("d", "a")]
}

test "a clump stays one clump through overtaking, lost events and a new lap" {
  [clump] = clumps_of([
    "b:-0 c:590-650 d:950-960 a:1200-1210 b:1500-1510",
    "b:-300 c:600-610 a:1230- b:1490-1500",
  ]) else panic("one clump")

  expect clump.origin.place == on_stretch("b", "c") and clump.joins == []
}

test "with events missing, no one stop or stretch is blamed" {
  expect origins(["a:-0 b:300-560 c:860-", "a:-300 c:900-"])
    == [:between(Stretch { from: "a", to: "c" })]
  expect origins(["a:-0 b:300-310", "b:-320"]) == [:first_seen(AtStop { stop: "b" })]
}

test "buses are followed back for a whole lap, and no further" {
  leader = "a:0-10 c:500-510 a:-1000"
  expect origins([leader, "a:-300 b:600- a:-1010"]) == [:between(Stretch { from: "a", to: "a" })]
  expect origins([leader, "a:300- b:600- a:-1010"]) == [:first_seen(AtStop { stop: "a" })]
}

test "buses form a second clump only once they've really parted" {
  leader = "a:0-300 b:600-800"
  expect origins([leader, "a:300-310 b:720-810"]) == [at_stop("a")]
  expect origins([leader, "a:300-310 b:721-810"]) == [at_stop("a"), at_stop("b")]
}

test "two clumps that merge keep the older origin, and list where they grew" {
  [clump] = clumps_of([
    "a:0-300 b:600-610 c:900-1600",
    "a:300-310 b:610-620 c:910-1620",
    "a:-600 b:1190-1200 c:1500-1610",
    "a:-900 b:1200-1210 c:1510-1630",
  ]) else panic("one clump")

  expect clump.buses == ["1", "2", "3", "4"] and clump.origin.place == at_stop("a")
  expect clump.joins.map(join => copy join.place) == [on_stretch("a", "b"), at_stop("c")]
}

test "clumps that share a bus merge in whatever order their buses leave" {
  (second, third) = each((710, 720), (720, 710))
  expect origins(["a:0-300 b:-700", "a:300-310 b:610-{second}", "a:-500 b:620-{third}"])
    == [at_stop("a")]
}

test "buses that were last together over a lap ago have parted, however few reports they made" {
  expect origins(["a:0-300 d:-1000 c:1500-", "a:300-310 d:-1100 c:1510-"])
    == [at_stop("a"), :between(Stretch { from: "d", to: "c" })]
}

test "a bus that leaves a stop twice doesn't join the clump that it's already in" {
  [clump] = clumps_of(["a:0-300 b:600-610 b:-680 c:900-", "a:300-310 b:610-640 c:910-"])
    else panic("one clump")
  expect clump.origin.place == at_stop("a") and clump.joins == []
}

test "a departure that a bus came back from doesn't put the blame on the road" {
  expect origins(["a:-0 b:100-120 b:140- c:900-", "a:-300 b:400-610 c:910-"])
    == [:between(Stretch { from: "b", to: "c" })]
}

test "a bus that's standing at a stop again hasn't left with another" {
  expect origins(["b:0-120 b:140-", "b:100-150"]) == []
}

// Whether the one clump's origin is caught by an outage at the stop.
fn is_flagged(diaries: [Text], stop: Str, start: Int, end: Int) -> Bool {
  outage = Outage { start, end, stops: [stop], reason: "roadworks" }
  var clumps = clumps_of(diaries), downtimes = Downtimes.new([Frozen.of(outage)])
  expect clumps.size == 1
  clumps[0].flag_outages(edit downtimes)
  clumps[0].origin.in_outage
}

test "a meeting is caught at the stops that it names, from when its first bus entered the place" {
  for (first, second, named, entered, met) in [
    ("a:-0 b:300-560", "a:-300 b:600-620", "b", 300, 620),
    ("a:-10 b:590-", "a:-300 b:600-", "ab", 10, 600),
    ("a:-300 b:590-", "a:-10 b:600-", "ab", 10, 600),
    ("a:-10 b:300-560 c:860-", "a:-300 c:900-", "ac", 10, 900),
    ("a:-0 b:300-310", "b:-320", "b", 310, 320),
  ] {
    diaries: List<Text> = [first, second]
    for stop in loop_stops {
      expect is_flagged(diaries, stop, 0, entered + 1) == named.contains(stop)
      expect is_flagged(diaries, stop, met - 1, 9999) == named.contains(stop)
      expect not is_flagged(diaries, stop, 0, entered) and not is_flagged(diaries, stop, met, 9999)
    }
  }
}

// Drives a bus from point to point, and writes down the points that it reports.
fn drive(start: Int, legs: [(Int, Bool)]) -> Text {
  var diary = "", clock = start
  for point, (seconds, is_reported) in legs {
    clock += seconds
    stop = loop_stops[point / 2 % 4]
    if is_reported {
      diary.add(if point % 2 == 0 { " {stop}:{clock}-" } else { " {stop}:-{clock}" })
    }
  }

  diary
}

test "wherever one delay is planted in three laps, that's where the clump is traced to" {
  delayed = each(1..24)
  leader = drive(0, List.filled_by(24, point => (if point == delayed { 390 } else { 100 }, true)))
  follower = drive(300, List.filled(24, (100, true)))
  (before, after) = (loop_stops[(delayed - 1) / 2 % 4], loop_stops[delayed / 2 % 4])
  expect origins([leader, follower])
    == [if before == after { at_stop(after) } else { on_stretch(before, after) }]
}

test "buses that stay near each other have parted once they go a lap without being together" {
  (rejoins, clumps) = each((8, 1), (9, 2))
  legs =
    List.filled_by(12, point => if point == 1 { 170 } else if point == rejoins { 30 } else { 100 })
  diaries = [
    drive(0, List.filled(12, (100, true))),
    drive(30, legs.map(seconds => (seconds, true))),
  ]
  expect clumps_of(diaries).size == clumps
}

// An event that counts for clumps. Its bus has gone by `point` points, and taken `breaks` breaks.
data Seen { event: Event, point: Int, breaks: Int = 0 }

// A visit counts as the arrival that begins it and the departure that ends it, if it has them. This
// goes by NOTES.md, and not by `bus_days`. The events are one bus's, in order, with no ties.
fn without_reopenings(events: [Event]) -> List<Seen> {
  var seen = List<Seen>(), point = -1, breaks = 0
  for index, event in events {
    if index > 0 and event.at - events[index - 1].at > 3600 { breaks += 1 }
    is_same_visit = events.get(index - 1) is some(last)
      and last.stop == event.stop
      and (last.kind is :arrival or event.at - last.at <= 60)

    if not is_same_visit {
      point += 1
      while name_of(point) != (event.stop, event.kind) { point += 1 }
    } else if event.kind is :arrival {
      if point % 2 == 1 {
        _ = seen.pop()
        point -= 1
      }

      continue
    } else if point % 2 == 0 {
      point += 1
    } else {
      _ = seen.pop()
    }

    seen.push(Seen { event, point, breaks })
  }

  seen
}

fn name_of(point: Int) -> (Text, Kind) { (loop_stops[point / 2 % 4], Kind.all[point % 2]) }

// The one way to describe two buses that have just come together.
fn fair_meeting(seen: [Seen], leader: Seen, follower: Seen) -> Meeting {
  var place: Place = :first_seen(AtStop { stop: follower.event.stop }), gap_before: Int? = none
  var entered = leader.event.at
  for back in 1..=8 {
    first = earlier(seen, leader, back) else continue
    second = earlier(seen, follower, back) else continue
    road = Stretch { from: second.stop, to: follower.event.stop }
    gap_before = (first.at - second.at).abs()
    entered = min(first.at, second.at)
    place = match back {
      1 if road.from == road.to => at_stop(road.to)
      1 => :stretch(road)
      else => :between(road)
    }

    break
  }

  Meeting {
    place,
    at: Moment.from_seconds(follower.event.at),
    leader: leader.event.bus,
    follower: follower.event.bus,
    gap_before,
    gap_after: follower.event.at - leader.event.at,
    entered,
  }
}

fn earlier(seen: [Seen], now: Seen, back: Int) -> Event? {
  seen.first_where(then => {
    then.event.bus == now.event.bus and then.point == now.point - back and then.breaks == now.breaks
  })?.event
}

// Each two buses that go by one point within a minute, with the leader first.
fn close_pairs(seen: [Seen]) -> List<(Seen, Seen)> {
  var pairs = List<(Seen, Seen)>()
  for a in seen {
    for b in seen {
      is_close = a.point % 8 == b.point % 8 and 0 <= b.event.at - a.event.at <= 60
      if is_close and a.event.bus != b.event.bus { pairs.push((a, b)) }
    }
  }

  pairs
}

fn expect_fair(clumps: [Clump], seen: [Seen]) {
  expect clumps.map(clump => clump.origin.at).is_sorted()
  for clump in clumps {
    expect clump.joins.all(join => join.at >= clump.origin.at)
    expect clump.sightings.map(sighting => sighting.at).is_sorted()
  }

  pairs = close_pairs(seen)
  for meeting in clumps.flat_map(clump => clump.joins + [clump.origin]) {
    if meeting.gap_before is some(gap) { expect gap > 60 }
    then = pairs.filter(((_, follower)) => follower.event.at == meeting.at.seconds())
    expect then.map(((leader, follower)) => fair_meeting(seen, leader, follower)).has(meeting)
  }

  sightings = clumps.flat_map(clump => clump.sightings)
  for (leader, follower) in pairs {
    expect sightings.any(sighting => {
      (sighting.stop, sighting.kind) == (leader.event.stop, leader.event.kind)
        and sighting.at.seconds() <= leader.event.at
        and sighting.buses.has(leader.event.bus)
        and sighting.buses.has(follower.event.bus)
    })
  }
}

// Each time that two or more buses go by a point, each within a minute of the one before.
fn convoys(seen: [Seen]) -> List<List<Seen>> {
  var found = List<List<Seen>>()
  for next in seen.sorted_by(one => (one.point % 8, one.event.at)) {
    follows = found.last()?.last() is some(last)
      and last.point % 8 == next.point % 8
      and next.event.at - last.event.at <= 60

    if follows { found[found.size - 1].push(next) } else { found.push([next]) }
  }

  found.filter(convoy => convoy.any(one => one.event.bus != convoy[0].event.bus))
}

// The convoys in which this bus was last with each of those ahead of it, unless they've parted.
fn came_from(seen: [Seen], all: [List<Seen>], ahead: [Seen], follower: Seen) -> List<Int> {
  own_last = ahead.find_last_where(one => one.event.bus == follower.event.bus) else -1
  ahead[own_last + 1..].filter_map(leader => last_convoy(seen, all, leader, follower))
}

fn last_convoy(seen: [Seen], all: [List<Seen>], leader: Seen, follower: Seen) -> Int? {
  for back in 1..=8 {
    first = earlier(seen, leader, back) else continue
    second = earlier(seen, follower, back) else continue
    for index, convoy in all {
      if convoy.count(one => one.event == first or one.event == second) == 2 { return index }
    }

    if (first.at - second.at).abs() > 120 { break }
  }

  none
}

// Two sightings are in one clump exactly if some buses went from one to the other without parting.
fn expect_grouped(clumps: [Clump], seen: [Seen]) {
  all = convoys(seen)
  var group_of = List.filled_by(all.size, index => Int(index))
  for index, convoy in all {
    for rank, follower in convoy {
      for source in came_from(seen, all, convoy[..rank], follower) {
        (merged, into) = (group_of[index], group_of[source])
        group_of = group_of.map(group => if group == merged { into } else { group })
      }
    }
  }

  clump_of = all.map(convoy => clumps.find_where(clump => clump.sightings.has(sighting_of(convoy))))
  expect clumps.sum(clump => clump.sightings.size) == all.size
  for a in 0..all.size {
    expect clump_of[a] is not none
    for b in 0..a {
      expect (clump_of[a] == clump_of[b]) == (group_of[a] == group_of[b])
    }
  }
}

// There's one meeting for each bus that's new to all of those ahead of it, and no other.
fn expect_newcomers_meet(clumps: [Clump], seen: [Seen]) {
  all = convoys(seen)
  var newcomers = List<(Int, Text)>()
  for convoy in all {
    for rank in 1..convoy.size {
      (ahead, follower) = (convoy[..rank], convoy[rank])
      is_new = ahead.all(one => one.event.bus != follower.event.bus)
        and came_from(seen, all, ahead, follower).is_empty()

      if is_new { newcomers.push((follower.event.at, follower.event.bus)) }
    }
  }

  meetings = clumps.flat_map(clump => clump.joins + [clump.origin])
  expect meetings.map(met => (met.at.seconds(), copy met.follower)).sorted() == newcomers.sorted()
}

fn sighting_of(convoy: [Seen]) -> Sighting {
  (first, buses) = (convoy[0].event, convoy.map(one => copy one.event.bus))
  Sighting { stop: first.stop, kind: first.kind, at: Moment.from_seconds(first.at), buses }
}

fn expect_by_the_rules(clumps: [Clump], seen: [Seen]) {
  expect_fair(clumps, seen)
  expect_grouped(clumps, seen)
  expect_newcomers_meet(clumps, seen)
}

fn seen_in(diaries: [Text]) -> List<Seen> {
  all_events(diaries).chunks_by(event => event.bus).flat_map(own => without_reopenings(own))
}

test "a bus that reopens its doors isn't arriving with the next one" {
  expect origins(["a:0-100 a:150-160", "a:170-400"]) == []
}

type Legs = List<(u8, Bool)>

test "in any traffic, buses that are together are in a clump, and each place is blamed fairly" (
  a: Legs,
  b: Legs,
  c: Legs,
  d: Legs,
) {
  diaries = [a, b, c, d].map(
    legs => drive(0, legs.map(((seconds, is_lost)) => (1 + Int(seconds), not is_lost)))
  )
  expect_by_the_rules(clumps_of(diaries), seen_in(diaries))
}

test "buses that keep meeting, overtaking and parting make just the clumps that the rules give" (
  seed: u64,
) {
  var rng = random.new(seed)
  diaries = List.filled_by(4, _ => {
    drive(0, List.filled_by(24, _ => (1 + rng.below(90), rng.below(3) > 0)))
  })

  expect_by_the_rules(clumps_of(diaries), seen_in(diaries))
}

test "buses that reopen their doors are blamed by the visits that they really made" (
  a: List<Leg>,
  b: List<Leg>,
  c: List<Leg>,
) {
  var events = List<Event>(), seen = List<Seen>()
  for bus, legs in [a, b, c] {
    trip = driving.drive("{bus}", legs)
    events.extend(trip.events)
    for stay in trip.stays {
      left = stay.departures[stay.departures.size - 1]
      arrived = Event { ..left, kind: :arrival, at: stay.arrived }
      seen.push(Seen { event: arrived, point: 2 * stay.distance })
      seen.push(Seen { event: left, point: 2 * stay.distance + 1 })
    }
  }

  expect_by_the_rules(find_clumps(loop_stops, 60, bus_days(loop_stops, events)), seen)
}

test "buses that linger at a stop, and lose any of their reports, are blamed fairly" (seed: u64) {
  var rng = random.new(seed)
  diaries = List.filled_by(3, _ => {
    var diary = "", clock = 0, distance = 0
    for _ in 0..16 {
      clock += 1 + rng.below(70)
      if rng.below(3) == 0 { distance += 1 }
      stop = loop_stops[distance % 4]
      diary.add(if rng.below(2) == 0 { " {stop}:{clock}-" } else { " {stop}:-{clock}" })
    }

    diary
  })

  expect_by_the_rules(clumps_of(diaries), seen_in(diaries))
}

test "buses that fall silent for about an hour are only followed back to their last break" (
  seed: u64,
) {
  var rng = random.new(seed)
  diaries = List.filled_by(4, _ => {
    var diary = "", clock = 0, distance = 0
    for _ in 0..16 {
      clock += if rng.below(5) == 0 { 3599 + rng.below(3) } else { 1 + rng.below(40) }
      if rng.below(2) == 0 { distance += 1 }
      stop = loop_stops[distance % 4]
      diary.add(if rng.below(2) == 0 { " {stop}:{clock}-" } else { " {stop}:-{clock}" })
    }

    diary
  })

  expect_by_the_rules(clumps_of(diaries), seen_in(diaries))
}

// Buses whose trackers only tell the time to the half minute, and pass up to `most` points in one
// tick. Each one's first report is alone in its second, so that its order needs no first stop.
fn coarse_traffic(seed: u64, buses: Size, most: Int) -> List<Seen> {
  var rng = random.new(seed), seen = List<Seen>()
  for bus in 0..buses {
    var clock = 30 * rng.below(8), room = 0
    first = rng.below(8)
    for point in first..first + 12 {
      if room == 0 {
        clock += 30 * (1 + rng.below(4))
        room = if point == first { 1 } else { 1 + rng.below(most) }
      }

      room -= 1
      (stop, kind) = name_of(point)
      seen.push(Seen { event: Event { bus: "{bus}", stop, kind, at: clock, full: false }, point })
    }
  }

  seen
}

fn clumps_from(first_stop: Int, seen: [Seen]) -> List<Clump> {
  stops = loop_stops[first_stop..] + loop_stops[..first_stop]
  find_clumps(stops, 30, bus_days(stops, seen.map(one => copy one.event)))
}

test "clumps are the same whichever stop the loop is listed from" (seed: u64) {
  seen = coarse_traffic(seed, buses: 5, most: 4)
  for first_stop in 1..4 { expect clumps_from(first_stop, seen) == clumps_from(0, seen) }
}

// How far its buses had come, if they were there in its very second.
fn Meeting.reached(self, seen: [Seen]) -> List<Seen> {
  stop = match @place {
    :stop(at) | :first_seen(at) => at.stop
    :stretch(road) | :between(road) => road.to
  }

  buses: List<Text> = if @gap_after == 0 { [@leader, @follower] } else { [@follower] }
  buses.filter_map(bus => seen.first_where(one => {
    one.event.bus == bus and one.event.stop == stop and one.event.at == @at.seconds()
  }))
}

fn Sighting.reached(self, seen: [Seen]) -> List<Seen> {
  seen.filter(
    one => (one.event.stop, one.event.kind, one.event.at) == (@stop, @kind, @at.seconds())
  )
}

fn is_as_driven(listed: [Seen]) -> Bool {
  listed.group_by(one => one.event.bus).all((_, own) => own.map(one => one.point).is_sorted())
}

// These buses are too few and too slow to cover the whole loop in one second.
test "what a bus does in one second is listed in the order that it drove" (seed: u64) {
  seen = coarse_traffic(seed, buses: 3, most: 3)
  for first_stop in 0..4 {
    clumps = clumps_from(first_stop, seen)
    expect is_as_driven(clumps.flat_map(clump => clump.origin.reached(seen)))
    for clump in clumps {
      expect is_as_driven(([clump.origin] + clump.joins).flat_map(met => met.reached(seen)))
      expect is_as_driven(clump.sightings.flat_map(sighting => sighting.reached(seen)))
    }
  }
}

type Few = Int where 0 <= it <= 3

test "events that make no sense still give clumps of at least two buses" (
  posts: List<(Few, Few, Kind, Few)>,
) {
  events = posts.map(((bus, stop, kind, at)) => {
    Event { bus: "{bus}", stop: loop_stops[stop], kind, at: 50 * at, full: false }
  })

  expect find_clumps(loop_stops, 60, bus_days(loop_stops, events))
    .all(clump => clump.buses.size >= 2)
}
