import ./diary { events_of, loop_stops }
import ./event { Event }
import ./laps { bus_days }

// The buses are named 1, 2 and so on.
fn all_events(diaries: [Text]) -> List<Event> {
  var events = List<Event>()
  for index, diary in diaries { events.append(events_of("{index + 1}", diary)) }
  events
}

fn clumps_of(diaries: [Text]) -> List<Clump> {
  find_clumps(loop_stops, 60, bus_days(loop_stops, all_events(diaries)))
}

fn origins(diaries: [Text]) -> List<Place> {
  clumps_of(diaries).map(clump => copy clump.origin.place)
}

fn at_stop(stop: Str) -> Place { :stop(AtStop { stop }) }
fn on_stretch(from: Str, to: Str) -> Place { :stretch(Stretch { from, to }) }

test "buses that keep their distance make no clump, and nor does one bus alone" {
  expect origins(["a:-0 b:300-310", "a:-61 b:361-371"]) == []
  expect origins(["a:-0 c:10-20 a:30-40 c:50-60"]) == []
  expect origins([]) == []
}

test "a clump is traced to the stop where the leader was held up" {
  [clump] =
    clumps_of(["a:-0 b:300-560 c:860-870", "a:-300 b:600-620 c:900-910"]) else panic("one clump")
  expect clump.origin == Meeting {
    place: at_stop("b"),
    at: Moment.from_seconds(620),
    leader: "1",
    follower: "2",
    gap_before: 300,
    gap_after: 60,
  }

  expect clump.sightings.map(seen => "{seen.kind} {seen.stop}")
    == ["departure b", "arrival c", "departure c"]
}

test "a clump is traced to a stretch, even the one that closes the loop" {
  expect origins(["d:-0 a:590-600", "d:-300 a:600-610"]) == [on_stretch("d", "a")]
}

test "a clump stays one clump through overtaking, lost events and a new lap" {
  [clump] = clumps_of([
    "b:-0 c:590-650 d:950-960 a:1200-1210 b:1500-1510",
    "b:-300 c:600-610 a:1230- b:1490-1500",
  ]) else panic("one clump")

  expect clump.origin.place == on_stretch("b", "c") and clump.joins == []
}

test "with events missing, no one stop or stretch is blamed" {
  expect origins(["a:-0 b:300-560 c:860-", "a:-300 c:900-"])
    == [:between(Stretch { from: "a", to: "c" })]
  expect origins(["a:-0 b:300-310", "b:-320"]) == [:first_seen(AtStop { stop: "b" })]
}

test "buses form a second clump only once they've really parted" {
  leader = "a:0-300 b:600-800"
  expect origins([leader, "a:300-310 b:720-810"]) == [at_stop("a")]
  expect origins([leader, "a:300-310 b:721-810"]) == [at_stop("a"), at_stop("b")]
}

test "two clumps that merge keep the older origin, and list where they grew" {
  [clump] = clumps_of([
    "a:0-300 b:600-610 c:900-1600",
    "a:300-310 b:610-620 c:910-1620",
    "a:-600 b:1190-1200 c:1500-1610",
    "a:-900 b:1200-1210 c:1510-1630",
  ]) else panic("one clump")

  expect clump.buses == ["1", "2", "3", "4"] and clump.origin.place == at_stop("a")
  expect clump.joins.map(join => copy join.place) == [on_stretch("a", "b"), at_stop("c")]
}

// Drives a bus from point to point, and writes down the points that it reports.
fn drive(start: Int, legs: [(Int, Bool)]) -> Text {
  var diary = "", clock = start
  for point, (seconds, is_reported) in legs {
    clock += seconds
    stop = loop_stops[point / 2 % 4]
    if is_reported {
      diary.add(if point % 2 == 0 { " {stop}:{clock}-" } else { " {stop}:-{clock}" })
    }
  }

  diary
}

test "wherever one delay is planted in three laps, that's where the clump is traced to" {
  delayed = each(1..24)
  leader = drive(0, List.filled_by(24, point => (if point == delayed { 390 } else { 100 }, true)))
  follower = drive(300, List.filled(24, (100, true)))
  (before, after) = (loop_stops[(delayed - 1) / 2 % 4], loop_stops[delayed / 2 % 4])
  expect origins([leader, follower])
    == [if before == after { at_stop(after) } else { on_stretch(before, after) }]
}

// Whether the meeting's two buses have events at this point that are `gap` seconds apart.
fn were_seen(events: [Event], meeting: Meeting, stop: Str, kind: Kind, gap: Int?) -> Bool {
  here = events.filter(event => event.stop == stop and event.kind == kind)
  here.any(
    a => a.bus == meeting.leader
      and here.any(b => b.bus == meeting.follower and gap == (a.at - b.at).abs())
  )
}

// A visit counts as one arrival and one departure, however often the doors open.
fn without_reopenings(events: [Event]) -> List<Event> {
  days = bus_days(loop_stops, events)
  events.filter(event => days.any(day => {
    day.bus == event.bus
      and day.visits.any(visit => visit.arrived == event.at or visit.departed == event.at)
  }))
}

test "a bus that reopens its doors isn't arriving with the next one" {
  expect origins(["a:0-100 a:150-160", "a:170-400"]) == []
}

type Legs = List<(u8, Bool)>

test "in any traffic, buses that are together are in a clump, and each place is blamed fairly" (
  a: Legs,
  b: Legs,
  c: Legs,
  d: Legs,
) {
  diaries = [a, b, c, d].map(
    legs => drive(0, legs.map(((seconds, is_lost)) => (1 + Int(seconds), not is_lost)))
  )
  events = without_reopenings(all_events(diaries))
  clumps = clumps_of(diaries)

  for meeting in clumps.flat_map(clump => clump.joins + [clump.origin]) {
    expect meeting.gap_after <= 60
    if meeting.gap_before is some(gap) { expect gap > 60 }
    match meeting.place {
      :stop(at) => {
        expect were_seen(events, meeting, at.stop, :arrival, meeting.gap_before)
        expect were_seen(events, meeting, at.stop, :departure, meeting.gap_after)
      }
      :stretch(road) => {
        expect "abcda".contains(road.from + road.to)
        expect were_seen(events, meeting, road.from, :departure, meeting.gap_before)
        expect were_seen(events, meeting, road.to, :arrival, meeting.gap_after)
      }
      :between(_) | :first_seen(_) => {}
    }
  }

  sightings = clumps.flat_map(clump => clump.sightings)
  for event in events {
    for other in events {
      is_at_same_point = (event.stop, event.kind) == (other.stop, other.kind)
      if not (is_at_same_point and event.bus != other.bus and 0 <= other.at - event.at <= 60) {
        continue
      }

      expect sightings.any(seen => {
        (seen.stop, seen.kind) == (event.stop, event.kind)
          and seen.at.seconds() <= event.at
          and seen.buses.has(event.bus)
          and seen.buses.has(other.bus)
      })
    }
  }
}

type Few = Int where 0 <= it <= 3

test "events that make no sense still give clumps of at least two buses" (
  posts: List<(Few, Few, Kind, Few)>,
) {
  events = posts.map(((bus, stop, kind, at)) => {
    Event { bus: "{bus}", stop: loop_stops[stop], kind, at: 50 * at, full: false }
  })

  expect find_clumps(loop_stops, 60, bus_days(loop_stops, events))
    .all(clump => clump.buses.size >= 2)
}
