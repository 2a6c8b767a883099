import ./diary { events_of, loop_stops }
import ./driving { Leg, drive }

fn day_of(diary: Str) -> BusDay { bus_days(loop_stops, events_of("b1", diary))[0] }

// Each lap's stops, and its time if that's known.
fn laps_of(diary: Str) -> List<(Text, Int?)> {
  day_of(diary).laps().map(lap => {
    (lap.visits.map(visit => loop_stops[visit.position][..]).join(""), lap.timed?.seconds())
  })
}

test "a lap runs from the first stop around to it again" {
  expect laps_of(
    "a:-0 b:100-110 c:200-210 d:300-310 a:400-500 b:600-610 c:700-710 d:800-810 a:950-"
  ) == [("abcd", 400), ("abcd", 450)]
}

test "a bus that has only arrived at the first stop is on its first lap" {
  expect laps_of("a:0-") == [("a", none)]
}

test "a bus that starts midway or misses reports still has its laps told apart" {
  expect laps_of("c:0-10 d:100- a:200-210 c:-400 b:700-710 b:1100-1110")
    == [("cd", none), ("ac", none), ("b", none), ("b", none)]
}

test "a bus that reopens its doors hasn't made another lap" {
  expect day_of("b:0- b:5-20 b:30-40").visits
    == [Visit { lap: 1, position: 1, arrived: 0, departed: 40, last_pickup: 40 }]
}

test "a bus that has arrived again stands there until it leaves or reports another stop" {
  expect laps_of("b:0-20 b:40- b:900-2000") == [("b", none)]
  expect laps_of("b:0-20 b:40-500 b:561-570") == [("b", none), ("b", none)]
  expect laps_of("b:0-20 b:40- c:45- b:50-60") == [("bc", none), ("b", none)]
}

test "a hold at the first stop is in neither lap's time" {
  expect laps_of("a:-0 a:30-200 c:300-310 a:600-610 a:620-800 c:900-910 a:1250-")
    == [("ac", 400), ("ac", 450)]
}

test "arriving again doesn't stand in for a first arrival or a last departure that was lost" {
  [visit] = day_of("b:-20 b:40-200 b:210-").visits else panic("one visit")
  expect visit.arrived is none and visit.departed == 200
}

test "events in the same second are put in the order of the road" {
  expect laps_of("a:-0 c:60-60 d:120-120 a:120-120 b:120-180") == [("acd", 120), ("ab", none)]
  expect day_of("a:0- b:60-60").visits[1].arrived == 60
}

test "reopening in the very second of leaving adds no lap, even if the bus wasn't seen standing" {
  before = each("", "b:0-10")
  expect laps_of("{before} b:-30 b:30-200 c:300-") == [("bc", none)]
}

test "arriving and leaving in one second, time after time, is one visit if a lone departure ends it" {
  expect laps_of("b:0-0 b:120-120 b:-121") == [("b", none)]
  expect laps_of("b:0-0 b:120-120") == [("b", none), ("b", none)]
  expect laps_of("b:0-0 b:120-120 c:-300") == [("b", none), ("bc", none)]
  expect day_of("b:0-0 b:60-60 b:-200").visits.map(visit => visit.arrived) == [0]
}

test "a stop that the bus left long ago is a lap ahead of it, even within one second" {
  expect laps_of("a:-0 d:600-600 a:600-610 b:700-") == [("ad", 600), ("ab", none)]
}

test "a visit that hasn't ended takes its stop's reports first, within one second" {
  expect laps_of("a:-0 d:-60 a:-60") == [("ad", none)]
  expect laps_of("a:0- d:-600 a:-600") == [("ad", none)]
  expect laps_of("a:-0 d:-61 a:-61") == [("ad", none), ("a", none)]
}

test "a bus that arrives full may leave with room" {
  events =
    events_of("b1", "a:0-10 b:100-").map(event => Event { ..event, full: event.kind is :arrival })
  expect bus_days(loop_stops, events)[0].visits.map(visit => visit.full) == [false, true]
}

type Hop = Int where 1 <= it <= 3

test "a bus's visits are recovered from its events, in any order and among another's" (
  steps: List<(Hop, u8, u8)>,
) {
  var driven: List<Visit> = [Visit { lap: 1, position: 0, departed: 0, last_pickup: 0 }]
  var diary = "a:-0", distance = 0, clock = 0
  for (hop, drive, dwell) in steps {
    distance += hop
    arrived = clock + 1 + drive
    clock = arrived + dwell
    driven.push(Visit {
      lap: 1 + distance / 4,
      position: distance % 4,
      arrived,
      departed: clock,
      last_pickup: clock,
    })

    diary.add(" {loop_stops[distance % 4]}:{arrived}-{clock}")
  }

  events = events_of("b1", diary) + events_of("b2", "c:5-9 d:20-30")
  expect bus_days(loop_stops, events.reversed())[0].visits == driven
}

test "a bus has just the visits and laps that it drove, however its doors reopen" (
  legs: List<Leg>,
) {
  trip = drive("b1", legs)
  visits = bus_days(loop_stops, trip.events.reversed()).flat_map(day => day.visits)
  expect visits.size == trip.stays.size
  for index, stay in trip.stays {
    (visit, last) = (visits[index], stay.departures[stay.departures.size - 1])
    expect visit.lap == 1 + stay.distance / 4 - trip.stays[0].distance / 4
    expect visit.position == stay.distance % 4
    expect visit.arrived == stay.arrived and visit.departed == last.at and visit.full == last.full
  }
}

// The lengths of time at which the order of reports is hardest to tell.
table Pause | seconds: Int {
  instant   | 0
  second    | 1
  minute    | 60
  longer    | 61
}

// For each of its `holds`, the bus arrives again in the second that it leaves, and stays that long.
data Dash { hop: Hop, drive: Pause, reports_arriving: Bool, dwell: Pause, holds: List<Pause> }

test "a bus has just the visits and laps that it drove, though its reports share seconds" (
  dashes: List<Dash>,
) {
  var driven: List<(Int, Int, Int?)> = [(1, 0, 0)]
  var diary = "a:-0", distance = 0, clock = 0, set_off = 0, is_clear = true
  for dash in dashes {
    // No bus skips a stop, or reports three of them, within one second.
    least = if dash.hop == 1 and set_off < clock { 0 } else { 1 }
    set_off = clock
    clock += max(dash.drive.seconds, least)
    distance += dash.hop
    stop = loop_stops[distance % 4]

    // If it's at its last stop but one in this same second, that visit may not have ended.
    if clock == set_off and driven[driven.size - 2].1 == distance % 4 { is_clear = false }

    if dash.reports_arriving { diary.add(" {stop}:{clock}-") }
    clock += dash.dwell.seconds
    diary.add(" {stop}:-{clock}")
    for earlier, hold in dash.holds {
      // A later hold of no length can look just like coming round again, as README.md says.
      seconds = if earlier == 0 { hold.seconds } else { max(hold.seconds, 1) }
      diary.add(" {stop}:{clock}-{clock + seconds}")
      clock += seconds
    }

    driven.push((1 + distance / 4, distance % 4, clock))
  }

  stored = Set.of(events_of("b1", diary)).keys().reversed()
  visits = bus_days(loop_stops, stored)[0].visits
  expect visits.size <= driven.size and visits.all(visit => visit.lap <= 1 + distance / 4)
  if is_clear {
    expect visits.map(visit => (visit.lap, visit.position, visit.departed)) == driven
  }
}

table Silence  | seconds: Int {
  brief        | 100
  an_hour      | 3600
  over_an_hour | 3601
}

test "a lap is timed unless its bus is silent for over an hour, on the road or at a later stop" (
  driven: List<[Silence; 4]>,
) {
  var diary = "a:0-", clock = 0, expected = List<Int?>()
  for [at_a, to_c, at_c, to_a] in driven {
    left = clock + at_a.seconds
    reached_c = left + to_c.seconds
    clock = reached_c + at_c.seconds + to_a.seconds
    diary.add(" a:-{left} c:{reached_c}-{reached_c + at_c.seconds} a:{clock}-")
    expected.push(if [to_c, at_c, to_a].has(:over_an_hour) { none } else { clock - left })
  }

  expect laps_of(diary).map(lap => lap.1)[..driven.size] == expected
}
