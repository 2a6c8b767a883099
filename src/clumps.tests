// Examples of clumps. clumps/model.tests tries generated traffic against a slow model.
import ./diary { diary_of, events_of_all, loop_stops }
import ./event { Event }
import ./laps { bus_days }
import ./outage { Outage }

fn clumps_of(diaries: [Text]) -> List<Clump> {
  find_clumps(loop_stops, 60, bus_days(loop_stops, events_of_all(diaries)))
}

fn origins(diaries: [Text]) -> List<Place> {
  clumps_of(diaries).map(clump => copy clump.origin.place)
}

fn at_stop(stop: Str) -> Place { :stop(AtStop { stop }) }
fn on_stretch(from: Str, to: Str) -> Place { :stretch(Stretch { from, to }) }

test "buses that keep their distance make no clump, and nor does one bus alone" {
  expect origins(["a:-0 b:300-310", "a:-61 b:361-371"]) == []
  expect origins(["a:-0 c:10-20 a:30-40 c:50-60"]) == []
  expect origins([]) == []
}

test "a clump is traced to the stop where the leader was held up" {
  [clump] =
    clumps_of(["a:-0 b:300-560 c:860-870", "a:-300 b:600-620 c:900-910"]) else panic("one clump")
  expect clump.origin == Meeting {
    place: at_stop("b"),
    at: Moment.from_seconds(620),
    leader: "1",
    follower: "2",
    gap_before: 300,
    gap_after: 60,
    entered: 300,
  }

  expect clump.sightings.map(seen => "{seen.kind} {seen.stop}")
    == ["departure b", "arrival c", "departure c"]
}

test "a clump is traced to a stretch, even the one that closes the loop" {
  expect origins(["d:-0 a:590-600", "d:-300 a:600-610"]) == [on_stretch("d", "a")]
}

test "a clump stays one clump through overtaking, lost events and a new lap" {
  [clump] = clumps_of([
    "b:-0 c:590-650 d:950-960 a:1200-1210 b:1500-1510",
    "b:-300 c:600-610 a:1230- b:1490-1500",
  ]) else panic("one clump")

  expect clump.origin.place == on_stretch("b", "c") and clump.joins == []
}

test "with events missing, no one stop or stretch is blamed" {
  expect origins(["a:-0 b:300-560 c:860-", "a:-300 c:900-"])
    == [:between(Stretch { from: "a", to: "c" })]
  expect origins(["a:-0 b:300-310", "b:-320"]) == [:first_seen(AtStop { stop: "b" })]
}

test "buses are followed back for a whole lap, and no further" {
  leader = "a:0-10 c:500-510 a:-1000"
  expect origins([leader, "a:-300 b:600- a:-1010"]) == [:between(Stretch { from: "a", to: "a" })]
  expect origins([leader, "a:300- b:600- a:-1010"]) == [:first_seen(AtStop { stop: "a" })]
}

test "buses form a second clump only once they've really parted" {
  leader = "a:0-300 b:600-800"
  expect origins([leader, "a:300-310 b:720-810"]) == [at_stop("a")]
  expect origins([leader, "a:300-310 b:721-810"]) == [at_stop("a"), at_stop("b")]
}

test "two clumps that merge keep the older origin, and list where they grew" {
  [clump] = clumps_of([
    "a:0-300 b:600-610 c:900-1600",
    "a:300-310 b:610-620 c:910-1620",
    "a:-600 b:1190-1200 c:1500-1610",
    "a:-900 b:1200-1210 c:1510-1630",
  ]) else panic("one clump")

  expect clump.buses == ["1", "2", "3", "4"] and clump.origin.place == at_stop("a")
  expect clump.joins.map(join => copy join.place) == [on_stretch("a", "b"), at_stop("c")]
}

test "clumps that share a bus merge in whatever order their buses leave" {
  (second, third) = each((710, 720), (720, 710))
  expect origins(["a:0-300 b:-700", "a:300-310 b:610-{second}", "a:-500 b:620-{third}"])
    == [at_stop("a")]
}

test "buses that were last together over a lap ago have parted, however few reports they made" {
  expect origins(["a:0-300 d:-1000 c:1500-", "a:300-310 d:-1100 c:1510-"])
    == [at_stop("a"), :between(Stretch { from: "d", to: "c" })]
}

test "a bus that leaves a stop twice doesn't join the clump that it's already in" {
  [clump] = clumps_of(["a:0-300 b:600-610 b:-680 c:900-", "a:300-310 b:610-640 c:910-"])
    else panic("one clump")
  expect clump.origin.place == at_stop("a") and clump.joins == []
}

test "a departure that a bus came back from doesn't put the blame on the road" {
  expect origins(["a:-0 b:100-120 b:140- c:900-", "a:-300 b:400-610 c:910-"])
    == [:between(Stretch { from: "b", to: "c" })]
}

test "a bus that's standing at a stop again hasn't left with another" {
  expect origins(["b:0-120 b:140-", "b:100-150"]) == []
}

test "a bus that reopens its doors isn't arriving with the next one" {
  expect origins(["a:0-100 a:150-160", "a:170-400"]) == []
}

// Whether the one clump's origin is caught by an outage at the stop.
fn is_flagged(diaries: [Text], stop: Str, start: Int, end: Int) -> Bool {
  outage = Outage { start, end, stops: [stop], reason: "roadworks" }
  var clumps = clumps_of(diaries), downtimes = Downtimes.new([Frozen.of(outage)])
  expect clumps.size == 1
  clumps[0].flag_outages(edit downtimes)
  clumps[0].origin.in_outage
}

test "a meeting is caught at the stops that it names, from when its first bus entered the place" {
  for (first, second, named, entered, met) in [
    ("a:-0 b:300-560", "a:-300 b:600-620", "b", 300, 620),
    ("a:-10 b:590-", "a:-300 b:600-", "ab", 10, 600),
    ("a:-300 b:590-", "a:-10 b:600-", "ab", 10, 600),
    ("a:-10 b:300-560 c:860-", "a:-300 c:900-", "ac", 10, 900),
    ("a:-0 b:300-310", "b:-320", "b", 310, 320),
  ] {
    diaries: List<Text> = [first, second]
    for stop in loop_stops {
      expect is_flagged(diaries, stop, 0, entered + 1) == named.contains(stop)
      expect is_flagged(diaries, stop, met - 1, 9999) == named.contains(stop)
      expect not is_flagged(diaries, stop, 0, entered) and not is_flagged(diaries, stop, met, 9999)
    }
  }
}

test "wherever one delay is planted in three laps, that's where the clump is traced to" {
  delayed = each(1..24)
  leader =
    diary_of(0, List.filled_by(24, point => (if point == delayed { 390 } else { 100 }, true)))
  follower = diary_of(300, List.filled(24, (100, true)))
  (before, after) = (loop_stops[(delayed - 1) / 2 % 4], loop_stops[delayed / 2 % 4])
  expect origins([leader, follower])
    == [if before == after { at_stop(after) } else { on_stretch(before, after) }]
}

test "buses that stay near each other have parted once they go a lap without being together" {
  (rejoins, clumps) = each((8, 1), (9, 2))
  legs =
    List.filled_by(12, point => if point == 1 { 170 } else if point == rejoins { 30 } else { 100 })
  diaries = [
    diary_of(0, List.filled(12, (100, true))),
    diary_of(30, legs.map(seconds => (seconds, true))),
  ]
  expect clumps_of(diaries).size == clumps
}

type Few = Int where 0 <= it <= 3

test "events that make no sense still give clumps of at least two buses" (
  posts: List<(Few, Few, Kind, Few)>,
) {
  events = posts.map(((bus, stop, kind, at)) => {
    Event { bus: "{bus}", stop: loop_stops[stop], kind, at: 50 * at, full: false }
  })

  expect find_clumps(loop_stops, 60, bus_days(loop_stops, events))
    .all(clump => clump.buses.size >= 2)
}
