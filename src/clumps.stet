// Finds the buses that travel together, and follows them back to where they met.
//
// The loop has two *points* for each stop: arriving there, and leaving. So from one point to the
// next, a bus is either at a stop or on a stretch of road. Buses that pass a point close behind one
// another make a *sighting*, and sightings that follow on from each other make a clump.
import graph { UnionFind }
import json { Json }
import ./event { Kind }
import ./laps { BusDay }
import ./route { Id }

pub data AtStop { stop: Text }
pub data Stretch { from: Text, to: Text }

pub type Place =
  | stop(AtStop)        // They arrived apart, and left together.
  | stretch(Stretch)    // They left one stop apart, and reached the next together.
  | between(Stretch)    // Events are missing, so it was at these stops or anywhere between them.
  | first_seen(AtStop)  // They have no earlier point in common, as when one has just begun its day.

pub Place is Json { tag = :member("kind") }

// Two buses that came together. The gaps are in seconds, before and after the place.
pub data Meeting {
  place: Place,
  at: Moment,
  leader: Text,
  follower: Text,
  gap_before: Int?,
  gap_after: Int,
}

pub data Sighting { stop: Text, kind: Kind, at: Moment, buses: List<Text> }

// `joins` are the meetings after the first, by which the clump grew.
pub data Clump {
  buses: List<Text>,
  origin: Meeting,
  joins: List<Meeting>,
  sightings: List<Sighting>,
}

// A bus going by a point. `step` counts points along its way, and goes on from lap to lap.
data Pass { bus: Text, step: Int, at: Int }

// A day's passes, which the other fields refer to by index.
type Traffic {
  stops: [Id],
  clump_seconds: Int,
  passes: List<Pass>,      // by bus, and then by step
  runs: List<List<Size>>,  // passes of one point, each within `clump_seconds` of the one before
  run_of: List<Size>,      // for each pass
}

// Returns the clumps in the order that they formed.
pub fn find_clumps(stops: [Id], clump_seconds: Int, buses: [BusDay]) -> List<Clump> {
  traffic = Traffic.new(stops, clump_seconds, buses)
  var linked = UnionFind.new(), meetings = List.filled(traffic.runs.size, List<Meeting>())
  for index, run in traffic.runs {
    for rank in 1..run.size {
      (leader, follower) = (run[rank - 1], run[rank])
      if traffic.is_same_bus(leader, follower) { continue }
      match traffic.earlier_run(run[..rank], follower) {
        some(earlier) => _ = linked.union(index, earlier)
        none => meetings[index].push(traffic.meeting(leader, follower))
      }
    }
  }

  var runs_by_clump = Map<Size, List<Size>>(), clumps = List<Clump>()
  for index, run in traffic.runs {
    if run.any(pass => not traffic.is_same_bus(pass, run[0])) {
      runs_by_clump.get_or_insert(linked.find(index), []).push(index)
    }
  }

  for _, runs in runs_by_clump {
    clumps.push(
      Clump.of(runs.flat_map(run => meetings[run]), runs.map(run => traffic.sighting(run)))
    )
  }

  clumps.sort_by(clump => clump.origin.at)
  clumps
}

fn Clump.of(take meetings: List<Meeting>, take sightings: List<Sighting>) -> Clump {
  require not meetings.is_empty()  // Links only lead back in time, so they end at a meeting.

  meetings.sort_by(meeting => meeting.at)
  sightings.sort_by(sighting => sighting.at)
  buses = Set.of(sightings.flat_map(sighting => sighting.buses)).keys().sorted()
  origin = meetings.remove(0)
  Clump { buses, origin, joins: meetings, sightings }
}

fn Traffic.new(stops: [Id], clump_seconds: Int, buses: [BusDay]) -> Traffic {
  passes = buses.flat_map(day => passes_of(day, stops.size))
  points = 2 * stops.size
  var by_point = List.filled_by(passes.size, index => Size(index))
  by_point.sort_by(index => (passes[index].step % points, passes[index].at))

  var runs = List<List<Size>>(), run_of = List.filled(passes.size, Size(0))
  for index in by_point {
    pass = passes[index]
    is_close_behind = runs.last()?.last() is some(ahead)
      and passes[ahead].step % points == pass.step % points
      and pass.at - passes[ahead].at <= clump_seconds

    if not is_close_behind { runs.push([]) }
    runs[runs.size - 1].push(index)
    run_of[index] = runs.size - 1
  }

  Traffic { stops, clump_seconds, passes, runs, run_of }
}

fn passes_of(day: BusDay, stop_count: Int) -> List<Pass> {
  var passes = List<Pass>()
  for visit in day.visits {
    step = 2 * (visit.lap * stop_count + visit.position)
    if visit.arrived is some(at) { passes.push(Pass { bus: day.bus, step, at }) }
    if visit.departed is some(at) { passes.push(Pass { bus: day.bus, step: step + 1, at }) }
  }

  passes
}

fn Pass.kind(self) -> Kind {
  if @step % 2 == 0 { :arrival } else { :departure }
}

fn Traffic.steps_per_lap(self) -> Int { 2 * @stops.size }
fn Traffic.stop_of(self, pass: Pass) -> Text { @stops[pass.step / 2 % @stops.size] }
fn Traffic.is_same_bus(self, a: Size, b: Size) -> Bool { @passes[a].bus == @passes[b].bus }
fn Traffic.gap(self, a: Size, b: Size) -> Int { (@passes[a].at - @passes[b].at).abs() }

// Finds a run in which the follower was already with one of the buses ahead of it.
fn Traffic.earlier_run(self, ahead: [Size], follower: Size) -> Size? {
  for leader in reverse ahead {
    if @is_same_bus(leader, follower) { break }
    if @last_run_together(leader, follower) is some(run) { return run }
  }

  none
}

// Buses near the limit drift in and out of it. So that each return isn't a new clump, they haven't
// parted until they're over twice the limit apart, or a lap has gone by.
fn Traffic.last_run_together(self, leader: Size, follower: Size) -> Size? {
  var pair = (leader, follower)
  loop {
    (a, b) = try @previous_shared_point(pair.0, pair.1)
    if @run_of[a] == @run_of[b] { return @run_of[a] }
    is_a_lap_ago = @passes[leader].step - @passes[a].step >= @steps_per_lap()
    if is_a_lap_ago or @gap(a, b) > 2 * @clump_seconds { return none }
    pair = (a, b)
  }
}

// Given two buses' passes of one point, returns their passes of the nearest point before it that
// both reported, up to a lap back.
fn Traffic.previous_shared_point(self, first: Size, second: Size) -> (Size, Size)? {
  var a = try @previous_pass(first), b = try @previous_pass(second)
  loop {
    a_back = @passes[first].step - @passes[a].step
    b_back = @passes[second].step - @passes[b].step
    if max(a_back, b_back) > @steps_per_lap() { return none }
    if a_back == b_back { return (a, b) }
    if a_back < b_back { a = try @previous_pass(a) } else { b = try @previous_pass(b) }
  }
}

fn Traffic.previous_pass(self, index: Size) -> Size? {
  if index > 0 and @is_same_bus(index - 1, index) { index - 1 } else { none }
}

fn Traffic.meeting(self, leader: Size, follower: Size) -> Meeting {
  pass = @passes[follower]
  apart = @previous_shared_point(leader, follower)
  Meeting {
    place: match apart {
      some((_, earlier)) => @place_between(@passes[earlier], pass)
      none => :first_seen(AtStop { stop: @stop_of(pass) })
    },
    at: Moment.from_seconds(pass.at),
    leader: @passes[leader].bus,
    follower: pass.bus,
    gap_before: apart.map(((a, b)) => @gap(a, b)),
    gap_after: @gap(leader, follower),
  }
}

fn Traffic.place_between(self, apart: Pass, together: Pass) -> Place {
  stretch = Stretch { from: @stop_of(apart), to: @stop_of(together) }
  if together.step - apart.step > 1 { return :between(stretch) }
  match together.kind() {
    :arrival => :stretch(stretch)
    :departure => :stop(AtStop { stop: stretch.to })
  }
}

fn Traffic.sighting(self, run: Size) -> Sighting {
  first = @passes[@runs[run][0]]
  buses = @runs[run].map(index => copy @passes[index].bus)
  Sighting { stop: @stop_of(first), kind: first.kind(), at: Moment.from_seconds(first.at), buses }
}
