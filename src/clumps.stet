// Finds the buses that travel together, and follows them back to where they met.
//
// The loop has two *points* for each stop: arriving there, and leaving. So from one point to the
// next, a bus is either at a stop or on a stretch of road. Buses that pass a point close behind one
// another make a *sighting*, and sightings that follow on from each other make a clump.
import graph { UnionFind }
import json { Json }
import ./downtime { Downtimes }
import ./event { Kind }
import ./laps { BusDay, Visit, has_no_bus_twice }
import ./route { Id }
import ./service_day { Span }
import ./stays { are_visits_of, has_break, is_unbroken_since }
import ./ties { Mark, sort_marked }

part blame, proofs/clumps

pub data AtStop { stop: Text }
pub data Stretch { from: Text, to: Text }

pub type Place =
  | stop(AtStop)        // They arrived apart, and left together.
  | stretch(Stretch)    // They left one stop apart, and reached the next together.
  | between(Stretch)    // Events are missing, so it was at these stops or anywhere between them.
  | first_seen(AtStop)  // They have no earlier point in common, as when one begins its shift.

pub Place is Json { tag = :member("kind") }

// Two buses that came together. The gaps are in seconds, before and after the place.
pub data Meeting {
  place: Place,
  at: Moment,
  leader: Text,
  follower: Text,
  gap_before: Int?,
  gap_after: Int,
  entered: Int = 0,  // when the earlier bus entered the place, or was first seen there
  in_outage: Bool = false,
}

pub Meeting is Json { skip entered }

pub data Sighting { stop: Text, kind: Kind, at: Moment, buses: List<Text> }

// `joins` are the meetings after the first, by which the clump grew.
pub data Clump {
  buses: List<Text>,
  origin: Meeting,
  joins: List<Meeting>,
  sightings: List<Sighting>,
}

pub fn Clump.flag_outages(edit self, edit downtimes: Downtimes) {
  @origin.in_outage = @origin.is_caught(edit downtimes)
  for edit join in @joins { join.in_outage = join.is_caught(edit downtimes) }
}

fn Meeting.is_caught(self, edit downtimes: Downtimes) -> Bool {
  span = Span { start: @entered, end: @at.seconds() }
  match @place {
    :stop(at) | :first_seen(at) => downtimes.catches(at.stop, span)
    :stretch(road) | :between(road) => {
      downtimes.catches(road.from, span) or downtimes.catches(road.to, span)
    }
  }
}

// A bus going by a point. `step` counts points along its way, and goes on from lap to lap.
data Pass {
  bus: Text,
  step: Int,
  at: Int,
  resumed: Int?,  // when its last break ended
}

// A day's passes, which the other fields refer to by index.
type Traffic {
  stops: [Id],
  clump_seconds: Int,
  passes: List<Pass>,      // by bus, and then by step
  runs: List<List<Size>>,  // passes of one point, each within `clump_seconds` of the one before
  run_of: List<Size>,      // for each pass
  buses: ProofOnly<List<BusDay>>,
}
  claim every pass in @passes { is_reported(pass, @stops, @buses) }
  claim every pass in @passes { knows_last_break(pass, @buses) }
  claim go_forward(@passes)
  claim every run in @runs { is_together(run, @passes, 2 * @stops.size, @clump_seconds) }
  claim runs_are_apart(@run_of, @passes, 2 * @stops.size, @clump_seconds)

// Returns the clumps in the order that they formed.
pub fn find_clumps(stops: [Id], clump_seconds: Int, buses: [BusDay]) -> List<Clump> {
  proved require are_bus_days(buses, stops)

  // A clump is only blamed on a place that two of its buses entered apart and left together,
  // with no break in between.
  claim every clump in result { clump.is_fair(stops, clump_seconds, buses) }

  traffic = Traffic.new(stops, clump_seconds, buses)
  var linked = UnionFind.new(), meetings = List.filled(traffic.runs.size, List<(Mark, Meeting)>())
  for index, run in traffic.runs {
    invariant every found in meetings {
      every met in found { met.1.is_fair(stops, clump_seconds, buses) }
    }

    for rank in 1..run.size {
      (leader, follower) = (run[rank - 1], run[rank])
      if traffic.is_same_bus(leader, follower) { continue }
      earlier_runs = traffic.earlier_runs(run[..rank], follower)
      for earlier in earlier_runs { _ = linked.union(index, earlier) }

      // A bus that's in a run twice, as when it leaves a stop again, only joins it the first time.
      is_new = earlier_runs.is_empty()
        and run[..rank].find_last_where(pass => traffic.is_same_bus(pass, follower)) is none

      if is_new {
        mark = traffic.mark(follower, [leader, follower])
        meetings[index].push((mark, traffic.meeting(leader, follower)))
      }
    }
  }

  var runs_by_clump = Map<Size, List<Size>>(), clumps = List<(Mark, Clump)>()
  for index, run in traffic.runs {
    if run.any(pass => not traffic.is_same_bus(pass, run[0])) {
      runs_by_clump.get_or_insert(linked.find(index), []).push(index)
    }
  }

  for _, runs in runs_by_clump {
    invariant every formed in clumps { formed.1.is_fair(stops, clump_seconds, buses) }

    clumps.push(traffic.clump(runs, runs.flat_map(run => meetings[run])))
  }

  sort_marked(stops, edit clumps)
  clumps.map(formed => formed.1)
}

// Returns the clump with its origin's mark.
fn Traffic.clump(self, runs: [Size], take meetings: List<(Mark, Meeting)>) -> (Mark, Clump) {
  require not meetings.is_empty()  // Links only lead back in time, so they end at a meeting.
  claim (any met in old meetings { met.1 == result.1.origin }) and every join in result.1.joins {
    any met in old meetings { met.1 == join }
  }

  var seen = runs.map(run => (@mark(@runs[run][0], @runs[run]), run))
  sort_marked(@stops, edit seen)
  sightings = seen.map(((_, run)) => @sighting(run))
  buses = Set.of(sightings.flat_map(sighting => sighting.buses)).keys().sorted()

  sort_marked(@stops, edit meetings)
  (formed, origin) = meetings.remove(0)
  (formed, Clump { buses, origin, joins: meetings.map(met => met.1), sightings })
}

fn Traffic.new(stops: [Id], clump_seconds: Int, buses: [BusDay]) -> Traffic {
  proved require are_bus_days(buses, stops)
  claim result.stops == stops
    and result.clump_seconds == clump_seconds
    and identical(result.buses, proof_only(buses))

  passes = all_passes(stops, buses)
  (runs, run_of) = find_runs(passes, 2 * stops.size, clump_seconds)
  Traffic { stops, clump_seconds, passes, runs, run_of, buses: proof_only(buses) }
}

// Returns the runs, and the run that each pass is in.
fn find_runs(passes: [Pass], points: Int, clump_seconds: Int) -> (List<List<Size>>, List<Size>) {
  claim every run in result.0 { is_together(run, passes, points, clump_seconds) }
  claim runs_are_apart(result.1, passes, points, clump_seconds)

  var by_point = List.filled_by(passes.size, index => Size(index))
  by_point.sort_by(index => (passes[index].step % points, passes[index].at))

  var runs = List<List<Size>>(), run_of = List.filled(passes.size, Size(0))
  for done, index in by_point {
    invariant if done > 0 {
      runs[runs.size - 1].last() == by_point[done - 1]
        and run_of[by_point[done - 1]] == runs.size - 1
    }

    invariant every j in 0..done {
      every i in 0..j {
        run_of[by_point[i]] == run_of[by_point[j]]
          or not is_behind(passes[by_point[i]], passes[by_point[j]], points, clump_seconds)
      }
    }

    pass = passes[index]
    is_close_behind = runs.last()?.last() is some(ahead)
      and passes[ahead].step % points == pass.step % points
      and pass.at - passes[ahead].at <= clump_seconds

    if not is_close_behind { runs.push([]) }
    runs[runs.size - 1].push(index)
    run_of[index] = runs.size - 1
  }

  (runs, run_of)
}

fn all_passes(stops: [Id], buses: [BusDay]) -> List<Pass> {
  proved require are_bus_days(buses, stops)
  claim every pass in result { is_reported(pass, stops, buses) }
  claim every pass in result { knows_last_break(pass, buses) }
  claim go_forward(result)

  var passes = List<Pass>()
  for done, day in buses {
    invariant every pass in passes {
      any i in 0..done { buses[i].bus == pass.bus }
    }

    proof visits_go_forward(day, stops)
    own = passes_of(day, stops.size)
    prove every pass in own { is_reported(pass, stops, buses) } by {
      passes_are_reported(pass, day, stops, buses)
    }

    passes.append(own)
  }

  passes
}

fn passes_of(day: BusDay, stop_count: Int) -> List<Pass> {
  proved require are_in_order(day.visits, stop_count)
  claim every pass in result { pass.bus == day.bus }
  claim every pass in result { is_unbroken_since(pass.resumed, day.reports, pass.at) }
  claim every pass in result {
    any visit in day.visits { is_part_of(pass, visit, stop_count) }
  }

  claim go_forward(result)

  var passes = List<Pass>()
  for done, visit in day.visits {
    invariant if done < day.visits.size and passes.last() is some(last) {
      last.step < arrival_step(day.visits[done], stop_count)
    }

    step = 2 * (visit.lap * stop_count + visit.position)
    if visit.arrived is some(at) {
      passes.push(Pass { bus: day.bus, step, at, resumed: day.resumed(at) })
    }

    // If it has arrived again since, its real departure is still to come, or was never posted.
    if visit.departed is some(at) and not visit.is_standing {
      passes.push(Pass { bus: day.bus, step: step + 1, at, resumed: day.resumed(at) })
    }
  }

  passes
}

fn Pass.kind(self) -> Kind {
  if @step % 2 == 0 { :arrival } else { :departure }
}

fn Traffic.steps_per_lap(self) -> Int { 2 * @stops.size }
fn Traffic.stop_of(self, pass: Pass) -> Text { @stops[pass.step / 2 % @stops.size] }
fn Traffic.is_same_bus(self, a: Size, b: Size) -> Bool { @passes[a].bus == @passes[b].bus }
fn Traffic.gap(self, a: Size, b: Size) -> Int { (@passes[a].at - @passes[b].at).abs() }

// The runs in which the follower was last with each of the buses ahead of it.
fn Traffic.earlier_runs(self, ahead: [Size], follower: Size) -> List<Size> {
  claim if result.is_empty()
      and ahead.last() is some(nearest)
      and not @is_same_bus(nearest, follower) {
    @were_apart(nearest, follower)
  }

  var runs = List<Size>()
  for rank, leader in reverse ahead {
    invariant if runs.is_empty() and rank < ahead.size {
      @were_apart(ahead[ahead.size - 1], follower)
    }

    if @is_same_bus(leader, follower) { break }
    if @last_run_together(leader, follower) is some(run) { runs.push(run) }
  }

  runs
}

// Buses near the limit drift in and out of it. So that each return isn't a new clump, they haven't
// parted until they're over twice the limit apart, or a lap has gone by.
fn Traffic.last_run_together(self, leader: Size, follower: Size) -> Size? {
  claim if result is none { @were_apart(leader, follower) }

  var pair = (leader, follower)
  loop {
    // The first step back settles the claim. Later ones only decide whether the clump is new.
    invariant pair == (leader, follower) or @were_apart(leader, follower)

    (a, b) = try @previous_shared_point(pair.0, pair.1)
    if @passes[leader].step - @passes[a].step > @steps_per_lap() { return none }
    if @run_of[a] == @run_of[b] { return @run_of[a] }
    if @gap(a, b) > 2 * @clump_seconds { return none }
    pair = (a, b)
  }
}

// Given two buses' passes of one point, returns their passes of the nearest point before it that
// both reported, up to a lap back and since the last break of each.
fn Traffic.previous_shared_point(self, first: Size, second: Size) -> (Size, Size)? {
  claim if result is some((then_first, then_second)) {
    @leads_to(then_first, first)
      and @leads_to(then_second, second)
      and @passes[first].step - @passes[then_first].step
        == @passes[second].step - @passes[then_second].step
      and @passes[first].step - @passes[then_first].step <= 2 * @stops.size
  }

  var a = try @previous_pass(first), b = try @previous_pass(second)
  loop {
    a_back = @passes[first].step - @passes[a].step
    b_back = @passes[second].step - @passes[b].step
    if max(a_back, b_back) > @steps_per_lap() { return none }
    if a_back == b_back { return (a, b) }
    if a_back < b_back { a = try @previous_pass(a) } else { b = try @previous_pass(b) }
  }
}

// A bus is never followed back through a break.
fn Traffic.previous_pass(self, index: Size) -> Size? {
  if index == 0 or not @is_same_bus(index - 1, index) { return none }
  if @passes[index - 1].resumed == @passes[index].resumed { index - 1 } else { none }
}

fn Traffic.meeting(self, leader: Size, follower: Size) -> Meeting {
  proved require leader < @passes.size, follower < @passes.size
  proved require @passes[leader].bus != @passes[follower].bus
  proved require is_behind(@passes[leader], @passes[follower], 2 * @stops.size, @clump_seconds)
  proved require @were_apart(leader, follower)
  claim result.is_fair(@stops, @clump_seconds, @buses)

  pass = @passes[follower]
  apart = @previous_shared_point(leader, follower)
  meeting = Meeting {
    place: match apart {
      some((_, earlier)) => @place_between(@passes[earlier], pass)
      none => :first_seen(AtStop { stop: @stop_of(pass) })
    },
    at: Moment.from_seconds(pass.at),
    leader: @passes[leader].bus,
    follower: pass.bus,
    gap_before: apart.map(((a, b)) => @gap(a, b)),
    gap_after: @gap(leader, follower),
    entered: match apart {
      some((a, b)) => min(@passes[a].at, @passes[b].at)
      none => @passes[leader].at
    },
  }

  prove meeting.is_fair(@stops, @clump_seconds, @buses) by {
    prove is_reported(pass, @stops, @buses) and is_reported(@passes[leader], @stops, @buses)
    same_point_same_stop(@passes[leader], pass, @stops)
    if apart is some((a, b)) {
      same_point_earlier(
        @passes[leader].step,
        pass.step,
        pass.step - @passes[b].step,
        2 * @stops.size,
      )
      same_point_same_stop(@passes[a], @passes[b], @stops)
      prove (@passes[a].at - @passes[b].at).abs() > @clump_seconds
      no_break_between(@passes[a], @passes[leader], @buses)  // for the leader
      no_break_between(@passes[b], pass, @buses)             // and for the follower
      prove crosses(meeting.place, @passes[a], @passes[leader], @stops, @buses)
      prove crosses(meeting.place, @passes[b], pass, @stops, @buses)
    }
  }

  meeting
}

fn Traffic.place_between(self, apart: Pass, together: Pass) -> Place {
  stretch = Stretch { from: @stop_of(apart), to: @stop_of(together) }
  if together.step - apart.step > 1 { return :between(stretch) }
  match together.kind() {
    :arrival => :stretch(stretch)
    :departure => :stop(AtStop { stop: stretch.to })
  }
}

// The time and point of a pass, and the furthest that any of `together` came to it in that second.
fn Traffic.mark(self, index: Size, together: [Size]) -> Mark {
  pass = @passes[index]
  var driven = 0
  for other in together {
    if @passes[other].at == pass.at { driven = max(driven, @steps_in_second(other)) }
  }

  Mark { at: pass.at, point: pass.step % @steps_per_lap(), driven }
}

fn Traffic.steps_in_second(self, last: Size) -> Int {
  var first = last
  while @previous_pass(first) is some(earlier) and @passes[earlier].at == @passes[last].at {
    first = earlier
  }

  @passes[last].step - @passes[first].step
}

fn Traffic.sighting(self, run: Size) -> Sighting {
  first = @passes[@runs[run][0]]
  buses = @runs[run].map(index => copy @passes[index].bus)
  Sighting { stop: @stop_of(first), kind: first.kind(), at: Moment.from_seconds(first.at), buses }
}
