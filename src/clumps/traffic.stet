// A day's traffic, and following two buses back through it to where they met.
part of clumps

// A day's passes, which the other fields refer to by index.
type Traffic {
  stops: [Id],
  clump_seconds: Int,
  passes: List<Pass>,      // by bus, and then by step
  runs: List<List<Size>>,  // passes of one point, each within `clump_seconds` of the one before
  run_of: List<Size>,      // for each pass
  buses: ProofOnly<List<BusDay>>,
}
  claim every pass in @passes { is_reported(pass, @stops, @buses) }
  claim every pass in @passes { knows_last_break(pass, @buses) }
  claim go_forward(@passes)
  claim every run in @runs { is_together(run, @passes, @stops, @clump_seconds) }
  claim runs_are_apart(@run_of, @passes, @stops, @clump_seconds)

fn Traffic.new(stops: [Id], clump_seconds: Int, buses: [BusDay]) -> Traffic {
  proved require are_bus_days(buses, stops)
  claim result.stops == stops
    and result.clump_seconds == clump_seconds
    and identical(result.buses, proof_only(buses))

  passes = all_passes(stops, buses)
  (runs, run_of) = find_runs(passes, stops, clump_seconds)
  Traffic { stops, clump_seconds, passes, runs, run_of, buses: proof_only(buses) }
}

fn Traffic.stop_of(self, pass: Pass) -> Text { stop_at(pass.step, @stops) }
fn Traffic.is_same_bus(self, a: Size, b: Size) -> Bool { @passes[a].bus == @passes[b].bus }
fn Traffic.gap(self, a: Size, b: Size) -> Int { (@passes[a].at - @passes[b].at).abs() }

// The runs in which the follower was last with each of the buses ahead of it.
fn Traffic.earlier_runs(self, ahead: [Size], follower: Size) -> List<Size> {
  claim if result.is_empty()
      and ahead.last() is some(nearest)
      and not @is_same_bus(nearest, follower) {
    @were_apart(nearest, follower)
  }

  var runs = List<Size>()
  for rank, leader in reverse ahead {
    invariant if runs.is_empty() and rank < ahead.size {
      @were_apart(ahead[ahead.size - 1], follower)
    }

    if @is_same_bus(leader, follower) { break }
    if @last_run_together(leader, follower) is some(run) { runs.push(run) }
  }

  runs
}

// Buses near the limit drift in and out of it. So that each return isn't a new clump, they haven't
// parted until they're over twice the limit apart, or a lap has gone by.
fn Traffic.last_run_together(self, leader: Size, follower: Size) -> Size? {
  claim if result is none { @were_apart(leader, follower) }

  var pair = (leader, follower)
  loop {
    // The first step back settles the claim. Later ones only decide whether the clump is new.
    invariant pair == (leader, follower) or @were_apart(leader, follower)

    (a, b) = try @previous_shared_point(pair.0, pair.1)
    if @passes[leader].step - @passes[a].step > points_per_lap(@stops) { return none }
    if @run_of[a] == @run_of[b] { return @run_of[a] }
    if @gap(a, b) > 2 * @clump_seconds { return none }
    pair = (a, b)
  }
}

// Given two buses' passes of one point, returns their passes of the nearest point before it that
// both reported, up to a lap back and since the last break of each.
fn Traffic.previous_shared_point(self, first: Size, second: Size) -> (Size, Size)? {
  claim if result is some((then_first, then_second)) {
    @leads_to(then_first, first)
      and @leads_to(then_second, second)
      and @passes[first].step - @passes[then_first].step
        == @passes[second].step - @passes[then_second].step
      and @passes[first].step - @passes[then_first].step <= points_per_lap(@stops)
  }

  var a = try @previous_pass(first), b = try @previous_pass(second)
  loop {
    a_back = @passes[first].step - @passes[a].step
    b_back = @passes[second].step - @passes[b].step
    if max(a_back, b_back) > points_per_lap(@stops) { return none }
    if a_back == b_back { return (a, b) }
    if a_back < b_back { a = try @previous_pass(a) } else { b = try @previous_pass(b) }
  }
}

// A bus is never followed back through a break.
fn Traffic.previous_pass(self, index: Size) -> Size? {
  if index == 0 or not @is_same_bus(index - 1, index) { return none }
  if @passes[index - 1].resumed == @passes[index].resumed { index - 1 } else { none }
}

fn Traffic.meeting(self, leader: Size, follower: Size) -> Meeting {
  proved require leader < @passes.size, follower < @passes.size
  proved require @passes[leader].bus != @passes[follower].bus
  proved require is_behind(@passes[leader], @passes[follower], @stops, @clump_seconds)
  proved require @were_apart(leader, follower)
  claim result.is_fair(@stops, @clump_seconds, @buses)

  pass = @passes[follower]
  apart = @previous_shared_point(leader, follower)
  meeting = Meeting {
    place: match apart {
      some((_, earlier)) => @place_between(@passes[earlier], pass)
      none => :first_seen(AtStop { stop: @stop_of(pass) })
    },
    at: Moment.from_seconds(pass.at),
    leader: @passes[leader].bus,
    follower: pass.bus,
    gap_before: apart.map(((a, b)) => @gap(a, b)),
    gap_after: @gap(leader, follower),
    entered: match apart {
      some((a, b)) => min(@passes[a].at, @passes[b].at)
      none => @passes[leader].at
    },
  }

  prove meeting.is_fair(@stops, @clump_seconds, @buses) by {
    prove is_reported(pass, @stops, @buses) and is_reported(@passes[leader], @stops, @buses)
    same_point_same_stop(@passes[leader], pass, @stops)
    if apart is some((a, b)) {
      same_point_earlier(@passes[leader].step, pass.step, pass.step - @passes[b].step, @stops)
      same_point_same_stop(@passes[a], @passes[b], @stops)
      prove (@passes[a].at - @passes[b].at).abs() > @clump_seconds
      no_break_between(@passes[a], @passes[leader], @buses)  // for the leader
      no_break_between(@passes[b], pass, @buses)             // and for the follower
      prove crosses(meeting.place, @passes[a], @passes[leader], @stops, @buses)
      prove crosses(meeting.place, @passes[b], pass, @stops, @buses)
    }
  }

  meeting
}

fn Traffic.place_between(self, apart: Pass, together: Pass) -> Place {
  stretch = Stretch { from: @stop_of(apart), to: @stop_of(together) }
  if together.step - apart.step > 1 { return :between(stretch) }
  match kind_at(together.step) {
    :arrival => :stretch(stretch)
    :departure => :stop(AtStop { stop: stretch.to })
  }
}
