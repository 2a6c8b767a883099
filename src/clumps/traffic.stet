// A day's traffic, and following buses back through it.
part of clumps

// A day's passes, which the other fields refer to by index.
type Traffic {
  stops: [Id],
  clump_seconds: Int,
  passes: List<Pass>,      // by bus, and then by step
  runs: List<List<Size>>,  // passes of one point, each within `clump_seconds` of the one before
  run_of: List<Size>,      // for each pass
  buses: ProofOnly<List<BusDay>>,
}
  claim every pass in @passes { is_reported(pass, @stops, @buses) }
  claim every pass in @passes { knows_last_break(pass, @buses) }
  claim go_forward(@passes)
  claim every run in @runs { is_together(run, @passes, @stops, @clump_seconds) }
  claim runs_are_apart(@run_of, @passes, @stops, @clump_seconds)

fn Traffic.new(stops: [Id], clump_seconds: Int, buses: [BusDay]) -> Traffic {
  proved require are_bus_days(buses, stops)
  claim result.stops == stops
    and result.clump_seconds == clump_seconds
    and identical(result.buses, proof_only(buses))

  passes = all_passes(stops, buses)
  (runs, run_of) = find_runs(passes, stops, clump_seconds)
  Traffic { stops, clump_seconds, passes, runs, run_of, buses: proof_only(buses) }
}

fn Traffic.stop_of(self, pass: Pass) -> Text { stop_at(pass.step, @stops) }
fn Traffic.is_same_bus(self, a: Size, b: Size) -> Bool { @passes[a].bus == @passes[b].bus }
fn Traffic.gap(self, a: Size, b: Size) -> Int { (@passes[a].at - @passes[b].at).abs() }

// Given two buses' passes of one point, returns their passes of the nearest point before it that
// both reported, up to a lap back and since the last break of each.
fn Traffic.previous_shared_point(self, first: Size, second: Size) -> (Size, Size)? {
  claim if result is some((then_first, then_second)) {
    @leads_to(then_first, first)
      and @leads_to(then_second, second)
      and @passes[first].step - @passes[then_first].step
        == @passes[second].step - @passes[then_second].step
      and @passes[first].step - @passes[then_first].step <= points_per_lap(@stops)
  }

  var a = try @previous_pass(first), b = try @previous_pass(second)
  loop {
    a_back = @passes[first].step - @passes[a].step
    b_back = @passes[second].step - @passes[b].step
    if max(a_back, b_back) > points_per_lap(@stops) { return none }
    if a_back == b_back { return (a, b) }
    if a_back < b_back { a = try @previous_pass(a) } else { b = try @previous_pass(b) }
  }
}

// A bus is never followed back through a break.
fn Traffic.previous_pass(self, index: Size) -> Size? {
  if index == 0 or not @is_same_bus(index - 1, index) { return none }
  if @passes[index - 1].resumed == @passes[index].resumed { index - 1 } else { none }
}
