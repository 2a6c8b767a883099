// The terms and lemmas by which `find_clumps` is proved to blame places fairly.
part of clumps

// What `bus_days` claims of its result.
spec fn are_bus_days(buses: [BusDay], stops: [Id]) -> Bool {
  has_no_bus_twice(buses) and every day in buses { are_visits_of(day.visits, stops, day.reports) }
}

spec fn is_part_of(pass: Pass, visit: Visit, stop_count: Int) -> Bool {
  is_pass_of(pass, visit, :arrival, stop_count) or is_pass_of(pass, visit, :departure, stop_count)
}

// The stop and the kind that are worked out from the pass's step are those that its bus reported.
spec fn is_reported(pass: Pass, stops: [Id], buses: [BusDay]) -> Bool {
  pass.step >= 0
    and stops.size > 0
    and was_seen(pass, stops[pass.step / 2 % stops.size], kind_at(pass.step), stops, buses)
}

spec fn knows_last_break(pass: Pass, buses: [BusDay]) -> Bool {
  opaque
  every day in buses {
    if day.bus == pass.bus { is_unbroken_since(pass.resumed, day.reports, pass.at) }
  }
}

spec fn are_in_order(visits: [Visit], stop_count: Int) -> Bool {
  every i in 1..visits.size {
    arrival_step(visits[i - 1], stop_count) + 1 < arrival_step(visits[i], stop_count)
  }
}

spec fn go_forward(passes: [Pass]) -> Bool {
  every i in 1..passes.size {
    passes[i - 1].bus != passes[i].bus or passes[i - 1].step < passes[i].step
  }
}

spec fn point_of(pass: Pass, stops: [Id]) -> Int {
  if stops.size == 0 { 0 } else { point_at(pass.step, stops) }
}

spec fn is_behind(leader: Pass, follower: Pass, stops: [Id], clump_seconds: Int) -> Bool {
  point_of(leader, stops) == point_of(follower, stops)
    and 0 <= follower.at - leader.at <= clump_seconds
}

spec fn is_together(run: [Size], passes: [Pass], stops: [Id], clump_seconds: Int) -> Bool {
  (every index in run { index < passes.size }) and every rank in 1..run.size {
    is_behind(passes[run[rank - 1]], passes[run[rank]], stops, clump_seconds)
  }
}

spec fn runs_are_apart(run_of: [Size], passes: [Pass], stops: [Id], clump_seconds: Int) -> Bool {
  run_of.size == passes.size and every a in 0..passes.size {
    every b in 0..passes.size {
      run_of[a] == run_of[b] or not is_behind(passes[a], passes[b], stops, clump_seconds)
    }
  }
}

// Whether these are one bus's passes, with `from` the earlier and no break between them.
spec fn Traffic.leads_to(self, from: Size, to: Size) -> Bool {
  from < to < @passes.size
    and @passes[from].bus == @passes[to].bus
    and @passes[from].resumed == @passes[to].resumed
    and @passes[from].step < @passes[to].step
}

// They weren't in one run at the last point that both reported, if there is one.
spec fn Traffic.were_apart(self, leader: Size, follower: Size) -> Bool {
  (a, b) = @previous_shared_point(leader, follower) else return true
  @run_of.get(a) != @run_of.get(b)
}

// Two buses are together, and weren't at the last point that both reported.
spec fn Traffic.is_encounter(self, encounter: Encounter) -> Bool {
  (leader, follower) = (encounter.leader, encounter.follower)
  leader < @passes.size
    and follower < @passes.size
    and @passes[leader].bus != @passes[follower].bus
    and is_behind(@passes[leader], @passes[follower], @stops, @clump_seconds)
    and @were_apart(leader, follower)
}

spec fn Traffic.are_encounters(self, encounters: [Encounter]) -> Bool {
  every encounter in encounters { @is_encounter(encounter) }
}

proof fn visits_go_forward(day: BusDay, stops: [Id]) {
  require are_visits_of(day.visits, stops, day.reports)
  claim every visit in day.visits { 0 <= visit.position < stops.size and visit.lap >= 1 }
  claim are_in_order(day.visits, stops.size)
}

proof fn passes_are_reported(pass: Pass, day: BusDay, stops: [Id], buses: [BusDay]) {
  require any other in buses { identical(other, day) }
  require pass.bus == day.bus
  require every visit in day.visits { 0 <= visit.position < stops.size and visit.lap >= 1 }
  require any visit in day.visits { is_part_of(pass, visit, stops.size) }
  claim is_reported(pass, stops, buses)
}

proof fn no_break_between(a: Pass, b: Pass, buses: [BusDay]) {
  require a.bus == b.bus, a.resumed == b.resumed
  require knows_last_break(a, buses), knows_last_break(b, buses)
  claim not takes_break(a, b, buses)
}

proof fn same_point_same_stop(a: Pass, b: Pass, stops: [Id]) {
  require a.step >= 0, b.step >= 0, stops.size > 0
  require point_of(a, stops) == point_of(b, stops)
  claim a.step / 2 % stops.size == b.step / 2 % stops.size and a.step % 2 == b.step % 2
}

proof fn same_point_earlier(a: Int, b: Int, back: Int, stops: [Id]) {
  require stops.size > 0, 0 <= back <= a, back <= b, point_at(a, stops) == point_at(b, stops)
  claim point_at(a - back, stops) == point_at(b - back, stops)
}
