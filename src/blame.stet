// What it means to blame a place fairly, in terms of the buses' visits. It counts the points of the
// loop for itself, so that a slip in clumps/points.stet isn't in the claim too.
part of clumps

spec fn Clump.is_fair(self, stops: [Id], clump_seconds: Int, buses: [BusDay]) -> Bool {
  @origin.is_fair(stops, clump_seconds, buses)
    and every join in @joins { join.is_fair(stops, clump_seconds, buses) }
}

spec fn Meeting.is_fair(self, stops: [Id], clump_seconds: Int, buses: [BusDay]) -> Bool {
  opaque
  any leader: Pass {
    any follower: Pass {
      @ends_with(leader, follower, clump_seconds)
        and @explains(leader, follower, stops, clump_seconds, buses)
    }
  }
}

// The two buses that it names were together, at the time and with the gap that it gives.
spec fn Meeting.ends_with(self, leader: Pass, follower: Pass, clump_seconds: Int) -> Bool {
  leader.bus == @leader
    and follower.bus == @follower
    and @leader != @follower
    and follower.at == @at.seconds()
    and follower.at - leader.at == @gap_after
    and 0 <= @gap_after <= clump_seconds
}

// Both buses had just come through its place, and were apart when they entered it. `entered` is
// the earlier of those two times.
spec fn Meeting.explains(
  self,
  leader: Pass,
  follower: Pass,
  stops: [Id],
  clump_seconds: Int,
  buses: [BusDay],
) -> Bool {
  if @place is :first_seen(at) {
    return @gap_before is none and @entered == leader.at and any kind: Kind {
      was_seen(leader, at.stop, kind, stops, buses)
        and was_seen(follower, at.stop, kind, stops, buses)
    }
  }

  any leader_in: Pass {
    any follower_in: Pass {
      crosses(@place, leader_in, leader, stops, buses)
        and crosses(@place, follower_in, follower, stops, buses)
        and leader.step - leader_in.step == follower.step - follower_in.step
        and leader.step % 2 == follower.step % 2
        and @gap_before is some(gap)
        and gap == (leader_in.at - follower_in.at).abs()
        and gap > clump_seconds
        and @entered == min(leader_in.at, follower_in.at)
    }
  }
}

// Whether one bus entered and left the place with these passes, in one go.
spec fn crosses(place: Place, entering: Pass, leaving: Pass, stops: [Id], buses: [BusDay]) -> Bool {
  if entering.bus != leaving.bus or takes_break(entering, leaving, buses) { return false }
  steps = leaving.step - entering.step
  match place {
    :stop(at) => steps == 1
      and was_seen(entering, at.stop, :arrival, stops, buses)
      and was_seen(leaving, at.stop, :departure, stops, buses)
    :stretch(road) => steps == 1
      and was_seen(entering, road.from, :departure, stops, buses)
      and was_seen(leaving, road.to, :arrival, stops, buses)
    :between(road) => 1 < steps <= 2 * stops.size
      and (any kind: Kind { was_seen(entering, road.from, kind, stops, buses) })
      and (any kind: Kind { was_seen(leaving, road.to, kind, stops, buses) })
    :first_seen(_) => false
  }
}

spec fn takes_break(entering: Pass, leaving: Pass, buses: [BusDay]) -> Bool {
  opaque
  any day in buses {
    day.bus == leaving.bus and has_break(day.reports, entering.at, leaving.at)
  }
}

// Whether the pass is the arrival, or the departure, of one of its bus's visits to the stop.
spec fn was_seen(pass: Pass, stop: Str, kind: Kind, stops: [Id], buses: [BusDay]) -> Bool {
  opaque
  any day in buses {
    day.bus == pass.bus and any visit in day.visits {
      stops.get(visit.position) is some(id)
        and id == stop
        and is_pass_of(pass, visit, kind, stops.size)
    }
  }
}

// A bus that arrived again didn't enter the next stretch when it left before that.
spec fn is_pass_of(pass: Pass, visit: Visit, kind: Kind, stop_count: Int) -> Bool {
  match kind {
    :arrival => visit.arrived == pass.at and pass.step == arrival_step(visit, stop_count)
    :departure => visit.departed == pass.at
      and not visit.is_standing
      and pass.step == arrival_step(visit, stop_count) + 1
  }
}

spec fn arrival_step(visit: Visit, stop_count: Int) -> Int {
  2 * (visit.lap * stop_count + visit.position)
}
