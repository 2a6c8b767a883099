// Turns the buses' visits into passes.
part of clumps

// A bus going by a point.
data Pass {
  bus: Text,
  step: Int,
  at: Int,
  resumed: Int?,  // when its last break ended
}

fn all_passes(stops: [Id], buses: [BusDay]) -> List<Pass> {
  proved require are_bus_days(buses, stops)
  claim every pass in result { is_reported(pass, stops, buses) }
  claim every pass in result { knows_last_break(pass, buses) }
  claim go_forward(result)

  var passes = List<Pass>()
  for done, day in buses {
    invariant every pass in passes {
      any i in 0..done { buses[i].bus == pass.bus }
    }

    proof visits_go_forward(day, stops)
    own = passes_of(day, stops.size)
    prove every pass in own { is_reported(pass, stops, buses) } by {
      passes_are_reported(pass, day, stops, buses)
    }

    passes.append(own)
  }

  passes
}

fn passes_of(day: BusDay, stop_count: Int) -> List<Pass> {
  proved require are_in_order(day.visits, stop_count)
  claim every pass in result { pass.bus == day.bus }
  claim every pass in result { is_unbroken_since(pass.resumed, day.reports, pass.at) }
  claim every pass in result {
    any visit in day.visits { is_part_of(pass, visit, stop_count) }
  }

  claim go_forward(result)

  var passes = List<Pass>()
  for done, visit in day.visits {
    invariant if done < day.visits.size and passes.last() is some(last) {
      last.step < arrival_step(day.visits[done], stop_count)
    }

    step = 2 * (visit.lap * stop_count + visit.position)
    if visit.arrived is some(at) {
      passes.push(Pass { bus: day.bus, step, at, resumed: day.resumed(at) })
    }

    // If it has arrived again since, its real departure is still to come, or was never posted.
    if visit.departed is some(at) and not visit.is_standing {
      passes.push(Pass { bus: day.bus, step: step + 1, at, resumed: day.resumed(at) })
    }
  }

  passes
}
