// Finds the buses that travel together, and follows them back to where they met.
//
// Buses that pass a point of the loop close behind one another make a *sighting*, and sightings
// that follow on from each other make a clump. clumps/points.stet says what a point is.
import graph { UnionFind }
import json { Json }
import ./clumps/marks { Mark, sort_marked }
import ./clumps/points { kind_at, point_at, points_per_lap, stop_at }
import ./downtime { Downtimes }
import ./event { Kind }
import ./laps { BusDay, Visit, has_no_bus_twice }
import ./route { Id }
import ./service_day { Span }
import ./stays { are_visits_of, has_break, is_unbroken_since }

part clumps/reply, clumps/passes, clumps/runs, clumps/traffic, clumps/in_outage
part blame, proofs/clumps

// Returns the clumps in the order that they formed.
pub fn find_clumps(stops: [Id], clump_seconds: Int, buses: [BusDay]) -> List<Clump> {
  proved require are_bus_days(buses, stops)

  // A clump is only blamed on a place that two of its buses entered apart and left together,
  // with no break in between.
  claim every clump in result { clump.is_fair(stops, clump_seconds, buses) }

  traffic = Traffic.new(stops, clump_seconds, buses)
  var linked = UnionFind.new(), meetings = List.filled(traffic.runs.size, List<(Mark, Meeting)>())
  for index, run in traffic.runs {
    invariant every found in meetings {
      every met in found { met.1.is_fair(stops, clump_seconds, buses) }
    }

    for rank in 1..run.size {
      (leader, follower) = (run[rank - 1], run[rank])
      if traffic.is_same_bus(leader, follower) { continue }
      earlier_runs = traffic.earlier_runs(run[..rank], follower)
      for earlier in earlier_runs { _ = linked.union(index, earlier) }

      // A bus that's in a run twice, as when it leaves a stop again, only joins it the first time.
      is_new = earlier_runs.is_empty()
        and run[..rank].find_last_where(pass => traffic.is_same_bus(pass, follower)) is none

      if is_new {
        mark = traffic.mark(follower, [leader, follower])
        meetings[index].push((mark, traffic.meeting(leader, follower)))
      }
    }
  }

  var runs_by_clump = Map<Size, List<Size>>(), clumps = List<(Mark, Clump)>()
  for index, run in traffic.runs {
    if run.any(pass => not traffic.is_same_bus(pass, run[0])) {
      runs_by_clump.get_or_insert(linked.find(index), []).push(index)
    }
  }

  for _, runs in runs_by_clump {
    invariant every formed in clumps { formed.1.is_fair(stops, clump_seconds, buses) }

    clumps.push(traffic.clump(runs, runs.flat_map(run => meetings[run])))
  }

  sort_marked(stops, edit clumps)
  clumps.map(formed => formed.1)
}

// Returns the clump with its origin's mark.
fn Traffic.clump(self, runs: [Size], take meetings: List<(Mark, Meeting)>) -> (Mark, Clump) {
  require not meetings.is_empty()  // Links only lead back in time, so they end at a meeting.
  claim (any met in old meetings { met.1 == result.1.origin }) and every join in result.1.joins {
    any met in old meetings { met.1 == join }
  }

  var seen = runs.map(run => (@mark(@runs[run][0], @runs[run]), run))
  sort_marked(@stops, edit seen)
  sightings = seen.map(((_, run)) => @sighting(run))
  buses = Set.of(sightings.flat_map(sighting => sighting.buses)).keys().sorted()

  sort_marked(@stops, edit meetings)
  (formed, origin) = meetings.remove(0)
  (formed, Clump { buses, origin, joins: meetings.map(met => met.1), sightings })
}

// The time and point of a pass, and the furthest that any of `together` came to it in that second.
fn Traffic.mark(self, index: Size, together: [Size]) -> Mark {
  pass = @passes[index]
  var driven = 0
  for other in together {
    if @passes[other].at == pass.at { driven = max(driven, @steps_in_second(other)) }
  }

  Mark { at: pass.at, point: point_at(pass.step, @stops), driven }
}

fn Traffic.steps_in_second(self, last: Size) -> Int {
  var first = last
  while @previous_pass(first) is some(earlier) and @passes[earlier].at == @passes[last].at {
    first = earlier
  }

  @passes[last].step - @passes[first].step
}

fn Traffic.sighting(self, run: Size) -> Sighting {
  first = @passes[@runs[run][0]]
  buses = @runs[run].map(index => copy @passes[index].bus)
  Sighting {
    stop: @stop_of(first),
    kind: kind_at(first.step),
    at: Moment.from_seconds(first.at),
    buses,
  }
}
