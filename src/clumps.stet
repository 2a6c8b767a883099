// Finds the buses that travel together, and follows them back to where they met.
//
// Buses that pass a point of the loop close behind one another make a *sighting*, and sightings
// that follow on from each other make a clump. The files in clumps/ take these steps:
// - points.stet says what a point is, and passes.stet finds when each bus went by each one.
// - runs.stet groups the passes that are close, and traffic.stet holds both for the later steps.
// - links.stet groups the runs of each clump, and finds where a new bus came in.
// - order.stet sorts what was found, by marks.stet, and meetings.stet names each meeting's place.
// - reply.stet has the types of the result, and in_outage.stet flags it afterwards.
import graph { UnionFind }
import json { Json }
import ./clumps/marks { Mark, Marked, sort_marked }
import ./clumps/points { kind_at, point_at, points_per_lap, stop_at }
import ./downtime { Downtimes }
import ./event { Kind }
import ./laps { BusDay, Visit, has_no_bus_twice }
import ./route { Id }
import ./service_day { Span }
import ./stays { are_visits_of, has_break, is_unbroken_since }

part clumps/passes, clumps/runs, clumps/traffic, clumps/links, clumps/order, clumps/meetings
part clumps/reply, clumps/in_outage
part blame, proofs/clumps

// Returns the clumps in the order that they formed.
pub fn find_clumps(stops: [Id], clump_seconds: Int, buses: [BusDay]) -> List<Clump> {
  proved require are_bus_days(buses, stops)

  // A clump is only blamed on a place that two of its buses entered apart and left together,
  // with no break in between.
  claim every clump in result { clump.is_fair(stops, clump_seconds, buses) }

  traffic = Traffic.new(stops, clump_seconds, buses)
  var links = traffic.link_runs()
  by_clump = traffic.runs_by_clump(edit links.linked)
  var clumps = by_clump.map((_, runs) => {
    traffic.clump(runs, runs.flat_map(run => links.encounters_in[run]))
  })

  sort_marked(stops, edit clumps)
  clumps.map(marked => marked.item)
}

// The clump has its origin's mark.
fn Traffic.clump(self, runs: [Size], encounters: [Encounter]) -> Marked<Clump> {
  require not encounters.is_empty()  // Links only lead back in time, so they end at an encounter.
  proved require @are_encounters(encounters)
  claim result.item.is_fair(@stops, @clump_seconds, @buses)

  seen = @runs_in_order(runs)
  sightings = seen.map(run => @sighting(run.item))
  buses = Set.of(sightings.flat_map(sighting => sighting.buses)).keys().sorted()

  met = @encounters_in_order(encounters)
  (origin, joins) = (@meeting(met[0].item), met[1..].map(later => @meeting(later.item)))
  Marked { mark: met[0].mark, item: Clump { buses, origin, joins, sightings } }
}

fn Traffic.sighting(self, run: Size) -> Sighting {
  first = @passes[@runs[run][0]]
  buses = @runs[run].map(index => copy @passes[index].bus)
  Sighting {
    stop: @stop_of(first),
    kind: kind_at(first.step),
    at: Moment.from_seconds(first.at),
    buses,
  }
}
