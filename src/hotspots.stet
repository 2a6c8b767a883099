// Ranks the places where clumps form.
import ./clumps { Clump, Place }

pub data Hotspot { place: Place, clumps_formed: Int = 0, joins: Int = 0 }

pub type Hotspots { by_place: Map<Place, Hotspot> }

pub fn Hotspots.new() -> Hotspots { Hotspots { by_place: Map() } }

// Leaves out an origin or a join that's caught by an outage.
pub fn Hotspots.add(edit self, clump: Clump) {
  place = clump.origin.place
  if not clump.origin.in_outage {
    @by_place.get_or_insert(place, Hotspot { place }).clumps_formed += 1
  }

  for join in clump.joins {
    if join.in_outage { continue }
    @by_place.get_or_insert(join.place, Hotspot { place: join.place }).joins += 1
  }
}

pub fn Hotspots.worst_first(self) -> List<Hotspot> {
  @by_place.values().sorted_by(spot => (-spot.clumps_formed, -spot.joins))
}
