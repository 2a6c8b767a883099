// Orders clumps, meetings and sightings. The clock can't order those that share a second, and the
// loop has no beginning, so they're taken along the shortest part of the road that holds them all.
import ../route { Id }
import ./points { kind_at, points_per_lap, stop_at }

// When and where something happened. Its buses had come `driven` points within that very second.
pub data Mark { at: Int, point: Int, driven: Int }

pub data Marked<T> { mark: Mark, item: T }

fn Mark.set_out_from(self, stops: [Id]) -> Int {
  (@point - @driven).floor_mod(points_per_lap(stops))
}

fn Mark.distance(self, start: Int, stops: [Id]) -> Int {
  (@set_out_from(stops) - start).floor_mod(points_per_lap(stops)) + @driven
}

// By time, and then by the road. Those at one point keep their order.
pub fn sort_marked<T>(stops: [Id], edit items: List<Marked<T>>) {
  claim is_permutation(items, old items)

  var starts = Map<Int, Int>()
  marks = items.map(one => one.mark).sorted_by(mark => mark.at)
  for tied in marks.chunks_by(mark => mark.at) { starts[tied[0].at] = start_of(stops, tied) }
  items.sort_by(one => (one.mark.at, one.mark.distance(starts[one.mark.at], stops)))
}

// Of two parts that are as short, it takes the one whose first stop has the lower id.
fn start_of(stops: [Id], tied: [Mark]) -> Int {
  starts = Set.of(tied.map(mark => mark.set_out_from(stops))).keys()
  starts.min_by(start => {
    length = tied.map(mark => mark.distance(start, stops)).max() else panic("there are marks")
    (length, stop_at(start, stops), kind_at(start) is :departure)
  }) else panic("there are marks")
}
