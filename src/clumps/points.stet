// The loop has two *points* for each stop: arriving there, and leaving. So from one point to the
// next, a bus is either at a stop or on a stretch of road. Point 0 is arriving at the first stop.
//
// A *step* counts the points along a bus's way, and goes on from lap to lap.
import ../event { Kind }
import ../route { Id }

pub fn points_per_lap(stops: [Id]) -> Int { 2 * stops.size }
pub fn point_at(step: Int, stops: [Id]) -> Int { step % points_per_lap(stops) }
pub fn stop_at(step: Int, stops: [Id]) -> Str { stops[step / 2 % stops.size] }

pub fn kind_at(step: Int) -> Kind {
  if step % 2 == 0 { :arrival } else { :departure }
}
