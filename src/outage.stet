// A time that dispatchers have marked, as when trackers failed or a stop was closed.
import ./route { Id }

pub type CoveredStops = List<Id> where are_different(it), "must be one or more different stops"

fn are_different(stops: [Id]) -> Bool { stops.size >= 1 and Set.of(stops).size == stops.size }

pub type Reason = Text where 1 <= it.size <= 200

// Times are in seconds since 1970. With no `end` it goes on, and with no `stops` it covers all.
pub data Outage { start: Int, end: Int?, stops: CoveredStops?, reason: Reason }
