// A clump, as dispatchers are shown it.
part of clumps

pub data AtStop { stop: Text }
pub data Stretch { from: Text, to: Text }

pub type Place =
  | stop(AtStop)        // They arrived apart, and left together.
  | stretch(Stretch)    // They left one stop apart, and reached the next together.
  | between(Stretch)    // Events are missing, so it was at these stops or anywhere between them.
  | first_seen(AtStop)  // They have no earlier point in common, as when one begins its shift.

pub Place is Json { tag = :member("kind") }

// Two buses that came together. The gaps are in seconds, before and after the place.
pub data Meeting {
  place: Place,
  at: Moment,
  leader: Text,
  follower: Text,
  gap_before: Int?,
  gap_after: Int,
  entered: Int = 0,  // when the earlier bus entered the place, or was first seen there
  in_outage: Bool = false,
}

pub Meeting is Json { skip entered }

pub data Sighting { stop: Text, kind: Kind, at: Moment, buses: List<Text> }

// `joins` are the meetings after the first, by which the clump grew.
pub data Clump {
  buses: List<Text>,
  origin: Meeting,
  joins: List<Meeting>,
  sightings: List<Sighting>,
}
