import ./clumps { AtStop, Meeting }

type Few = Int where 0 <= it <= 3

fn meeting_at(stop: Int) -> Meeting {
  place: Place = :stop(AtStop { stop: "{stop}" })
  Meeting { place, at: Moment.epoch(), leader: "1", follower: "2", gap_before: 300, gap_after: 0 }
}

test "each place is blamed for just its own meetings, and the worst is first" (
  found: List<(Few, List<Few>)>,
) {
  var hotspots = Hotspots.new()
  for (origin, joins) in found {
    hotspots.add(Clump {
      buses: [],
      origin: meeting_at(origin),
      joins: joins.map(stop => meeting_at(stop)),
      sightings: [],
    })
  }

  ranked = hotspots.worst_first()
  expect ranked.map(spot => (spot.clumps_formed, spot.joins)).reversed().is_sorted()
  for stop in 0..4 {
    place = meeting_at(stop).place
    clumps_formed = found.count(clump => clump.0 == stop)
    joins = found.sum(clump => clump.1.count(join => join == stop))
    listed = ranked.filter(spot => spot.place == place)
    if clumps_formed + joins == 0 {
      expect listed == []
    } else {
      expect listed == [Hotspot { place, clumps_formed, joins }]
    }
  }
}
