import ./clumps { AtStop, Meeting }

type Few = Int where 0 <= it <= 3

data Met { stop: Few, in_outage: Bool }

fn meeting_at(stop: Int, in_outage: Bool = false) -> Meeting {
  place: Place = :stop(AtStop { stop: "{stop}" })
  Meeting {
    place,
    at: Moment.epoch(),
    leader: "1",
    follower: "2",
    gap_before: 300,
    gap_after: 0,
    in_outage,
  }
}

test "each place is blamed for just its own meetings outside outages, and the worst is first" (
  found: List<(Met, List<Met>)>,
) {
  var hotspots = Hotspots.new()
  for (origin, joins) in found {
    hotspots.add(Clump {
      buses: [],
      origin: meeting_at(origin.stop, origin.in_outage),
      joins: joins.map(join => meeting_at(join.stop, join.in_outage)),
      sightings: [],
    })
  }

  ranked = hotspots.worst_first()
  expect ranked.map(spot => (spot.clumps_formed, spot.joins)).reversed().is_sorted()
  for stop in 0..4 {
    place = meeting_at(stop).place
    counted = Met { stop, in_outage: false }
    clumps_formed = found.count(clump => clump.0 == counted)
    joins = found.sum(clump => clump.1.count(join => join == counted))
    listed = ranked.filter(spot => spot.place == place)
    if clumps_formed + joins == 0 {
      expect listed == []
    } else {
      expect listed == [Hotspot { place, clumps_formed, joins }]
    }
  }
}
