// Puts what was found in the order that it happened, by giving each thing a mark.
part of clumps

// Sorts each group's runs and encounters, and then the groups by their first encounters.
fn Traffic.in_order(self, groups: [Group]) -> List<Group> {
  proved require every group in groups { @are_encounters(group.encounters) }
  claim every group in result { @are_encounters(group.encounters) }

  each_in_order = groups.map(group => Group {
    runs: sorted_by_mark(@stops, group.runs, run => @mark(@runs[run][0], @runs[run])),
    encounters: sorted_by_mark(@stops, group.encounters, met => @mark_encounter(met)),
  })

  sorted_by_mark(@stops, each_in_order, group => @mark_encounter(group.first_encounter()))
}

fn Traffic.mark_encounter(self, encounter: Encounter) -> Mark {
  @mark(encounter.follower, [encounter.leader, encounter.follower])
}

// The time and point of a pass, and the furthest that any of `together` came to it in that second.
fn Traffic.mark(self, index: Size, together: [Size]) -> Mark {
  pass = @passes[index]
  var driven = 0
  for other in together {
    if @passes[other].at == pass.at { driven = max(driven, @steps_in_second(other)) }
  }

  Mark { at: pass.at, point: point_at(pass.step, @stops), driven }
}

fn Traffic.steps_in_second(self, last: Size) -> Int {
  var first = last
  while @previous_pass(first) is some(earlier) and @passes[earlier].at == @passes[last].at {
    first = earlier
  }

  @passes[last].step - @passes[first].step
}
