// Puts what was found in the order that it happened, by giving each thing a mark.
part of clumps

fn Traffic.runs_in_order(self, runs: [Size]) -> List<Marked<Size>> {
  var marked = runs.map(run => Marked { mark: @mark(@runs[run][0], @runs[run]), item: run })
  sort_marked(@stops, edit marked)
  marked
}

fn Traffic.encounters_in_order(self, encounters: [Encounter]) -> List<Marked<Encounter>> {
  claim every one in result { encounters.has(one.item) }

  var marked = encounters.map(item => {
    Marked { mark: @mark(item.follower, [item.leader, item.follower]), item }
  })

  sort_marked(@stops, edit marked)
  marked
}

// The time and point of a pass, and the furthest that any of `together` came to it in that second.
fn Traffic.mark(self, index: Size, together: [Size]) -> Mark {
  pass = @passes[index]
  var driven = 0
  for other in together {
    if @passes[other].at == pass.at { driven = max(driven, @steps_in_second(other)) }
  }

  Mark { at: pass.at, point: point_at(pass.step, @stops), driven }
}

fn Traffic.steps_in_second(self, last: Size) -> Int {
  var first = last
  while @previous_pass(first) is some(earlier) and @passes[earlier].at == @passes[last].at {
    first = earlier
  }

  @passes[last].step - @passes[first].step
}
