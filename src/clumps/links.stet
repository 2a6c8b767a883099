// Links each run to the earlier ones that its buses came from. Linked runs make one clump.
part of clumps

// Two passes in a row of one run, where the follower is new to every bus ahead of it.
data Encounter { leader: Size, follower: Size }

// Which runs are linked, and the encounters in each run.
data Links { linked: UnionFind, encounters_in: List<List<Encounter>> }

fn Traffic.link_runs(self) -> Links {
  claim every found in result.encounters_in { @are_encounters(found) }

  var linked = UnionFind.new(), encounters_in = List.filled(@runs.size, List<Encounter>())
  for index in 0..@runs.size { encounters_in[index] = @link_run(index, edit linked) }
  Links { linked, encounters_in }
}

// The runs of each clump. A run of one bus alone is in none.
fn Traffic.runs_by_clump(self, edit linked: UnionFind) -> Map<Size, List<Size>> {
  var by_clump = Map<Size, List<Size>>()
  for index, run in @runs {
    if run.any(pass => not @is_same_bus(pass, run[0])) {
      by_clump.get_or_insert(linked.find(index), []).push(index)
    }
  }

  by_clump
}

// Returns an encounter for each bus that leads back to no earlier run.
fn Traffic.link_run(self, index: Size, edit linked: UnionFind) -> List<Encounter> {
  claim @are_encounters(result)

  run = @runs[index]
  var encounters = List<Encounter>()
  for rank in 1..run.size {
    (leader, follower) = (run[rank - 1], run[rank])
    if @is_same_bus(leader, follower) { continue }
    earlier_runs = @earlier_runs(run[..rank], follower)
    for earlier in earlier_runs { _ = linked.union(index, earlier) }

    // A bus that's in a run twice, as when it leaves a stop again, only joins it the first time.
    is_new = earlier_runs.is_empty()
      and run[..rank].find_last_where(pass => @is_same_bus(pass, follower)) is none

    if is_new { encounters.push(Encounter { leader, follower }) }
  }

  encounters
}

// The runs in which the follower was last with each of the buses ahead of it.
fn Traffic.earlier_runs(self, ahead: [Size], follower: Size) -> List<Size> {
  claim if result.is_empty()
      and ahead.last() is some(nearest)
      and not @is_same_bus(nearest, follower) {
    @were_apart(nearest, follower)
  }

  var runs = List<Size>()
  for rank, leader in reverse ahead {
    invariant if runs.is_empty() and rank < ahead.size {
      @were_apart(ahead[ahead.size - 1], follower)
    }

    if @is_same_bus(leader, follower) { break }
    if @last_run_together(leader, follower) is some(run) { runs.push(run) }
  }

  runs
}

// Buses near the limit drift in and out of it. So that each return isn't a new clump, they haven't
// parted until they're over twice the limit apart, or a lap has gone by.
fn Traffic.last_run_together(self, leader: Size, follower: Size) -> Size? {
  claim if result is none { @were_apart(leader, follower) }

  var pair = (leader, follower)
  loop {
    // The first step back settles the claim. Later ones only decide whether the clump is new.
    invariant pair == (leader, follower) or @were_apart(leader, follower)

    (a, b) = try @previous_shared_point(pair.0, pair.1)
    if @passes[leader].step - @passes[a].step > points_per_lap(@stops) { return none }
    if @run_of[a] == @run_of[b] { return @run_of[a] }
    if @gap(a, b) > 2 * @clump_seconds { return none }
    pair = (a, b)
  }
}
