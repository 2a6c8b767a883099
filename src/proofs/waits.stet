// Why a group's arithmetic gives the same figures as going through its riders one by one.
part of waits

proof fn totals_of_group(group: Riders, count: Int) {
  require 0 <= count <= group.longest_wait - group.shortest_wait
  decreases count
  claim group.members()[..count].sum(rider => 10 * rider.wait - 5)
    == 5 * count * (2 * group.longest_wait - count)
  claim group.members()[..count].count(rider => not rider.is_served)
    == if group.are_served { 0 } else { count }

  if count > 0 { totals_of_group(group, count - 1) }
}

proof fn totals_by_group(groups: [Riders]) {
  claim members_of(groups).size == groups.sum(group => group.seconds())
  claim members_of(groups).sum(rider => 10 * rider.wait - 5)
    == 5 * groups.sum(group => group.seconds() * (group.shortest_wait + group.longest_wait))
  claim members_of(groups).count(rider => not rider.is_served)
    == groups.sum(group => if group.are_served { 0 } else { group.seconds() })

  if groups.last() is some(last) {
    rest = groups[..groups.size - 1]
    totals_by_group(rest)
    totals_of_group(last, last.seconds())
  }
}

proof fn caught_by_group(groups: [Riders]) {
  claim members_of(groups).filter(rider => not rider.is_caught)
    == members_of(groups.filter(group => not group.are_caught))
  claim members_of(groups).count(rider => rider.is_caught)
    == groups.sum(group => if group.are_caught { group.seconds() } else { 0 })
  claim members_of(groups).any(rider => not rider.is_caught)
    == groups.any(group => not group.are_caught)

  if groups.last() is some(last) {
    caught_by_group(groups[..groups.size - 1])
    prove last.members().count(rider => rider.is_caught)
      == if last.are_caught { last.seconds() } else { 0 }
  }
}

proof fn done_in_group(wait: Int, group: Riders, count: Int) {
  require 0 <= count <= group.longest_wait - group.shortest_wait
  decreases count
  claim done_within(wait, group.members()[..count])
    == min(max(wait - group.longest_wait + count, 0), count)

  if count > 0 { done_in_group(wait, group, count - 1) }
}

proof fn done_by_group(wait: Int, groups: [Riders]) {
  claim done_within(wait, members_of(groups))
    == groups.sum(group => min(max(wait - group.shortest_wait, 0), group.seconds()))

  if groups.last() is some(last) {
    rest = groups[..groups.size - 1]
    done_by_group(wait, rest)
    done_in_group(wait, last, last.seconds())
  }
}

proof fn longest_is_last_done(groups: [Riders], worst: Riders) {
  require groups.has(worst), every group in groups { group.longest_wait <= worst.longest_wait }
  claim is_percentile(worst.longest_wait, 100, members_of(groups))

  totals_by_group(groups)
  done_by_group(worst.longest_wait, groups)
  done_by_group(worst.longest_wait - 1, groups)
}
