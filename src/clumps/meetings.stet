// Says where two buses met, from the last point at which they were seen apart.
part of clumps

fn Traffic.meeting(self, encounter: Encounter) -> Meeting {
  proved require @is_encounter(encounter)
  claim result.is_fair(@stops, @clump_seconds, @buses)

  (leader, follower) = (encounter.leader, encounter.follower)
  pass = @passes[follower]
  apart = @previous_shared_point(leader, follower)
  meeting = Meeting {
    place: match apart {
      some((_, earlier)) => @place_between(@passes[earlier], pass)
      none => :first_seen(AtStop { stop: @stop_of(pass) })
    },
    at: Moment.from_seconds(pass.at),
    leader: @passes[leader].bus,
    follower: pass.bus,
    gap_before: apart.map(((a, b)) => @gap(a, b)),
    gap_after: @gap(leader, follower),
    entered: match apart {
      some((a, b)) => min(@passes[a].at, @passes[b].at)
      none => @passes[leader].at
    },
  }

  prove meeting.is_fair(@stops, @clump_seconds, @buses) by {
    prove is_reported(pass, @stops, @buses) and is_reported(@passes[leader], @stops, @buses)
    same_point_same_stop(@passes[leader], pass, @stops)
    if apart is some((a, b)) {
      same_point_earlier(@passes[leader].step, pass.step, pass.step - @passes[b].step, @stops)
      same_point_same_stop(@passes[a], @passes[b], @stops)

      // They were in different runs at that point, so they entered the place apart.
      prove (@passes[a].at - @passes[b].at).abs() > @clump_seconds
      no_break_between(@passes[a], @passes[leader], @buses)  // for the leader
      no_break_between(@passes[b], pass, @buses)             // and for the follower
      prove crosses(meeting.place, @passes[a], @passes[leader], @stops, @buses)
      prove crosses(meeting.place, @passes[b], pass, @stops, @buses)
    }
  }

  meeting
}

fn Traffic.place_between(self, apart: Pass, together: Pass) -> Place {
  stretch = Stretch { from: @stop_of(apart), to: @stop_of(together) }
  if together.step - apart.step > 1 { return :between(stretch) }
  match kind_at(together.step) {
    :arrival => :stretch(stretch)
    :departure => :stop(AtStop { stop: stretch.to })
  }
}
