// Flags the meetings that an outage catches, once the clumps have been found from all events.
part of clumps

pub fn Clump.flag_outages(edit self, edit downtimes: Downtimes) {
  @origin.in_outage = @origin.is_caught(edit downtimes)
  for edit join in @joins { join.in_outage = join.is_caught(edit downtimes) }
}

fn Meeting.is_caught(self, edit downtimes: Downtimes) -> Bool {
  span = Span { start: @entered, end: @at.seconds() }
  match @place {
    :stop(at) | :first_seen(at) => downtimes.catches(at.stop, span)
    :stretch(road) | :between(road) => {
      downtimes.catches(road.from, span) or downtimes.catches(road.to, span)
    }
  }
}
