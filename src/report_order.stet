// The whole rule for ordering the reports that one bus makes in one second, which the clock can't:
//
// 1. The second's stops are taken in the order of the loop. That starts from the stop of the bus's
//    previous report, or from the next stop if that report was a departure over a minute before.
//    For its first reports of the day, it starts from the first stop.
// 2. At each stop, the bus arrived and then left. But it left and arrived again, reopening its
//    doors, if either of these is so:
//    - It was already standing there, since its previous report was an arrival there.
//    - It was held there afterwards. That means it's the last of the second's stops, and the bus's
//      next reports are over a minute later and have a lone departure from there.
// 3. A *lone departure* has no arrival at its stop in its second. A second with nothing but an
//    arrival and a departure at one stop counts as one too, if the bus's next reports have a lone
//    departure from there. So a hold is seen through any number of reopenings.
part of laps

// The events are one bus's, in order of time.
fn in_driven_order(positions: Map<Text, Int>, events: [Event]) -> List<Event> {
  claim is_permutation(result, events)
  claim result.size == events.size and every i in 0..events.size { result[i].at == events[i].at }

  var ordered = List<Event>()
  seconds = events.chunks_by(event => event.at)
  ahead = look_ahead(seconds)
  for index, same_second in seconds {
    spec done = seconds[..index].flat_map(run => run)

    invariant is_permutation(ordered, done)
    invariant ordered.size == done.size and every i in 0..done.size { ordered[i].at == done[i].at }

    next = ahead.get(index + 1) else []
    ordered.append(order_second(positions, ordered.last(), same_second, next))
  }

  ordered
}

// Steps 1 and 2. `next` is the bus's next second, as `look_ahead` gives it.
fn order_second(
  positions: Map<Text, Int>,
  previous: read Event?,
  events: [Event],
  next: [Event],
) -> List<Event> {
  claim is_permutation(result, events) and result.size == events.size

  if events.size <= 1 { return events }
  start = nearest_position(positions, previous, events[0].at)
  furthest =
    events.max_by(event => stops_ahead(positions, start, event)) else panic("there are events")
  ends_in_hold = is_held_after(furthest, next)
  events.sorted_by(event => {
    was_standing = previous is some(last) and last.kind is :arrival and last.stop == event.stop
    is_held = ends_in_hold and event.stop == furthest.stop
    first: Kind = if was_standing or is_held { :departure } else { :arrival }
    (stops_ahead(positions, start, event), event.kind != first)
  })
}

// The nearest stop that the bus can report at this time.
fn nearest_position(positions: Map<Text, Int>, previous: read Event?, at: Int) -> Int {
  last = previous else return 0
  has_driven_off = last.kind is :departure and at - last.at > reopening_seconds
  position_of(positions, last) + if has_driven_off { 1 } else { 0 }
}

fn stops_ahead(positions: Map<Text, Int>, from: Int, event: Event) -> Int {
  (position_of(positions, event) - from).floor_mod(positions.size)
}

fn is_held_after(event: Event, next: [Event]) -> Bool {
  has_lone_departure(next, event.stop) and next[0].at - event.at > reopening_seconds
}

// Step 3. Returns each second as the one before it sees it, with just the departure of a pair that
// counts as a lone departure. It works back from the end, so that a long hold is only read once.
fn look_ahead(seconds: [[Event]]) -> List<[Event]> {
  var ahead = seconds.map(events => events)
  for index in reverse 1..seconds.size {
    events = seconds[index - 1]
    if events is [a, b] and a.stop == b.stop and has_lone_departure(ahead[index], a.stop) {
      ahead[index - 1] = if a.kind is :departure { events[..1] } else { events[1..] }
    }
  }

  ahead
}

fn has_lone_departure(events: [Event], stop: Str) -> Bool {
  events.filter(event => event.stop == stop) is [only] and only.kind is :departure
}
