// A short way for tests to write a bus's events.
import ./event { Event }
import ./route { Id }

pub const loop_stops: List<Id> = ["a", "b", "c", "d"]

// In `diary`, "a:10-20" is an arrival at stop a at second 10, and a departure at 20. Either time
// can be left out.
pub fn events_of(bus: Str, diary: Str) -> List<Event> {
  var events = List<Event>()
  for word in diary.words() {
    (stop, times) = word.cut(':')
    (arrived, departed) = (times else panic("a visit has a colon")).cut('-')
    if arrived.to_int() is some(at) {
      events.push(Event { bus, stop, kind: :arrival, at, full: false })
    }

    if departed?.to_int() is some(at) {
      events.push(Event { bus, stop, kind: :departure, at, full: false })
    }
  }

  events
}

// The buses are named 1, 2 and so on.
pub fn events_of_all(diaries: [Text]) -> List<Event> {
  var events = List<Event>()
  for index, diary in diaries { events.append(events_of("{index + 1}", diary)) }
  events
}

// The diary of a bus that goes by each point of the loop in turn, from arriving at a. A leg is how
// long it takes to reach its point, and whether the bus reports it.
pub fn diary_of(start: Int, legs: [(Int, Bool)]) -> Text {
  var diary = "", clock = start
  for point, (seconds, is_reported) in legs {
    clock += seconds
    stop = loop_stops[point / 2 % 4]
    if is_reported {
      diary.add(if point % 2 == 0 { " {stop}:{clock}-" } else { " {stop}:-{clock}" })
    }
  }

  diary
}
