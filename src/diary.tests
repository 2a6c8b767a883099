// A short way for tests to write a bus's events.
import ./event { Event }
import ./route { Id }

pub const loop_stops: List<Id> = ["a", "b", "c", "d"]

// In `diary`, "a:10-20" is an arrival at stop a at second 10, and a departure at 20. Either time
// can be left out.
pub fn events_of(bus: Str, diary: Str) -> List<Event> {
  var events = List<Event>()
  for word in diary.words() {
    (stop, times) = word.cut(':')
    (arrived, departed) = (times else panic("a visit has a colon")).cut('-')
    if arrived.to_int() is some(at) {
      events.push(Event { bus, stop, kind: :arrival, at, full: false })
    }

    if departed?.to_int() is some(at) {
      events.push(Event { bus, stop, kind: :departure, at, full: false })
    }
  }

  events
}
