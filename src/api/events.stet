// Buses post their arrivals and departures.
import error
import json { Json }
import server/http { Request, Response }
import server/verbs { Verbs }
import ../access { Bus, posting_bus }
import ../event { Event, Kind }
import ../history
import ../route { Id, Route }
import ../state { State, database }

pub fn add_routes(edit router: http.Router<Text>) {
  router.write("POST /routes/:route_id/events", post)
}

// How far ahead of the server's clock a bus's may be.
const clock_tolerance = 5m

data Posted { stop: Id, kind: Kind, at: Moment, full: Bool }
type PostedEvents = List<Posted> where it.size <= 1000, "can't be more than 1000 events"
data Batch is Json { events: PostedEvents }
data Receipt is Json { added: Int, repeated: Int }

// Saves all of the batch, or none of it.
fn post(bus: Bus, request: Request, route_id: Id, batch: Batch) -> Response {
  database.write(request, bus.caller, (state, tx) => {
    bus_id = posting_bus(tx)
    check_events(error.found(state.routes.get(route_id)), batch.events, tx.now)
    added = save_events(edit state, route_id, bus_id, batch.events)
    http.json_of(200, Receipt { added, repeated: batch.events.size - added })
  })
}

// Returns how many were new.
fn save_events(edit state: State, route_id: Str, bus: Str, events: [Posted]) -> Int {
  // Every event of a batch that's accepted is stored, and is full if it was posted as full.
  claim if succeeds {
    every posted in events { is_stored(state, route_id, bus, posted) }
  }

  var added = 0
  for done, posted in events {
    invariant every earlier in events[..done] { is_stored(state, route_id, bus, earlier) }

    event = Event {
      bus,
      stop: posted.stop,
      kind: posted.kind,
      at: posted.at.seconds(),
      full: posted.full,
    }

    is_new = history.record(edit state, route_id, event) catch over {
      fail error.conflict("There are too many events for that date.", code: "{over}")
    }

    if is_new { added += 1 }
  }

  added
}

spec fn is_stored(state: State, route_id: Str, bus: Str, posted: Posted) -> Bool {
  state.events.row((route_id, posted.stop, posted.at.seconds(), bus, posted.kind.name)) is some(row)
    and (row.full or not posted.full)
}

fn check_events(route: Route, events: [Posted], now: Moment) {
  first_day = route.begins()
  for index, event in events {
    if not route.has_stop(event.stop) { fail invalid(index, "stop", "isn't on this route") }
    if event.at > now + clock_tolerance { fail invalid(index, "at", "is in the future") }
    if event.at < first_day {
      fail invalid(index, "at", "is before the route's first plan")
    }
  }
}

fn invalid(index: Int, field: Str, take why: error.Sentence) -> error.Error {
  error.with_field(error.bad_request(why), "events[{index}].{field}")
}
