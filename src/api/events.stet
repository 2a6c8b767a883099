// Buses post their arrivals and departures.
import error
import json { Json }
import server/http { Request, Response }
import server/verbs { Verbs }
import ../access { Bus, posting_bus }
import ../event { Event, Kind }
import ../history
import ../route { Id, Route }
import ../state { database }

pub fn add_routes(edit router: http.Router<Text>) {
  router.write("POST /routes/:route_id/events", post)
}

// How far ahead of the server's clock a bus's may be.
const clock_tolerance = 5m

data Posted { stop: Id, kind: Kind, at: Moment, full: Bool }
type PostedEvents = List<Posted> where it.size <= 1000, "can't be more than 1000 events"
data Batch is Json { events: PostedEvents }
data Receipt is Json { added: Int, repeated: Int }

// Saves all of the batch, or none of it.
fn post(bus: Bus, request: Request, route_id: Id, batch: Batch) -> Response {
  database.write(request, bus.caller, (state, tx) => {
    bus_id = posting_bus(tx)
    check_events(error.found(state.routes.get(route_id)), batch.events, tx.now)

    var added = 0
    for posted in batch.events {
      event = Event {
        bus: bus_id,
        stop: posted.stop,
        kind: posted.kind,
        at: posted.at.seconds(),
        full: posted.full,
      }

      is_new = history.record(edit state, route_id, event) catch over {
        fail error.conflict("There are too many events for that date.", code: "{over}")
      }

      if is_new { added += 1 }
    }

    http.json_of(200, Receipt { added, repeated: batch.events.size - added })
  })
}

fn check_events(route: Route, events: [Posted], now: Moment) {
  first_day = route.local_zone().start_of_day(route.plans[0].starts)
  for index, event in events {
    if not route.has_stop(event.stop) { fail invalid(index, "stop", "isn't on this route") }
    if event.at > now + clock_tolerance { fail invalid(index, "at", "is in the future") }
    if event.at < first_day {
      fail invalid(index, "at", "is before the route's first plan")
    }
  }
}

fn invalid(index: Int, field: Str, take why: error.Sentence) -> error.Error {
  error.with_field(error.bad_request(why), "events[{index}].{field}")
}
