// Compares the whole server with plain lists of events and outages. This covers what joins the
// proved parts: reading the store, choosing the days and writing the replies.
import json
import server/scenarios { anonymous, power_loss, start }
import ../event { Kind }
import ./campus {
  blue_loop, clock_at, dispatcher, event_json, gaps_path, new_bus, outage_json, post_events,
  put_outage, put_route, waits_path, with_server,
}

with scenarios

// Each day runs for two minutes, one in each of two hours.
const opening = 8 * 3600 + 59 * 60
const day_seconds = 120
const dates: List<Text> = ["2027-02-25", "2027-02-26"]
const stop_ids: List<Text> = ["gym", "union"]

type Either = Int where 0 <= it <= 1
type SinceOpening = Int where -1 <= it <= day_seconds + 1
data Report { day: Either, stop: Either, kind: Kind, second: SinceOpening, full: Bool }

// With no `stop` it covers both, and with no `lasts` it goes on.
type Lasts = Int where 1 <= it <= 60
data Outage { day: Either, stop: Either?, second: SinceOpening, lasts: Lasts? }

type Action = post(Either, List<Report>) | mark(Either, Outage) | unmark(Either) | power_cut
type Actions = List<Action> where it.size <= 8

fn Report.json(self) -> Text {
  event_json(@kind, stop_ids[@stop], clock_at(opening + @second), dates[@day], @full)
}

fn Outage.json(self) -> Text {
  end = @lasts.map(seconds => moment(@day, @second + seconds))
  outage_json(moment(@day, @second), end, @stop.map(stop => stop_ids[stop]))
}

// Whether this time at the gym begins before an outage there ends, and ends after it starts.
fn is_caught(outages: [Outage], day: Int, from: Int, to: Int) -> Bool {
  outages.any(outage => {
    start = (outage.day - day) * 86_400 + outage.second
    is_over = outage.lasts is some(seconds) and start + seconds <= from
    outage.stop != 1 and not is_over and to > start
  })
}

// The seconds when buses left the gym on that day, in order.
fn departures(saved: [Report], day: Int, full: Bool) -> List<Int> {
  saved
    .filter(report => report.day == day and report.stop == 0 and report.kind is :departure)
    .filter(report => report.full == full and 0 <= report.second <= day_seconds)
    .map(report => Int(report.second))
    .sorted()
}

fn expect_gaps(saved: [Report], outages: [Outage], day: Int) {
  reply = anonymous().get("{gaps_path}?date={dates[day]}")
  expect reply.json_at("full_departures")
    == json.encode(departures(saved, day, full: true).map(second => moment(day, second)))

  var gaps = List<Text>(), since = 0
  for index, second in departures(saved, day, full: false) {
    if index > 0 or second > 0 {
      gaps.push(gap(outages, day, since, second, ends_with_bus: true))
    }

    since = second
  }

  if since < day_seconds {
    gaps.push(gap(outages, day, since, day_seconds, ends_with_bus: false))
  }

  expect reply.json_at("gaps") == "[" + gaps.join(",") + "]"
}

fn moment(day: Int, second: Int) -> Text { "{dates[day]}T{clock_at(opening + second)}.000Z" }

fn gap(outages: [Outage], day: Int, from: Int, to: Int, ends_with_bus: Bool) -> Text {
  json.object()
    .put("start", moment(day, from))
    .put("end", moment(day, to))
    .put("seconds", to - from)
    .put("ends_with_bus", ends_with_bus)
    .put("in_outage", is_caught(outages, day, from, to))
    .finish()
}

fn expect_waits(saved: [Report], outages: [Outage]) {
  reply = anonymous().get("{waits_path}?from={dates[0]}&to={dates[1]}")
  left = saved.filter(report => report.kind is :departure and 0 <= report.second <= day_seconds)
  days = Set.of(left.map(report => report.day))
  expect reply.int_at("days_without_events") == 2 - days.size
  expect reply.int_at("hours.size") == if days.is_empty() { 0 } else { 2 }

  var measured = Set<Int>()
  for hour in 0..reply.int_at("hours.size") {
    var waits = List<Int>(), unserved = 0  // Each wait is half a second less than its entry.
    for day in days {
      with_room = departures(saved, day, full: false)
      for second in 60 * hour..60 * hour + 60 {
        boards = with_room.first_where(at => at > second)
        if is_caught(outages, day, second, boards else day_seconds) { continue }
        measured.add(day)
        if boards is none { unserved += 1 }
        waits.push((boards else day_seconds) - second)
      }
    }

    expect reply.int_at("hours.{hour}.hour") == 8 + hour
    expect reply.json_at("hours.{hour}.average_wait_seconds") == average(waits)
    expect reply.int_at("hours.{hour}.measured_seconds") == waits.size
    expect reply.int_at("hours.{hour}.unserved_seconds") == unserved
    expect reply.int_at("hours.{hour}.outage_seconds") == 60 * days.size - waits.size
  }

  expect reply.int_at("days_measured") == measured.size
  expect reply.int_at("days_in_outage") == days.size - measured.size
}

fn average(waits: [Int]) -> Text {
  if waits.is_empty() { return "null" }
  tenths = waits.sum(wait => 10 * wait - 5).ceil_div(waits.size)
  "{tenths / 10}.{tenths % 10}"
}

test "students see what plain lists of the accepted events and outages give" (actions: Actions) {
  with_server(() => {
    two_minutes = blue_loop.replace("08:00", "08:59").replace("10:00", "09:01")
    expect put_route(two_minutes).status() == 201
    buses = [new_bus("b0"), new_bus("b1")]

    var saved = Map<(Int, Report), Report>()  // by bus, and by all but `full`
    var outages = Map<Int, Outage>()
    for action in actions {
      match action {
        :post(bus, reports) => {
          had = saved.size
          for report in reports {
            edit kept = saved.get_or_insert((bus, Report { ..report, full: false }), report)
            if report.full { kept.full = true }
          }

          receipt = post_events(buses[bus], reports.map(report => report.json()))
          expect receipt.int_at("added") == saved.size - had
          expect receipt.int_at("repeated") == reports.size - (saved.size - had)
        }
        :mark(id, outage) => {
          reply = put_outage("{id}", outage.json())
          expect reply.status() == if outages.has(id) { 200 } else { 201 }
          outages[id] = outage
        }
        :unmark(id) => {
          reply = dispatcher().delete("/routes/blue/outages/{id}")
          expect reply.status() == if outages.swap_remove(id) is none { 404 } else { 204 }
        }
        :power_cut => {
          power_loss()
          start([])
        }
      }

      expect_waits(saved.values(), outages.values())
      for day in 0..2 { expect_gaps(saved.values(), outages.values(), day) }
    }
  })
}
