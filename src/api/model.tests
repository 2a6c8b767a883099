// Compares the whole server with a plain list of events. This covers what joins the proved parts:
// reading the store, choosing the days and writing the replies.
import json
import server/scenarios { anonymous, power_loss, start }
import ../event { Kind }
import ./campus { blue_loop, departure, dispatcher, new_bus, post_events, with_server }

with scenarios

// Each day runs for two minutes, one in each of two hours.
const day_seconds = 120
const dates: List<Text> = ["2027-02-25", "2027-02-26"]
const stop_ids: List<Text> = ["gym", "union"]

type Either = Int where 0 <= it <= 1
type SinceOpening = Int where -1 <= it <= day_seconds + 1
data Report { day: Either, stop: Either, kind: Kind, second: SinceOpening, full: Bool }

type Action = post(Either, List<Report>) | power_cut
type Actions = List<Action> where it.size <= 8

fn clock_at(second: Int) -> Text {
  minutes = 8 * 60 + 59 + second.floor_div(60)
  [minutes / 60, minutes % 60, second.floor_mod(60)].map(part => part.zero_pad(2)).join(":")
}

fn Report.json(self) -> Text {
  departure(stop_ids[@stop], clock_at(@second), @full, dates[@day]).replace("departure", @kind.name)
}

// The seconds when buses left the gym on that day, in order.
fn departures(saved: [Report], day: Int, full: Bool) -> List<Int> {
  saved
    .filter(report => report.day == day and report.stop == 0 and report.kind is :departure)
    .filter(report => report.full == full and 0 <= report.second <= day_seconds)
    .map(report => Int(report.second))
    .sorted()
}

fn expect_gaps(saved: [Report], day: Int) {
  reply = anonymous().get("/routes/blue/stops/gym/gaps?date={dates[day]}")
  expect reply.json_at("full_departures")
    == json.encode(departures(saved, day, full: true).map(second => moment(day, second)))

  var gaps = List<Text>(), since = 0
  for index, second in departures(saved, day, full: false) {
    if index > 0 or second > 0 { gaps.push(gap(day, since, second, ends_with_bus: true)) }
    since = second
  }

  if since < day_seconds {
    gaps.push(gap(day, since, day_seconds, ends_with_bus: false))
  }

  expect reply.json_at("gaps") == "[" + gaps.join(",") + "]"
}

fn moment(day: Int, second: Int) -> Text { "{dates[day]}T{clock_at(second)}.000Z" }

fn gap(day: Int, from: Int, to: Int, ends_with_bus: Bool) -> Text {
  json.object()
    .put("start", moment(day, from))
    .put("end", moment(day, to))
    .put("seconds", to - from)
    .put("ends_with_bus", ends_with_bus)
    .put("in_outage", false)
    .finish()
}

fn expect_waits(saved: [Report]) {
  reply = anonymous().get("/routes/blue/stops/gym/waits?from={dates[0]}&to={dates[1]}")
  in_service = saved.filter(report => 0 <= report.second <= day_seconds)
  days = Set.of(in_service.map(report => report.day))
  expect reply.int_at("days_measured") == days.size
  expect reply.int_at("days_without_events") == 2 - days.size
  expect reply.int_at("hours.size") == if days.is_empty() { 0 } else { 2 }

  for hour in 0..reply.int_at("hours.size") {
    var waits = List<Int>(), unserved = 0  // Each wait is half a second less than its entry.
    for day in days {
      with_room = departures(saved, day, full: false)
      for second in 60 * hour..60 * hour + 60 {
        boards = with_room.first_where(at => at > second)
        if boards is none { unserved += 1 }
        waits.push((boards else day_seconds) - second)
      }
    }

    tenths = waits.sum(wait => 10 * wait - 5).ceil_div(waits.size)
    expect reply.int_at("hours.{hour}.hour") == 8 + hour
    expect reply.json_at("hours.{hour}.average_wait_seconds") == "{tenths / 10}.{tenths % 10}"
    expect reply.int_at("hours.{hour}.measured_seconds") == waits.size
    expect reply.int_at("hours.{hour}.unserved_seconds") == unserved
  }
}

test "students see what a plain list of the accepted events gives" (actions: Actions) {
  with_server(() => {
    two_minutes = blue_loop.replace("08:00", "08:59").replace("10:00", "09:01")
    expect dispatcher().put("/routes/blue", two_minutes).status() == 201
    buses = [new_bus("b0"), new_bus("b1")]

    var saved = Map<(Int, Report), Report>()  // by bus, and by all but `full`
    for action in actions {
      match action {
        :post(bus, reports) => {
          had = saved.size
          for report in reports {
            edit kept = saved.get_or_insert((bus, Report { ..report, full: false }), report)
            if report.full { kept.full = true }
          }

          receipt = post_events(buses[bus], reports.map(report => report.json()))
          expect receipt.int_at("added") == saved.size - had
          expect receipt.int_at("repeated") == reports.size - (saved.size - had)
        }
        :power_cut => {
          power_loss()
          start([])
        }
      }

      expect_waits(saved.values())
      for day in 0..2 { expect_gaps(saved.values(), day) }
    }
  })
}
