import server/scenarios { anonymous, wait }
import ../diary { loop_stops }
import ../driving { Leg, Trip, drive }
import ../route { Plan }
import ../service_day { Span }
import ./campus {
  arrival, blue_loop, daily, departure, dispatcher, gaps_path, monday, new_bus, plan, post_as,
  post_departures, post_events, put_route, report, route_json, today, tuesday, waits_path,
  with_blue_loop, with_daily_hours,
}

with scenarios

test "three shuttles together every half hour mean a wait of 15 minutes, and not 5" {
  with_blue_loop(() => {
    wait(2h)
    post_departures("b1", "gym", "08:00", today)
    for bus in ["b1", "b2", "b3"] {
      post_departures(bus, "gym", "08:30 09:00 09:30 10:00", today)
    }

    expect anonymous().get(waits_path).json_at("hours.0")
      == `{"hour":8,"average_wait_seconds":900.0,"median_wait_seconds":900,`
        + `"nine_in_ten_wait_seconds":1620,"longest_wait_seconds":1800,`
        + `"measured_seconds":3600,"unserved_seconds":0,"outage_seconds":0}`

    reply = anonymous().get(gaps_path)
    expect reply.int_at("gaps.size") == 12
    expect reply.json_at("between_buses")
      == `{"average_gap_seconds":600.0,"average_wait_seconds":900.0,"even_wait_seconds":300.0}`
  })
}

test "a full bus is shown, and changes nobody's wait" {
  with_blue_loop(() => {
    wait(2h)
    post_departures("b1", "gym", "08:00 09:00", today)
    before = anonymous().get(waits_path).body
    post_departures("b2", "gym", "08:30", today, full: true)
    expect anonymous().get(waits_path).body == before

    reply = anonymous().get(gaps_path)
    expect reply.json_at("full_departures") == `["2027-03-01T08:30:00.000Z"]`
    expect reply.int_at("gaps.0.seconds") == 3600
    expect reply.json_at("gaps.1.ends_with_bus") == "false"
  })
}

test "nights, weekends and days without events aren't gaps" {
  with_blue_loop(() => {
    wait(2h)
    for date in ["2027-02-26", "2027-02-27", today] {
      post_departures("b1", "gym", "06:00 08:20 08:40 09:00 09:20 09:40 10:00 10:50", date)
    }

    reply = anonymous().get(waits_path)
    expect reply.int_at("days_measured") == 2 and reply.int_at("days_without_events") == 18
    expect reply.int_at("hours.size") == 2
    for hour in 0..2 {
      expect reply.int_at("hours.{hour}.longest_wait_seconds") == 1200
    }

    expect anonymous().get("{waits_path}?day=fri&day=sat").int_at("days_measured") == 1
    expect anonymous().get("{gaps_path}?date=2027-02-27").int_at("gaps.size") == 0
  })
}

test "a day is only measured if a bus left a stop, even a full one" {
  holiday = tuesday
  (event, average, measured) = each(
    (arrival("union", "12:00:00", holiday), "300.0", 1),
    (departure("union", "12:00:00", holiday), "17250.0", 2),
    (departure("union", "12:00:00", holiday, full: true), "17250.0", 2),
  )

  with_daily_hours("08:00", "18:00", () => {
    times = List.filled_by(60, n => "{(8 + (n + 1) / 6).zero_pad(2)}:{(n + 1) % 6}0")
    post_departures("b1", "gym", times.join(" "), monday)
    post_as("b1", [event])

    reply = anonymous().get("{waits_path}?from={monday}&to={holiday}")
    expect reply.json_at("hours.0.average_wait_seconds") == average
    expect reply.int_at("days_measured") == measured
    expect reply.int_at("days_without_events") == 2 - measured
    expect dispatcher().get("/routes/blue/laps?date={holiday}").int_at("laps.size") == 1
  })
}

test "a day is measured if its only departure is in its opening or closing second" {
  (at, days) = each(("07:59:59", 0), ("08:00:00", 1), ("10:00:00", 1), ("10:00:01", 0))
  with_blue_loop(() => {
    wait(2h)
    post_as("b1", [departure("gym", at, today)])
    expect dispatcher().get("/routes/blue/laps").int_at("laps.size") == days

    reply = anonymous().get("{waits_path}?from=2027-03-01")
    expect reply.int_at("days_measured") == days
    expect reply.int_at("days_without_events") == 1 - days
    expect reply.int_at("hours.size") == 2 * days
    if days == 1 {
      expect reply.int_at("hours.0.longest_wait_seconds") == 7200
      expect reply.int_at("hours.0.unserved_seconds") == if at == "08:00:00" { 3600 } else { 0 }
    }
  })
}

test "a departure in a changeover's second has the day that opens measured, and not the day before" {
  with_blue_loop(() => {
    never_closes = blue_loop.replace("10:00", "08:00")
    expect put_route(never_closes).status() == 200
    post_departures("b1", "gym", "08:00", "2027-02-24")
    for (date, days) in [("2027-02-23", 0), ("2027-02-24", 1)] {
      expect anonymous().get("{waits_path}?from={date}&to={date}").int_at("days_measured") == days
    }
  })
}

test "a bus after closing ends no wait, until the plan is corrected to close later" {
  with_daily_hours("08:00", "09:00", () => {
    post_departures("b1", "gym", "08:20 08:40 09:15")
    waits = report("stops/gym/waits")
    expect waits.int_at("hours.0.hour") == 8
    expect waits.json_at("hours.0.average_wait_seconds") == "600.0"
    expect waits.int_at("hours.0.unserved_seconds") == 1200

    expect put_route(route_json([plan([daily("08:00", "09:30")])])).status() == 200
    corrected = report("stops/gym/waits")
    expect corrected.json_at("hours.0.average_wait_seconds") == "900.0"
    expect corrected.int_at("hours.0.unserved_seconds") == 0
  })
}

test "a stop that every bus skips is unserved, but only while the plan has it" {
  with_blue_loop(() => {
    _ = post_events(new_bus("b1"), [departure("union", "08:10:00", today)])
    expect anonymous().get(waits_path).int_at("hours.0.unserved_seconds") == 3600

    detour = `,{"starts":"2027-03-01","stops":["union","library"],`
      + `"hours":[{"days":["mon"],"opens":"08:00","closes":"10:00"}]}]}`

    expect put_route(blue_loop.trim_suffix("]}") + detour).status() == 200
    expect anonymous().get(waits_path).int_at("hours.size") == 0
    expect anonymous().get(gaps_path).int_at("gaps.size") == 0
  })
}

test "a report needs a known stop and a sensible period" {
  with_blue_loop(() => {
    expect anonymous().get("/routes/blue/stops/moon/waits").status() == 404
    expect anonymous().get("/routes/red/stops/gym/gaps").status() == 404
    for (query, status) in [
      ("from=2027-03-02&to=2027-03-01", 400),
      ("from=2027-01-01&to=2027-05-05", 400),
      ("from=2027-01-01&to=2027-05-04", 200),
      ("to=2000-01-01", 200),
      ("to=2999-12-31", 200),
      ("to=9999-12-31", 400),
      ("day=someday", 400),
    ] {
      expect anonymous().get("{waits_path}?{query}").status() == status
    }
  })
}

// When each real visit to the stop last took riders, in order.
fn last_boardings(trips: [Trip], stop: Str) -> List<Int> {
  trips
    .flat_map(trip => trip.stays)
    .filter_map(stay => stay.departures.filter(left => left.stop == stop and not left.full).last())
    .map(left => left.at)
    .sorted()
}

test "each visit that takes riders is one bus between buses, however its doors reopen" (
  a: List<Leg>,
  b: List<Leg>,
  c: List<Leg>,
) {
  trips = [drive("b1", a), drive("b2", b), drive("b3", c)]
  events = trips.flat_map(trip => trip.events)
  date = time.date(Clock.now())
  day = ServiceDay {
    date,
    plan: Plan { starts: date, stops: loop_stops, hours: [] },
    span: Span { start: 0, end: events.map(event => event.at).max() else 0 },
    clock_hours: [],
  }

  for stop in loop_stops {
    times = last_boardings(trips, stop)
    var gaps = List<Int>()
    for later in 1..times.size { gaps.push(times[later] - times[later - 1]) }
    expect report_gaps(stop, day, events, Downtime.at(stop, [])).between_buses == Spacing.of(gaps)
  }
}
