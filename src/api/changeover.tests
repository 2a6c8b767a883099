// Routes where one service day ends in the second that the next opens.
import server/scenarios { anonymous }
import ./campus {
  arrival, daily, departure, hours, monday, plan, post_as, post_departures, report, tuesday,
  waits_path, wednesday, with_daily_hours, with_plans,
}

with scenarios

fn with_endless_service(scene: fn()) { with_daily_hours("00:00", "00:00", scene) }

// The average wait, the longest, and the seconds that were unserved, in Monday's hour 23.
fn last_hour() -> (Text, Int, Int) {
  reply = report("stops/gym/waits")
  expect reply.int_at("hours.size") == 24
  (
    reply.json_at("hours.23.average_wait_seconds"),
    reply.int_at("hours.23.longest_wait_seconds"),
    reply.int_at("hours.23.unserved_seconds"),
  )
}

// The figures of an hour whose buses leave at :00, at :30 and an hour after that.
const served_next_day = `"average_wait_seconds":1800.0,"median_wait_seconds":1800,`
  + `"nine_in_ten_wait_seconds":3240,"longest_wait_seconds":3600,`
  + `"measured_seconds":3600,"unserved_seconds":0,"outage_seconds":0}`

test "a rider waits through a changeover for the next day's first bus" {
  with_endless_service(() => {
    post_departures("b1", "gym", "23:00 23:30", monday)
    post_departures("b1", "gym", "00:30", tuesday)
    reply = report("stops/gym/waits")
    expect reply.json_at("hours.23") == `{"hour":23,` + served_next_day
    expect reply.int_at("days_measured") == 1 and reply.int_at("days_without_events") == 0
    expect anonymous().get("{waits_path}?from={monday}&to={tuesday}&day=mon").json_at("hours")
      == reply.json_at("hours")

    gaps = report("stops/gym/gaps")
    expect gaps.int_at("gaps.size") == 3
    expect gaps.json_at("gaps.2")
      == `{"start":"2026-12-07T23:30:00.000Z","end":"2026-12-08T00:00:00.000Z",`
        + `"seconds":1800,"ends_with_bus":false,"in_outage":false}`
  })
}

test "a changeover doesn't reward bunching" {
  (minutes, figures) = each((["29", "31"], ("1684.0", 3480, 0)), (["00", "30"], ("900.0", 1800, 0)))
  with_endless_service(() => {
    for date in [monday, tuesday] {
      for hour in 0..24 {
        times = minutes.map(minute => "{hour.zero_pad(2)}:{minute}")
        post_departures("b1", "gym", times.join(" "), date)
      }
    }

    expect last_hour() == figures
  })
}

test "a full bus after a changeover ends no wait" {
  with_endless_service(() => {
    post_departures("b1", "gym", "23:00 23:30", monday)
    post_departures("b1", "gym", "00:30", tuesday, full: true)
    post_departures("b1", "gym", "01:00", tuesday)
    expect last_hour() == ("2700.0", 5400, 0)
  })
}

test "a wait crosses one changeover at most" {
  with_endless_service(() => {
    post_departures("b1", "gym", "23:00 23:30", monday)
    post_departures("b1", "library", "00:30", tuesday)
    post_departures("b1", "gym", "00:10", wednesday)
    expect last_hour() == ("44100.0", 88_200, 1800)
  })
}

test "a changeover into a day without events is a closing" {
  with_endless_service(() => {
    post_departures("b1", "gym", "23:00 23:30", monday)
    expect last_hour() == ("900.0", 1800, 1800)
  })
}

test "a changeover into a day with only arrivals is a closing" {
  with_endless_service(() => {
    post_departures("b1", "gym", "23:30", monday)
    post_as("b1", [arrival("union", "12:00:00", tuesday)])
    expect last_hour() == ("900.0", 1800, 1800)
  })
}

test "an event in a changeover's second counts for the day that opens" {
  (date, figures) = each((tuesday, ("44100.0", 88_200, 1800)), (wednesday, ("900.0", 1800, 1800)))
  with_endless_service(() => {
    post_departures("b1", "gym", "23:00 23:30", monday)
    post_departures("b1", "library", "00:00", date)
    expect last_hour() == figures
  })
}

test "a changeover into a plan without the stop is a closing" {
  all_day = daily("00:00", "00:00")
  with_plans([plan([all_day]), plan([all_day], tuesday, "union library")], () => {
    post_departures("b1", "gym", "23:00 23:30", monday)
    post_departures("b1", "gym", "00:30", tuesday)
    post_departures("b1", "library", "00:40", tuesday)
    expect last_hour() == ("900.0", 1800, 1800)
  })
}

test "a pause in service is a closing, however short" {
  (closes, average, seconds) = each(("23:59", "885.3", 1740), ("23:59:59", "899.8", 1799))
  with_daily_hours("00:00", closes, () => {
    post_departures("b1", "gym", "23:00 23:30", monday)
    post_departures("b1", "gym", "00:30", tuesday)
    expect last_hour() == (average, 1800, seconds)
    expect report("stops/gym/waits").int_at("hours.23.measured_seconds") == 1800 + seconds
  })
}

test "a late night that's cut short by the next day ends in a changeover" {
  with_plans([plan([hours("mon", "22:00", "03:00"), hours("tue", "02:00", "04:00")])], () => {
    post_departures("b1", "gym", "01:00 01:30 02:30", tuesday)
    reply = report("stops/gym/waits")
    expect reply.json_at("hours.1") == `{"hour":1,` + served_next_day
    expect reply.int_at("hours.size") == 4 and reply.int_at("hours.2.hour") == 22
  })
}

test "a clump that runs through a changeover is first seen on the next day" {
  with_endless_service(() => {
    for (bus, left_union) in [("b1", "23:40:00"), ("b2", "23:50:00")] {
      events = [
        departure("union", left_union, monday),
        departure("library", "23:55:00", monday),
        departure("gym", "00:05:00", tuesday),
      ]

      post_as(bus, events)
    }

    for (date, kind) in [(monday, "between"), (tuesday, "first_seen")] {
      reply = report("clumps", date)
      expect reply.int_at("clumps.size") == 1
      expect reply.text_at("clumps.0.origin.place.kind") == kind
    }
  })
}
