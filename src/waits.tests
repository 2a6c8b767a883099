// A small day, whose two "hours" last 40 and 60 seconds.
const day = Span { start: 10, end: 110 }

const hours: List<ClockHour> = [
  ClockHour { hour: 7, span: Span { start: 10, end: 50 } },
  ClockHour { hour: 8, span: Span { start: 50, end: 110 } },
]

type NearTheDay = Int where 0 <= it <= 120
data Departure { at: NearTheDay, full: Bool = false }

fn typical(days: [List<Departure>], clock_hours: [ClockHour] = hours) -> List<TypicalWait> {
  var waits = Waits.new()
  for buses in days {
    events = buses.map(bus => Event {
      bus: "b",
      stop: "gym",
      kind: :departure,
      at: bus.at,
      full: bus.full,
    })

    waits.add_day("gym", day, events, clock_hours, next_day: none)
  }

  waits.typical()
}

test "a wait belongs to the hour when the rider turned up" {
  [early, late] = typical([[Departure { at: 70 }]]) else panic("there are two hours")
  expect early.average_wait_seconds == 40 and early.longest_wait_seconds == 60
  expect early.unserved_seconds == 0
  expect late.average_wait_seconds == 16.7 and late.unserved_seconds == 40
}

// Puts a rider at the stop in the middle of each second, and watches for their bus.
fn by_standing_there(days: [List<Departure>], part: ClockHour) -> TypicalWait {
  var waits = List<Int>(), unserved = 0  // Each wait is half a second less than its entry.
  for buses in days {
    for second in part.span.start..part.span.end {
      boards = buses
        .filter(bus => not bus.full and second < bus.at <= day.end)
        .map(bus => Int(bus.at))
        .min()
      if boards is none { unserved += 1 }
      waits.push((boards else day.end) - second)
    }
  }

  waits.sort()
  TypicalWait {
    hour: part.hour,
    average_wait_seconds: Seconds.units(waits.sum(wait => 10 * wait - 5).ceil_div(waits.size)),
    median_wait_seconds: waits[waits.size / 2 - 1],
    nine_in_ten_wait_seconds: waits[waits.size * 9 / 10 - 1],
    longest_wait_seconds: waits[waits.size - 1],
    measured_seconds: waits.size,
    unserved_seconds: unserved,
  }
}

test "the figures match those of riders who stand at the stop" (
  first: List<Departure>,
  second: List<Departure>,
) {
  expect typical([first, second]) == hours.map(part => by_standing_there([first, second], part))
}

test "a bus that fills up never improves any hour" (others: List<Departure>, at: NearTheDay) {
  with_room = typical([others + [Departure { at }]])
  for index, hour in typical([others + [Departure { at, full: true }]]) {
    expect hour.average_wait_seconds >= with_room[index].average_wait_seconds
  }
}

test "no other spacing of the same buses shows students as short an average wait" {
  whole_day = [ClockHour { hour: 7, span: day }]
  for a in 10..=110 {
    for b in a..=110 {
      for c in b..=110 by 5 {
        buses = [a, b, c, 110].map(at => Departure { at })
        average = typical([buses], whole_day)[0].average_wait_seconds
        expect if (a, b, c) == (35, 60, 85) { average == 12.5 } else { average > 12.5 }
      }
    }
  }
}
