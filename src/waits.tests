import ./downtime { down_during }

// A small day, whose two "hours" last 40 and 60 seconds.
const day = Span { start: 10, end: 110 }

const hours: List<ClockHour> = [
  ClockHour { hour: 7, span: Span { start: 10, end: 50 } },
  ClockHour { hour: 8, span: Span { start: 50, end: 110 } },
]

type NearTheDay = Int where 0 <= it <= 120
data Departure { at: NearTheDay, full: Bool = false }

fn typical(
  days: [List<Departure>],
  clock_hours: [ClockHour] = hours,
  outages: [(Int, Int)] = [],
) -> List<TypicalWait> {
  var waits = Waits.new()
  for buses in days {
    events = buses.map(bus => Event {
      bus: "b",
      stop: "gym",
      kind: :departure,
      at: bus.at,
      full: bus.full,
    })

    _ = waits.add_day("gym", day, events, clock_hours, none, down_during(outages))
  }

  waits.typical()
}

fn TypicalWait.average(self) -> Seconds { @average_wait_seconds else panic("nobody is caught") }

test "a wait belongs to the hour when the rider turned up" {
  [early, late] = typical([[Departure { at: 70 }]]) else panic("there are two hours")
  expect early.average_wait_seconds == 40 and early.longest_wait_seconds == 60
  expect early.unserved_seconds == 0
  expect late.average_wait_seconds == 16.7 and late.unserved_seconds == 40
}

// Puts a rider at the stop in the middle of each second, and watches for their bus.
fn by_standing_there(
  days: [List<Departure>],
  part: ClockHour,
  outages: [(Int, Int)],
) -> TypicalWait {
  var waits = List<Int>()  // Each wait is half a second less than its entry.
  var unserved = 0, outage_seconds = 0
  for buses in days {
    for second in part.span.start..part.span.end {
      boards = buses
        .filter(bus => not bus.full and second < bus.at <= day.end)
        .map(bus => Int(bus.at))
        .min()
      leaves = boards else day.end
      if outages.any(((start, end)) => second < end and leaves > start) {
        outage_seconds += 1
        continue
      }

      if boards is none { unserved += 1 }
      waits.push(leaves - second)
    }
  }

  if waits.is_empty() { return TypicalWait { hour: part.hour, outage_seconds } }
  waits.sort()
  TypicalWait {
    hour: part.hour,
    average_wait_seconds: Seconds.units(waits.sum(wait => 10 * wait - 5).ceil_div(waits.size)),
    median_wait_seconds: waits[waits.size.ceil_div(2) - 1],
    nine_in_ten_wait_seconds: waits[(waits.size * 9).ceil_div(10) - 1],
    longest_wait_seconds: waits[waits.size - 1],
    measured_seconds: waits.size,
    unserved_seconds: unserved,
    outage_seconds,
  }
}

test "the figures match those of riders who stand at the stop" (
  first: List<Departure>,
  second: List<Departure>,
) {
  expect typical([first, second]) == hours.map(part => by_standing_there([first, second], part, []))
}

type Brief = Int where 1 <= it <= 30

test "outages leave out just the riders whose waits they catch" (
  buses: List<Departure>,
  marked: List<(NearTheDay, Brief)>,
) {
  outages = marked.map(((start, seconds)) => (Int(start), start + seconds))
  shown = typical([buses], outages: outages)
  expect shown == hours.map(part => by_standing_there([buses], part, outages))
  expect shown.map(hour => hour.measured_seconds + hour.outage_seconds)
    == typical([buses]).map(hour => hour.measured_seconds)
}

test "a bus that fills up never improves any hour" (others: List<Departure>, at: NearTheDay) {
  with_room = typical([others + [Departure { at }]])
  for index, hour in typical([others + [Departure { at, full: true }]]) {
    expect hour.average() >= with_room[index].average()
  }
}

test "no other spacing of the same buses shows students as short an average wait" {
  whole_day = [ClockHour { hour: 7, span: day }]
  for a in 10..=110 {
    for b in a..=110 {
      for c in b..=110 by 5 {
        buses = [a, b, c, 110].map(at => Departure { at })
        average = typical([buses], whole_day)[0].average()
        expect if (a, b, c) == (35, 60, 85) { average == 12.5 } else { average > 12.5 }
      }
    }
  }
}
