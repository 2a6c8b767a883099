// What visits, laps and breaks mean, as NOTES.md gives them, for claims. It shares no code or
// constants with laps.stet. `reports` are always one bus's events, in order.
import ./event { Event }
import ./laps { Visit }
import ./route { Id }

pub spec fn is_same_visit(report: Event, next: Event) -> Bool {
  next.stop == report.stop and (report.kind is :arrival or next.at - report.at <= 60)
}

// A *stay* is the reports of one visit.
pub spec fn stays_of(reports: [Event]) -> List<List<Event>> {
  claim (result.size == 0) == (reports.size == 0)
  claim if result.last() is some(stay) {
    stay.size > 0 and stay[stay.size - 1] == reports[reports.size - 1]
  }

  last = reports.last() else return []
  stays = stays_of(reports[..reports.size - 1])
  if reports.size > 1 and is_same_visit(reports[reports.size - 2], last) {
    stays.with_item_at(stays.size - 1, stays[stays.size - 1] + [last])
  } else {
    stays + [[last]]
  }
}

pub spec fn are_visits_of(visits: [Visit], stops: [Id], reports: [Event]) -> Bool {
  stays = stays_of(reports)
  visits.size == stays.size
    and (every i in 0..visits.size { summarizes(visits[i], stops, stays[i]) })
    and (every i in 0..visits.size {
      visits[i].lap == lap_after(visits.get(i - 1), visits[i].position)
    })
    and (if visits.last() is some(last) { last.lap == lap_reached(stops, reports) })
}

pub spec fn summarizes(visit: Visit, stops: [Id], stay: [Event]) -> Bool {
  first = stay.first() else return false
  left = stay.filter(report => report.kind is :departure).last()
  left_with_room = stay.filter(report => report.kind is :departure and not report.full).last()
  visit.position >= 0
    and (every report in stay { visit.position == position_in(stops, report.stop) })
    and visit.arrived == (if first.kind is :arrival { some(first.at) } else { none })
    and visit.departed == left?.at
    and visit.last_pickup == left_with_room?.at
    and visit.full == (left else first).full
    and visit.is_standing == (stay[stay.size - 1].kind is :arrival)
}

spec fn lap_after(previous: Visit?, position: Int) -> Int {
  last = previous else return 1
  if position <= last.position { last.lap + 1 } else { last.lap }
}

// The lap that the bus is on after these reports.
pub spec fn lap_reached(stops: [Id], reports: [Event]) -> Int {
  if reports.size < 2 { return 1 }
  (report, next) = (reports[reports.size - 2], reports[reports.size - 1])
  goes_round = not is_same_visit(report, next)
    and position_in(stops, next.stop) <= position_in(stops, report.stop)

  lap_reached(stops, reports[..reports.size - 1]) + if goes_round { 1 } else { 0 }
}

// Whether the bus is on a break between its reports at `from` and at `to`.
pub spec fn has_break(reports: [Event], from: Int, to: Int) -> Bool {
  any i in 1..reports.size { ends_break(reports, i) and from < reports[i].at <= to }
}

pub spec fn ends_break(reports: [Event], i: Int) -> Bool {
  0 < i < reports.size and reports[i].at - reports[i - 1].at > 3600
}

// Whether the bus took no break from `resumed`, or else from its first report, until `at`.
pub spec fn is_unbroken_since(resumed: Int?, reports: [Event], at: Int) -> Bool {
  (if resumed is some(end) { end <= at }) and every i in 1..reports.size {
    if ends_break(reports, i) and reports[i].at <= at {
      resumed is some(end) and reports[i].at <= end
    }
  }
}

// Whether the bus reports leaving again, or arriving again and perhaps leaving at any later time.
spec fn is_reopening(left: Event, reports: [Event]) -> Bool {
  again = reports.first() else return false
  left.kind is :departure
    and again.at - left.at <= 60
    and (reports.size == 1 or (reports.size == 2 and again.kind is :arrival))
    and every report in reports { report.stop == left.stop and report.at >= left.at }
}

// Reopening the doors within a minute never adds a lap, whatever the bus does before and after.
pub proof fn reopening_adds_no_lap(
  stops: [Id],
  earlier: [Event],
  reopening: [Event],
  later: [Event],
) {
  require earlier.last() is some(left) and is_reopening(left, reopening)
  claim lap_reached(stops, earlier + reopening + later) <= lap_reached(stops, earlier + later)

  if later.size > 0 {
    rest = later[..later.size - 1]
    reopening_adds_no_lap(stops, earlier, reopening, rest)
  }
}

// It's -1 for a stop that isn't in the loop.
pub spec fn position_in(stops: [Id], stop: Str) -> Int {
  claim result == -1 or (0 <= result < stops.size and stops[result] == stop)

  last = stops.last() else return -1
  if last == stop { stops.size - 1 } else { position_in(stops[..stops.size - 1], stop) }
}
