// Compares the hourly waits with those of a rider for every second of four days. Each day may be
// short or last all night, and may end in a changeover, a pause or the present. It may have an
// outage.
import json
import time
import server/scenarios { anonymous, move_clock }
import ../event { Kind }
import ../spacing { Seconds }
import ./campus {
  clock_at, event_json, hours, outage_json, plan, post_as, put_outage, waits_path, with_plans,
}

with scenarios

// The present is on the last of these. Times are in seconds since the first one began.
const dates: List<Text> = ["2027-02-26", "2027-02-27", "2027-02-28", "2027-03-01"]
const weekdays: List<Text> = ["fri", "sat", "sun", "mon"]

// Everything happens at a few seconds around 09:00, so that it often happens at once.
const nine = 9 * 3600
const gates: List<Int> = [nine - 30, nine - 29, nine + 30]
const marks: List<Int> = [-31, -30, -29, -28, 0, 29, 30, 31, 60].map(second => nine + second)

type Gate = Int where 0 <= it <= 2
type Mark = Int where 0 <= it <= 8
type Quirk = usual | suspended | skips_gym
type Reported = pickup | full_bus | arrival | at_union

table Lasts | seconds: Int {
  a_second  | 1
  a_minute  | 60
  a_day     | 86_400
}

data Day {
  opens: Gate,
  closes: Gate,
  quirk: Quirk,
  is_chosen: Bool,
  reports: List<(Mark, Reported)>,
  outage: (Mark, Lasts)?,
}

fn Day.plan(self, index: Int) -> Text {
  open = hours(weekdays[index], clock_at(gates[@opens]), clock_at(gates[@closes]))
  match @quirk {
    :usual => plan([open], dates[index])
    :suspended => plan([], dates[index])
    :skips_gym => plan([open], dates[index], "union library")
  }
}

fn Day.events(self, index: Int) -> List<Text> {
  @reports.map(((mark, what)) => {
    stop = if what is :at_union { "union" } else { "gym" }
    kind: Kind = if what is :arrival { :arrival } else { :departure }
    event_json(kind, stop, clock_at(marks[mark]), dates[index], full: what is :full_bus)
  })
}

// The model keeps the days, what was reported at each second, and the outages' starts and ends.
data World { days: List<Day>, reports: Set<(Int, Reported)>, outages: List<(Int, Int)>, now: Int }

fn moment(second: Int) -> Moment {
  (time.parse("{dates[0]}T00:00:00Z") else panic("a time")) + Duration.from_seconds(second)
}

fn World.opening(self, index: Int) -> Int? {
  day = try @days.get(index)
  if day.quirk is :suspended { none } else { index * 86_400 + gates[day.opens] }
}

// When the day's service began and ended, if it has had any.
fn World.service(self, index: Int) -> (Int, Int)? {
  (start, day) = (try @opening(index), @days[index])
  closes = index * 86_400 + gates[day.closes] + if day.closes > day.opens { 0 } else { 86_400 }
  end = min(min(closes, @opening(index + 1) else closes), @now)
  if start < end { (start, end) } else { none }
}

fn World.is_planned(self, index: Int) -> Bool {
  @service(index) is not none and @days[index].quirk is :usual
}

fn World.has_departures(self, index: Int) -> Bool {
  (start, end) = @service(index) else return false
  @is_planned(index) and @reports.any(((at, what)) => {
    what is not :arrival and start <= at <= end and @opening(index + 1) != at
  })
}

// Their wait is half a second less than `wait`.
data Rider { hour: Int, wait: Int, is_served: Bool, is_caught: Bool }

// Someone for each second of the day.
fn World.riders(self, index: Int) -> List<Rider> {
  if not @has_departures(index) { return [] }
  (start, end) = @service(index) else panic("it has departures")
  var gives_up = end
  if @service(index + 1) is some((opens, closes)) and opens == end and @has_departures(index + 1) {
    gives_up = closes
  }

  // A bus that's reported twice was full if either report says so.
  pickups = @reports
    .filter_map(((at, what)) => if what is :pickup { at } else { none })
    .filter(at => at <= gives_up and not @reports.has((at, :full_bus)))
    .sorted()

  List.filled_by(end - start, since => {
    second = start + since
    boards = pickups.first_where(at => at > second)
    leaves = boards else gives_up
    Rider {
      hour: second / 3600 % 24,
      wait: leaves - second,
      is_served: boards is not none,
      is_caught: @outages.any(((from, to)) => second < to and leaves > from),
    }
  })
}

fn World.expect_waits(self, query: Str, asked: [Int]) {
  var by_hour = List.filled(24, List<Int>()), unserved = [0; 24], caught = [0; 24], all_caught = 0
  for index in asked {
    riders = @riders(index)
    if @has_departures(index) and riders.all(rider => rider.is_caught) { all_caught += 1 }
    for rider in riders {
      if rider.is_caught {
        caught[rider.hour] += 1
      } else {
        by_hour[rider.hour].push(rider.wait)
        if not rider.is_served { unserved[rider.hour] += 1 }
      }
    }
  }

  var shown = List<Text>()
  for hour, unsorted in by_hour {
    if unsorted.size + caught[hour] == 0 { continue }
    waits = unsorted.sorted()
    tenths = if waits.is_empty() {
      none
    } else {
      some(waits.sum(wait => 10 * wait - 5).ceil_div(waits.size))
    }

    figures = json.object()
      .put("hour", hour)
      .put("average_wait_seconds", tenths.map(units => Seconds.units(units)))
      .put("median_wait_seconds", waits.get(waits.size.ceil_div(2) - 1))
      .put("nine_in_ten_wait_seconds", waits.get((9 * waits.size).ceil_div(10) - 1))
      .put("longest_wait_seconds", waits.last())
      .put("measured_seconds", waits.size)
      .put("unserved_seconds", unserved[hour])
      .put("outage_seconds", caught[hour])

    shown.push(figures.finish())
  }

  reply = anonymous().get("{waits_path}?{query}")
  with_departures = asked.count(index => @has_departures(index))
  expect reply.int_at("days_measured") == with_departures - all_caught
  expect reply.int_at("days_in_outage") == all_caught
  expect reply.int_at("days_without_events")
    == asked.count(index => @is_planned(index)) - with_departures
  expect reply.json_at("hours") == "[" + shown.join(",") + "]"
}

test "each hour shows the waits of those who turn up in it, wherever their bus is" (
  days: [Day; 4],
  present: Mark,
) {
  var plans: List<Text> = [plan([])], events = List<Text>(), reports = Set<(Int, Reported)>()
  var outages = List<(Int, Int)>()
  for index, day in days {
    plans.push(day.plan(index))
    events.append(day.events(index))
    reports.extend(day.reports.map(((mark, what)) => (index * 86_400 + marks[mark], what)))
    if day.outage is some((mark, lasts)) {
      start = index * 86_400 + marks[mark]
      outages.push((start, start + lasts.seconds))
    }
  }

  world = World { days: copy days[..], reports, outages, now: 3 * 86_400 + marks[present] }
  with_plans(plans, () => {
    post_as("b1", events)
    for id, (start, end) in outages {
      body = outage_json("{moment(start)}", "{moment(end)}")
      expect put_outage("{id}", body).status() == 201
    }

    move_clock(moment(world.now) - Clock.now())

    for index, date in dates { world.expect_waits("from={date}&to={date}", [index]) }

    // No date is a Tuesday, so the query always names a weekday.
    chosen = [0, 1, 2, 3].filter(index => days[index].is_chosen)
    chosen_days = chosen.map(index => "&day={weekdays[index]}").join("")
    world.expect_waits("from={dates[0]}&to={dates[3]}&day=tue{chosen_days}", chosen)
  })
}
