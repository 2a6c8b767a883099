import json

fn route_with(plans: Str, time_zone: Str = "America/Chicago") -> Route {
  json.decode<Route>(`{"name":"Owl","time_zone":"` + time_zone + `","plans":[` + plans + "]}")
}

fn plan(starts: Str, hours: [(Str, Str, Str)]) -> Text {
  week = hours.map(((days, opens, closes)) => {
    json.object()
      .put("days", days.words().list())
      .put("opens", opens)
      .put("closes", closes)
      .finish()
  })

  `{"starts":"` + starts + `","stops":["a","b"],"hours":[` + week.join(",") + "]}"
}

fn day_of(route: Route, date: Str, now: Str = "2030-01-01T00:00:00Z") -> ServiceDay? {
  service_day(
    route,
    time.Date.parse(date) else panic("a date"),
    time.parse(now) else panic("a time"),
  )
}

// Each hour on the clock, and how many of its minutes are measured.
fn minutes(day: ServiceDay?) -> Text {
  served = day else return "closed"
  served.clock_hours.map(part => "{part.hour}h:{part.span.seconds() / 60}").join(" ")
}

test "a day runs from opening to closing, in local time, on the days that are listed" {
  route = route_with(plan("2027-03-01", [("mon wed", "07:30", "09:15")]))
  day = day_of(route, "2027-03-01") else panic("it's a Monday")
  expect time.format(Moment.from_seconds(day.span.start)) == "2027-03-01T13:30:00.000Z"
  expect minutes(day) == "7h:30 8h:60 9h:15"
  expect minutes(day_of(route, "2027-03-02")) == "closed"
  expect minutes(day_of(route, "2027-02-22")) == "closed"
}

test "time that hasn't passed yet isn't measured" {
  route = route_with(plan("2027-03-01", [("mon", "07:30", "09:15")]))
  expect minutes(day_of(route, "2027-03-01", now: "2027-03-01T14:10:00Z")) == "7h:30 8h:10"
  expect minutes(day_of(route, "2027-03-01", now: "2027-03-01T13:30:00Z")) == "closed"
}

test "a new plan leaves earlier days alone, and a late night ends when the next day opens" {
  route = route_with(
    plan("2027-01-01", [("fri", "23:00", "02:00")])
      + ","
      + plan("2027-03-06", [("sat", "00:30", "02:00")])
  )

  expect minutes(day_of(route, "2027-02-26")) == "23h:60 0h:60 1h:60"
  expect minutes(day_of(route, "2027-03-05")) == "23h:60 0h:30"
  expect minutes(day_of(route, "2027-03-06")) == "0h:30 1h:60"
  expect minutes(day_of(route, "2027-03-12")) == "closed"
}

test "a night when the clocks change is as long as it really was" {
  route = route_with(plan("2027-01-01", [("sat", "23:30", "02:30")]))
  expect minutes(day_of(route, "2027-03-13")) == "23h:30 0h:60 1h:60"
  expect minutes(day_of(route, "2027-11-06")) == "23h:30 0h:60 1h:60 1h:60 2h:30"
}

test "an opening or closing time that the clock shows twice means the first" {
  route = route_with(plan("2027-01-01", [("sat", "23:30", "01:30"), ("sun", "01:45", "03:00")]))
  expect minutes(day_of(route, "2027-11-06")) == "23h:30 0h:60 1h:30"
  expect minutes(day_of(route, "2027-11-07")) == "1h:15 1h:60 2h:60"
}

test "a service that never closes counts every second of a year once" {
  changeover = each("00:00", "01:30", "02:50")
  route = route_with(
    plan("2027-01-01", [("mon tue wed thu fri sat sun", changeover, changeover)]),
    each("America/Chicago", "America/Santiago", "Pacific/Chatham", "Australia/Lord_Howe"),
  )

  first = day_of(route, "2027-01-01") else panic("it never closes")
  var reached = first.span.start
  for date in first.date.through(time.Date { year: 2027, month: 12, day: 31 }) {
    day = day_of(route, "{date}") else panic("it never closes")
    for part in day.clock_hours {
      expect part.span.start == reached and 0 < part.span.seconds() <= 3600
      reached = part.span.end
    }

    expect reached == day.span.end
  }

  expect reached - first.span.start == 365 * 86_400
}

// The date that follows `date` without a pause.
fn changes_over_to(route: Route, date: Str, now: Str = "2030-01-01T00:00:00Z") -> Text? {
  day = day_of(route, date, now) else panic("it has service")
  moment = time.parse(now) else panic("a time")
  day_after_changeover(route, day, moment).map(next => next.date.text())
}

test "a pause in service that the clock jumps over is a changeover" {
  chicago = route_with(plan("2027-01-01", [("sat", "20:00", "02:00"), ("sun", "03:00", "09:00")]))
  expect changes_over_to(chicago, "2027-03-06") is none
  expect changes_over_to(chicago, "2027-03-13") == "2027-03-14"

  // Here the clock jumps from 23:00 on Saturday to midnight.
  week = [("fri", "23:00", "23:00"), ("sun", "00:00", "09:00")]
  nuuk = route_with(plan("2027-01-01", week), "America/Nuuk")
  expect changes_over_to(nuuk, "2027-03-19") is none
  expect changes_over_to(nuuk, "2027-03-26") == "2027-03-28"
  expect day_of(nuuk, "2027-03-26")?.ends_as_next_date_opens == false
}

test "a day can end as the next date opens, and have no service yet to change over to" {
  route = route_with(plan("2027-01-01", [("sat", "20:00", "02:00"), ("sun", "02:00", "02:30")]))
  for (date, now, next) in [
    ("2027-03-06", "2027-03-07T02:00:00-06:00", none),
    ("2027-03-06", "2027-03-07T02:00:01-06:00", some("2027-03-07")),
    ("2027-03-13", "2030-01-01T00:00:00Z", none),  // The clock jumps from 02:00 to 03:00.
  ] {
    expect day_of(route, date, now)?.ends_as_next_date_opens == true
    expect changes_over_to(route, date, now) == next
  }
}

test "the current date doesn't change until a late night has ended" {
  route = route_with(plan("2027-01-01", [("fri", "23:00", "02:00")]))
  (now, date) = each(("01:59", "2027-03-05"), ("02:00", "2027-03-06"))
  expect current_date(route, time.parse("2027-03-06T{now}:00-06:00") else panic("a time")).text()
    == date
}

test "the current date changes as soon as the next day opens" {
  route = route_with(plan("2027-01-01", [("fri", "23:00", "02:00"), ("sat", "00:30", "03:00")]))
  now = time.parse("2027-03-06T01:00:00-06:00") else panic("a time")
  expect current_date(route, now).text() == "2027-03-06"
}
