// The dates that a report covers.
import error
import time
import server/http
import ../route { Route, ServiceDate, Weekday }
import ../service_day { ServiceDay, current_date, service_day }

const usual_days = 28
const max_days = 124  // a semester

// Reads ?from=2027-01-11&to=2027-02-05&day=mon&day=wed.
pub data PeriodQuery is http.Query { from: ServiceDate?, to: ServiceDate?, day: List<Weekday> = [] }

// `days` are those of the chosen weekdays that have had service.
pub data Period { from: time.Date, to: time.Date, days: List<ServiceDay> }

pub fn PeriodQuery.resolve(self, route: Route, now: Moment) -> Period {
  to = @to else current_date(route, now)
  from: time.Date = @from else to.plus_days(1 - usual_days) else panic("it's after the year 0")
  if not (0 <= time.days_between(from, to) < max_days) {
    fail error.with_field(error.bad_request("must start a period of 1 to {max_days} days"), "from")
  }

  days = from.through(to)
    .filter(date => @day.is_empty() or @day.has(Weekday.of(date)))
    .filter_map(date => service_day(route, try ServiceDate.of(date), now))

  Period { from, to, days }
}

// Reads ?date=2027-01-11.
pub data DateQuery is http.Query { date: ServiceDate? }

pub fn DateQuery.resolve(self, route: Route, now: Moment) -> ServiceDate {
  @date else current_date(route, now)
}
