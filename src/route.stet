// A shuttle route, as dispatchers describe it: a loop of stops, and the hours when it's served.
import json { Json }
import time
import tzdata
import zone { Zone }

// Names a route, a stop or a bus.
pub type Id = Text where is_id(it), "must be 1 to 40 lower-case letters, digits, - or _"

fn is_id(text: Str) -> Bool {
  1 <= text.size <= 40 and text.bytes.all(byte => byte is 'a'..='z' | '0'..='9' | '-' | '_')
}

pub type Name = Text where 1 <= it.size <= 200
pub type ZoneName = Text where is_zone(it), "must be a time zone, such as America/Chicago"

fn is_zone(name: Str) -> Bool { tzdata.load(name) is not none }

pub type ServiceDate = time.Date where 2000 <= it.year <= 2999, "must be in the years 2000 to 2999"

pub type Weekday = mon | tue | wed | thu | fri | sat | sun

pub fn Weekday.of(date: time.Date) -> Weekday { Weekday.all[date.weekday() - 1] }

// Local times. Unless `closes` is later than `opens`, it's on the next day.
pub data Hours { days: List<Weekday>, opens: time.TimeOfDay, closes: time.TimeOfDay }

pub type Week = List<Hours> where is_week(it), "must each list some days, and no day twice"

fn is_week(week: [Hours]) -> Bool {
  days = week.flat_map(hours => hours.days)
  week.all(hours => not hours.days.is_empty()) and Set.of(days).size == days.size
}

// The stops in the order that buses reach them. The first one follows the last.
pub type Stops = List<Id> where is_loop(it), "must be 2 to 100 different stops"

fn is_loop(stops: [Id]) -> Bool { 2 <= stops.size <= 100 and Set.of(stops).size == stops.size }

// Buses that pass a point within this many seconds of each other are together.
pub type ClumpSeconds = Int where 1 <= it <= 3600

// How a route runs from one date until the next plan starts. Old plans are kept, so that a new
// timetable doesn't change what's measured for earlier days.
pub data Plan { starts: ServiceDate, stops: Stops, hours: Week, clump_seconds: ClumpSeconds = 120 }

pub type Plans = List<Plan>
  where are_in_order(it), "must be 1 to 500 plans, in order of their dates"

fn are_in_order(plans: [Plan]) -> Bool {
  1 <= plans.size <= 500 and every i in 1..plans.size { plans[i - 1].starts < plans[i].starts }
}

pub data Route is Json { name: Name, time_zone: ZoneName, plans: Plans }

pub fn Route.plan_on(self, date: time.Date) -> Plan? {
  @plans.last_where(plan => plan.starts <= date)
}

pub fn Route.local_zone(self) -> Zone {
  tzdata.load(@time_zone) else panic("a ZoneName names a zone")
}

// Whether any plan has the stop, be it past, present or future.
pub fn Route.has_stop(self, stop: Str) -> Bool {
  @plans.any(plan => plan.stops.any(id => id == stop))
}

// The stops of all of its plans.
pub fn Route.all_stops(self) -> Set<Id> { Set.of(@plans.flat_map(plan => plan.stops)) }

// When the date of its first plan begins.
pub fn Route.begins(self) -> Moment { @local_zone().start_of_day(@plans[0].starts) }
