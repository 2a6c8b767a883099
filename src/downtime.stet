// Which spans of time at a stop are caught by an outage.
import ./outage { Outage }
import ./service_day { Span }

// The rule, for claims. Touching at an edge isn't enough.
pub spec fn is_caught_at(stop: Str, start: Int, end: Int, outages: [Frozen<Outage>]) -> Bool {
  any outage in outages {
    (if outage.stops is some(stops) {
      any id in stops { id == stop }
    })
      and (if outage.end is some(over) { start < over })
      and end > outage.start
  }
}

// An outage's times. With no `end`, it goes on.
data Times { start: Int, end: Int? }

fn Times.ends_after(self, at: Int) -> Bool { not (@end is some(end) and end <= at) }

fn Times.outlasts(self, other: Times) -> Bool { other.end is some(end) and @ends_after(end) }

// The outages that cover one stop, in order, without those that lie within another. So of those
// that start before some time, the last is also the last to end. They aren't merged, since two that
// only touch don't catch the instant between them.
pub type Downtime { times: List<Times> }
  claim are_in_order(@times)

spec fn are_in_order(times: [Times]) -> Bool {
  every j in 0..times.size {
    every i in 0..j {
      times[i].start <= times[j].start and times[j].outlasts(times[i])
    }
  }
}

pub spec fn Downtime.is_caught(self, start: Int, end: Int) -> Bool { any_catch(@times, start, end) }

spec fn any_catch(times: [Times], start: Int, end: Int) -> Bool {
  any one in times {
    (if one.end is some(over) { start < over }) and end > one.start
  }
}

// Whether it catches just the spans that the outages catch at this stop.
spec fn Downtime.follows(self, stop: Str, outages: [Frozen<Outage>]) -> Bool {
  every start: Int {
    every end: Int {
      @is_caught(start, end) == is_caught_at(stop, start, end, outages)
    }
  }
}

pub fn Downtime.at(stop: Str, outages: [Frozen<Outage>]) -> Downtime {
  claim result.follows(stop, outages)

  covering = outages
    .filter(outage => covers(outage, stop))
    .map(outage => Times { start: outage.start, end: outage.end })
    .sorted_by(one => one.start)

  var times = List<Times>()
  for done, next in covering {
    invariant every kept in times { covering[..done].has(kept) }
    invariant every one in covering[..done] {
      any kept in times { kept.start <= one.start and not one.outlasts(kept) }
    }

    is_within = times.last() is some(last) and not next.outlasts(last)
    if not is_within { times.push(next) }
  }

  Downtime { times }
}

fn covers(outage: Outage, stop: Str) -> Bool {
  stops = outage.stops else return true
  stops.any(id => id == stop)
}

pub fn Downtime.catches(self, span: Span) -> Bool {
  claim result == @is_caught(span.start, span.end)

  @last_to_start_before(span.end) is some(outage) and outage.ends_after(span.start)
}

// Of the waits that begin in a gap and run to its end, those that begin before this are caught.
pub fn Downtime.caught_until(self, gap: Span) -> Int {
  claim gap.start <= result <= gap.end
  claim every second in gap.start..gap.end { @is_caught(second, gap.end) == (second < result) }

  outage = @last_to_start_before(gap.end) else return gap.start
  (outage.end else gap.end).clamp(gap.start, gap.end)
}

fn Downtime.last_to_start_before(self, at: Int) -> Times? {
  @times.get(@times.partition_point(outage => outage.start < at) - 1)
}

// A route's downtime at each stop, which is worked out when it's first needed.
pub type Downtimes { pub readonly outages: List<Frozen<Outage>>, by_stop: Map<Text, Downtime> }
  claim every stop, downtime in @by_stop { downtime.follows(stop, @outages) }

pub fn Downtimes.new(take outages: List<Frozen<Outage>>) -> Downtimes {
  Downtimes { outages, by_stop: Map() }
}

pub fn Downtimes.catches(edit self, stop: Str, span: Span) -> Bool {
  claim result == is_caught_at(stop, span.start, span.end, @outages)

  if not @by_stop.has(stop) { @by_stop[stop] = Downtime.at(stop, @outages) }
  @by_stop[stop].catches(span)
}
