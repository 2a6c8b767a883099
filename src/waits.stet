// The waits of riders who turn up at a stop at a random moment, by the hour when they turn up.
import time
import ./service_day { ClockHour, Span }
import ./spacing { Seconds }

// Those who turn up during one gap and in one hour. Their waits are spread evenly over a range,
// which is as wide as the time in which they turn up.
data Riders { shortest_wait: Int, longest_wait: Int, are_served: Bool }

fn Riders.seconds(self) -> Int { @longest_wait - @shortest_wait }

// A wait runs to the end of its gap, even if that's in a later hour.
fn riders_in(gap: Span, hour: Span, are_served: Bool) -> Riders? {
  (first, last) = (max(gap.start, hour.start), min(gap.end, hour.end))
  if first >= last { return none }
  Riders { shortest_wait: gap.end - last, longest_wait: gap.end - first, are_served }
}

// One stop's riders, over any number of days.
pub type Waits { by_hour: List<List<Riders>> }

pub fn Waits.new() -> Waits { Waits { by_hour: List.filled(24, List<Riders>()) } }

// `gaps` are as `gaps_at` returns them, so no bus ends the last one.
pub fn Waits.add_day(edit self, gaps: [Span], clock_hours: [ClockHour]) {
  for part in clock_hours {
    for index, gap in gaps {
      riders = riders_in(gap, part.span, are_served: index + 1 < gaps.size) else continue
      @by_hour[part.hour].push(riders)
    }
  }
}

pub data TypicalWait {
  hour: time.Hour,
  average_wait_seconds: Seconds,
  median_wait_seconds: Int,
  nine_in_ten_wait_seconds: Int,
  longest_wait_seconds: Int,
  measured_seconds: Int,
  unserved_seconds: Int,  // the part of that time after the day's last bus with room
}

// Leaves out the hours that had no service.
pub fn Waits.typical(self) -> List<TypicalWait> {
  var typical = List<TypicalWait>()
  for hour, riders in @by_hour {
    if not riders.is_empty() { typical.push(summarize(hour, riders)) }
  }

  typical
}

fn summarize(hour: time.Hour, riders: [Riders]) -> TypicalWait {
  measured_seconds = riders.sum(group => group.seconds())
  twice_total = riders.sum(group => group.seconds() * (group.shortest_wait + group.longest_wait))
  TypicalWait {
    hour,
    average_wait_seconds: Seconds.units((5 * twice_total).ceil_div(measured_seconds)),
    median_wait_seconds: percentile(riders, 50),
    nine_in_ten_wait_seconds: percentile(riders, 90),
    longest_wait_seconds: longest_wait(riders),
    measured_seconds,
    unserved_seconds: riders.sum(group => if group.are_served { 0 } else { group.seconds() }),
  }
}

fn longest_wait(riders: [Riders]) -> Int {
  riders.max_by(group => group.longest_wait)?.longest_wait else panic("the hour has riders")
}

// The fewest whole seconds within which `percent` of the waits are over.
fn percentile(riders: [Riders], percent: Int) -> Int {
  everyone = riders.sum(group => group.seconds())
  var low = 0, high = longest_wait(riders)
  while low < high {
    wait = (low + high) / 2
    done = riders.sum(group => (wait - group.shortest_wait).clamp(0, group.seconds()))
    if done * 100 >= everyone * percent { high = wait } else { low = wait + 1 }
  }

  low
}
