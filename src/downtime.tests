import ./outage { CoveredStops }

type Soon = Int where 0 <= it <= 9
type Covers = every_stop | gym | union | both
data Mark { start: Soon, lasts: Soon?, covers: Covers }

fn Mark.outage(self) -> Frozen<Outage> {
  stops: CoveredStops? = match @covers {
    :every_stop => none
    :gym => ["gym"]
    :union => ["union"]
    :both => ["union", "gym"]
  }

  end = @lasts.map(seconds => @start + 1 + seconds)
  Frozen.of(Outage { start: @start, end, stops, reason: "roadworks" })
}

// The downtime of a stop with outages from and to these times.
pub fn down_during(times: [(Int, Int)]) -> Downtime {
  outages = times.map(((start, end)) => {
    Frozen.of(Outage { start, end, stops: none, reason: "roadworks" })
  })

  Downtime.at("any", outages)
}

fn is_caught_by_two(start: Int, end: Int) -> Bool {
  down_during([(20, 30), (10, 20)]).catches(Span { start, end })
}

test is_caught_by_two {
  0, 10  => false
  0, 11  => true
  15, 15 => true
  20, 20 => false
  29, 40 => true
  30, 40 => false
  0, 40  => true
}

test "a span is caught if any one outage at its stop catches it" (marks: List<Mark>) {
  downtime = Downtime.at("gym", marks.map(mark => mark.outage()))
  at_gym = marks.filter(mark => mark.covers is not :union)
  for start in 0..22 {
    for end in start..22 {
      expect downtime.catches(Span { start, end })
        == at_gym.any(mark => end > mark.start and start <= mark.start + (mark.lasts else 99))
    }
  }
}
