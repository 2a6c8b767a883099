// Scores the gaps between buses by the wait that they give a rider.

pub type Seconds = Decimal(1)

pub data Spacing {
  average_gap_seconds: Seconds,
  average_wait_seconds: Seconds,
  even_wait_seconds: Seconds,  // with the same buses evenly spaced over the same time
}

// A rider lands in a gap in proportion to its length, and then waits half of it on average. That
// wait is rounded up and the even one down, so that rounding never hides the slightest bunching.
pub fn Spacing.of(gaps: [Int]) -> Spacing? {
  claim (result is none) == (gaps.sum() <= 0)

  // The average wait weights each gap by its length, and is within a tenth of a second.
  claim if result is some(spacing) {
    0 <= spacing.average_wait_seconds.units * gaps.sum() - 5 * squares(gaps) < gaps.sum()
  }

  // The even wait is half of the average gap, within a tenth of a second.
  claim if result is some(spacing) {
    0 <= 5 * gaps.sum() - spacing.even_wait_seconds.units * gaps.size < gaps.size
  }

  // Bunched buses never score as well as the same buses evenly spaced.
  claim if result is some(spacing) and any gap in gaps { gap != gaps[0] } {
    spacing.average_wait_seconds > spacing.even_wait_seconds
  }

  total = gaps.sum()
  if total <= 0 { return none }
  wait_tenths = (5 * gaps.sum(gap => gap * gap)).ceil_div(total)
  even_tenths = 5 * total / gaps.size

  prove if any gap in gaps { gap != gaps[0] } { wait_tenths > even_tenths } by {
    uneven_gaps_weigh_more(gaps)
    rounding_keeps_order(wait_tenths, even_tenths, gaps.size, total, squares(gaps))
  }

  Spacing {
    average_gap_seconds: Seconds.units(10 * total).div(gaps.size, :half_up),
    average_wait_seconds: Seconds.units(wait_tenths),
    even_wait_seconds: Seconds.units(even_tenths),
  }
}

spec fn squares(gaps: [Int]) -> Int { gaps.sum(gap => gap * gap) }

// The sum of (scale * gap - target)² over the gaps, multiplied out.
spec fn spread(gaps: [Int], scale: Int, target: Int) -> Int {
  scale * scale * squares(gaps) - 2 * scale * target * gaps.sum() + gaps.size * target * target
}

proof fn spread_is_positive(gaps: [Int], scale: Int, target: Int) {
  claim spread(gaps, scale, target) >= 0
  claim if any gap in gaps { scale * gap != target } { spread(gaps, scale, target) > 0 }

  if gaps.last() is some(last) {
    rest = gaps[..gaps.size - 1]
    miss = scale * last - target
    spread_is_positive(rest, scale, target)
    prove spread(gaps, scale, target) == spread(rest, scale, target) + miss * miss
  }
}

// The strict case of the Cauchy-Schwarz inequality.
proof fn uneven_gaps_weigh_more(gaps: [Int]) {
  claim if any gap in gaps { gap != gaps[0] } {
    gaps.size * squares(gaps) > gaps.sum() * gaps.sum()
  }

  spread_is_positive(gaps, gaps.size, gaps.sum())
}

proof fn rounding_keeps_order(wait: Int, even: Int, count: Int, total: Int, squared: Int) {
  require count > 0, total > 0, count * squared > total * total
  require wait * total >= 5 * squared, even * count <= 5 * total
  claim wait > even
}
