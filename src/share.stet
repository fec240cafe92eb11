// Shares of a number of sessions, and which of them are rare.

pub type Percent = Decimal(1)

// The floor keeps a report small, since no level of a tree can have over 1,000 branches.
pub type MinPercent = Percent where 0.1 <= it <= 100

// Returns the fewest of `total` sessions that aren't rare.
pub fn min_sessions(total: Size, min_percent: MinPercent) -> Int {
  claim result >= 1
  claim every sessions: Size {
    (sessions >= result) == is_common(sessions, total, min_percent)
  }

  max((total * min_percent.units).ceil_div(1000), 1)
}

pub spec fn is_common(sessions: Int, total: Int, min_percent: MinPercent) -> Bool {
  sessions > 0 and sessions * 1000 >= total * min_percent.units
}

// Rounds to the nearest tenth of a percent, and a half up.
pub fn percent(part: Size, total: Size) -> Percent {
  require total > 0
  claim is_percent(result, part, total)

  Percent.units((part * 2000 + total) / (total * 2))
}

// The true share is at most half a tenth below `percent`, and less than that above it.
pub spec fn is_percent(percent: Percent, part: Int, total: Int) -> Bool {
  -total <= 2 * (1000 * part - percent.units * total) < total
}

test percent {
  0, 3    => 0
  1, 3    => 33.3
  2, 3    => 66.7
  1, 2000 => 0.1
  3, 3    => 100
}

test min_sessions {
  0, 1      => 1
  100, 1    => 1
  101, 1    => 2
  2000, 0.1 => 2
  7, 100    => 7
}
