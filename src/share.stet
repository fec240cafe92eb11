// Decides what's rare.

// The floor keeps a report small, since no level of a tree can have over 1,000 branches.
pub type MinPercent = Decimal(1) where 0.1 <= it <= 100

// Returns the fewest of `total` sessions that aren't rare.
pub fn min_sessions(total: Size, min_percent: MinPercent) -> Int {
  claim result >= 1
  claim every sessions: Size {
    (sessions >= result) == (sessions > 0 and sessions * 1000 >= total * min_percent.units)
  }

  max((total * min_percent.units).ceil_div(1000), 1)
}

test min_sessions {
  0, 1      => 1
  100, 1    => 1
  101, 1    => 2
  2000, 0.1 => 2
  7, 100    => 7
}
