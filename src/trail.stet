// Walks a session outward from one of its views, and marks where numbers are missing.
import ./session { Session, View, all_in_order }

// `step` is how the sequence number changes from one view to the next.
pub table Direction | step: Int {
  before            | -1
  after             | 1
}

// Puts screens that are listed nearest first in the order that the customer saw them.
pub spec fn Direction.in_time_order(self, screens: [Text]) -> [Text] {
  if self is :before { screens.reversed() } else { screens }
}

// Returns the view at `start` and then those beyond it, nearest first. A none is a gap, which
// stands for one or more missing numbers. Nothing shows that the end of a session is missing.
pub fn walk(session: Session, start: Size, direction: Direction) -> List<View?> {
  require start < session.views.size
  claim is_walk(result, session, start, direction)

  views = session.views
  proof all_in_order(session)
  ahead = if direction is :before { views[..start + 1].reversed() } else { copy views[start..] }
  var stops: List<View?> = [some(ahead[0])]
  for at in 1..ahead.size {
    invariant stops.size > 0 and stops[0] == ahead[0] and stops[stops.size - 1] == ahead[at - 1]
    invariant stops.filter_map(stop => stop) == ahead[..at]
    invariant joins_only_neighbors(stops, direction)
    invariant has_only_real_gaps(stops, session, direction)

    if ahead[at].sequence != ahead[at - 1].sequence + direction.step {
      prove ahead[at - 1] == views[start + (at - 1) * direction.step]
      prove ahead[at] == views[start + at * direction.step]
      prove is_missing(session, ahead[at - 1].sequence + direction.step)
      stops.push(none)
    }

    stops.push(some(ahead[at]))
  }

  if direction is :before and views[0].sequence != 1 { stops.push(none) }
  stops
}

// Returns whether a number is missing anywhere on that side of the view at `start`.
pub fn has_gap(session: Session, start: Size, side: Direction) -> Bool {
  require start < session.views.size
  claim result == has_gap_on(side, session.views[start].sequence, session)

  // No number is used twice, so one is missing if there are more numbers than views.
  views = session.views
  last = views.size - 1
  proof spare_numbers_are_missing(session, 0, start)
  proof spare_numbers_are_missing(session, start, last)
  prove views[0].sequence == 1 or is_gap(session, 1)
  match side {
    :before => views[start].sequence - 1 > start
    :after => views[last].sequence - views[start].sequence > last - start
  }
}

pub spec fn is_walk(stops: [View?], session: Session, start: Int, direction: Direction) -> Bool {
  if stops.is_empty() or not 0 <= start < session.views.size { return false }

  // No view is skipped or made up.
  has_every_view = stops[0] == session.views[start]
    and stops.filter_map(stop => stop) == match direction {
      :before => session.views[..start + 1].reversed()
      :after => session.views[start..]
    }

  // The way back ends at the session's real start, or else in a gap. The way on ends in a view.
  ends_well = match stops[stops.size - 1] {
    some(view) => direction is :after or view.sequence == 1
    none => direction is :before
  }

  has_every_view
    and ends_well
    and joins_only_neighbors(stops, direction)
    and has_only_real_gaps(stops, session, direction)
}

// Two views are side by side only if their numbers are.
pub spec fn joins_only_neighbors(stops: [View?], direction: Direction) -> Bool {
  every i in 1..stops.size {
    if stops[i - 1] is some(near) and stops[i] is some(far) {
      far.sequence == near.sequence + direction.step
    }
  }
}

// A gap comes only after a view whose next number is missing.
spec fn has_only_real_gaps(stops: [View?], session: Session, direction: Direction) -> Bool {
  every i in 1..stops.size {
    if stops[i] is none {
      stops[i - 1] is some(near) and is_missing(session, near.sequence + direction.step)
    }
  }
}

spec fn is_missing(session: Session, sequence: Int) -> Bool {
  sequence >= 1 and every view in session.views { view.sequence != sequence }
}

// The number is missing, and a later view shows that it is.
pub spec fn is_gap(session: Session, sequence: Int) -> Bool {
  is_missing(session, sequence) and any view in session.views { view.sequence > sequence }
}

pub spec fn is_on(side: Direction, chosen: Int, sequence: Int) -> Bool {
  if side is :before { sequence < chosen } else { sequence > chosen }
}

pub spec fn has_gap_on(side: Direction, chosen: Int, session: Session) -> Bool {
  any sequence: Int { is_on(side, chosen, sequence) and is_gap(session, sequence) }
}

proof fn spare_numbers_are_missing(session: Session, from: Int, to: Int) {
  require 0 <= from <= to < session.views.size

  spec low = session.views[from].sequence
  spec high = session.views[to].sequence
  claim high - low >= to - from
  claim (high - low > to - from)
    == any sequence: Int { low < sequence < high and is_gap(session, sequence) }

  if from < to {
    spare_numbers_are_missing(session, from, to - 1)
    next = session.views[to - 1].sequence + 1
    prove next == high or is_gap(session, next)
  }
}
