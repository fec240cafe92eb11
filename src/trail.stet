// Walks a session outward from one of its views, passes over the hidden ones, and marks where
// numbers are missing.
import ./session { Session, View, all_in_order, max_sequence }
import ./state { Mappings, name_of, shown_name }

// `step` is how the sequence number changes from one view to the next.
pub table Direction | step: Int {
  before            | -1
  after             | 1
}

// Puts screens that are listed nearest first in the order that the customer saw them.
pub spec fn Direction.in_time_order(self, screens: [Text]) -> [Text] {
  if self is :before { screens.reversed() } else { screens }
}

// How one report steps through each of its sessions.
pub data Walker {
  direction: Direction,
  hidden: List<Text>,  // the common names of the screens to pass over
  common_names: Mappings,
}

// Returns the view at `start` and then those beyond it, nearest first. A none is a gap, which
// stands for one or more missing numbers. Nothing shows that the end of a session is missing.
pub fn Walker.walk(self, session: Session, start: Size) -> List<View?> {
  require start < session.views.size
  claim @is_walk(result, session, start)

  views = session.views
  proof all_in_order(session)
  ahead = if @direction is :before { views[..start + 1].reversed() } else { copy views[start..] }
  var stops: List<View?> = [some(ahead[0])]
  for at in 1..ahead.size {
    invariant stops.size > 0 and stops[0] == ahead[0]
    invariant stops.filter_map(stop => stop) == [ahead[0]] + @shown(ahead[1..at])
    invariant if stops[stops.size - 1] is some(last) {
      @next_shown(last.sequence, session) == @next_shown(ahead[at - 1].sequence, session)
    }

    invariant @joins_only_neighbors(stops, session)
    invariant @has_only_real_gaps(stops, session)

    // A hidden view's number counts here like any other, so hiding neither makes nor hides a gap.
    if ahead[at].sequence != ahead[at - 1].sequence + @direction.step {
      prove ahead[at - 1] == views[start + (at - 1) * @direction.step]
      prove ahead[at] == views[start + at * @direction.step]
      prove is_gap(session, ahead[at - 1].sequence + @direction.step)
      add_gap(edit stops)
    }

    if not @is_hidden(ahead[at]) { stops.push(some(ahead[at])) }
  }

  prove ahead[1..]
    == if @direction is :before { views[..start].reversed() } else { views[start + 1..] }
  prove stops.filter_map(stop => stop) == [views[start]] + @shown(ahead[1..])
  spec end = ahead[ahead.size - 1].sequence
  prove not @is_hidden_at(end + @direction.step, session)
  prove @next_shown(end, session) == end + @direction.step
  if @direction is :before and views[0].sequence != 1 {
    prove is_gap(session, end + @direction.step)
    add_gap(edit stops)
    prove @joins_only_neighbors(stops, session)
    prove @has_only_real_gaps(stops, session)
    prove stops.filter_map(stop => stop) == [views[start]] + @shown(ahead[1..])
  }

  stops
}

// Gaps that have only hidden views between them are one gap.
fn add_gap(edit stops: List<View?>) {
  if stops[stops.size - 1] is not none { stops.push(none) }
}

fn Walker.is_hidden(self, view: View) -> Bool {
  // Most reports hide nothing, and needn't look the name up.
  not @hidden.is_empty() and @hidden.has(shown_name(view.screen, @common_names))
}

// Returns whether a number is missing anywhere on that side of the view at `start`.
pub fn has_gap(session: Session, start: Size, side: Direction) -> Bool {
  require start < session.views.size
  claim result == has_gap_on(side, session.views[start].sequence, session)

  // No number is used twice, so one is missing if there are more numbers than views.
  views = session.views
  last = views.size - 1
  proof spare_numbers_are_missing(session, 0, start)
  proof spare_numbers_are_missing(session, start, last)
  prove views[0].sequence == 1 or is_gap(session, 1)
  match side {
    :before => views[start].sequence - 1 > start
    :after => views[last].sequence - views[start].sequence > last - start
  }
}

pub spec fn Walker.is_walk(self, stops: [View?], session: Session, start: Int) -> Bool {
  if stops.is_empty() or not 0 <= start < session.views.size { return false }

  // Just the hidden views are skipped, and none is made up.
  further = match @direction {
    :before => session.views[..start].reversed()
    :after => session.views[start + 1..]
  }

  has_every_view = stops[0] == session.views[start]
    and stops.filter_map(stop => stop) == [session.views[start]] + @shown(further)

  // The walk ends in a view only if the session has nothing past it but hidden views.
  ends_well = stops[stops.size - 1] is not some(last)
    or is_outside(session, @next_shown(last.sequence, session))

  has_every_view
    and ends_well
    and @joins_only_neighbors(stops, session)
    and @has_only_real_gaps(stops, session)
}

spec fn Walker.shown(self, views: [View]) -> [View] {
  views.filter(view => not @hidden.has(name_of(view, @common_names)))
}

// The next number outward that isn't a stored view of a hidden screen.
pub spec fn Walker.next_shown(self, from: Int, session: Session) -> Int {
  claim is_on(@direction, from, result) and not @is_hidden_at(result, session)
  claim every passed: Int {
    if is_on(@direction, from, passed) and is_on(@direction, passed, result) {
      @is_hidden_at(passed, session)
    }
  }

  decreases if @direction is :before { from } else { max_sequence - from }

  next = from + @direction.step
  if not @is_hidden_at(next, session) { return next }
  @next_shown(next, session)
}

pub spec fn Walker.is_hidden_at(self, sequence: Int, session: Session) -> Bool {
  any view in session.views {
    view.sequence == sequence and @hidden.has(name_of(view, @common_names))
  }
}

// Two views are side by side only if each number between them is a stored, hidden view's.
pub spec fn Walker.joins_only_neighbors(self, stops: [View?], session: Session) -> Bool {
  every i in 1..stops.size {
    if stops[i - 1] is some(near) and stops[i] is some(far) {
      far.sequence == @next_shown(near.sequence, session)
    }
  }
}

// A gap comes only after a view whose next number, past any hidden views, is missing.
spec fn Walker.has_only_real_gaps(self, stops: [View?], session: Session) -> Bool {
  every i in 1..stops.size {
    if stops[i] is none {
      stops[i - 1] is some(near) and is_gap(session, @next_shown(near.sequence, session))
    }
  }
}

spec fn is_missing(session: Session, sequence: Int) -> Bool {
  sequence >= 1 and every view in session.views { view.sequence != sequence }
}

// The number is missing, and a later view shows that it is.
pub spec fn is_gap(session: Session, sequence: Int) -> Bool {
  is_missing(session, sequence) and any view in session.views { view.sequence > sequence }
}

// The number is past the session's start or its end.
pub spec fn is_outside(session: Session, sequence: Int) -> Bool {
  sequence < 1 or every view in session.views { view.sequence < sequence }
}

pub spec fn is_on(side: Direction, chosen: Int, sequence: Int) -> Bool {
  if side is :before { sequence < chosen } else { sequence > chosen }
}

pub spec fn has_gap_on(side: Direction, chosen: Int, session: Session) -> Bool {
  any sequence: Int { is_on(side, chosen, sequence) and is_gap(session, sequence) }
}

proof fn spare_numbers_are_missing(session: Session, from: Int, to: Int) {
  require 0 <= from <= to < session.views.size

  spec low = session.views[from].sequence
  spec high = session.views[to].sequence
  claim high - low >= to - from
  claim (high - low > to - from)
    == any sequence: Int { low < sequence < high and is_gap(session, sequence) }

  if from < to {
    spare_numbers_are_missing(session, from, to - 1)
    next = session.views[to - 1].sequence + 1
    prove next == high or is_gap(session, next)
  }
}

// As far as the stop at `end`, a walk has a gap just if a number is missing.
pub proof fn walk_meets_gaps(
  stops: [View?],
  end: Int,
  session: Session,
  start: Size,
  walker: Walker,
) {
  require start < session.views.size, 0 <= end < stops.size
  require walker.is_walk(stops, session, start)

  spec chosen = session.views[start].sequence
  claim if any at in 0..end + 1 { stops[at] is none } {
    has_gap_on(walker.direction, chosen, session)
  } else {
    stops[end] is some(last)
      and not is_on(walker.direction, last.sequence, chosen)
      and every missing: Int {
        if is_on(walker.direction, chosen, missing) and is_gap(session, missing) {
          is_on(walker.direction, last.sequence, missing)
        }
      }
  }

  if end > 0 { walk_meets_gaps(stops, end - 1, session, start, walker) }
}
