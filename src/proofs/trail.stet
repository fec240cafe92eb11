// The lemmas that tie the gaps in a walk to the numbers that are missing.
part of trail

proof fn spare_numbers_are_missing(session: Session, from: Int, to: Int) {
  require 0 <= from <= to < session.views.size

  spec low = session.views[from].sequence
  spec high = session.views[to].sequence
  claim high - low >= to - from
  claim (high - low > to - from)
    == any sequence: Int { low < sequence < high and is_gap(session, sequence) }

  if from < to {
    spare_numbers_are_missing(session, from, to - 1)
    next = session.views[to - 1].sequence + 1
    prove next == high or is_gap(session, next)
  }
}

// As far as the stop at `end`, a walk has a gap just if a number is missing.
pub proof fn walk_meets_gaps(
  stops: [View?],
  end: Int,
  session: Session,
  start: Size,
  walker: Walker,
) {
  require start < session.views.size, 0 <= end < stops.size
  require walker.is_walk(stops, session, start)

  spec chosen = session.views[start].sequence
  claim if any at in 0..end + 1 { stops[at] is none } {
    has_gap_on(walker.direction, chosen, session)
  } else {
    stops[end] is some(last)
      and not is_on(walker.direction, last.sequence, chosen)
      and every missing: Int {
        if is_on(walker.direction, chosen, missing) and is_gap(session, missing) {
          is_on(walker.direction, last.sequence, missing)
        }
      }
  }

  if end > 0 { walk_meets_gaps(stops, end - 1, session, start, walker) }
}
