// The lemmas that show, for each kind of condition, that filling a gap only settles what's unsure.
part of conditions

spec fn only_fills_gaps(fuller: Session, stored: Session) -> Bool {
  (every view in stored.views { fuller.views.has(view) })
    and (every view in fuller.views { stored.views.has(view) or is_gap(stored, view.sequence) })
    and every sequence: Int { not is_gap(fuller, sequence) or is_gap(stored, sequence) }
}

proof fn sides_are_settled(stored: Session, fuller: Session, chosen: Int, common_names: Mappings) {
  require only_fills_gaps(fuller, stored)
  claim every side: Direction {
    every screen: Text {
      verdict = showed(screen, stored, chosen, side, common_names)
      verdict is :unsure or verdict == showed(screen, fuller, chosen, side, common_names)
    }
  }
}

proof fn follow_is_settled(
  follow: [Screen],
  done: Int,
  stored: Session,
  fuller: Session,
  chosen: Int,
  direction: Direction,
  hidden: [Text],
  common_names: Mappings,
) {
  require only_fills_gaps(fuller, stored), 0 <= done <= follow.size
  require goes_by(follow, done, stored, chosen, direction, hidden, common_names)
  require goes_by(follow, done, fuller, chosen, direction, hidden, common_names)
  require outward(chosen, done, stored, direction, hidden, common_names)
    == outward(chosen, done, fuller, direction, hidden, common_names)

  spec verdict = followed(follow, stored, chosen, direction, hidden, common_names)
  claim verdict is :unsure
    or verdict == followed(follow, fuller, chosen, direction, hidden, common_names)

  if done < follow.size {
    from = outward(chosen, done, stored, direction, hidden, common_names)
    next = outward(chosen, done + 1, stored, direction, hidden, common_names)
    next_view_is_settled(from, stored, fuller, direction, hidden, common_names)
    prove is_gap(stored, next)
      or next == outward(chosen, done + 1, fuller, direction, hidden, common_names)
    if shows(follow[done], next, stored, common_names) {
      follow_is_settled(follow, done + 1, stored, fuller, chosen, direction, hidden, common_names)
    } else if not is_gap(stored, next) {
      prove not shows(follow[done], next, fuller, common_names) and not is_gap(fuller, next)
    }
  }
}

// A late view may be a hidden one, so it can change which view is next, but only at a gap.
proof fn next_view_is_settled(
  from: Int,
  stored: Session,
  fuller: Session,
  direction: Direction,
  hidden: [Text],
  common_names: Mappings,
) {
  require only_fills_gaps(fuller, stored)

  spec next = next_shown(from, stored, direction, hidden, common_names)
  claim is_gap(stored, next) or next == next_shown(from, fuller, direction, hidden, common_names)

  decreases if direction is :before { from } else { max_sequence - from }

  if trail.is_hidden_at(from + direction.step, stored, hidden, common_names) {
    next_view_is_settled(from + direction.step, stored, fuller, direction, hidden, common_names)
  }
}
