// The lemmas that show, for each kind of condition, that filling a gap only settles what's unsure.
part of conditions

spec fn only_fills_gaps(fuller: Session, stored: Session) -> Bool {
  (every view in stored.views { fuller.views.has(view) })
    and (every view in fuller.views { stored.views.has(view) or is_gap(stored, view.sequence) })
    and every sequence: Int { not is_gap(fuller, sequence) or is_gap(stored, sequence) }
}

proof fn sides_are_settled(stored: Session, fuller: Session, chosen: Int, common_names: Mappings) {
  require only_fills_gaps(fuller, stored)
  claim every side: Direction {
    every screen: Text {
      verdict = showed(screen, stored, chosen, side, common_names)
      verdict is :unsure or verdict == showed(screen, fuller, chosen, side, common_names)
    }
  }
}

proof fn follow_is_settled(
  follow: [Screen],
  done: Int,
  stored: Session,
  fuller: Session,
  chosen: Int,
  walker: Walker,
) {
  require only_fills_gaps(fuller, stored), 0 <= done <= follow.size
  require goes_by(follow, done, stored, chosen, walker)
  require goes_by(follow, done, fuller, chosen, walker)
  require walker.outward(chosen, done, stored) == walker.outward(chosen, done, fuller)

  spec verdict = followed(follow, stored, chosen, walker)
  claim verdict is :unsure or verdict == followed(follow, fuller, chosen, walker)

  if done < follow.size {
    from = walker.outward(chosen, done, stored)
    next = walker.outward(chosen, done + 1, stored)
    next_view_is_settled(from, stored, fuller, walker)
    prove is_gap(stored, next) or next == walker.outward(chosen, done + 1, fuller)
    if walker.is_screen_at(follow[done], next, stored) {
      follow_is_settled(follow, done + 1, stored, fuller, chosen, walker)
    } else if not is_gap(stored, next) {
      prove not walker.is_screen_at(follow[done], next, fuller) and not is_gap(fuller, next)
    }
  }
}

// A late view may be a hidden one, so it can change which view is next, but only at a gap.
proof fn next_view_is_settled(from: Int, stored: Session, fuller: Session, walker: Walker) {
  require only_fills_gaps(fuller, stored)

  spec next = walker.next_unhidden(from, stored)
  claim is_gap(stored, next) or next == walker.next_unhidden(from, fuller)

  decreases if walker.direction is :before { from } else { max_sequence - from }

  if walker.is_hidden_at(from + walker.direction.step, stored) {
    next_view_is_settled(from + walker.direction.step, stored, fuller, walker)
  }
}
