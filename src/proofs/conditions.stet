// The lemmas that show, for each kind of condition, that filling a gap only settles what's unsure.
part of conditions

spec fn only_fills_gaps(fuller: Session, stored: Session) -> Bool {
  (every view in stored.views { fuller.views.has(view) })
    and (every view in fuller.views { stored.views.has(view) or is_gap(stored, view.sequence) })
    and every sequence: Int { not is_gap(fuller, sequence) or is_gap(stored, sequence) }
}

proof fn sides_are_settled(stored: Session, fuller: Session, chosen: Int, common_names: Mappings) {
  require only_fills_gaps(fuller, stored)
  claim every side: Direction {
    every screen: Text {
      verdict = showed(screen, stored, chosen, side, common_names)
      verdict is :unsure or verdict == showed(screen, fuller, chosen, side, common_names)
    }
  }
}

proof fn follow_is_settled(
  follow: [Screen],
  done: Int,
  stored: Session,
  fuller: Session,
  chosen: Int,
  direction: Direction,
  hidden: [Screen],
  common_names: Mappings,
) {
  require only_fills_gaps(fuller, stored), 0 <= done <= follow.size
  require goes_by(follow, done, stored, chosen, direction, hidden, common_names)

  spec verdict = followed(follow, stored, chosen, direction, hidden, common_names)
  claim verdict is :unsure
    or verdict == followed(follow, fuller, chosen, direction, hidden, common_names)

  if done < follow.size
      and shows(
        follow[done],
        outward(chosen, done + 1, stored, direction, hidden, common_names),
        stored,
        common_names,
      ) {
    follow_is_settled(follow, done + 1, stored, fuller, chosen, direction, hidden, common_names)
  }
}
