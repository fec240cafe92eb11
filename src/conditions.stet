// Judges whether a session is one of those that a report was narrowed to.
import server/http
import ./session { Screen, Session, all_in_order, max_sequence }
import ./state { Mappings, name_of, common_name_of }
import ./trail { Direction, Sight, Walker, has_gap_on, is_gap, is_on }

part proofs/conditions

pub data Conditions is http.Query {
  earlier: List<Screen> = [],
  later: List<Screen> = [],
  not_earlier: List<Screen> = [],
  not_later: List<Screen> = [],
  follow: List<Screen> = [],  // nearest first
}

// Returns the screen of each condition, with any repeats.
pub fn Conditions.screens(self) -> List<Screen> {
  claim every screen: Screen { result.has(screen) == @names(screen) }

  copy @earlier + @later + @not_earlier + @not_later + @follow
}

pub spec fn Conditions.names(self, screen: Screen) -> Bool {
  @earlier.has(screen)
    or @later.has(screen)
    or @not_earlier.has(screen)
    or @not_later.has(screen)
    or @follow.has(screen)
}

pub fn Conditions.renamed(self, rename: fn(Screen) -> Screen) -> Conditions {
  Conditions {
    earlier: @earlier.map(rename),
    later: @later.map(rename),
    not_earlier: @not_earlier.map(rename),
    not_later: @not_later.map(rename),
    follow: @follow.map(rename),
  }
}

// What some conditions make of a session: all are true, one is false, or a gap hides the answer.
pub type Verdict = matched | left_out | unsure

// `start` is the chosen view. The conditions have to be under common names.
pub fn Conditions.judge(self, session: Session, start: Size, walker: Walker) -> Verdict {
  require start < session.views.size
  claim result == @verdict(session, session.views[start].sequence, walker)

  verdicts = [
    judge_side(@earlier, @not_earlier, session, start, :before, walker.common_names),
    judge_side(@later, @not_later, session, start, :after, walker.common_names),
    judge_follow(@follow, session, start, walker),
  ]

  if verdicts.has(:left_out) {
    :left_out
  } else if verdicts.has(:unsure) {
    :unsure
  } else {
    :matched
  }
}

// Judges the screens that one side of the chosen view has to show, and those that it mustn't.
fn judge_side(
  wanted: [Screen],
  unwanted: [Screen],
  session: Session,
  start: Size,
  side: Direction,
  common_names: Mappings,
) -> Verdict {
  require start < session.views.size
  spec chosen = session.views[start].sequence
  claim (result is :left_out)
    == side_has(:left_out, wanted, unwanted, session, chosen, side, common_names)
  claim result is :left_out
    or (result is :unsure)
      == side_has(:unsure, wanted, unwanted, session, chosen, side, common_names)

  if wanted.is_empty() and unwanted.is_empty() { return :matched }

  views = if side is :before { session.views[..start] } else { session.views[start + 1..] }
  screens = views.map(view => common_name_of(view.screen, common_names))
  proof all_in_order(session)
  prove every screen: Text {
    screens.has(screen) == is_stored_on(side, screen, session, chosen, common_names)
  }

  if unwanted.any(screen => screens.has(screen)) { return :left_out }

  has_wanted = wanted.all(screen => screens.has(screen))
  if trail.has_gap(session, start, side) {
    if has_wanted and unwanted.is_empty() { :matched } else { :unsure }
  } else {
    if has_wanted { :matched } else { :left_out }
  }
}

fn judge_follow(follow: [Screen], session: Session, start: Size, walker: Walker) -> Verdict {
  require start < session.views.size
  claim result == followed(follow, session, session.views[start].sequence, walker)

  chosen = session.views[start].sequence
  var sequence: Int = chosen
  proof all_in_order(session)
  for at, screen in follow {
    invariant sequence == walker.outward(chosen, at, session)
    invariant goes_by(follow, at, session, chosen, walker)

    match walker.move_on(edit sequence, session) {
      :screen(name) => if name != screen { return :left_out }
      :ending => return :left_out
      :gap => return :unsure
    }
  }

  :matched
}

// Returns what's one view past the last `follow` screen, or past the chosen view if there's none.
pub fn Conditions.look_beyond(self, session: Session, start: Size, walker: Walker) -> Sight {
  require start < session.views.size
  spec chosen = session.views[start].sequence
  spec beyond = walker.outward(chosen, @follow.size + 1, session)
  claim walker.is_sight(result, beyond, session)
  claim if result is :screen(name) { not walker.hidden.has(name) }

  var sequence: Int = session.views[start].sequence
  for passed in 0..@follow.size {
    invariant sequence == walker.outward(chosen, passed, session)

    _ = walker.move_on(edit sequence, session)
  }

  walker.move_on(edit sequence, session)
}

// The rule, a condition at a time. `chosen` is the chosen view's number.
pub spec fn Conditions.verdict(self, session: Session, chosen: Int, walker: Walker) -> Verdict {
  if @has(:left_out, session, chosen, walker) { return :left_out }
  if @has(:unsure, session, chosen, walker) { :unsure } else { :matched }
}

// Some condition, by itself, gives this verdict.
spec fn Conditions.has(
  self,
  verdict: Verdict,
  session: Session,
  chosen: Int,
  walker: Walker,
) -> Bool {
  side_has(verdict, @earlier, @not_earlier, session, chosen, :before, walker.common_names)
    or side_has(verdict, @later, @not_later, session, chosen, :after, walker.common_names)
    or followed(@follow, session, chosen, walker) == verdict
}

spec fn side_has(
  verdict: Verdict,
  wanted: [Screen],
  unwanted: [Screen],
  session: Session,
  chosen: Int,
  side: Direction,
  common_names: Mappings,
) -> Bool {
  (any screen in wanted {
    showed(screen, session, chosen, side, common_names) == verdict
  })
    or any screen in unwanted {
      negated(showed(screen, session, chosen, side, common_names)) == verdict
    }
}

spec fn showed(
  screen: Text,
  session: Session,
  chosen: Int,
  side: Direction,
  common_names: Mappings,
) -> Verdict {
  if is_stored_on(side, screen, session, chosen, common_names) { return :matched }
  if has_gap_on(side, chosen, session) { :unsure } else { :left_out }
}

spec fn is_stored_on(
  side: Direction,
  screen: Text,
  session: Session,
  chosen: Int,
  common_names: Mappings,
) -> Bool {
  any view in session.views {
    is_on(side, chosen, view.sequence) and name_of(view, common_names) == screen
  }
}

spec fn negated(verdict: Verdict) -> Verdict {
  match verdict {
    :matched => :left_out
    :left_out => :matched
    :unsure => :unsure
  }
}

spec fn followed(follow: [Screen], session: Session, chosen: Int, walker: Walker) -> Verdict {
  if goes_by(follow, follow.size, session, chosen, walker) { return :matched }

  meets_gap = any at in 0..follow.size {
    goes_by(follow, at, session, chosen, walker)
      and is_gap(session, walker.outward(chosen, at + 1, session))
  }

  if meets_gap { :unsure } else { :left_out }
}

// The very next views that aren't hidden show the first `count` of the screens.
spec fn goes_by(
  follow: [Screen],
  count: Int,
  session: Session,
  chosen: Int,
  walker: Walker,
) -> Bool {
  every at, screen in follow {
    at >= count or walker.is_screen_at(screen, walker.outward(chosen, at + 1, session), session)
  }
}

// A gap is never evidence. Whatever the missing views turn out to have shown, a session that was
// matched or left out still is, when it's judged from the same view.
pub proof fn missing_views_change_no_verdict(
  conditions: Conditions,
  stored: Session,
  start: Size,
  fuller: Session,
  same_start: Size,
  walker: Walker,
) {
  require start < stored.views.size, same_start < fuller.views.size
  require stored.views[start] == fuller.views[same_start]
  require every view in stored.views { fuller.views.has(view) }
  require every view in fuller.views {
    view.sequence <= stored.views[stored.views.size - 1].sequence
  }

  claim conditions.judge(stored, start, walker) is :unsure
    or conditions.judge(stored, start, walker) == conditions.judge(fuller, same_start, walker)

  all_in_order(fuller)
  chosen = stored.views[start].sequence

  // Both lemmas start from this.
  prove only_fills_gaps(fuller, stored)
  sides_are_settled(stored, fuller, chosen, walker.common_names)
  follow_is_settled(conditions.follow, 0, stored, fuller, chosen, walker)
}
