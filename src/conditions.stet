// Judges whether a session is one of those that a report was narrowed to.
import server/http
import ./session { Screen, Session }
import ./state { Mappings, shown_name }
import ./trail { Direction }

pub data Conditions is http.Query {
  earlier: List<Screen> = [],
  later: List<Screen> = [],
  not_earlier: List<Screen> = [],
  not_later: List<Screen> = [],
  follow: List<Screen> = [],  // nearest first
}

pub fn Conditions.size(self) -> Int {
  @earlier.size + @later.size + @not_earlier.size + @not_later.size + @follow.size
}

pub fn Conditions.renamed(self, rename: fn(Screen) -> Screen) -> Conditions {
  Conditions {
    earlier: @earlier.map(rename),
    later: @later.map(rename),
    not_earlier: @not_earlier.map(rename),
    not_later: @not_later.map(rename),
    follow: @follow.map(rename),
  }
}

// What some conditions make of a session: all are true, one is false, or a gap hides the answer.
pub type Verdict = matched | left_out | unsure

// `start` is the chosen view. The conditions have to be under common names.
pub fn Conditions.judge(
  self,
  session: Session,
  start: Size,
  direction: Direction,
  common_names: Mappings,
) -> Verdict {
  require start < session.views.size

  verdicts = [
    judge_side(@earlier, @not_earlier, session, start, :before, common_names),
    judge_side(@later, @not_later, session, start, :after, common_names),
    judge_follow(@follow, session, start, direction, common_names),
  ]

  if verdicts.has(:left_out) {
    :left_out
  } else if verdicts.has(:unsure) {
    :unsure
  } else {
    :matched
  }
}

// Judges the screens that one side of the chosen view has to show, and those that it mustn't.
fn judge_side(
  wanted: [Screen],
  unwanted: [Screen],
  session: Session,
  start: Size,
  side: Direction,
  common_names: Mappings,
) -> Verdict {
  require start < session.views.size

  if wanted.is_empty() and unwanted.is_empty() { return :matched }

  views = if side is :before { session.views[..start] } else { session.views[start + 1..] }
  shown = views.map(view => shown_name(view.screen, common_names))
  if unwanted.any(screen => shown.has(screen)) { return :left_out }

  has_wanted = wanted.all(screen => shown.has(screen))
  if trail.has_gap(session, start, side) {
    if has_wanted and unwanted.is_empty() { :matched } else { :unsure }
  } else {
    if has_wanted { :matched } else { :left_out }
  }
}

fn judge_follow(
  follow: [Screen],
  session: Session,
  start: Size,
  direction: Direction,
  common_names: Mappings,
) -> Verdict {
  require start < session.views.size

  chosen = session.views[start].sequence
  for at, screen in follow {
    match look_at(chosen + (at + 1) * direction.step, session, common_names) {
      :screen(name) => if name != screen { return :left_out }
      :ending => return :left_out
      :gap => return :unsure
    }
  }

  :matched
}

// Returns what's one view past the last `follow` screen, or past the chosen view if there's none.
pub fn Conditions.look_beyond(
  self,
  session: Session,
  start: Size,
  direction: Direction,
  common_names: Mappings,
) -> Sight {
  require start < session.views.size

  look_at(
    session.views[start].sequence + (@follow.size + 1) * direction.step,
    session,
    common_names,
  )
}

// What a session has at some number: a screen's common name, a missing view, or nothing, since the
// number is past its start or its end.
pub type Sight = screen(Text) | gap | ending

fn look_at(sequence: Int, session: Session, common_names: Mappings) -> Sight {
  if sequence < 1 { return :ending }

  at = session.views.partition_point(view => view.sequence < sequence)
  view = session.views.get(at) else return :ending
  if view.sequence == sequence { :screen(shown_name(view.screen, common_names)) } else { :gap }
}
