// Steps through a session outward from one of its views, passes over the hidden ones, and finds
// where numbers are missing.
//
// There are two ways to do that. `walk` lists all of one side, because a loop that's folded may be
// of any length. `move_on` takes a single step, because `follow` and `beyond` need only the next
// few views, and a session that `follow` leaves out shouldn't cost a copy of its views.
//
// They agree because both are proved against `next_unhidden`: what comes after a view is the view,
// the gap or the end that's at that number. They differ only past a gap, which is one stop in a
// walk, but a step of `move_on` for each missing number. `follow` and `beyond` never look past one.
import ./session { Session, View, all_in_order, max_sequence }
import ./state { Mappings, name_of, common_name_of }

part proofs/trail

// `step` is how the sequence number changes from one view to the next.
pub table Direction | step: Int {
  before            | -1
  after             | 1
}

// Puts screens that are listed nearest first in the order that the customer saw them.
pub spec fn Direction.in_time_order(self, screens: [Text]) -> [Text] {
  if self is :before { screens.reversed() } else { screens }
}

// How one report steps through each of its sessions.
pub data Walker {
  direction: Direction,
  hidden: List<Text>,  // the common names of the screens to pass over
  common_names: Mappings,
}

// Returns the view at `start` and then those beyond it, nearest first. A none is a gap, which
// stands for one or more missing numbers. Nothing shows that the end of a session is missing.
pub fn Walker.walk(self, session: Session, start: Size) -> List<View?> {
  require start < session.views.size
  claim @is_walk(result, session, start)

  views = session.views
  proof all_in_order(session)
  ahead = if @direction is :before { views[..start + 1].reversed() } else { copy views[start..] }
  var stops: List<View?> = [some(ahead[0])]
  for at in 1..ahead.size {
    invariant stops.size > 0 and stops[0] == ahead[0]
    invariant stops.filter_map(stop => stop) == [ahead[0]] + @unhidden(ahead[1..at])
    invariant if stops[stops.size - 1] is some(last) {
      @next_unhidden(last.sequence, session) == @next_unhidden(ahead[at - 1].sequence, session)
    }

    invariant @joins_only_neighbors(stops, session)
    invariant @has_only_real_gaps(stops, session)

    // A hidden view's number counts here like any other, so hiding neither makes nor hides a gap.
    if ahead[at].sequence != ahead[at - 1].sequence + @direction.step {
      prove ahead[at - 1] == views[start + (at - 1) * @direction.step]
      prove ahead[at] == views[start + at * @direction.step]
      prove is_gap(session, ahead[at - 1].sequence + @direction.step)
      add_gap(edit stops)
    }

    if not @is_hidden(ahead[at]) { stops.push(some(ahead[at])) }
  }

  prove ahead[1..]
    == if @direction is :before { views[..start].reversed() } else { views[start + 1..] }
  prove stops.filter_map(stop => stop) == [views[start]] + @unhidden(ahead[1..])
  spec end = ahead[ahead.size - 1].sequence
  prove not @is_hidden_at(end + @direction.step, session)
  prove @next_unhidden(end, session) == end + @direction.step
  if @direction is :before and views[0].sequence != 1 {
    prove is_gap(session, end + @direction.step)
    add_gap(edit stops)
    prove @joins_only_neighbors(stops, session)
    prove @has_only_real_gaps(stops, session)
    prove stops.filter_map(stop => stop) == [views[start]] + @unhidden(ahead[1..])
  }

  stops
}

// Gaps that have only hidden views between them are one gap.
fn add_gap(edit stops: List<View?>) {
  if stops[stops.size - 1] is not none { stops.push(none) }
}

fn Walker.is_hidden(self, view: View) -> Bool {
  // Most reports hide nothing, and needn't look the name up.
  not @hidden.is_empty() and @hidden.has(common_name_of(view.screen, @common_names))
}

// What a session has at some number: a screen's common name, a missing view, or nothing, since the
// number is past its start or its end.
pub type Sight = screen(Text) | gap | ending

// Moves outward to the next number that isn't a hidden view's, and returns what's there.
pub fn Walker.move_on(self, edit sequence: Int, session: Session) -> Sight {
  claim sequence == @next_unhidden(old sequence, session)
  claim @is_sight(result, sequence, session)
  claim if result is :screen(name) { not @hidden.has(name) }

  loop {
    invariant @next_unhidden(sequence, session) == @next_unhidden(old sequence, session)

    sequence += @direction.step
    sight = @look_at(sequence, session)
    if not (sight is :screen(name) and @hidden.has(name)) { return sight }
  }
}

fn Walker.look_at(self, sequence: Int, session: Session) -> Sight {
  claim @is_sight(result, sequence, session)

  if sequence < 1 { return :ending }

  at = session.views.partition_point(view => view.sequence < sequence)
  view = session.views.get(at) else return :ending
  if view.sequence == sequence { :screen(common_name_of(view.screen, @common_names)) } else { :gap }
}

// Returns whether a number is missing anywhere on that side of the view at `start`.
pub fn has_gap(session: Session, start: Size, side: Direction) -> Bool {
  require start < session.views.size
  claim result == has_gap_on(side, session.views[start].sequence, session)

  // No number is used twice, so one is missing if there are more numbers than views.
  views = session.views
  last = views.size - 1
  proof spare_numbers_are_missing(session, 0, start)
  proof spare_numbers_are_missing(session, start, last)
  prove views[0].sequence == 1 or is_gap(session, 1)
  match side {
    :before => views[start].sequence - 1 > start
    :after => views[last].sequence - views[start].sequence > last - start
  }
}

pub spec fn Walker.is_walk(self, stops: [View?], session: Session, start: Int) -> Bool {
  if stops.is_empty() or not 0 <= start < session.views.size { return false }

  // Just the hidden views are skipped, and none is made up.
  further = match @direction {
    :before => session.views[..start].reversed()
    :after => session.views[start + 1..]
  }

  has_every_view = stops[0] == session.views[start]
    and stops.filter_map(stop => stop) == [session.views[start]] + @unhidden(further)

  // The walk ends in a view only if the session has nothing past it but hidden views.
  ends_well = stops[stops.size - 1] is not some(last)
    or is_outside(session, @next_unhidden(last.sequence, session))

  has_every_view
    and ends_well
    and @joins_only_neighbors(stops, session)
    and @has_only_real_gaps(stops, session)
}

spec fn Walker.unhidden(self, views: [View]) -> [View] {
  views.filter(view => not @hidden.has(name_of(view, @common_names)))
}

// The next number outward that isn't a stored view of a hidden screen.
pub spec fn Walker.next_unhidden(self, from: Int, session: Session) -> Int {
  claim is_on(@direction, from, result) and not @is_hidden_at(result, session)
  claim every passed: Int {
    if is_on(@direction, from, passed) and is_on(@direction, passed, result) {
      @is_hidden_at(passed, session)
    }
  }

  decreases if @direction is :before { from } else { max_sequence - from }

  next = from + @direction.step
  if not @is_hidden_at(next, session) { return next }
  @next_unhidden(next, session)
}

// The number that's `count` further out than the chosen view's, not counting hidden views.
pub spec fn Walker.outward(self, chosen: Int, count: Int, session: Session) -> Int {
  if count <= 0 { return chosen }
  @next_unhidden(@outward(chosen, count - 1, session), session)
}

pub spec fn Walker.is_sight(self, sight: Sight, sequence: Int, session: Session) -> Bool {
  match sight {
    :screen(name) => @is_screen_at(name, sequence, session)
    :gap => is_gap(session, sequence)
    :ending => is_outside(session, sequence)
  }
}

pub spec fn Walker.is_screen_at(self, screen: Text, sequence: Int, session: Session) -> Bool {
  any view in session.views {
    view.sequence == sequence and name_of(view, @common_names) == screen
  }
}

pub spec fn Walker.is_hidden_at(self, sequence: Int, session: Session) -> Bool {
  any view in session.views {
    view.sequence == sequence and @hidden.has(name_of(view, @common_names))
  }
}

// Two views are side by side only if each number between them is a stored, hidden view's.
pub spec fn Walker.joins_only_neighbors(self, stops: [View?], session: Session) -> Bool {
  every i in 1..stops.size {
    if stops[i - 1] is some(near) and stops[i] is some(far) {
      far.sequence == @next_unhidden(near.sequence, session)
    }
  }
}

// A gap comes only after a view whose next number, past any hidden views, is missing.
spec fn Walker.has_only_real_gaps(self, stops: [View?], session: Session) -> Bool {
  every i in 1..stops.size {
    if stops[i] is none {
      stops[i - 1] is some(near) and is_gap(session, @next_unhidden(near.sequence, session))
    }
  }
}

spec fn is_missing(session: Session, sequence: Int) -> Bool {
  sequence >= 1 and every view in session.views { view.sequence != sequence }
}

// The number is missing, and a later view shows that it is.
pub spec fn is_gap(session: Session, sequence: Int) -> Bool {
  is_missing(session, sequence) and any view in session.views { view.sequence > sequence }
}

// The number is past the session's start or its end.
pub spec fn is_outside(session: Session, sequence: Int) -> Bool {
  sequence < 1 or every view in session.views { view.sequence < sequence }
}

pub spec fn is_on(side: Direction, chosen: Int, sequence: Int) -> Bool {
  if side is :before { sequence < chosen } else { sequence > chosen }
}

pub spec fn has_gap_on(side: Direction, chosen: Int, session: Session) -> Bool {
  any sequence: Int { is_on(side, chosen, sequence) and is_gap(session, sequence) }
}
