// Each test breaks a rule in `State.rules` on purpose. The routes never do, so nothing else would
// notice if a rule were weakened or removed.
import ./session { Screen, Sequence, Version, View }

// Returns the name of the first rule that the edit breaks.
fn broken_by(before: State, make_edit: fn(edit State), role: Int = 0) -> Text? {
  var after = copy before, tx = saved_state.fake_tx("", Moment.epoch(), role)
  make_edit(edit after)
  saved_state.run_rules(before, after, edit tx)
  tx.broken_rule.map(rule => "{rule}")
}

fn session_of(version: Version, views: [(Sequence, Screen)], age: Duration = 0s) -> Session {
  var session = Session(version, time.date(Moment.epoch() + age))
  for (sequence, screen) in views { _ = session.record(View { sequence, screen }) }
  session
}

fn with_help_view() -> State {
  var state = State {}
  state.save_session("s", session_of("1.0", [(2, "help")]))
  state
}

test "a stored view is never lost or changed" {
  (before, rule) = (with_help_view(), "a stored view is never lost or changed")
  longer = session_of("1.0", [(1, "home"), (2, "help")])
  expect broken_by(before, state => state.save_session("s", longer)) is none
  expect broken_by(before, state => state.sessions.remove("s")) == rule
  for changed in [
    session_of("1.0", [(1, "help")]),
    session_of("1.0", [(2, "home")]),
    session_of("2.0", [(2, "help")]),
    session_of("1.0", [(2, "help")], age: 24h),
  ] {
    expect broken_by(before, state => state.save_session("s", changed)) == rule
  }
}

test "the screen counts follow the sessions" {
  (before, rule) = (with_help_view(), "the screen counts follow the sessions")
  longer = session_of("1.0", [(1, "home"), (2, "help"), (3, "home")])
  expect broken_by(before, state => for id in ["s", "t"] { state.save_session(id, longer) }) is none

  // A session is saved without its counts.
  expect broken_by(before, state => state.sessions.put("s", longer)) == rule
  expect broken_by(before, state => state.sessions.put("t", session_of("1.0", [(1, "help")])))
    == rule

  // A count changes without a session.
  expect broken_by(before, state => state.screen_counts.remove(("help", "1.0"))) == rule
  expect broken_by(before, state => state.screen_counts.put(("help", "1.0"), 2)) == rule
  expect broken_by(before, state => state.screen_counts.put(("help", "2.0"), 1)) == rule

  // A screen is counted once for each view.
  counted_twice = broken_by(before, state => {
    state.save_session("s", longer)
    state.screen_counts.put(("home", "1.0"), 2)
  })

  expect counted_twice == rule
}

test "only an administrator maps names" {
  var before = State {}
  before.common_names.put("support", "help")
  (rule, role) = ("only an administrator maps names", each(0..admin_role))
  expect broken_by(before, state => state.common_names.put("faq", "help"), role) == rule
  expect broken_by(before, state => state.common_names.remove("support"), role) == rule
  expect broken_by(before, state => state.common_names.put("faq", "help"), admin_role) is none
}
