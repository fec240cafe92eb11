// Each test breaks a rule in `State.rules` on purpose. The routes never do, so nothing else would
// notice if a rule were weakened or removed.
import ./session { Screen, Sequence, Version, View }

fn is_allowed(before: State, make_edit: fn(edit State)) -> Bool {
  var after = copy before, tx = saved_state.fake_tx("", Moment.epoch())
  make_edit(edit after)
  saved_state.run_rules(before, after, edit tx)
  tx.broken_rule is none
}

fn put_session(edit state: State, version: Version, views: [(Sequence, Screen)]) {
  var session = Session(version, time.date(Moment.epoch()))
  for (sequence, screen) in views { _ = session.record(View { sequence, screen }) }
  state.sessions.put("s", session)
}

test "a stored view is never lost or changed" {
  var before = State {}
  put_session(edit before, "1.0", [(2, "help")])
  expect is_allowed(before, state => put_session(edit state, "1.0", [(1, "home"), (2, "help")]))
  expect not is_allowed(before, state => put_session(edit state, "1.0", [(1, "help")]))
  expect not is_allowed(before, state => put_session(edit state, "1.0", [(2, "home")]))
  expect not is_allowed(before, state => put_session(edit state, "2.0", [(2, "help")]))
  expect not is_allowed(before, state => state.sessions.remove("s"))
}

test "only an administrator maps names" {
  var before = State {}
  before.common_names.put("support", "help")
  expect not is_allowed(before, state => state.common_names.put("faq", "help"))
  expect not is_allowed(before, state => state.common_names.remove("support"))
}
