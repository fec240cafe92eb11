// Lemmas that tie the screen counts to the stored views.
part of state

spec fn State.has_view_named(self, name: Screen) -> Bool {
  opaque
  any id: SessionId {
    @sessions.row(id) is some(session) and any view in session.views { view.screen == name }
  }
}

proof fn counts_show_views(state: State, name: Screen) {
  claim if state.has_true_counts() {
    state.has_view_named(name) == any version: Version { state.count_of(name, version) > 0 }
  }

  prove every version: Version {
    (state.sessions.sum(session => Int(counts_for(session, name, version))) > 0)
      == any id: SessionId {
        state.sessions.row(id) is some(session) and counts_for(session, name, version)
      }
  } by {
    sum_shows_a_session(state, name, version)
  }

  prove every id: SessionId {
    if state.has_true_counts()
        and state.sessions.row(id) is some(session)
        and counts_for(session, name, session.version) {
      state.count_of(name, session.version) > 0
    }
  }
}

proof fn sum_shows_a_session(state: State, name: Screen, version: Version) {
  claim (state.sessions.sum(session => Int(counts_for(session, name, version))) > 0)
    == any id: SessionId {
      state.sessions.row(id) is some(session) and counts_for(session, name, version)
    }

  rows = state.sessions.contents().entry_list()
  prove state.sessions.sum(session => Int(counts_for(session, name, version)))
    == rows.sum(row => Int(counts_for(row.value, name, version)))
  if rows.first_where(row => counts_for(row.value, name, version)) is some(row) {
    prove state.sessions.row(row.key) == some(row.value)
  } else {
    prove rows.sum(row => Int(counts_for(row.value, name, version))) == 0
  }
}
