// The stored data, and the rules that it follows.
import server/saved_state { Tx }
import server/store
import ./session { Screen, Session, SessionId, Version }

pub type State {
  // Sessions keep coming, so they're on disk.
  pub sessions: store.Table<SessionId, Session, store.OnDisk, SessionIndexes> = store.Table(),
}

pub State is store.Tables

pub const database = saved_state.Database<State>.new()

pub data SessionIndexes { pub screens: store.Index<(Screen, Version)> }

SessionIndexes is store.Indexes<SessionId, Session> {
  fn add_keys(edit self, _id: SessionId, session: Session) {
    for screen in session.screens() { @screens.add((screen, session.version)) }
  }
}

pub State is saved_state.Stored {
  // This runs after every change, whichever route made it. If a rule is broken, nothing is saved.
  fn rules(before: State, after: State, edit tx: Tx) {
    // A new table won't compile until it's listed here. Give it a rule, or write `name: _`.
    State { sessions } = after

    views_kept = sessions.all_changes(before.sessions, (_, old_session, new_session) => {
      earlier = old_session else return true
      new_session is some(session) and session.extends(earlier)
    })

    tx.guard_rule("a stored view is never lost or changed", views_kept)
  }
}
