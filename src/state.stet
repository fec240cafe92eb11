// The stored data, and the rules that it follows.
import time { Date }
import server/saved_state { Tx }
import server/store
import ./access { admin_role }
import ./session { Screen, Session, SessionId, Version }

pub type State {
  // Sessions keep coming, so they're on disk.
  pub readonly sessions: store.Table<SessionId, Session, store.OnDisk, SessionIndexes> =
    store.Table(),

  // How many sessions of each version showed each screen. `save_session` keeps it up to date.
  pub readonly screen_counts: store.Table<(Screen, Version), Int, store.OnDisk> = store.Table(),

  // The common name of each renamed screen.
  pub common_names: store.Table<Screen, Screen, store.InMemory, NameIndexes> = store.Table(),
}

pub State is store.Tables

pub const database = saved_state.Database<State>.new()

pub data SessionIndexes { pub screens: store.Index<(Screen, Version, Date)> }

SessionIndexes is store.Indexes<SessionId, Session> {
  fn add_keys(edit self, _id: SessionId, session: Session) {
    for screen in session.screens() { @screens.add((screen, session.version, session.day)) }
  }
}

pub data NameIndexes { common_name: store.Index<Screen> }

NameIndexes is store.Indexes<Screen, Screen> {
  fn add_keys(edit self, _screen: Screen, common_name: Screen) { @common_name.add(common_name) }
}

pub fn State.save_session(edit self, id: SessionId, take session: Session) {
  claim @sessions.row(id) == some(session) and @sessions.differs_only_at(old @sessions, id)

  counted = @sessions.get(id)?.screens() else Set<Screen>()
  for screen in session.screens().difference(counted) {
    key = (screen, session.version)
    @screen_counts.put(key, (@screen_counts.get(key) else 0) + 1)
  }

  @sessions.put(id, session)
}

pub fn State.versions_with(self, screen: Screen) -> List<Version> {
  @screen_counts.all().under(screen).map(row => row.key().1)
}

// A screen that isn't mapped is its own common name.
pub fn State.common_name(self, screen: Screen) -> Screen { @common_names.get(screen) else screen }

// Returns every name that the app may have sent for the screen that has this common name.
pub fn State.names_of(self, common_name: Screen) -> List<Screen> {
  var names = @common_names.all_with_key(it => it.common_name, common_name).keys()
  names.push(common_name)
  names
}

pub State is saved_state.Stored {
  // This runs after every change, whichever route made it. If a rule is broken, nothing is saved.
  fn rules(before: State, after: State, edit tx: Tx) {
    // A new table won't compile until it's listed here. Give it a rule, or write `name: _`.
    State { sessions, screen_counts: _, common_names } = after

    views_kept = sessions.all_changes(before.sessions, (_, old_session, new_session) => {
      earlier = old_session else return true
      new_session is some(session) and session.extends(earlier)
    })

    kept_views = tx.keeps_rule("a stored view is never lost or changed", views_kept)
    proved require kept_views

    by_admin = common_names.all_changes(before.common_names, (_, _, _) => tx.role >= admin_role)
    tx.guard_rule("only an administrator maps names", by_admin)

    // With a to b and b to c, the sessions of one screen would be split between b and c.
    no_chains = common_names.all_changes(before.common_names, (screen, _, new_name) => {
      common_name = new_name else return true
      not common_names.has(common_name) and common_names.count_by(it => it.common_name, screen) == 0
    })

    tx.guard_rule(
      "a common name is never mapped",
      no_chains,
      message: "A name can't be both a common name and mapped to one.",
    )
  }
}
