// The stored data, and the rules that it follows.
import time { Date }
import server/saved_state { Tx }
import server/store
import ./access { admin_role }
import ./session { Screen, Session, SessionId, Version, View }

part proofs/state

pub type State {
  // Sessions keep coming, so they're on disk.
  pub readonly sessions: store.Table<SessionId, Session, store.OnDisk, SessionIndexes> =
    store.Table(),

  // How many sessions of each version showed each screen. `save_session` keeps it up to date.
  pub readonly screen_counts: store.Table<(Screen, Version), Int, store.OnDisk> = store.Table(),

  // The common name of each renamed screen.
  pub common_names: store.Table<Screen, Screen, store.InMemory, NameIndexes> = store.Table(),
}

pub State is store.Tables

pub const database = saved_state.Database<State>.new()

pub data SessionIndexes { pub screens: store.Index<(Screen, Version, Date)> }

SessionIndexes is store.Indexes<SessionId, Session> {
  fn add_keys(edit self, _id: SessionId, session: Session) {
    // A report can find the session by each screen that it showed.
    claim every view in session.views { @screens.has((view.screen, session.version, session.day)) }

    spec var done = 0
    for screen in session.screens() {
      invariant every added in session.screens().keys()[..done] {
        @screens.has((added, session.version, session.day))
      }

      @screens.add((screen, session.version, session.day))
      spec done += 1
    }
  }
}

pub data NameIndexes { common_name: store.Index<Screen> }

NameIndexes is store.Indexes<Screen, Screen> {
  fn add_keys(edit self, _screen: Screen, common_name: Screen) { @common_name.add(common_name) }
}

pub fn State.save_session(edit self, id: SessionId, take session: Session) {
  claim @sessions.row(id) == some(session) and @sessions.differs_only_at(old @sessions, id)
  claim identical(@common_names, old @common_names)
  claim if (old self).has_true_counts()
      and (old @sessions.row(id) is not some(earlier) or session.extends(earlier)) {
    @has_true_counts()
  }

  counted = @sessions.get(id)?.screens() else Set<Screen>()
  added = session.screens().difference(counted)
  for screen in added {
    invariant every other: Screen {
      every version: Version {
        @count_of(other, version)
          == (old self).count_of(other, version)
            + Int(version == session.version and added.has(other) and not _rest.has(other))
      }
    }

    key = (screen, session.version)
    @screen_counts.put(key, (@screen_counts.get(key) else 0) + 1)
  }

  @sessions.put(id, session)
}

// Each count is the number of stored sessions of that version that showed that screen.
pub spec fn State.has_true_counts(self) -> Bool {
  every screen: Screen {
    every version: Version {
      @count_of(screen, version)
        == @sessions.sum(session => Int(counts_for(session, screen, version)))
    }
  }
}

spec fn counts_for(session: Session, screen: Screen, version: Version) -> Bool {
  session.version == version and any view in session.views { view.screen == screen }
}

spec fn State.count_of(self, screen: Screen, version: Version) -> Int {
  @screen_counts.row((screen, version)) else 0
}

pub proof fn new_state_has_true_counts() { claim State {}.has_true_counts() }

pub fn State.versions_with(self, screen: Screen) -> List<Version> {
  claim every version: Version {
    result.has(version) == (@screen_counts.row((screen, version)) is not none)
  }

  claim result.all_distinct(version => version)

  @screen_counts.all().under(screen).keys().map(key => key.1)
}

// A screen that isn't mapped is its own common name.
pub fn State.common_name(self, screen: Screen) -> Screen {
  claim result == (@common_names.row(screen) else screen)

  @common_names.get(screen) else screen
}

// A copy of `common_names`, for a report to look each view up in.
pub type Mappings = Map<Screen, Screen>

pub fn State.mappings(self) -> Mappings {
  claim @has_mappings(result)

  @common_names.all().to_map()
}

pub spec fn State.has_mappings(self, mappings: Mappings) -> Bool {
  every screen: Screen { mappings.get(screen) == @common_names.row(screen) }
}

pub fn common_name_of(screen: Str, common_names: Mappings) -> Str {
  common_names.get(screen) else screen
}

// A screen that isn't mapped is its own common name.
pub spec fn name_of(view: View, common_names: Mappings) -> Text {
  if common_names.get(view.screen) is some(common_name) { common_name } else { view.screen }
}

// Returns every name that the app may have sent for the screen that has this common name.
pub fn State.names_of(self, common_name: Screen) -> List<Screen> {
  claim if @common_names.row(common_name) is none {
    result.all_distinct(name => name) and every name: Screen {
      result.has(name) == ((@common_names.row(name) else name) == common_name)
    }
  }

  var names = @common_names.all_with_key(it => it.common_name, common_name).keys()
  names.push(common_name)
  names
}

// Returns whether any session, of any version or day, showed the screen under any of its names.
pub fn State.was_ever_stored(self, common_name: Screen) -> Bool {
  claim if @has_true_counts() and @common_names.row(common_name) is none {
    result == @has_view_of(common_name)
  }

  names = @names_of(common_name)
  for at, name in names {
    invariant if @has_true_counts() {
      every tried in names[..at] { not @has_view_named(tried) }
    }

    if @was_sent(name) { return true }
  }

  false
}

// The same, for just one of the names that the app sends.
fn State.was_sent(self, name: Screen) -> Bool {
  claim if @has_true_counts() { result == @has_view_named(name) }

  proof counts_show_views(self, name)
  for row in @screen_counts.all().under(name) {
    if row.value() > 0 {
      prove @count_of(name, row.key().1) > 0
      return true
    }
  }

  false
}

pub spec fn State.has_view_of(self, common_name: Screen) -> Bool {
  opaque
  any id: SessionId {
    @sessions.row(id) is some(session) and any view in session.views {
      (@common_names.row(view.screen) else view.screen) == common_name
    }
  }
}

pub State is saved_state.Stored {
  // This runs after every change, whichever route made it. If a rule is broken, nothing is saved.
  fn rules(before: State, after: State, edit tx: Tx) {
    // A new table won't compile until it's listed here. Give it a rule, or write `name: _`.
    State { sessions, screen_counts: _, common_names } = after

    views_kept = sessions.all_changes(before.sessions, (_, old_session, new_session) => {
      earlier = old_session else return true
      new_session is some(session) and session.extends(earlier)
    })

    kept_views = tx.keeps_rule("a stored view is never lost or changed", views_kept)
    proved require kept_views

    // Reports find a screen's versions in its counts, so they'd miss a session that wasn't counted.
    tx.guard_rule("the screen counts follow the sessions", counts_follow_sessions(before, after))

    by_admin = common_names.all_changes(before.common_names, (_, _, _) => tx.role >= admin_role)
    tx.guard_rule("only an administrator maps names", by_admin)

    // With a to b and b to c, the sessions of one screen would be split between b and c.
    no_chains = common_names.all_changes(before.common_names, (screen, _, new_name) => {
      common_name = new_name else return true
      not common_names.has(common_name) and common_names.count_by(it => it.common_name, screen) == 0
    })

    tx.guard_rule(
      "a common name is never mapped",
      no_chains,
      message: "A name can't be both a common name and mapped to one.",
    )

    if not tx.skips_proof {
      proved require if before.has_true_counts() { after.has_true_counts() }
    }
  }
}

// Returns whether each count moved by as much as the number of sessions that it stands for.
fn counts_follow_sessions(before: State, after: State) -> Bool {
  var moves = Map<(Screen, Version), Int>()
  _ = after.sessions.all_changes(before.sessions, (_, old_session, new_session) => {
    if old_session is some(session) { add_moves(edit moves, session, -1) }
    if new_session is some(session) { add_moves(edit moves, session, 1) }
    true
  })

  _ = after.screen_counts.all_changes(before.screen_counts, (key, old_count, new_count) => {
    moves.get_or_insert(key, 0) -= (new_count else 0) - (old_count else 0)
    true
  })

  moves.all((_, unmatched) => unmatched == 0)
}

fn add_moves(edit moves: Map<(Screen, Version), Int>, session: Session, move: Int) {
  for screen in session.screens() { moves.get_or_insert((screen, session.version), 0) += move }
}

// A report looks in every version in which a stored session showed its screen.
pub proof fn no_version_is_missed(state: State, id: SessionId, view: View) {
  require state.has_true_counts()
  claim if state.sessions.row(id) is some(session) and session.views.has(view) {
    state.screen_counts.row((view.screen, session.version)) is not none
  }
}
