// Finds the sessions that showed a screen, and the route that each took from there.
import time { Date }
import ./beyond { Beyond, Sightings }
import ./conditions { Conditions }
import ./folding { Route, Stop }
import ./session { Screen, Session, SessionId, Version, View }
import ./state { Mappings, State, name_of, common_name_of }
import ./trail { Direction, Walker }

// Which view a route starts from, in a session that showed the screen more than once.
pub type Visit = first | last

pub data Selection {
  screen: Screen,  // a common name
  direction: Direction,
  visit: Visit,
  depth: Size,
  first_day: Date?,
  last_day: Date?,
  conditions: Conditions,  // under common names
  hidden: List<Text>,      // common names
} where not hidden.has(screen)

// The sessions that a report would cover, but for its conditions.
pub data Unmatched { left_out: Size = 0, unsure: Size = 0 }

pub data Tally {
  routes: Map<Route, Size>,  // how many of the matched sessions took each
  beyond: Beyond,
  unmatched: Unmatched,
}

// Counts the sessions of one version, or else of all of them.
pub fn count_sessions(state: State, selection: Selection, only: Version?) -> Tally {
  claim every route, _ in result.routes { was_taken(route, state, selection) }
  claim result.beyond.total() == result.routes.values().sum()
  claim every row in result.beyond.screens { not selection.hidden.has(row.screen) }

  Selection { conditions, direction, hidden, .. } = selection
  walker = Walker { direction, hidden, common_names: state.mappings() }
  var routes = Map<Route, Size>(), sightings = Sightings {}, unmatched = Unmatched {}
  for name in state.names_of(selection.screen) {
    invariant every route, _ in routes { was_taken(route, state, selection) }
    invariant sightings.total() == routes.values().sum()
    invariant every screen, _ in sightings.screens { not hidden.has(screen) }

    for version in state.versions_with(name) {
      if only is some(wanted) and version != wanted { continue }

      var rows = state.sessions.all_by(it => it.screens).under((name, version))
      if selection.first_day is some(day) { rows = rows.from((name, version, day)) }
      if selection.last_day is some(day) { rows = rows.through((name, version, day)) }
      for row in take rows {
        prove state.sessions.row(row.key()) == some(row.value())
        session = row.value()
        start = start_under(name, session, selection, walker.common_names) else continue
        match conditions.judge(session, start, walker) {
          :left_out => unmatched.left_out += 1
          :unsure => unmatched.unsure += 1
          :matched => {
            routes.get_or_insert(route_of(session, start, selection, walker), 0) += 1
            sightings.add(conditions.look_beyond(session, start, walker))
          }
        }
      }
    }
  }

  Tally { routes, beyond: sightings.summary(), unmatched }
}

// A session that showed the screen under two names is found twice, and has a start for just one.
fn start_under(
  found_under: Screen,
  session: Session,
  selection: Selection,
  common_names: Mappings,
) -> Size? {
  claim (result is not none) == is_counted_under(found_under, session, selection, common_names)
  claim if result is some(start) { is_start(start, session, selection, common_names) }

  start =
    find_start(session, selection, common_names) else panic("an indexed session has the screen")
  if session.views[start].screen == found_under { start } else { none }
}

fn route_of(session: Session, start: Size, selection: Selection, walker: Walker) -> Route {
  proved require is_start(start, session, selection, walker.common_names)
  proved require is_matched(start, session, selection, walker)
  claim is_route_of(result, session, selection, walker)

  views = walker.walk(session, start)
  stops =
    views[1..].map(stop => stop.map(view => copy common_name_of(view.screen, walker.common_names)))
  prove stops == named(views[1..], walker.common_names)
  folding.fold(stops, selection.depth)
}

fn find_start(session: Session, selection: Selection, common_names: Mappings) -> Size? {
  claim if result is some(start) {
    is_start(start, session, selection, common_names)
  } else {
    not has_screen(session, selection, common_names)
  }

  views = session.views
  match selection.visit {
    :first =>
      views.find_where(view => common_name_of(view.screen, common_names) == selection.screen)
    :last =>
      views.find_last_where(view => common_name_of(view.screen, common_names) == selection.screen)
  }
}

// Some stored session that meets the conditions took the route.
pub spec fn was_taken(route: Route, state: State, selection: Selection) -> Bool {
  any id: SessionId {
    state.sessions.row(id) is some(session) and any walker: Walker {
      is_walker_for(walker, selection, state) and is_route_of(route, session, selection, walker)
    }
  }
}

// The walker goes the selection's way, hides just its screens and has the stored mappings.
pub spec fn is_walker_for(walker: Walker, selection: Selection, state: State) -> Bool {
  walker.direction == selection.direction
    and walker.hidden == selection.hidden
    and state.has_mappings(walker.common_names)
}

// The session is matched, and the route is its walk from the chosen view, put under common names
// and then folded.
pub spec fn is_route_of(
  route: Route,
  session: Session,
  selection: Selection,
  walker: Walker,
) -> Bool {
  any start in 0..session.views.size {
    is_start(start, session, selection, walker.common_names)
      and is_matched(start, session, selection, walker)
      and any views: List<View?> {
        walker.is_walk(views, session, start)
          and folding.is_fold_of(route, named(views[1..], walker.common_names), selection.depth)
      }
  }
}

spec fn is_matched(start: Int, session: Session, selection: Selection, walker: Walker) -> Bool {
  opaque
  session.views.get(start) is some(chosen)
    and selection.conditions.verdict(session, chosen.sequence, walker) is :matched
}

pub spec fn named(views: [View?], common_names: Mappings) -> [Stop] {
  views.map(stop => if stop is some(view) { some(name_of(view, common_names)) } else { none })
}

spec fn has_screen(session: Session, selection: Selection, common_names: Mappings) -> Bool {
  any view in session.views { name_of(view, common_names) == selection.screen }
}

// The view at `start` is the session's first or last of the screen, under any of its names.
pub spec fn is_start(
  start: Int,
  session: Session,
  selection: Selection,
  common_names: Mappings,
) -> Bool {
  0 <= start < session.views.size
    and name_of(session.views[start], common_names) == selection.screen
    and every at, view in session.views {
      if name_of(view, common_names) == selection.screen {
        if selection.visit is :first { start <= at } else { at <= start }
      }
    }
}

spec fn is_counted_under(
  name: Screen,
  session: Session,
  selection: Selection,
  common_names: Mappings,
) -> Bool {
  any start, view in session.views {
    is_start(start, session, selection, common_names) and view.screen == name
  }
}

// Of the names that a report looks under, just one counts a session that showed the screen.
pub proof fn counted_under_one_name(
  state: State,
  session: Session,
  selection: Selection,
  common_names: Mappings,
) {
  require state.has_mappings(common_names), has_screen(session, selection, common_names)
  require not common_names.has(selection.screen)  // `State.rules` refuses a chain.
  claim state.names_of(selection.screen)
      .count(name => is_counted_under(name, session, selection, common_names))
    == 1

  if find_start(session, selection, common_names) is some(start) {
    count_same(
      state.names_of(selection.screen),
      name => is_counted_under(name, session, selection, common_names),
      name => name == session.views[start].screen,
    )
  }
}

// `gapped` never counts a session that has no view missing on that side of the chosen one. It
// counts one that has, unless the session's route stops at the depth before the number that's
// missing.
pub proof fn gapped_just_if_a_view_is_missing(
  route: Route,
  views: [View?],
  session: Session,
  start: Size,
  selection: Selection,
  walker: Walker,
) {
  require start < session.views.size
  require walker.is_walk(views, session, start)
  require folding.is_fold_of(route, named(views[1..], walker.common_names), selection.depth)

  spec stretch = folding.stops_from(selection.screen, route.legs)
  spec chosen = session.views[start].sequence
  claim if stretch.has(none) { trail.has_gap_on(walker.direction, chosen, session) }
  claim if not stretch.has(none) {
    views.get(stretch.size - 1) is some(some(last)) and every missing: Int {
      if trail.is_on(walker.direction, chosen, missing) and trail.is_gap(session, missing) {
        route.goes_on and trail.is_on(walker.direction, last.sequence, missing)
      }
    }
  }

  trail.walk_meets_gaps(views, stretch.size - 1, session, start, walker)
}
