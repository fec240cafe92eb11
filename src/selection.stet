// Finds the sessions that showed a screen, and the route that each took from there.
import time { Date }
import ./folding { Route }
import ./session { Screen, Session, Version }
import ./state { State }
import ./trail { Direction }

// Which view a route starts from, in a session that showed the screen more than once.
pub type Visit = first | last

pub data Selection {
  screen: Screen,  // a common name
  direction: Direction,
  visit: Visit,
  depth: Size,
  first_day: Date?,
  last_day: Date?,
}

// Returns how many sessions took each route, in one version or else in all of them.
pub fn count_routes(state: State, selection: Selection, only: Version?) -> Map<Route, Size> {
  common_names = state.common_names.all().to_map()
  var routes = Map<Route, Size>()
  for name in state.names_of(selection.screen) {
    for version in state.versions_with(name) {
      if only is some(wanted) and version != wanted { continue }

      var rows = state.sessions.all_by(it => it.screens).under((name, version))
      if selection.first_day is some(day) { rows = rows.from((name, version, day)) }
      if selection.last_day is some(day) { rows = rows.through((name, version, day)) }
      for row in take rows {
        session = row.value()
        start = find_start(session, selection, common_names)
          else panic("an indexed session has the screen")

        // A session that showed the screen under two names is found twice, and only counts once.
        if session.views[start].screen != name { continue }
        routes.get_or_insert(route_from(session, start, selection, common_names), 0) += 1
      }
    }
  }

  routes
}

fn find_start(session: Session, selection: Selection, common_names: Map<Screen, Screen>) -> Size? {
  views = session.views
  match selection.visit {
    :first => views.find_where(view => shown_name(view.screen, common_names) == selection.screen)
    :last =>
      views.find_last_where(view => shown_name(view.screen, common_names) == selection.screen)
  }
}

fn route_from(
  session: Session,
  start: Size,
  selection: Selection,
  common_names: Map<Screen, Screen>,
) -> Route {
  views = trail.walk(session, start, selection.direction)
  stops = views[1..].map(stop => stop.map(view => copy shown_name(view.screen, common_names)))
  folding.fold(stops, selection.depth)
}

fn shown_name(screen: Str, common_names: Map<Screen, Screen>) -> Str {
  common_names.get(screen) else screen
}
