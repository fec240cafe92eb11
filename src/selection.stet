// Finds the sessions that showed a screen, and the route that each took from there.
import ./folding { Route }
import ./session { Screen, Session, Version }
import ./state { State }
import ./trail { Direction }

// Which view a route starts from, in a session that showed the screen more than once.
pub type Visit = first | last

pub data Selection { screen: Screen, direction: Direction, visit: Visit, depth: Size }

// Returns how many sessions took each route, in one version or else in all of them.
pub fn count_routes(state: State, selection: Selection, version: Version?) -> Map<Route, Size> {
  by_screen = state.sessions.all_by(it => it.screens)
  rows = match version {
    some(wanted) => by_screen.under((selection.screen, wanted))
    none => by_screen.under(selection.screen)
  }

  var routes = Map<Route, Size>()
  for row in rows {
    session = row.value()
    start = find_start(session, selection) else panic("an indexed session has the screen")
    routes.get_or_insert(route_from(session, start, selection), 0) += 1
  }

  routes
}

fn find_start(session: Session, selection: Selection) -> Size? {
  match selection.visit {
    :first => session.views.find_where(view => view.screen == selection.screen)
    :last => session.views.find_last_where(view => view.screen == selection.screen)
  }
}

fn route_from(session: Session, start: Size, selection: Selection) -> Route {
  views = trail.walk(session, start, selection.direction)
  stops = views[1..].map(stop => stop.map(view => "{view.screen}"))
  folding.fold(stops, selection.depth)
}
