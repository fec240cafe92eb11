// Proves that nothing in a report crosses a gap. There's no code here that runs.
import ./folding { Route, Stop }
import ./selection { Selection, is_route_of, is_start, name_of, named, was_taken }
import ./session { Session, SessionId, View }
import ./state { Mappings, State }
import ./trail { Direction }

// Some stored session showed these screens, in views with consecutive numbers.
pub spec fn was_seen(screens: [Text], state: State, common_names: Mappings) -> Bool {
  any id: SessionId {
    state.sessions.row(id) is some(session)
      and any first in session.views { showed_from(first.sequence, screens, session, common_names) }
  }
}

spec fn showed_from(first: Int, screens: [Text], session: Session, common_names: Mappings) -> Bool {
  every at, screen in screens {
    any view in session.views {
      view.sequence == first + at and name_of(view, common_names) == screen
    }
  }
}

// Screens that are side by side on a route were side by side for the customer.
pub proof fn runs_were_seen(
  run: [Text],
  from: Int,
  route: Route,
  state: State,
  selection: Selection,
  common_names: Mappings,
) {
  require was_taken(route, state, selection, common_names)
  require folding.has_run(folding.stops_from(selection.screen, route.legs), run, from)
  claim was_seen(selection.direction.in_time_order(run), state, common_names)

  screens = selection.direction.in_time_order(run)
  prove every id: SessionId {
    if state.sessions.row(id) is some(session)
        and is_route_of(route, session, selection, common_names) {
      any first in session.views { showed_from(first.sequence, screens, session, common_names) }
    }
  } by {
    if state.sessions.row(id) is some(session) {
      run_is_in_session(run, from, route, session, selection, common_names)
    }
  }
}

proof fn run_is_in_session(
  run: [Text],
  from: Int,
  route: Route,
  session: Session,
  selection: Selection,
  common_names: Mappings,
) {
  require is_route_of(route, session, selection, common_names)
  require folding.has_run(folding.stops_from(selection.screen, route.legs), run, from)
  claim any first in session.views {
    showed_from(first.sequence, selection.direction.in_time_order(run), session, common_names)
  }

  prove every start in 0..session.views.size {
    every views: List<View?> {
      if is_start(start, session, selection, common_names)
          and trail.is_walk(views, session, start, selection.direction)
          and folding.is_fold_of(route, named(views[1..], common_names), selection.depth) {
        any first in session.views {
          showed_from(first.sequence, selection.direction.in_time_order(run), session, common_names)
        }
      }
    }
  } by {
    prove folding.stops_from(selection.screen, route.legs).is_prefix_of(named(views, common_names))
    run_is_in_walk(run, from, views, session, start, selection.direction, common_names)
  }
}

proof fn run_is_in_walk(
  run: [Text],
  from: Int,
  views: [View?],
  session: Session,
  start: Int,
  direction: Direction,
  common_names: Mappings,
) {
  require trail.is_walk(views, session, start, direction)
  require folding.has_run(named(views, common_names), run, from)
  claim any first in session.views {
    showed_from(first.sequence, direction.in_time_order(run), session, common_names)
  }

  prove every stop in views {
    if stop is some(view) { session.views.has(view) }
  }

  if views[from] is some(near) and views[from + run.size - 1] is some(far) {
    prove every at in 0..run.size {
      views[from + at] is some(view)
        and view.sequence == near.sequence + at * direction.step
        and name_of(view, common_names) == run[at]
        and session.views.has(view)
    }

    if direction is :after {
      prove showed_from(near.sequence, run, session, common_names)
    } else {
      prove showed_from(far.sequence, run.reversed(), session, common_names)
    }
  }
}
