// The lemmas that carry a session's gaps from its route to each part of a report.
part of gaps_spec

pub proof fn tree_has_only_seen_steps(
  node: Node,
  path: [Label],
  flows: [Flow],
  min_sessions: Int,
  state: State,
  selection: Selection,
) {
  require were_taken(flows, state, selection), min_sessions >= 1
  require tree.is_tree_of(node, path, flows, selection.direction, min_sessions)
  require node.step.value == end_of(selection.screen, path)
  claim tree_was_seen(node, selection.direction, selection.hidden, state)

  prove every branch in node.branches {
    step_was_seen(node.step.value, branch.step.value, selection.direction, selection.hidden, state)
      and tree_was_seen(branch, selection.direction, selection.hidden, state)
  } by {
    further = path + [branch.step.value]
    counted_step_was_seen(path, node.step.value, branch.step.value, flows, state, selection)
    tree_has_only_seen_steps(branch, further, flows, min_sessions, state, selection)
  }
}

pub proof fn comparison_has_only_seen_rows(
  compared: Comparison,
  base: [Flow],
  target: [Flow],
  min_percent: MinPercent,
  state: State,
  selection: Selection,
) {
  require were_taken(base, state, selection), were_taken(target, state, selection)
  require comparison.is_comparison_of(compared, selection, base, target, min_percent)
  claim comparison_was_seen(
    compared, selection.screen, selection.direction, selection.hidden, state,
  )

  counted_circling_was_seen(base, state, selection)
  counted_circling_was_seen(target, state, selection)
  prove every row in compared.routes {
    path_was_seen(
      selection.screen, row.what.value.steps, selection.direction, selection.hidden, state,
    )
  } by {
    path = row.what.value.steps
    counted_path_was_seen(
      path,
      if tree.sessions_on(path, base, selection.direction) > 0 { base } else { target },
      state,
      selection,
    )
  }
}

proof fn counted_path_was_seen(path: [Label], flows: [Flow], state: State, selection: Selection) {
  require were_taken(flows, state, selection),
    tree.sessions_on(path, flows, selection.direction) > 0
  claim path_was_seen(selection.screen, path, selection.direction, selection.hidden, state)

  prove every at, far in path {
    step_was_seen(
      end_of(selection.screen, path[..at]),
      far,
      selection.direction,
      selection.hidden,
      state,
    )
  } by {
    counted_step_was_seen(
      path[..at],
      end_of(selection.screen, path[..at]),
      far,
      flows,
      state,
      selection,
    )
  }
}

proof fn counted_step_was_seen(
  path: [Label],
  near: Label,
  far: Label,
  flows: [Flow],
  state: State,
  selection: Selection,
) {
  require were_taken(flows, state, selection)
  require near == end_of(selection.screen, path)
  require tree.sessions_on(path + [far], flows, selection.direction) > 0
  claim step_was_seen(near, far, selection.direction, selection.hidden, state)

  if flows.first_where(flow => tree.follows(flow.legs, path + [far], selection.direction))
      is some(flow) {
    prove every route: Route {
      if route.legs == flow.legs and was_taken(route, state, selection) {
        step_was_seen(near, far, selection.direction, selection.hidden, state)
      }
    } by {
      leg_was_seen(path.size, near, far, route, state, selection)
    }
  }
}

pub proof fn counted_circling_was_seen(flows: [Flow], state: State, selection: Selection) {
  require were_taken(flows, state, selection)
  claim every found: Loop {
    if circling.sessions_with_loop(found, selection.screen, flows, selection.direction) > 0 {
      loop_was_seen(found, selection.hidden, state)
    }
  }

  claim every found: Backtrack {
    if circling.sessions_with_backtrack(found, selection.screen, flows) > 0 {
      backtrack_was_seen(found, selection.hidden, state)
    }
  }

  prove every route: Route {
    every found: Loop {
      if was_taken(route, state, selection)
          and circling.has_loop(
            folding.stops_from(selection.screen, route.legs),
            found,
            selection.direction,
          ) {
        loop_was_seen(found, selection.hidden, state)
      }
    }
  } by {
    route_has_only_seen_loops(found, route, state, selection)
  }

  prove every route: Route {
    every found: Backtrack {
      if was_taken(route, state, selection)
          and circling.has_backtrack(folding.stops_from(selection.screen, route.legs), found) {
        backtrack_was_seen(found, selection.hidden, state)
      }
    }
  } by {
    route_has_only_seen_backtracks(found, route, state, selection)
  }
}

proof fn route_has_only_seen_loops(found: Loop, route: Route, state: State, selection: Selection) {
  require was_taken(route, state, selection),
    circling.has_loop(folding.stops_from(selection.screen, route.legs), found, selection.direction)
  claim loop_was_seen(found, selection.hidden, state)

  stops = folding.stops_from(selection.screen, route.legs)
  prove every lap: List<Text> {
    every from in 0..stops.size {
      if folding.has_run(stops, lap + lap, from)
          and circling.is_lap_of(found, lap, selection.direction) {
        loop_was_seen(found, selection.hidden, state)
      }
    }
  } by {
    runs_were_seen(lap + lap, from, route, state, selection)
    screens = selection.direction.in_time_order(lap)
    prove every by_screens in 0..screens.size {
      if found.names() == circling.rotated(screens, by_screens) {
        loop_was_seen(found, selection.hidden, state)
      }
    } by {
      prove identical(circling.rotated(found.names(), screens.size - by_screens), screens)
    }
  }
}

proof fn route_has_only_seen_backtracks(
  found: Backtrack,
  route: Route,
  state: State,
  selection: Selection,
) {
  require was_taken(route, state, selection)
  require circling.has_backtrack(folding.stops_from(selection.screen, route.legs), found)
  claim backtrack_was_seen(found, selection.hidden, state)

  stops = folding.stops_from(selection.screen, route.legs)
  prove every from in 0..stops.size {
    every to in from + 2..stops.size {
      if circling.is_backtrack(stops, found, from, to) {
        backtrack_was_seen(found, selection.hidden, state)
      }
    }
  } by {
    run = there_and_back(found, Stay { views: to - from - 1 })
    runs_were_seen(run, from, route, state, selection)
  }
}

proof fn leg_was_seen(
  at: Int,
  near: Label,
  far: Label,
  route: Route,
  state: State,
  selection: Selection,
) {
  require was_taken(route, state, selection), 0 <= at < route.legs.size
  require tree.is_label_of(
    near,
    if at == 0 { :screen(selection.screen) } else { route.legs[at - 1].step },
    selection.direction,
  )
  require tree.is_label_of(far, route.legs[at].step, selection.direction)
  claim step_was_seen(near, far, selection.direction, selection.hidden, state)

  direction = selection.direction
  (earlier, leg) = (folding.stops_from(selection.screen, route.legs[..at]), route.legs[at])
  folding.leg_is_in_place(selection.screen, route.legs, at)
  folding.leg_has_its_screens(leg)
  if leg.step is :circle(_) { laps_were_seen(at, route, state, selection) }
  if near.kind is not :gap and far.kind is not :gap {
    (nearer, further) =
      (direction.in_time_order(near.screens), direction.in_time_order(far.screens))

    (a, b) = (nearer[nearer.size - 1], further[0])
    runs_were_seen([a, b], earlier.size - 1, route, state, selection)
  }
}

proof fn laps_were_seen(at: Int, route: Route, state: State, selection: Selection) {
  require was_taken(route, state, selection), 0 <= at < route.legs.size
  claim if route.legs[at].step is :circle(names) {
    screens = selection.direction.in_time_order(names)
    was_seen(screens + screens, selection.hidden, state)
  }

  if route.legs[at].step is :circle(names) {
    folding.leg_is_in_place(selection.screen, route.legs, at)
    folding.leg_has_its_screens(route.legs[at])
    runs_were_seen(
      names + names,
      folding.stops_from(selection.screen, route.legs[..at]).size,
      route,
      state,
      selection,
    )
  }
}

// Screens that are side by side on a route were side by side for the customer.
proof fn runs_were_seen(run: [Text], from: Int, route: Route, state: State, selection: Selection) {
  require was_taken(route, state, selection)
  require folding.has_run(folding.stops_from(selection.screen, route.legs), run, from)
  claim was_seen(selection.direction.in_time_order(run), selection.hidden, state)

  screens = selection.direction.in_time_order(run)
  prove every id: SessionId {
    every walker: Walker {
      if state.sessions.row(id) is some(session)
          and is_walker_for(walker, selection, state)
          and is_route_of(route, session, selection, walker) {
        showed(screens, selection.hidden, session, state)
      }
    }
  } by {
    if state.sessions.row(id) is some(session) {
      run_is_in_session(run, from, route, session, state, selection, walker)
    }
  }
}

proof fn run_is_in_session(
  run: [Text],
  from: Int,
  route: Route,
  session: Session,
  state: State,
  selection: Selection,
  walker: Walker,
) {
  require is_walker_for(walker, selection, state), is_route_of(route, session, selection, walker)
  require folding.has_run(folding.stops_from(selection.screen, route.legs), run, from)
  claim showed(selection.direction.in_time_order(run), selection.hidden, session, state)

  prove every start in 0..session.views.size {
    every views: List<View?> {
      if is_start(start, session, selection, walker.common_names)
          and walker.is_walk(views, session, start)
          and folding.is_fold_of(route, named(views[1..], walker.common_names), selection.depth) {
        showed(selection.direction.in_time_order(run), selection.hidden, session, state)
      }
    }
  } by {
    run_is_in_walk(run, from, views, session, start, state, walker)
  }
}

proof fn run_is_in_walk(
  run: [Text],
  from: Int,
  views: [View?],
  session: Session,
  start: Int,
  state: State,
  walker: Walker,
) {
  require state.has_mappings(walker.common_names), walker.is_walk(views, session, start)
  require folding.has_run(named(views, walker.common_names), run, from)
  claim showed(walker.direction.in_time_order(run), walker.hidden, session, state)

  prove every stop in views {
    if stop is some(view) { session.views.has(view) }
  }

  chosen = session.views[start]
  run_views = views[from..from + run.size].map(stop => stop else chosen)
  prove every at, view in run_views {
    views[from + at] == some(view)
      and session.views.has(view)
      and common_name(view, state) == run[at]
  }

  prove every at in 1..run_views.size {
    (near, far) = (run_views[at - 1], run_views[at])
    if walker.direction is :after {
      went_straight(near, far, walker.hidden, session, state)
    } else {
      went_straight(far, near, walker.hidden, session, state)
    }
  } by {
    neighbors_went_straight(run_views[at - 1], run_views[at], session, state, walker)
  }

  if walker.direction is :after {
    prove showed_in(run_views, run, walker.hidden, session, state)
  } else {
    prove showed_in(run_views.reversed(), run.reversed(), walker.hidden, session, state)
  }
}

proof fn neighbors_went_straight(
  near: View,
  far: View,
  session: Session,
  state: State,
  walker: Walker,
) {
  require state.has_mappings(walker.common_names)
  require far.sequence == walker.next_unhidden(near.sequence, session)
  claim if walker.direction is :after {
    went_straight(near, far, walker.hidden, session, state)
  } else {
    went_straight(far, near, walker.hidden, session, state)
  }

  prove every view in session.views {
    name_of(view, walker.common_names) == common_name(view, state)
  }

  prove every between in min(near.sequence, far.sequence) + 1..max(near.sequence, far.sequence) {
    walker.is_hidden_at(between, session)
  }
}
