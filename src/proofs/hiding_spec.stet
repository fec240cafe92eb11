// The lemmas that carry a hidden screen's absence from a route to each part of a report.
part of hiding_spec

spec fn stops_avoid(stops: [Stop], hidden: [Text]) -> Bool {
  every stop in stops {
    if stop is some(screen) { not hidden.has(screen) }
  }
}

pub spec fn flows_avoid(flows: [Flow], selection: Selection) -> Bool {
  every flow in flows {
    stops_avoid(folding.stops_from(selection.screen, flow.legs), selection.hidden)
  }
}

pub proof fn taken_flows_avoid(flows: [Flow], state: State, selection: Selection) {
  require were_taken(flows, state, selection)
  claim flows_avoid(flows, selection)

  prove every route: Route {
    if was_taken(route, state, selection) {
      stops_avoid(folding.unfolded(route.legs), selection.hidden)
    }
  } by {
    prove every views: List<View?> {
      every session: Session {
        every start in 0..session.views.size {
          every walker: Walker {
            if walker.is_walk(views, session, start) {
              stops_avoid(named(views[1..], walker.common_names), walker.hidden)
            }
          }
        }
      }
    } by {
      walk_avoids(views, session, start, walker)
    }
  }
}

proof fn walk_avoids(views: [View?], session: Session, start: Int, walker: Walker) {
  require walker.is_walk(views, session, start)
  claim stops_avoid(named(views[1..], walker.common_names), walker.hidden)

  prove every view in views[1..].filter_map(stop => stop) {
    not walker.hidden.has(name_of(view, walker.common_names))
  }
}

proof fn counted_path_avoids(path: [Label], flows: [Flow], selection: Selection) {
  require flows_avoid(flows, selection), tree.sessions_on(path, flows, selection.direction) > 0
  claim every label in path { avoids(label.screens, selection.hidden) }

  if flows.first_where(flow => tree.follows(flow.legs, path, selection.direction)) is some(flow) {
    prove every at, label in path { avoids(label.screens, selection.hidden) } by {
      folding.leg_is_in_place(selection.screen, flow.legs, at)
      label_avoids(label, flow.legs[at], selection)
    }
  }
}

proof fn label_avoids(label: Label, leg: Leg, selection: Selection) {
  require stops_avoid(folding.stops_of(leg), selection.hidden)
  require tree.is_label_of(label, leg.step, selection.direction)
  claim avoids(label.screens, selection.hidden)
}

pub proof fn grown_tree_avoids(
  node: Node,
  path: [Label],
  flows: [Flow],
  min_sessions: Int,
  selection: Selection,
) {
  require flows_avoid(flows, selection), min_sessions >= 1
  require tree.is_tree_of(node, path, flows, selection.direction, min_sessions)
  require avoids(node.step.value.screens, selection.hidden)
  claim tree_avoids(node, selection.hidden)

  prove every branch in node.branches { tree_avoids(branch, selection.hidden) } by {
    further = path + [branch.step.value]
    counted_path_avoids(further, flows, selection)
    grown_tree_avoids(branch, further, flows, min_sessions, selection)
  }
}

pub proof fn counted_circling_avoids(flows: [Flow], selection: Selection) {
  require flows_avoid(flows, selection)
  claim every found: Loop {
    if circling.sessions_with_loop(found, selection.screen, flows, selection.direction) > 0 {
      avoids(found.names(), selection.hidden)
    }
  }

  claim every found: Backtrack {
    if circling.sessions_with_backtrack(found, selection.screen, flows) > 0 {
      backtrack_avoids(found, selection.hidden)
    }
  }

  prove every flow in flows {
    every found: Loop {
      if circling.has_loop(
        folding.stops_from(selection.screen, flow.legs),
        found,
        selection.direction,
      ) {
        avoids(found.names(), selection.hidden)
      }
    }
  } by {
    loop_avoids(found, folding.stops_from(selection.screen, flow.legs), selection)
  }
}

proof fn loop_avoids(found: Loop, stops: [Stop], selection: Selection) {
  require stops_avoid(stops, selection.hidden), circling.has_loop(stops, found, selection.direction)
  claim avoids(found.names(), selection.hidden)

  prove every lap: List<Text> {
    if circling.goes_round(stops, lap) { avoids(lap, selection.hidden) }
  }
}

pub proof fn compared_rows_avoid(
  compared: Comparison,
  base: [Flow],
  target: [Flow],
  min_percent: MinPercent,
  selection: Selection,
) {
  require flows_avoid(base, selection), flows_avoid(target, selection)
  require comparison.is_comparison_of(compared, selection, base, target, min_percent)
  claim comparison_avoids(compared, selection.hidden)

  counted_circling_avoids(base, selection)
  counted_circling_avoids(target, selection)
  prove every row in compared.routes {
    every step in row.what.value.steps { avoids(step.screens, selection.hidden) }
  } by {
    path = row.what.value.steps
    counted_path_avoids(
      path,
      if tree.sessions_on(path, base, selection.direction) > 0 { base } else { target },
      selection,
    )
  }
}
