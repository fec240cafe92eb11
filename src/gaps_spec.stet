// Says what it means for nothing in a report to cross a gap (rule 2 in NOTES.md).
// Only claims use this. The code that finds gaps is in trail.stet.
import ./circling { Backtrack, Loop }
import ./comparison { Comparison }
import ./folding { Leg, Route, Stop }
import ./selection { Selection, is_route_of, is_start, is_walker_for, named, was_taken }
import ./session { Session, SessionId, View }
import ./share { MinPercent }
import ./state { State, name_of }
import ./trail { Direction, Walker }
import ./tree { Flow, Label, Node }

part proofs/gaps_spec

// Some stored session showed these screens, by their common names, with no view missing and only
// hidden ones in between. With nothing hidden, their numbers are consecutive.
pub spec fn was_seen(screens: [Text], hidden: [Text], state: State) -> Bool {
  any id: SessionId {
    state.sessions.row(id) is some(session) and showed(screens, hidden, session, state)
  }
}

spec fn showed(screens: [Text], hidden: [Text], session: Session, state: State) -> Bool {
  any views: List<View> { showed_in(views, screens, hidden, session, state) }
}

spec fn showed_in(
  views: [View],
  screens: [Text],
  hidden: [Text],
  session: Session,
  state: State,
) -> Bool {
  views.size == screens.size
    and (every at, view in views {
      session.views.has(view) and common_name(view, state) == screens[at]
    })
    and every at in 1..views.size {
      went_straight(views[at - 1], views[at], hidden, session, state)
    }
}

spec fn went_straight(
  from: View,
  to: View,
  hidden: [Text],
  session: Session,
  state: State,
) -> Bool {
  from.sequence < to.sequence and every between in from.sequence + 1..to.sequence {
    any view in session.views {
      view.sequence == between and hidden.has(common_name(view, state))
    }
  }
}

spec fn common_name(view: View, state: State) -> Text {
  state.common_names.row(view.screen) else view.screen
}

// If `far` is a loop, a customer went round it twice with no view missing. Unless one of the two is
// a gap, a customer went straight from one to the other.
pub spec fn step_was_seen(
  near: Label,
  far: Label,
  direction: Direction,
  hidden: [Text],
  state: State,
) -> Bool {
  (earlier, later) = if direction is :before { (far, near) } else { (near, far) }
  is_real_loop = far.kind is not :circle or was_seen(far.screens + far.screens, hidden, state)
  is_real_step = near.kind is :gap
    or far.kind is :gap
    or (earlier.screens.last() is some(from)
      and later.screens.first() is some(to)
      and was_seen([from, to], hidden, state))

  is_real_loop and is_real_step
}

pub spec fn tree_was_seen(node: Node, direction: Direction, hidden: [Text], state: State) -> Bool {
  every branch in node.branches {
    step_was_seen(node.step.value, branch.step.value, direction, hidden, state)
      and tree_was_seen(branch, direction, hidden, state)
  }
}

pub spec fn comparison_was_seen(
  compared: Comparison,
  screen: Text,
  direction: Direction,
  hidden: [Text],
  state: State,
) -> Bool {
  (every row in compared.routes {
    path_was_seen(screen, row.what.value.steps, direction, hidden, state)
  })
    and (every row in compared.loops { loop_was_seen(row.what.value, hidden, state) })
    and every row in compared.backtracks { backtrack_was_seen(row.what.value, hidden, state) }
}

spec fn path_was_seen(
  screen: Text,
  path: [Label],
  direction: Direction,
  hidden: [Text],
  state: State,
) -> Bool {
  every at, far in path {
    step_was_seen(end_of(screen, path[..at]), far, direction, hidden, state)
  }
}

// A customer went round the loop twice, from one of its screens, with no view missing.
pub spec fn loop_was_seen(found: Loop, hidden: [Text], state: State) -> Bool {
  any at in 0..found.screens.size + 1 {
    lap = circling.rotated(found.names(), at)
    was_seen(lap + lap, hidden, state)
  }
}

// A customer saw its screen, then `via` once or more, and then its screen, with no view missing.
pub spec fn backtrack_was_seen(found: Backtrack, hidden: [Text], state: State) -> Bool {
  any stay: Stay {
    stay.views >= 1 and was_seen(there_and_back(found, stay), hidden, state)
  }
}

spec data Stay { views: Int }

spec fn there_and_back(found: Backtrack, stay: Stay) -> [Text] {
  [found.screen] + range_list(0, stay.views).map(_ => found.via) + [found.screen]
}

pub spec fn were_taken(flows: [Flow], state: State, selection: Selection) -> Bool {
  every flow in flows {
    any route: Route {
      route.legs == flow.legs and was_taken(route, state, selection)
    }
  }
}

// The label that a path from the screen ends with.
pub spec fn end_of(screen: Text, path: [Label]) -> Label {
  path.last() else Label { kind: :screen, screens: [screen] }
}
