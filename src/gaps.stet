// Proves that nothing in a report crosses a gap. There's no code here that runs.
import ./folding { Leg, Route, Stop }
import ./selection { Selection, is_route_of, is_start, name_of, named, was_taken }
import ./session { Session, SessionId, View }
import ./state { Mappings, State }
import ./trail { Direction }
import ./tree { Flow, Label, Node }

part proofs/gaps

// Some stored session showed these screens, in views with consecutive numbers.
pub spec fn was_seen(screens: [Text], state: State, common_names: Mappings) -> Bool {
  any id: SessionId {
    state.sessions.row(id) is some(session)
      and any first in session.views { showed_from(first.sequence, screens, session, common_names) }
  }
}

spec fn showed_from(first: Int, screens: [Text], session: Session, common_names: Mappings) -> Bool {
  every at, screen in screens {
    any view in session.views {
      view.sequence == first + at and name_of(view, common_names) == screen
    }
  }
}

// If `far` is a loop, a customer went round it twice with no view missing. Unless one of the two is
// a gap, a customer went straight from one to the other.
pub spec fn step_was_seen(
  near: Label,
  far: Label,
  direction: Direction,
  state: State,
  common_names: Mappings,
) -> Bool {
  (earlier, later) = if direction is :before { (far, near) } else { (near, far) }
  is_real_loop = far.kind is not :circle or was_seen(far.screens + far.screens, state, common_names)
  is_real_step = near.kind is :gap
    or far.kind is :gap
    or (earlier.screens.last() is some(from)
      and later.screens.first() is some(to)
      and was_seen([from, to], state, common_names))

  is_real_loop and is_real_step
}

pub spec fn tree_was_seen(
  node: Node,
  direction: Direction,
  state: State,
  common_names: Mappings,
) -> Bool {
  every branch in node.branches {
    step_was_seen(node.step.value, branch.step.value, direction, state, common_names)
      and tree_was_seen(branch, direction, state, common_names)
  }
}

pub spec fn were_taken(
  flows: [Flow],
  state: State,
  selection: Selection,
  common_names: Mappings,
) -> Bool {
  every flow in flows {
    any route: Route {
      route.legs == flow.legs and was_taken(route, state, selection, common_names)
    }
  }
}

// The label that a path ends with, which is the chosen screen's if it's empty.
pub spec fn ends_with(path: [Label], label: Label, screen: Text) -> Bool {
  if path.last() is some(last) {
    label == last
  } else {
    tree.is_label_of(label, :screen(screen), :after)
  }
}
