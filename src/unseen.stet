// Finds the screens that a report's conditions name, and that no stored session has.
import ./conditions { Conditions }
import ./session { Screen, each_once }
import ./state { State }

// A condition on a screen that nobody saw is allowed, but its name was probably mistyped.
pub fn find_unseen(conditions: Conditions, state: State) -> List<Text> {
  claim lists_unseen(result, conditions, state)

  var unseen = List<Text>()
  screens = each_once(conditions.screens())
  for at, screen in screens {
    invariant every other: Screen {
      if unseen.has(other) { screens[..at].has(other) }
    }

    invariant every done in screens[..at] {
      if state.has_true_counts() and state.common_names.row(done) is none {
        unseen.has(done) == not state.has_view_of(done)
      }
    }

    if not state.was_ever_stored(screen) { unseen.push(screen) }
  }

  unseen
}

// `State.rules` keeps the counts true, and `Wanted.selection` gives conditions their common names.
pub spec fn lists_unseen(unseen: [Text], conditions: Conditions, state: State) -> Bool {
  if state.has_true_counts() and every screen: Screen {
    not conditions.names(screen) or state.common_names.row(screen) is none
  } {
    every screen: Screen {
      unseen.has(screen) == (conditions.names(screen) and not state.has_view_of(screen))
    }
  }
}
