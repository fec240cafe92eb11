// Says what it means for a hidden screen to appear nowhere in a report (rule 11 in NOTES.md).
// Only claims use this. The code that passes over hidden views is in trail.stet.
import ./circling { Backtrack, Loop }
import ./comparison { Comparison }
import ./folding { Leg, Route, Stop }
import ./gaps_spec { were_taken }
import ./selection { Selection, named, was_taken }
import ./session { Session, View }
import ./share { MinPercent }
import ./state { State, name_of }
import ./trail { Walker }
import ./tree { Flow, Label, Node }

part proofs/hiding_spec

pub spec fn avoids(screens: [Text], hidden: [Text]) -> Bool {
  every screen in screens { not hidden.has(screen) }
}

pub spec fn tree_avoids(node: Node, hidden: [Text]) -> Bool {
  avoids(node.step.value.screens, hidden)
    and every branch in node.branches { tree_avoids(branch, hidden) }
}

pub spec fn backtrack_avoids(found: Backtrack, hidden: [Text]) -> Bool {
  not hidden.has(found.screen) and not hidden.has(found.via)
}

pub spec fn comparison_avoids(compared: Comparison, hidden: [Text]) -> Bool {
  (every row in compared.routes {
    every step in row.what.value.steps { avoids(step.screens, hidden) }
  })
    and (every row in compared.loops { avoids(row.what.value.names(), hidden) })
    and every row in compared.backtracks { backtrack_avoids(row.what.value, hidden) }
}
