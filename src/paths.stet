// GET /paths, which gives the tree of the paths before or after a screen.
import format
import json { Json }
import server/http { Later, Request, Response }
import server/verbs { Verbs }
import ./access { Analyst }
import ./beyond { Beyond }
import ./circling { Backtrack, Loop }
import ./conditions { Conditions }
import ./gaps_spec
import ./hiding_spec
import ./report_query { Wanted, check_parameters }
import ./selection { Selection }
import ./session { Version }
import ./share { MinPercent }
import ./state { database, State }
import ./trail { Direction }
import ./tree { Node }
import ./turns { in_turn }
import ./unseen { find_unseen, lists_unseen }

pub fn add_routes(edit router: http.Router<Text>) { router.read("GET /paths", show_paths) }

data OneVersion is http.Query { version: Version? }
data Counted<T> { what: format.Flat<T>, sessions: Int }

data Paths is Json {
  screen: Text,
  direction: Direction,
  hidden: List<Text>,
  unseen: List<Text>,
  matched: Int,
  left_out: Int,
  unsure: Int,
  min_sessions: Int,
  tree: Node,
  beyond: Beyond,
  looping: Int,
  backtracking: Int,
  gapped: Int,
  loops: List<Counted<Loop>>,
  backtracks: List<Counted<Backtrack>>,
}

fn show_paths(
  _: Analyst,
  request: Request,
  query: Later<Wanted>,
  narrowing: Later<Conditions>,
  versions: Later<OneVersion>,
) -> Response {
  check_parameters<OneVersion>(request)
  (wanted, conditions, only) = (query.read(), narrowing.read(), versions.read())
  body = in_turn(() => database.read(request, state => {
    paths = find_paths(state, wanted.selection(conditions, state), only.version, wanted.min_percent)
    json.encode_deep(paths) catch _ { panic("a tree has at most 21 levels") }
  }))

  http.json(200, body)
}

fn find_paths(state: State, selected: Selection, only: Version?, min_percent: MinPercent) -> Paths {
  // Nothing in the report crosses a gap.
  claim gaps_spec.tree_was_seen(result.tree, result.direction, result.hidden, state)
  claim every row in result.loops {
    gaps_spec.loop_was_seen(row.what.value, result.hidden, state)
  }

  claim every row in result.backtracks {
    gaps_spec.backtrack_was_seen(row.what.value, result.hidden, state)
  }

  // A hidden screen appears nowhere but in `hidden`.
  claim result.hidden == selected.hidden and not result.hidden.has(result.screen)
  claim hiding_spec.tree_avoids(result.tree, result.hidden)
  claim every row in result.beyond.screens { not result.hidden.has(row.screen) }
  claim every row in result.loops { hiding_spec.avoids(row.what.value.names(), result.hidden) }
  claim every row in result.backtracks {
    hiding_spec.backtrack_avoids(row.what.value, result.hidden)
  }

  claim lists_unseen(result.unseen, selected.conditions, state)

  // The tree and `beyond` each add up to the matched sessions.
  claim result.tree.sessions == result.matched and result.beyond.total() == result.matched

  Selection { screen, direction, .. } = selected
  tally = selection.count_sessions(state, selected, only)
  flows = tree.flows_of(tally.routes)
  min_sessions = share.min_sessions(tree.total(flows), min_percent)
  root = tree.grow(:screen(screen), none, flows, direction, min_sessions)
  proof gaps_spec.tree_has_only_seen_steps(root, [], flows, min_sessions, state, selected)
  proof gaps_spec.counted_circling_was_seen(flows, state, selected)
  proof hiding_spec.taken_flows_avoid(flows, state, selected)
  proof hiding_spec.grown_tree_avoids(root, [], flows, min_sessions, selected)
  proof hiding_spec.counted_circling_avoids(flows, selected)
  circles = circling.count(screen, flows, direction)
  Paths {
    screen,
    direction,
    hidden: selected.hidden,
    unseen: find_unseen(selected.conditions, state),
    matched: root.sessions,
    left_out: tally.unmatched.left_out,
    unsure: tally.unmatched.unsure,
    min_sessions,
    tree: root,
    beyond: tally.beyond,
    looping: circles.looping,
    backtracking: circles.backtracking,
    gapped: circles.gapped,
    loops: most_common(circles.loops, min_sessions),
    backtracks: most_common(circles.backtracks, min_sessions),
  }
}

// Leaves out what's rare, and puts the most common first.
fn most_common<T: Key + Ordered + Copy>(
  counts: Map<T, Size>,
  min_sessions: Int,
) -> List<Counted<T>> {
  claim every row in result {
    counts.get(row.what.value) == row.sessions and row.sessions >= min_sessions
  }

  claim every what, sessions in counts {
    sessions < min_sessions or any row in result { row.what.value == what }
  }

  // Nearly every session may have a loop of its own, so don't copy the rare ones.
  counts
    .filter((_, sessions) => sessions >= min_sessions)
    .entry_list()
    .sorted_by(entry => (-entry.value, entry.key))
    .map(entry => Counted { what: format.Flat(entry.key), sessions: entry.value })
}
