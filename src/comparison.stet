// Sets the routes and the backtracking of two versions side by side.
import format
import json { Json }
import ./circling { Backtrack, Loop }
import ./selection { Selection }
import ./share { MinPercent, Percent }
import ./trail { Direction }
import ./tree { Flow, Label }

pub data Share is Json { sessions: Int, percent: Percent }

// `change` is the target's percent less the base's.
pub data Pair is Json { base: Share, target: Share, change: Percent }

pub data Row<T> { what: format.Flat<T>, counts: format.Flat<Pair> }

// The first steps of a route, nearest first, as they are in a tree.
pub data Start is Json { steps: List<Label> }

pub data Comparison is Json {
  screen: Text,
  direction: Direction,
  base_sessions: Int,
  target_sessions: Int,
  looping: Pair,
  backtracking: Pair,
  routes: List<Row<Start>>,
  loops: List<Row<Loop>>,
  backtracks: List<Row<Backtrack>>,
}

// How many sessions of each version showed the screen, and what counts as rare among them.
data Scale { base: Size, target: Size, min_percent: MinPercent } where base > 0 and target > 0

// What's rare in just one version is kept, since that's often the very change to look for.
fn Scale.is_rare(self, base: Size, target: Size) -> Bool {
  base < share.min_sessions(@base, @min_percent)
    and target < share.min_sessions(@target, @min_percent)
}

fn Scale.pair(self, base: Size, target: Size) -> Pair {
  (before, after) = (share.percent(base, @base), share.percent(target, @target))
  Pair {
    base: Share { sessions: base, percent: before },
    target: Share { sessions: target, percent: after },
    change: after - before,
  }
}

// Returns none if either version has no sessions.
pub fn compare(
  selection: Selection,
  base: [Flow],
  target: [Flow],
  min_percent: MinPercent,
) -> Comparison? {
  Selection { screen, direction, .. } = selection
  if tree.total(base) == 0 or tree.total(target) == 0 { return none }
  scale = Scale { base: tree.total(base), target: tree.total(target), min_percent }

  var routes = List<Row<Start>>()
  add_routes(edit routes, [], base, target, scale, direction)

  in_base = circling.count(screen, base, direction)
  in_target = circling.count(screen, target, direction)
  Comparison {
    screen,
    direction,
    base_sessions: scale.base,
    target_sessions: scale.target,
    looping: scale.pair(in_base.looping, in_target.looping),
    backtracking: scale.pair(in_base.backtracking, in_target.backtracking),
    routes: largest_change_first(routes),
    loops: largest_change_first(rows_of(in_base.loops, in_target.loops, scale)),
    backtracks: largest_change_first(rows_of(in_base.backtracks, in_target.backtracks, scale)),
  }
}

// Adds a row for each way in which the flows go on from `steps`, unless it's rare.
fn add_routes(
  edit rows: List<Row<Start>>,
  steps: [Label],
  base: [Flow],
  target: [Flow],
  scale: Scale,
  direction: Direction,
) {
  (base_groups, target_groups) = (tree.by_next_step(base), tree.by_next_step(target))
  next_steps = Set.of(base_groups.keys() + target_groups.keys()).keys()
  for next in next_steps.sorted_by(step => tree.label_of(step, direction).sort_key()) {
    in_base = tree.advanced(base_groups.get(next) else [])
    in_target = tree.advanced(target_groups.get(next) else [])
    if scale.is_rare(tree.total(in_base), tree.total(in_target)) { continue }

    start = Start { steps: copy steps + [tree.label_of(next, direction)] }
    counts = scale.pair(tree.total(in_base), tree.total(in_target))
    rows.push(Row { what: format.Flat(start), counts: format.Flat(counts) })

    // allow(may-not-terminate): each call takes a leg off every flow, and a route has at most 20
    add_routes(edit rows, start.steps, in_base, in_target, scale, direction)
  }
}

fn rows_of<T: Key + Ordered + Copy>(
  base: Map<T, Size>,
  target: Map<T, Size>,
  scale: Scale,
) -> List<Row<T>> {
  var rows = List<Row<T>>()
  for what in Set.of(base.keys() + target.keys()).keys().sorted() {
    (in_base, in_target) = (base.get(what) else 0, target.get(what) else 0)
    if scale.is_rare(in_base, in_target) { continue }
    rows.push(Row { what: format.Flat(what), counts: format.Flat(scale.pair(in_base, in_target)) })
  }

  rows
}

fn largest_change_first<T>(take rows: List<Row<T>>) -> List<Row<T>> {
  rows.sort_by(row => -row.counts.value.change.units.abs())
  rows
}
