// Sets the routes and the backtracking of two versions side by side.
import format
import json { Json }
import ./circling { Backtrack, Loop }
import ./folding { Step }
import ./selection { Selection, Tally, Unmatched }
import ./share { MinPercent, Percent }
import ./trail { Direction }
import ./tree { Flow, Label, sessions_in, sessions_on }

part proofs/comparison

pub data Share is Json { sessions: Int, percent: Percent }

// `change` is the target's percent less the base's.
pub data Pair is Json { base: Share, target: Share, change: Percent }

pub data Row<T> { what: format.Flat<T>, counts: format.Flat<Pair> }

// The first steps of a route, nearest first, as they are in a tree.
pub data Start is Json { steps: List<Label> }

pub data Comparison is Json {
  matched: Pair,
  left_out: Pair,
  unsure: Pair,

  // These repeat the sessions in `matched`. The reply had them first, so callers may rely on them.
  base_sessions: Int,
  target_sessions: Int,

  looping: Pair,
  backtracking: Pair,
  gapped: Pair,
  routes: List<Row<Start>>,
  loops: List<Row<Loop>>,
  backtracks: List<Row<Backtrack>>,
}

// How many sessions of each version a percentage is of, and what counts as rare among them.
data Scale { base: Size, target: Size, min_percent: MinPercent } where base > 0 and target > 0

// What's rare in just one version is kept, since that's often the very change to look for.
fn Scale.is_rare(self, base: Size, target: Size) -> Bool {
  claim result == not @keeps(base, target)

  base < share.min_sessions(@base, @min_percent)
    and target < share.min_sessions(@target, @min_percent)
}

fn Scale.pair(self, base: Size, target: Size) -> Pair {
  claim @is_pair(result, base, target)

  (before, after) = (share.percent(base, @base), share.percent(target, @target))
  Pair {
    base: Share { sessions: base, percent: before },
    target: Share { sessions: target, percent: after },
    change: after - before,
  }
}

// One version's sessions: the flows of those that are matched, and how many aren't.
pub data Cohort { flows: List<Flow>, unmatched: Unmatched }

pub fn Cohort.new(tally: Tally) -> Cohort {
  Cohort { flows: tree.flows_of(tally.routes), unmatched: tally.unmatched }
}

// Returns none if either version has no matched sessions.
pub fn compare(
  selection: Selection,
  base: Cohort,
  target: Cohort,
  min_percent: MinPercent,
) -> Comparison? {
  claim (result is none) == (sessions_in(base.flows) == 0 or sessions_in(target.flows) == 0)
  claim if result is some(compared) {
    is_comparison_of(compared, selection, base.flows, target.flows, min_percent)
  }

  claim if result is some(compared) { has_verdicts(compared, base, target) }

  Selection { screen, direction, .. } = selection
  if tree.total(base.flows) == 0 or tree.total(target.flows) == 0 { return none }
  scale = Scale { base: tree.total(base.flows), target: tree.total(target.flows), min_percent }
  covered = Scale {
    base: scale.base + base.unmatched.left_out + base.unmatched.unsure,
    target: scale.target + target.unmatched.left_out + target.unmatched.unsure,
    min_percent,
  }

  var routes = List<Row<Start>>()
  add_route_rows(edit routes, [], base.flows, target.flows, scale, direction)

  in_base = circling.count(screen, base.flows, direction)
  in_target = circling.count(screen, target.flows, direction)
  compared = Comparison {
    matched: covered.pair(scale.base, scale.target),
    left_out: covered.pair(base.unmatched.left_out, target.unmatched.left_out),
    unsure: covered.pair(base.unmatched.unsure, target.unmatched.unsure),
    base_sessions: scale.base,
    target_sessions: scale.target,
    looping: scale.pair(in_base.looping, in_target.looping),
    backtracking: scale.pair(in_base.backtracking, in_target.backtracking),
    gapped: scale.pair(in_base.gapped, in_target.gapped),
    routes: largest_change_first(routes),
    loops: largest_change_first(rows_of(in_base.loops, in_target.loops, scale)),
    backtracks: largest_change_first(rows_of(in_base.backtracks, in_target.backtracks, scale)),
  }

  prove scale.is_pair(
    compared.looping,
    circling.sessions_looping(screen, base.flows),
    circling.sessions_looping(screen, target.flows),
  )
  prove scale.is_pair(
    compared.backtracking,
    circling.sessions_backtracking(screen, base.flows),
    circling.sessions_backtracking(screen, target.flows),
  )
  prove scale.is_pair(
    compared.gapped,
    circling.sessions_gapped(screen, base.flows),
    circling.sessions_gapped(screen, target.flows),
  )
  prove has_routes(compared.routes, [], base.flows, target.flows, scale, direction)
  prove scale.has_rows(
    compared.loops,
    found => circling.sessions_with_loop(found, screen, base.flows, direction),
    found => circling.sessions_with_loop(found, screen, target.flows, direction),
  )
  prove scale.has_rows(
    compared.backtracks,
    found => circling.sessions_with_backtrack(found, screen, base.flows),
    found => circling.sessions_with_backtrack(found, screen, target.flows),
  )
  compared
}

// Adds a row for each way in which the flows go on from `steps`, unless it's rare.
fn add_route_rows(
  edit rows: List<Row<Start>>,
  steps: [Label],
  base: [Flow],
  target: [Flow],
  scale: Scale,
  direction: Direction,
) {
  claim (old rows).is_prefix_of(rows)
  claim has_routes(rows[(old rows).size..], steps, base, target, scale, direction)

  (base_groups, target_groups) = (tree.by_next_step(base), tree.by_next_step(target))
  next_steps = Set.of(base_groups.keys() + target_groups.keys()).keys()
  in_order = next_steps.sorted_by(step => tree.label_of(step, direction).sort_key())
  for done, next in in_order {
    invariant (old rows).is_prefix_of(rows)
    invariant every row in rows[(old rows).size..] {
      is_route_row(row, steps, base, target, scale, direction)
    }

    invariant every step in in_order[..done] {
      has_routes_by(step, rows[(old rows).size..], steps, base, target, scale, direction)
    }

    in_base = tree.advanced(base_groups.get(next) else [])
    in_target = tree.advanced(target_groups.get(next) else [])
    spec earlier = rows[(old rows).size..]
    prove tree.is_advanced(in_base, tree.taking(next, base))
      and tree.is_advanced(in_target, tree.taking(next, target))
    if scale.is_rare(tree.total(in_base), tree.total(in_target)) {
      proof rare_step_has_no_routes(
        next, earlier, steps, in_base, in_target, base, target, scale, direction,
      )
      continue
    }

    start = Start { steps: copy steps + [tree.label_of(next, direction)] }
    spec label = start.steps[steps.size]
    counts = scale.pair(tree.total(in_base), tree.total(in_target))
    rows.push(Row { what: format.Flat(start), counts: format.Flat(counts) })
    spec size = rows.size

    // allow(may-not-terminate): each call takes a leg off every flow, and a route has at most 20
    add_route_rows(edit rows, start.steps, in_base, in_target, scale, direction)
    prove rows[(old rows).size..] == earlier + [rows[size - 1]] + rows[size..]
    proof step_adds_its_routes(
      next,
      label,
      earlier,
      rows[size - 1],
      rows[size..],
      steps,
      in_base,
      in_target,
      base,
      target,
      scale,
      direction,
    )
    prove every step in in_order[..done] {
      has_routes_by(step, rows[(old rows).size..], steps, base, target, scale, direction)
    } by {
      more_rows_keep_routes(
        step,
        earlier,
        rows[(old rows).size..],
        steps,
        base,
        target,
        scale,
        direction,
      )
    }
  }

  prove every step: Step {
    in_order.has(step)
      or (tree.taking(step, base).is_empty() and tree.taking(step, target).is_empty())
  }

  proof every_step_gives_every_route(
    in_order,
    rows[(old rows).size..],
    steps,
    base,
    target,
    scale,
    direction,
  )
}

fn rows_of<T: Key + Ordered + Copy>(
  base: Map<T, Size>,
  target: Map<T, Size>,
  scale: Scale,
) -> List<Row<T>> {
  claim scale.has_rows(result, what => base.get(what) else 0, what => target.get(what) else 0)

  // Nearly every session may have a loop of its own, so don't copy the rare ones.
  common_in_base = base.filter((_, sessions) => not scale.is_rare(sessions, 0))
  common_in_target = target.filter((_, sessions) => not scale.is_rare(0, sessions))

  prove every what: T {
    common_in_base.has(what) == scale.keeps(base.get(what) else 0, 0)
  }

  prove every what: T {
    common_in_target.has(what) == scale.keeps(0, target.get(what) else 0)
  }

  var rows = List<Row<T>>()
  in_order = Set.of(common_in_base.keys() + common_in_target.keys()).keys().sorted()
  prove every what: T {
    in_order.has(what) == (common_in_base.has(what) or common_in_target.has(what))
  }

  prove every what: T {
    in_order.has(what) == scale.keeps(base.get(what) else 0, target.get(what) else 0)
  }

  for done, what in in_order {
    invariant every earlier in in_order[..done] {
      any row in rows { row.what.value == earlier }
    }

    (in_base, in_target) = (base.get(what) else 0, target.get(what) else 0)
    rows.push(Row { what: format.Flat(what), counts: format.Flat(scale.pair(in_base, in_target)) })
  }

  rows
}

fn largest_change_first<T>(take rows: List<Row<T>>) -> List<Row<T>> {
  claim is_permutation(result, old rows) and starts_with_largest_change(result)

  rows.sort_by(row => -row.counts.value.change.units.abs())
  rows
}

pub spec fn is_comparison_of(
  compared: Comparison,
  selection: Selection,
  base: [Flow],
  target: [Flow],
  min_percent: MinPercent,
) -> Bool {
  Selection { screen, direction, .. } = selection
  compared.base_sessions == sessions_in(base)
    and compared.target_sessions == sessions_in(target)
    and any scale: Scale {
      scale.base == sessions_in(base)
        and scale.target == sessions_in(target)
        and scale.min_percent == min_percent
        and scale.is_pair(
          compared.looping,
          circling.sessions_looping(screen, base),
          circling.sessions_looping(screen, target),
        )
        and scale.is_pair(
          compared.backtracking,
          circling.sessions_backtracking(screen, base),
          circling.sessions_backtracking(screen, target),
        )
        and scale.is_pair(
          compared.gapped,
          circling.sessions_gapped(screen, base),
          circling.sessions_gapped(screen, target),
        )
        and has_routes(compared.routes, [], base, target, scale, direction)
        and scale.has_rows(
          compared.loops,
          found => circling.sessions_with_loop(found, screen, base, direction),
          found => circling.sessions_with_loop(found, screen, target, direction),
        )
        and scale.has_rows(
          compared.backtracks,
          found => circling.sessions_with_backtrack(found, screen, base),
          found => circling.sessions_with_backtrack(found, screen, target),
        )
    }
    and starts_with_largest_change(compared.routes)
    and starts_with_largest_change(compared.loops)
    and starts_with_largest_change(compared.backtracks)
}

// Each verdict is a share of all three together in its version.
spec fn has_verdicts(compared: Comparison, base: Cohort, target: Cohort) -> Bool {
  (in_base, in_target) = (sessions_in(base.flows), sessions_in(target.flows))
  any covered: Scale {
    covered.base == in_base + base.unmatched.left_out + base.unmatched.unsure
      and covered.target == in_target + target.unmatched.left_out + target.unmatched.unsure
      and covered.is_pair(compared.matched, in_base, in_target)
      and covered.is_pair(compared.left_out, base.unmatched.left_out, target.unmatched.left_out)
      and covered.is_pair(compared.unsure, base.unmatched.unsure, target.unmatched.unsure)
  }
}

// A row is kept if it's common in either version.
spec fn Scale.keeps(self, base: Int, target: Int) -> Bool {
  share.is_common(base, @base, @min_percent) or share.is_common(target, @target, @min_percent)
}

spec fn Scale.is_pair(self, pair: Pair, base: Int, target: Int) -> Bool {
  pair.base.sessions == base
    and pair.target.sessions == target
    and share.is_percent(pair.base.percent, base, @base)
    and share.is_percent(pair.target.percent, target, @target)
    and pair.change.units == pair.target.percent.units - pair.base.percent.units
}

spec fn Scale.is_row(self, pair: Pair, base: Int, target: Int) -> Bool {
  @keeps(base, target) and @is_pair(pair, base, target)
}

// The rows are those that are common in either version, with their sessions.
spec fn Scale.has_rows<T: Equal>(
  self,
  rows: [Row<T>],
  base: fn(T) -> Int,
  target: fn(T) -> Int,
) -> Bool {
  (every row in rows {
    @is_row(row.counts.value, base(row.what.value), target(row.what.value))
  })
    and every what: T {
      not @keeps(base(what), target(what)) or any row in rows { row.what.value == what }
    }
}

// The rows are the ways on from `steps` that are common in either version, with their sessions.
spec fn has_routes(
  rows: [Row<Start>],
  steps: [Label],
  base: [Flow],
  target: [Flow],
  scale: Scale,
  direction: Direction,
) -> Bool {
  (every row in rows { is_route_row(row, steps, base, target, scale, direction) })
    and every path: List<Label> {
      if not path.is_empty()
          and scale.keeps(
            sessions_on(path, base, direction),
            sessions_on(path, target, direction),
          ) {
        any row in rows { row.what.value.steps == steps + path }
      }
    }
}

spec fn is_route_row(
  row: Row<Start>,
  steps: [Label],
  base: [Flow],
  target: [Flow],
  scale: Scale,
  direction: Direction,
) -> Bool {
  whole = row.what.value.steps
  if whole.size <= steps.size or not steps.is_prefix_of(whole) { return false }
  path = whole[steps.size..]
  scale.is_row(
    row.counts.value,
    sessions_on(path, base, direction),
    sessions_on(path, target, direction),
  )
}

spec fn starts_with_largest_change<T>(rows: [Row<T>]) -> Bool {
  every at in 1..rows.size {
    rows[at - 1].counts.value.change.units.abs() >= rows[at].counts.value.change.units.abs()
  }
}
