// Merges routes into a tree, and gathers the rare branches together.
import format
import json { Json }
import ./folding { Leg, Route, Step }
import ./trail { Direction }

part proofs/tree

// Some sessions that took the same route, and the legs of it that are still ahead of them.
pub data Flow { legs: [Leg], goes_on: Bool, sessions: Size }

pub fn flows_of(routes: Map<Route, Size>) -> List<Flow> {
  claim result.size == routes.size and every at, entry in routes.entry_list() {
    result[at].legs == entry.key.legs
      and result[at].goes_on == entry.key.goes_on
      and result[at].sessions == entry.value
  }

  var flows = List<Flow>()
  for route, sessions in routes {
    flows.push(Flow { legs: route.legs, goes_on: route.goes_on, sessions })
  }

  flows
}

pub fn total(flows: [Flow]) -> Int { flows.sum(flow => flow.sessions) }

// Groups the flows that have a leg ahead by its step.
pub fn by_next_step(flows: [Flow]) -> Map<Step, List<Flow>> {
  claim sessions_in_groups(result) == sessions_in(flows.filter(flow => not flow.legs.is_empty()))
  claim every step: Step { (result.get(step) else []) == taking(step, flows) }

  var groups = Map<Step, List<Flow>>()
  for at, flow in flows {
    invariant sessions_in_groups(groups)
      == sessions_in(flows[..at].filter(done => not done.legs.is_empty()))
    invariant every step: Step { (groups.get(step) else []) == taking(step, flows[..at]) }

    if flow.legs.first() is some(leg) { groups.get_or_insert(leg.step, []).push(flow) }
  }

  groups
}

pub fn advanced(flows: [Flow]) -> List<Flow> {
  claim is_advanced(result, flows)

  flows.map(flow => Flow { ..flow, legs: flow.legs[1..] })
}

pub type Kind = screen | gap | circle
Kind is Json { circle as "loop" }

// A step as it's sent. A loop's screens are in the order that the customer saw them.
pub data Label is Json { kind: Kind, screens: List<Text> }

pub fn label_of(step: Step, direction: Direction) -> Label {
  claim is_label_of(result, step, direction)

  match step {
    :screen(name) => Label { kind: :screen, screens: [name] }
    :gap => Label { kind: :gap, screens: [] }
    :circle(names) if direction is :before => Label { kind: :circle, screens: names.reversed() }
    :circle(names) => Label { kind: :circle, screens: names }
  }
}

// Breaks ties, so that a report doesn't depend on the order in which sessions are read.
pub fn Label.sort_key(self) -> (Int, List<Text>) { (Int(@kind), @screens) }

pub data Laps is Json { laps: Int, sessions: Int }

pub type Node {
  pub readonly step: format.Flat<Label>,
  pub readonly laps: List<Laps>?,  // for a loop, how many sessions went round how often
  pub readonly sessions: Int,
  pub readonly continuing: Int,
  pub readonly ending: Int,
  pub readonly other: Int,  // those that went on by a rare step, or past the tree's depth
  pub readonly branches: List<Node>,
}
  claim @sessions == @continuing + @ending + @other
  claim @continuing == @branches.sum(branch => branch.sessions)
  claim @continuing >= 0 and @ending >= 0 and @other >= 0

pub Node is Json

// Builds the tree of the flows that have just taken `step`. A branch is rare if it has fewer than
// `min_sessions`.
pub fn grow(
  step: Step,
  take laps: List<Laps>?,
  flows: [Flow],
  direction: Direction,
  min_sessions: Int,
) -> Node {
  require min_sessions >= 1
  claim is_label_of(result.step.value, step, direction)
  claim is_tree_of(result, [], flows, direction, min_sessions)
  claim result.sessions == sessions_in(flows)

  ending = total(flows.filter(flow => flow.legs.is_empty() and not flow.goes_on))
  too_deep = total(flows.filter(flow => flow.legs.is_empty() and flow.goes_on))
  var branches = List<Node>(), other = too_deep
  groups = by_next_step(flows)
  prove sessions_in(flows) == ending + too_deep + sessions_in_groups(groups)
  for next, group in groups {
    invariant other >= 0
      and every branch in branches { branch.sessions >= min_sessions and branch.sessions >= 0 }
    invariant other
        + branches.sum(branch => branch.sessions)
        + _rest.entry_list().sum(entry => sessions_in(entry.value))
      == too_deep + sessions_in_groups(groups)
    invariant every branch in branches {
      is_tree_of(branch, [branch.step.value], flows, direction, min_sessions)
    }

    invariant every branch in branches {
      every ahead: Step {
        not (_rest.has(ahead) and is_label_of(branch.step.value, ahead, direction))
      }
    }

    invariant branches.all_distinct(branch => branch.step.value)
    invariant every done, its_flows in groups {
      _rest.has(done)
        or sessions_in(its_flows) < min_sessions
        or any branch in branches { is_label_of(branch.step.value, done, direction) }
    }

    if total(group) < min_sessions {
      other += total(group)
      continue
    }

    next_laps = if next is :circle(_) { some(count_laps(group)) } else { none }

    // allow(may-not-terminate): each call takes a leg off every flow, and a route has at most 20
    branch = grow(next, next_laps, advanced(group), direction, min_sessions)
    proof subtree_fits(
      branch,
      next,
      branch.step.value,
      [],
      advanced(group),
      flows,
      direction,
      min_sessions,
    )
    prove every ahead: Step {
      is_label_of(branch.step.value, ahead, direction) == (ahead == next)
    } by {
      one_step_has_a_label(branch.step.value, next, ahead, direction)
    }

    branches.push(branch)
  }

  prove other + branches.sum(branch => branch.sessions) == too_deep + sessions_in_groups(groups)
  prove every label: Label {
    sessions_on([label], flows, direction) < min_sessions
      or any branch in branches { branch.step.value == label }
  } by {
    common_step_has_flows(label, flows, direction)
  }

  prove sessions_on([], flows, direction) == sessions_in(flows)
  prove ending_on([], flows, direction) == ending

  branches.sort_by(branch => (-branch.sessions, branch.step.value.sort_key()))
  Node {
    step: format.Flat(label_of(step, direction)),
    laps,
    sessions: total(flows),
    continuing: branches.sum(branch => branch.sessions),
    ending,
    other,
    branches,
  }
}

fn count_laps(flows: [Flow]) -> List<Laps> {
  var counts = Map<Int, Int>()
  for flow in flows { counts.get_or_insert(flow.legs[0].laps, 0) += flow.sessions }
  counts.map((laps, sessions) => Laps { laps, sessions }).sorted_by(row => row.laps)
}

// The node has just the sessions whose routes begin with `path`, and a branch for each way on that
// enough of them took. The same goes for each branch.
pub spec fn is_tree_of(
  node: Node,
  path: [Label],
  flows: [Flow],
  direction: Direction,
  min_sessions: Int,
) -> Bool {
  opaque
  node.sessions == sessions_on(path, flows, direction)
    and node.ending == ending_on(path, flows, direction)
    and node.branches.all_distinct(branch => branch.step.value)
    and every label: Label {
      sessions_on(path + [label], flows, direction) < min_sessions
        or any branch in node.branches { branch.step.value == label }
    }
    and every branch in node.branches {
      branch.sessions >= min_sessions
        and is_tree_of(branch, path + [branch.step.value], flows, direction, min_sessions)
    }
}

pub spec fn sessions_on(path: [Label], flows: [Flow], direction: Direction) -> Int {
  flows.sum(flow => if follows(flow.legs, path, direction) { flow.sessions } else { 0 })
}

spec fn ending_on(path: [Label], flows: [Flow], direction: Direction) -> Int {
  flows.sum(flow => {
    ends = flow.legs.size == path.size and not flow.goes_on
    if follows(flow.legs, path, direction) and ends { flow.sessions } else { 0 }
  })
}

pub spec fn follows(legs: [Leg], path: [Label], direction: Direction) -> Bool {
  path.size <= legs.size
    and every at, label in path { is_label_of(label, legs[at].step, direction) }
}

pub spec fn is_label_of(label: Label, step: Step, direction: Direction) -> Bool {
  match step {
    :screen(name) => label.kind is :screen and label.screens == [name]
    :gap => label.kind is :gap and label.screens.is_empty()
    :circle(names) => label.kind is :circle and label.screens == direction.in_time_order(names)
  }
}

pub spec fn taking(step: Step, flows: [Flow]) -> [Flow] {
  flows.filter(flow => not flow.legs.is_empty() and flow.legs[0].step == step)
}

pub spec fn is_advanced(after: [Flow], before: [Flow]) -> Bool {
  after.size == before.size and every at, flow in before {
    not flow.legs.is_empty()
      and after[at].legs == flow.legs[1..]
      and after[at].goes_on == flow.goes_on
      and after[at].sessions == flow.sessions
  }
}

pub spec fn sessions_in(flows: [Flow]) -> Int { flows.sum(flow => flow.sessions) }

spec fn sessions_in_groups(groups: Map<Step, List<Flow>>) -> Int {
  groups.entry_list().sum(entry => sessions_in(entry.value))
}
