// The lemmas behind the claims of `grow`.
part of tree

proof fn one_step_has_a_label(label: Label, a: Step, b: Step, direction: Direction) {
  require is_label_of(label, a, direction)
  claim is_label_of(label, b, direction) == (a == b)
}

pub proof fn counts_carry_over(
  step: Step,
  label: Label,
  path: [Label],
  beyond: [Flow],
  flows: [Flow],
  direction: Direction,
) {
  require is_label_of(label, step, direction), is_advanced(beyond, taking(step, flows))
  claim sessions_on(path, beyond, direction) == sessions_on([label] + path, flows, direction)
  claim ending_on(path, beyond, direction) == ending_on([label] + path, flows, direction)
  decreases flows.size

  if flows.last() is some(flow) {
    earlier = flows[..flows.size - 1]

    if not flow.legs.is_empty() and flow.legs[0].step == step {
      counts_carry_over(step, label, path, beyond[..beyond.size - 1], earlier, direction)
    } else {
      counts_carry_over(step, label, path, beyond, earlier, direction)
    }
  }
}

proof fn subtree_fits(
  node: Node,
  step: Step,
  label: Label,
  path: [Label],
  beyond: [Flow],
  flows: [Flow],
  direction: Direction,
  min_sessions: Int,
) {
  require is_label_of(label, step, direction), is_advanced(beyond, taking(step, flows))
  require is_tree_of(node, path, beyond, direction, min_sessions)
  claim is_tree_of(node, [label] + path, flows, direction, min_sessions)

  counts_carry_over(step, label, path, beyond, flows, direction)
  prove every next: Label {
    sessions_on(path + [next], beyond, direction)
      == sessions_on(([label] + path) + [next], flows, direction)
  } by {
    counts_carry_over(step, label, path + [next], beyond, flows, direction)
  }

  prove every branch in node.branches {
    is_tree_of(branch, ([label] + path) + [branch.step.value], flows, direction, min_sessions)
  } by {
    subtree_fits(
      branch,
      step,
      label,
      path + [branch.step.value],
      beyond,
      flows,
      direction,
      min_sessions,
    )
  }
}

pub proof fn common_step_has_flows(label: Label, flows: [Flow], direction: Direction) {
  claim sessions_on([label], flows, direction) == 0 or any step: Step {
    is_label_of(label, step, direction)
      and sessions_on([label], flows, direction) == sessions_in(taking(step, flows))
  }

  if flows.first_where(flow => follows(flow.legs, [label], direction)) is some(flow) {
    first_step_counts(flow.legs[0].step, label, flows, direction)
  }
}

pub proof fn first_step_counts(step: Step, label: Label, flows: [Flow], direction: Direction) {
  require is_label_of(label, step, direction)
  claim sessions_on([label], flows, direction) == sessions_in(taking(step, flows))
}
