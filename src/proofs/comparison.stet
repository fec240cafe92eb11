// The lemmas behind the claims of `add_route_rows`.
part of comparison

// The rows have each common way on that begins with `step`.
spec fn has_routes_by(
  step: Step,
  rows: [Row<Start>],
  steps: [Label],
  base: [Flow],
  target: [Flow],
  scale: Scale,
  direction: Direction,
) -> Bool {
  opaque
  every path: List<Label> {
    if not path.is_empty()
        and tree.is_label_of(path[0], step, direction)
        and scale.keeps(sessions_on(path, base, direction), sessions_on(path, target, direction)) {
      any row in rows { row.what.value.steps == steps + path }
    }
  }
}

proof fn more_rows_keep_routes(
  step: Step,
  rows: [Row<Start>],
  more: [Row<Start>],
  steps: [Label],
  base: [Flow],
  target: [Flow],
  scale: Scale,
  direction: Direction,
) {
  require rows.is_prefix_of(more), has_routes_by(step, rows, steps, base, target, scale, direction)
  claim has_routes_by(step, more, steps, base, target, scale, direction)
}

proof fn rare_step_has_no_routes(
  step: Step,
  rows: [Row<Start>],
  steps: [Label],
  in_base: [Flow],
  in_target: [Flow],
  base: [Flow],
  target: [Flow],
  scale: Scale,
  direction: Direction,
) {
  require tree.is_advanced(in_base, tree.taking(step, base)),
    tree.is_advanced(in_target, tree.taking(step, target))
  require not scale.keeps(sessions_in(in_base), sessions_in(in_target))
  claim has_routes_by(step, rows, steps, base, target, scale, direction)

  prove every path: List<Label> {
    if not path.is_empty() and tree.is_label_of(path[0], step, direction) {
      sessions_on(path, base, direction) <= sessions_in(in_base)
        and sessions_on(path, target, direction) <= sessions_in(in_target)
    }
  } by {
    tree.counts_carry_over(step, path[0], path[1..], in_base, base, direction)
    tree.counts_carry_over(step, path[0], path[1..], in_target, target, direction)
  }
}

proof fn step_adds_its_routes(
  step: Step,
  label: Label,
  earlier: [Row<Start>],
  first: Row<Start>,
  further: [Row<Start>],
  steps: [Label],
  in_base: [Flow],
  in_target: [Flow],
  base: [Flow],
  target: [Flow],
  scale: Scale,
  direction: Direction,
) {
  require tree.is_advanced(in_base, tree.taking(step, base)),
    tree.is_advanced(in_target, tree.taking(step, target))
  require tree.is_label_of(label, step, direction), first.what.value.steps == steps + [label]
  require scale.is_row(first.counts.value, sessions_in(in_base), sessions_in(in_target))
  require has_routes(further, steps + [label], in_base, in_target, scale, direction)
  claim is_route_row(first, steps, base, target, scale, direction)
  claim every row in further { is_route_row(row, steps, base, target, scale, direction) }
  claim has_routes_by(step, earlier + [first] + further, steps, base, target, scale, direction)

  prove is_route_row(first, steps, base, target, scale, direction) by {
    tree.counts_carry_over(step, label, [], in_base, base, direction)
    tree.counts_carry_over(step, label, [], in_target, target, direction)
    prove identical(first.what.value.steps[steps.size..], [label] + [])
  }

  prove every row in further { is_route_row(row, steps, base, target, scale, direction) } by {
    rest = row.what.value.steps[steps.size + 1..]
    tree.counts_carry_over(step, label, rest, in_base, base, direction)
    tree.counts_carry_over(step, label, rest, in_target, target, direction)
    prove identical(row.what.value.steps[steps.size..], [label] + rest)
  }

  prove every path: List<Label> {
    if not path.is_empty()
        and tree.is_label_of(path[0], step, direction)
        and scale.keeps(sessions_on(path, base, direction), sessions_on(path, target, direction)) {
      any row in earlier + [first] + further { row.what.value.steps == steps + path }
    }
  } by {
    prove identical(path, [label] + path[1..])
    tree.counts_carry_over(step, label, path[1..], in_base, base, direction)
    tree.counts_carry_over(step, label, path[1..], in_target, target, direction)
    prove identical(steps + path, (steps + [label]) + path[1..])
    prove first.what.value.steps == steps + path
      or any row in further { row.what.value.steps == steps + path }
  }
}

proof fn every_step_gives_every_route(
  next_steps: [Step],
  rows: [Row<Start>],
  steps: [Label],
  base: [Flow],
  target: [Flow],
  scale: Scale,
  direction: Direction,
) {
  require every step in next_steps {
    has_routes_by(step, rows, steps, base, target, scale, direction)
  }

  require every step: Step {
    next_steps.has(step)
      or (tree.taking(step, base).is_empty() and tree.taking(step, target).is_empty())
  }

  require every row in rows { is_route_row(row, steps, base, target, scale, direction) }
  claim has_routes(rows, steps, base, target, scale, direction)

  prove every path: List<Label> {
    if not path.is_empty()
        and scale.keeps(sessions_on(path, base, direction), sessions_on(path, target, direction)) {
      any row in rows { row.what.value.steps == steps + path }
    }
  } by {
    flows = if sessions_on(path, base, direction) > 0 { base } else { target }
    if flows.first_where(flow => tree.follows(flow.legs, path, direction)) is some(flow) {
      step = flow.legs[0].step
      prove not tree.taking(step, flows).is_empty()
    }
  }
}
