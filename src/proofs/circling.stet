// The lemmas behind the claims of `loops_in` and `backtracks_in`.
part of circling

// The stop at `at` shows the same screen as the one a lap earlier.
spec fn is_repeat(stops: [Stop], size: Int, at: Int) -> Bool {
  1 <= size <= at < stops.size and stops[at] is not none and stops[at] == stops[at - size]
}

spec fn repeats_over(stops: [Stop], size: Int, from: Int, to: Int) -> Bool {
  every at in from..to { is_repeat(stops, size, at) }
}

spec fn ends_two_laps(stops: [Stop], size: Int, end: Int) -> Bool {
  size >= 1 and 2 * size <= end <= stops.size and repeats_over(stops, size, end - size, end)
}

spec fn lap_before(stops: [Stop], size: Int, end: Int) -> [Text] {
  if 0 <= size <= end <= stops.size { stops[end - size..end].map(stop => stop else "") } else { [] }
}

// Two laps of the loop, which has `size` screens, lie within the first `limit` stops.
spec fn has_loop_by(
  stops: [Stop],
  found: Loop,
  size: Int,
  limit: Int,
  direction: Direction,
) -> Bool {
  any end in 0..limit + 1 {
    ends_two_laps(stops, size, end) and is_lap_of(found, lap_before(stops, size, end), direction)
  }
}

// A stop adds a loop only if it ends two laps, and the one before it didn't.
proof fn one_more_end(stops: [Stop], size: Int, at: Int, direction: Direction) {
  require 1 <= size <= at < stops.size
  claim every found: Loop {
    has_loop_by(stops, found, size, at + 1, direction)
      == (has_loop_by(stops, found, size, at, direction)
        or (ends_two_laps(stops, size, at + 1)
          and not ends_two_laps(stops, size, at)
          and is_lap_of(found, lap_before(stops, size, at + 1), direction)))
  }

  if ends_two_laps(stops, size, at) and ends_two_laps(stops, size, at + 1) {
    lap = lap_before(stops, size, at)

    // The new lap is the last one, entered a screen later.
    prove identical(lap_before(stops, size, at + 1), rotated(lap, 1))
    prove every found: Loop {
      is_lap_of(found, rotated(lap, 1), direction) == is_lap_of(found, lap, direction)
    } by {
      next_screen_enters_same_loop(found, lap, direction)
    }
  }
}

proof fn next_screen_enters_same_loop(found: Loop, lap: [Text], direction: Direction) {
  require lap.size >= 1
  claim is_lap_of(found, rotated(lap, 1), direction) == is_lap_of(found, lap, direction)

  next = rotated(lap, 1)
  shorter_form_by_rotation(lap)
  shorter_form_by_rotation(next)
  prove every at in 1..lap.size { (rotated(next, at) == next) == (rotated(lap, at) == lap) } by {
    rotations_add(lap, at)
  }

  // Read backward, it's `lap` that starts a screen after `next`.
  same_first_rotation(found.names(), if direction is :before { next.reversed() } else { lap })
}

proof fn rotations_add(lap: [Text], at: Int) {
  require 0 <= at < lap.size
  claim identical(rotated(rotated(lap, 1), at), rotated(lap, at + 1))
  claim identical(rotated(rotated(lap, at), 1), rotated(lap, at + 1))
}

proof fn same_first_rotation(first: [Text], lap: [Text]) {
  require lap.size >= 1
  claim is_first_rotation(first, rotated(lap, 1)) == is_first_rotation(first, lap)

  next = rotated(lap, 1)
  prove every at in 0..lap.size { identical(rotated(next, at), rotated(lap, at + 1)) }

  prove identical(rotated(lap, lap.size), rotated(lap, 0))
}

proof fn lap_has_one_loop(found: Loop, known: Loop, lap: [Text], direction: Direction) {
  require is_lap_of(known, lap, direction)
  claim is_lap_of(found, lap, direction) == (found == known)
}

// A lap has a shorter form just if it reads the same from another of its screens.
proof fn shorter_form_by_rotation(lap: [Text]) {
  claim is_shortest_form(lap) == every at in 1..lap.size { rotated(lap, at) != lap }

  prove every size in 1..lap.size {
    every laps in 2..lap.size + 1 {
      if folding.repeated(lap[..size], laps) == lap { rotated(lap, size) == lap }
    }
  } by {
    laps_add(lap[..size], 1, laps - 1)
  }

  prove every at in 1..lap.size {
    if rotated(lap, at) == lap { not is_shortest_form(lap) }
  } by {
    root = common_root(lap[..at], lap[at..])
    laps_add(root.lap, root.first, root.second)
    laps_add(root.lap, 1, root.first + root.second - 1)
    prove identical(lap[..root.lap.size], root.lap)
  }
}

proof fn laps_add(lap: [Text], a: Int, b: Int) {
  require a >= 0, b >= 0
  claim folding.repeated(lap, a) + folding.repeated(lap, b) == folding.repeated(lap, a + b)
}

spec data Root { lap: List<Text>, first: Int, second: Int }

// Two lists that read the same in either order are both laps of one list. This is Euclid's
// algorithm.
spec fn common_root(a: [Text], b: [Text]) -> Root {
  claim if a.size >= 1 and b.size >= 1 and a + b == b + a {
    result.first >= 1
      and result.second >= 1
      and a == folding.repeated(result.lap, result.first)
      and b == folding.repeated(result.lap, result.second)
  }

  decreases a.size + b.size

  if a.is_empty() or b.is_empty() or a.size == b.size {
    return Root { lap: a, first: 1, second: 1 }
  }

  if a.size < b.size {
    root = common_root(a, b[a.size..])
    proof laps_add(root.lap, max(root.first, 0), max(root.second, 0))
    Root { ..root, second: root.first + root.second }
  } else {
    root = common_root(a[b.size..], b)
    proof laps_add(root.lap, max(root.second, 0), max(root.first, 0))
    Root { ..root, first: root.first + root.second }
  }
}

proof fn every_size_gives_every_loop(stops: [Stop], found: Loop, direction: Direction) {
  claim has_loop(stops, found, direction) == any size in 1..min(20, stops.size / 2) + 1 {
    has_loop_by(stops, found, size, stops.size, direction)
  }

  prove every lap: List<Text> {
    every from in 0..stops.size {
      if 1 <= lap.size
          and folding.has_run(stops, lap + lap, from)
          and is_lap_of(found, lap, direction) {
        has_loop_by(stops, found, lap.size, stops.size, direction)
      }
    }
  } by {
    prove ends_two_laps(stops, lap.size, from + 2 * lap.size)
    prove identical(lap_before(stops, lap.size, from + 2 * lap.size), lap)
  }

  prove every size in 1..21 {
    every end in 0..stops.size + 1 {
      if ends_two_laps(stops, size, end)
          and is_lap_of(found, lap_before(stops, size, end), direction) {
        has_loop(stops, found, direction)
      }
    }
  } by {
    lap = lap_before(stops, size, end)
    prove folding.has_run(stops, lap + lap, end - 2 * size)
    prove goes_round(stops, lap)
  }
}

// Two laps of a longer form begin with two of the shortest.
proof fn any_lap_gives_a_loop(stops: [Stop], lap: [Text], direction: Direction) {
  require goes_round(stops, lap)
  claim any found: Loop { has_loop(stops, found, direction) }
  decreases lap.size

  shorter_form_by_rotation(lap)
  if range_list(1, lap.size).first_where(at => rotated(lap, at) == lap) is some(size) {
    any_lap_gives_a_loop(stops, lap[..size], direction)
  } else {
    screens = direction.in_time_order(lap)
    first = rotated(screens, first_start(screens, screens.size))
    found = Loop { screens: first.map(name => Frozen.of(name)) }
    prove found.names() == first
    prove every at in 1..lap.size {
      range_list(1, lap.size)[at - 1] == at and rotated(lap, at) != lap
    }
  }
}

// Of the first `count` screens, the one from which the lap sorts first.
spec fn first_start(lap: [Text], count: Int) -> Int {
  claim 0 <= result < max(count, 1)
  claim every at in 0..count { not rotated(lap, at) < rotated(lap, result) }

  if count <= 1 { return 0 }
  earlier = first_start(lap, count - 1)
  if rotated(lap, count - 1) < rotated(lap, earlier) { count - 1 } else { earlier }
}

spec fn turns_at(stops: [Stop], found: Backtrack, end: Int) -> Bool {
  2 <= end < stops.size
    and stops[end - 2] == some(found.screen)
    and stops[end - 1] == some(found.via)
    and stops[end] == some(found.screen)
}

// The stops end with the screen, and then one or more views of `via`.
spec fn has_left(stops: [Stop], found: Backtrack) -> Bool {
  found.screen != found.via and any from in 0..stops.size - 1 {
    stops[from] == some(found.screen)
      and every at in from + 1..stops.size { stops[at] == some(found.via) }
  }
}

proof fn left_without_repeats(stops: [Stop], found: Backtrack) {
  claim has_left(stops, found)
    == (stops.deduped().size >= 2
      and stops.deduped()[stops.deduped().size - 2] == some(found.screen)
      and stops.deduped()[stops.deduped().size - 1] == some(found.via))
  decreases stops.size

  if stops.size >= 2 {
    earlier = stops[..stops.size - 1]
    left_without_repeats(earlier, found)
  }
}

proof fn repeats_dont_matter(stops: [Stop], found: Backtrack) {
  claim has_backtrack(stops, found)
    == any end in 2..stops.deduped().size { turns_at(stops.deduped(), found, end) }
  decreases stops.size

  if stops.last() is some(last) {
    earlier = stops[..stops.size - 1]
    repeats_dont_matter(earlier, found)
    left_without_repeats(earlier, found)
    one_more_stop(stops, found)
  }
}

proof fn one_more_stop(stops: [Stop], found: Backtrack) {
  require stops.size > 0
  claim has_backtrack(stops, found)
    == (has_backtrack(stops[..stops.size - 1], found)
      or (has_left(stops[..stops.size - 1], found) and stops[stops.size - 1] == some(found.screen)))
}
