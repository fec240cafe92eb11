// Counts the loops and the backtracking on some routes, wherever they come. The tree can't show
// that, since one loop may be spread over many rare branches, or not be folded at all.
// It also counts the routes that have a gap, which may hide more of both.
import json { Json }
import ./folding { Leg, Stop }
import ./trail { Direction }
import ./tree { Flow }

part proofs/circling

// The screens of a loop in the order that the customer saw them, starting where they sort first.
pub data Loop is Json { screens: List<Frozen<Text>> }
pub Loop is Ordered

pub spec fn Loop.names(self) -> [Text] { @screens.map(name => name.value) }

// Nearly every session may have a loop of its own, so loops share one copy of each screen's name.
type SharedNames { by_name: Map<Text, Frozen<Text>> = Map() }
  claim every name, shared in @by_name { shared.value == name }

fn SharedNames.get(edit self, name: Text) -> Frozen<Text> {
  claim result.value == name

  @by_name.get_or_insert_by(name, () => Frozen.of(name))
}

// Going from `screen` to `via`, and straight back.
pub data Backtrack is Json { screen: Text, via: Text }
pub Backtrack is Ordered

// Every count is of sessions, so one that backtracks twice adds only 1.
pub data Circling {
  looping: Size = 0,
  backtracking: Size = 0,
  gapped: Size = 0,
  loops: Map<Loop, Size> = Map(),
  backtracks: Map<Backtrack, Size> = Map(),
}

// The flows all start at `screen`.
pub fn count(screen: Str, flows: [Flow], direction: Direction) -> Circling {
  claim is_count_of(result, screen, flows, direction)

  var circling = Circling {}, names = SharedNames {}
  for at, flow in flows {
    invariant is_count_of(circling, screen, flows[..at], direction)

    stretch = unfold_legs(screen, flow.legs)
    loops = loops_in(stretch, direction, edit names)
    if not loops.is_empty() { circling.looping += flow.sessions }
    add_sessions(edit circling.loops, loops, flow.sessions)

    backtracks = backtracks_in(stretch)
    if not backtracks.is_empty() { circling.backtracking += flow.sessions }
    add_sessions(edit circling.backtracks, backtracks, flow.sessions)

    if stretch.has(none) { circling.gapped += flow.sessions }
  }

  circling
}

fn add_sessions<T: Key + Copy + Owned>(edit counts: Map<T, Size>, found: Set<T>, sessions: Size) {
  claim every what: T {
    (counts.get(what) else 0)
      == ((old counts).get(what) else 0) + if found.has(what) { sessions } else { 0 }
  }

  for what in found {
    invariant every other: T {
      (counts.get(other) else 0)
        == ((old counts).get(other) else 0)
          + if found.has(other) and not _rest.has(other) { sessions } else { 0 }
    }

    counts.get_or_insert(what, 0) += sessions
  }
}

fn loops_in(stops: [Str?], direction: Direction, edit names: SharedNames) -> Set<Loop> {
  claim every found: Loop {
    result.has(found) == has_loop(owned(stops), found, direction)
  }

  claim result.is_empty() == not is_looping(owned(stops))

  var loops = Set<Loop>()
  for size in 1..min(folding.max_loop_size, stops.size / 2) + 1 {
    invariant every found: Loop {
      loops.has(found) == any tried in 1..size {
        has_loop_by(owned(stops), found, tried, stops.size, direction)
      }
    }

    add_loops(edit loops, stops, size, direction, edit names)
  }

  prove every found: Loop { loops.has(found) == has_loop(owned(stops), found, direction) } by {
    every_size_gives_every_loop(owned(stops), found, direction)
  }

  prove every lap: List<Text> {
    if goes_round(owned(stops), lap) { not loops.is_empty() }
  } by {
    any_lap_gives_a_loop(owned(stops), lap, direction)
  }

  loops
}

// Adds the loops that have `size` screens.
fn add_loops(
  edit loops: Set<Loop>,
  stops: [Str?],
  size: Size,
  direction: Direction,
  edit names: SharedNames,
) {
  require 1 <= size <= stops.size
  claim every found: Loop {
    loops.has(found)
      == ((old loops).has(found) or has_loop_by(owned(stops), found, size, stops.size, direction))
  }

  spec all = owned(stops)
  var repeats = 0  // how many stops in a row have shown the screen of a lap earlier
  for at in size..stops.size {
    invariant 0 <= repeats <= at - size and repeats_over(all, size, at - repeats, at)
    invariant not is_repeat(all, size, at - repeats - 1)
    invariant every found: Loop {
      loops.has(found) == ((old loops).has(found) or has_loop_by(all, found, size, at, direction))
    }

    repeats = if stops[at] is not none and stops[at] == stops[at - size] { repeats + 1 } else { 0 }
    proof one_more_end(all, size, at, direction)

    // Look only where a second lap has just ended. Going on round gives the same loop again.
    if repeats != size { continue }

    lap = stops[at + 1 - size..at + 1].map(stop => copy (stop else panic("a loop has no gap")))
    prove lap == lap_before(all, size, at + 1)
    if has_shorter_form(lap) { continue }

    screens = first_rotation(if direction is :before { lap.reversed() } else { lap })
    added = Loop { screens: screens.map(name => names.get(name)) }
    prove added.names() == screens
    prove every found: Loop { is_lap_of(found, lap, direction) == (found == added) } by {
      lap_has_one_loop(found, added, lap, direction)
    }

    loops.add(added)
  }
}

// Only several laps of fewer screens read the same from another of their screens.
fn has_shorter_form(lap: [Text]) -> Bool {
  claim result == not is_shortest_form(lap)

  proof shorter_form_by_rotation(lap)
  for at in 1..lap.size {
    invariant every tried in 1..at { rotated(lap, tried) != lap }

    if lap[at..] == lap[..lap.size - at] and lap[..at] == lap[lap.size - at..] { return true }
  }

  false
}

// It's the same loop whichever screen a customer entered it by.
fn first_rotation(screens: [Text]) -> List<Text> {
  claim is_first_rotation(result, screens)

  twice = copy screens + screens
  rotations = List.filled_by(screens.size, at => twice[at..at + screens.size])
  copy (rotations.min() else panic("a loop has a screen"))
}

// A backtrack reads the same in either direction.
fn backtracks_in(take stops: List<Str?>) -> Set<Backtrack> {
  claim every found: Backtrack { result.has(found) == has_backtrack(owned(old stops), found) }

  spec all = owned(stops)
  stops.dedup()  // Showing a screen again isn't leaving it.

  var backtracks = Set<Backtrack>()
  for at in 2..stops.size {
    invariant every found: Backtrack {
      backtracks.has(found) == any end in 2..at { turns_at(all.deduped(), found, end) }
    }

    if stops[at - 2] is some(screen) and stops[at - 1] is some(via) and stops[at] == screen {
      backtracks.add(Backtrack { screen, via })
    }
  }

  prove every found: Backtrack {
    has_backtrack(all, found)
      == any end in 2..all.deduped().size { turns_at(all.deduped(), found, end) }
  } by {
    repeats_dont_matter(all, found)
  }

  backtracks
}

fn unfold_legs(start: Str, legs: [Leg]) -> List<Str?> {
  claim owned(result) == folding.stops_from(start, legs)

  var stops: List<Str?> = [some(start)]
  for done, leg in legs {
    invariant owned(stops) == folding.stops_from(start, legs[..done])

    spec before = owned(stops)
    match leg.step {
      :screen(name) => stops.push(some(name))
      :gap => stops.push(none)
      :circle(names) => for laps in 0..leg.laps {
        invariant owned(stops) == before + folding.repeated(names.map(name => some(name)), laps)

        spec lap_start = owned(stops)
        for at, name in names {
          invariant owned(stops) == lap_start + names[..at].map(added => some(added))

          stops.push(some(name))
        }
      }
    }
  }

  stops
}

spec fn owned(stops: [Str?]) -> [Stop] {
  stops.map(stop => if stop is some(name) { some(copy name) } else { none })
}

// Each count is of just the sessions that have that loop or backtrack, or any at all.
pub spec fn is_count_of(
  circling: Circling,
  screen: Text,
  flows: [Flow],
  direction: Direction,
) -> Bool {
  circling.looping == sessions_looping(screen, flows)
    and circling.backtracking == sessions_backtracking(screen, flows)
    and circling.gapped == sessions_gapped(screen, flows)
    and every found: Loop {
      (circling.loops.get(found) else 0) == sessions_with_loop(found, screen, flows, direction)
    }
    and every found: Backtrack {
      (circling.backtracks.get(found) else 0) == sessions_with_backtrack(found, screen, flows)
    }
}

pub spec fn sessions_looping(screen: Text, flows: [Flow]) -> Int {
  flows.sum(flow => if is_looping(folding.stops_from(screen, flow.legs)) {
    flow.sessions
  } else {
    0
  })
}

pub spec fn sessions_backtracking(screen: Text, flows: [Flow]) -> Int {
  flows.sum(flow => {
    stops = folding.stops_from(screen, flow.legs)
    if any found: Backtrack { has_backtrack(stops, found) } { flow.sessions } else { 0 }
  })
}

pub spec fn sessions_gapped(screen: Text, flows: [Flow]) -> Int {
  flows.sum(flow => if folding.stops_from(screen, flow.legs).has(none) { flow.sessions } else { 0 })
}

pub spec fn sessions_with_loop(
  found: Loop,
  screen: Text,
  flows: [Flow],
  direction: Direction,
) -> Int {
  flows.sum(flow => {
    stops = folding.stops_from(screen, flow.legs)
    if has_loop(stops, found, direction) { flow.sessions } else { 0 }
  })
}

pub spec fn sessions_with_backtrack(found: Backtrack, screen: Text, flows: [Flow]) -> Int {
  flows.sum(flow => if has_backtrack(folding.stops_from(screen, flow.legs), found) {
    flow.sessions
  } else {
    0
  })
}

spec fn is_looping(stops: [Stop]) -> Bool {
  any lap: List<Text> { goes_round(stops, lap) }
}

pub spec fn has_loop(stops: [Stop], found: Loop, direction: Direction) -> Bool {
  any lap: List<Text> { goes_round(stops, lap) and is_lap_of(found, lap, direction) }
}

// Somewhere in the stops, these screens come twice in a row. The limit of 20 is README.md's.
pub spec fn goes_round(stops: [Stop], lap: [Text]) -> Bool {
  1 <= lap.size <= 20 and any from in 0..stops.size { folding.has_run(stops, lap + lap, from) }
}

// `lap` is nearest first, and may start at any of the loop's screens.
pub spec fn is_lap_of(found: Loop, lap: [Text], direction: Direction) -> Bool {
  is_shortest_form(lap) and is_first_rotation(found.names(), direction.in_time_order(lap))
}

// The lap isn't itself several laps of fewer screens.
spec fn is_shortest_form(lap: [Text]) -> Bool {
  opaque
  every size in 1..lap.size {
    every laps in 2..lap.size + 1 { folding.repeated(lap[..size], laps) != lap }
  }
}

pub spec fn is_first_rotation(first: [Text], screens: [Text]) -> Bool {
  (any at in 0..screens.size { first == rotated(screens, at) })
    and every at in 0..screens.size { not rotated(screens, at) < first }
}

pub spec fn rotated(screens: [Text], at: Int) -> [Text] {
  if 0 <= at <= screens.size { screens[at..] + screens[..at] } else { screens }
}

pub spec fn has_backtrack(stops: [Stop], found: Backtrack) -> Bool {
  any from in 0..stops.size {
    any to in from + 2..stops.size { is_backtrack(stops, found, from, to) }
  }
}

// The stops at `from` and `to` are its screen, and all of those between are the one that it went
// to.
pub spec fn is_backtrack(stops: [Stop], found: Backtrack, from: Int, to: Int) -> Bool {
  0 <= from
    and from + 2 <= to < stops.size
    and found.screen != found.via
    and stops[from] == some(found.screen)
    and stops[to] == some(found.screen)
    and every at in from + 1..to { stops[at] == some(found.via) }
}
