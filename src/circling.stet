// Counts the loops and the backtracking on some routes, wherever they come. The tree can't show
// that, since one loop may be spread over many rare branches.
import json { Json }
import ./folding { Leg }
import ./trail { Direction }
import ./tree { Flow }

// The screens of a loop in the order that the customer saw them, starting where they sort first.
pub data Loop is Json { screens: List<Text> }
pub Loop is Ordered

// Going from `screen` to `via`, and straight back.
pub data Backtrack is Json { screen: Text, via: Text }
pub Backtrack is Ordered

// Every count is of sessions, so one that backtracks twice adds only 1.
pub data Circling {
  looping: Size = 0,
  backtracking: Size = 0,
  loops: Map<Loop, Size> = Map(),
  backtracks: Map<Backtrack, Size> = Map(),
}

// The flows all start at `screen`.
pub fn count(screen: Str, flows: [Flow], direction: Direction) -> Circling {
  var circling = Circling {}
  for flow in flows {
    loops = loops_in(flow.legs, direction)
    if not loops.is_empty() { circling.looping += flow.sessions }
    for found in loops { circling.loops.get_or_insert(found, 0) += flow.sessions }

    backtracks = backtracks_in(screen, flow.legs)
    if not backtracks.is_empty() { circling.backtracking += flow.sessions }
    for found in backtracks { circling.backtracks.get_or_insert(found, 0) += flow.sessions }
  }

  circling
}

fn loops_in(legs: [Leg], direction: Direction) -> Set<Loop> {
  var loops = Set<Loop>()
  for leg in legs {
    if leg.step is not :circle(_) { continue }

    // It's the same loop whichever screen a customer entered it by.
    screens = tree.label_of(leg.step, direction).screens
    rotations = List.filled_by(screens.size, at => copy screens[at..] + screens[..at])
    loops.add(Loop { screens: rotations.min() else panic("a loop has a screen") })
  }

  loops
}

// A backtrack reads the same in either direction.
fn backtracks_in(start: Str, legs: [Leg]) -> Set<Backtrack> {
  var stops: List<Str?> = [some(start)]
  for leg in legs {
    match leg.step {
      :screen(name) => stops.push(some(name))
      :gap => stops.push(none)
      :circle(names) => for _ in 0..leg.laps {
        for name in names { stops.push(some(name)) }
      }
    }
  }

  stops.dedup()  // Showing a screen again isn't leaving it.

  var backtracks = Set<Backtrack>()
  for at in 2..stops.size {
    if stops[at - 2] is some(screen) and stops[at - 1] is some(via) and stops[at] == screen {
      backtracks.add(Backtrack { screen, via })
    }
  }

  backtracks
}
