// Folds the screens that a customer repeated into loops.

pub const max_loop_size = 20

// A screen's name, or none for a gap.
pub type Stop = Text?

// A loop can't hold a gap, since nobody knows that the missing screens were the same each time.
pub type Step = screen(Text) | gap | circle(List<Text>)

// `laps` is how many times in a row the step was taken, which is 1 unless it's a loop.
pub data Leg { step: Step, laps: Size }
  where if step is :circle(names) { 1 <= names.size <= 20 and laps >= 2 } else { laps == 1 }

// `goes_on` says that there were more stops than the legs cover.
pub data Route { legs: List<Leg>, goes_on: Bool }

// Folds the stops from the first one on, until there are `depth` legs.
pub fn fold(stops: [Stop], depth: Size) -> Route {
  claim is_fold_of(result, stops, depth)

  var legs = List<Leg>(), at = 0
  while at < stops.size and legs.size < depth {
    invariant 0 <= at <= stops.size and legs.size <= depth and unfolded(legs) == stops[..at]

    (leg, size) = first_leg(stops[at..])
    legs.push(leg)
    at += size
  }

  Route { legs, goes_on: at < stops.size }
}

// Returns the leg that the stops begin with, and how many of them it covers. Of the loops that
// start there, that's the one that covers most, and of those the one with the fewest screens.
fn first_leg(stops: [Stop]) -> (Leg, Size) {
  require not stops.is_empty()
  claim 1 <= result.1 <= stops.size and stops_of(result.0) == stops[..result.1]
  claim every size in 1..21 { is_as_good_as_loops(result.0, stops, size) }

  first = stops[0] else return (Leg { step: :gap, laps: 1 }, 1)
  var best = Leg { step: :screen(first), laps: 1 }, covered = 1
  for size in 1..min(max_loop_size, stops.size / 2) + 1 {
    invariant 1 <= covered <= stops.size and stops_of(best) == stops[..covered]
    invariant if best.step is :circle(names) { names.size < size } else { covered == 1 }
    invariant every tried in 1..size { is_as_good_as_loops(best, stops, tried) }

    if stops[size - 1] is none { break }
    (laps, end) = count_laps(stops, size)
    if laps >= 2 and end > covered {
      best = Leg { step: :circle(names_of(stops[..size])), laps }
      covered = end
    }
  }

  (best, covered)
}

// Returns how many times in a row the first `size` stops come, and where the last of those ends.
fn count_laps(stops: [Stop], size: Size) -> (Size, Size) {
  require 1 <= size <= stops.size
  claim size <= result.1 <= stops.size and stops[..result.1] == repeated(stops[..size], result.0)
  claim result.0 >= 1 and result.1 == size * result.0
  claim every laps in result.0 + 1..stops.size + 1 {
    not repeated(stops[..size], laps).is_prefix_of(stops)
  }

  var laps = 1, end = size
  while end + size <= stops.size and stops[end..end + size] == stops[..size] {
    laps += 1
    end += size
  }

  (laps, end)
}

fn names_of(stops: [Stop]) -> List<Text> {
  claim result.map(name => some(name)) == stops

  stops.map(stop => stop else panic("a loop has no gap"))
}

pub spec fn is_fold_of(route: Route, stops: [Stop], depth: Int) -> Bool {
  // Folding hides nothing, and invents nothing.
  unfolded(route.legs).is_prefix_of(stops)
    and route.goes_on == (unfolded(route.legs).size < stops.size)
    and (if route.goes_on { route.legs.size == depth } else { route.legs.size <= depth })
    and finds_every_loop(route.legs, stops)
}

// No leg starts where a better loop does. The limit of 20 screens is README.md's, and is written
// out so that it doesn't follow a change to the code's.
spec fn finds_every_loop(legs: [Leg], stops: [Stop]) -> Bool {
  every at in 0..legs.size {
    done = unfolded(legs[..at]).size
    done <= stops.size
      and every size in 1..21 { is_as_good_as_loops(legs[at], stops[done..], size) }
  }
}

// If the stops begin with a loop of `size` screens, then the leg is a loop too, and it covers more
// of them, or as many with no more screens.
spec fn is_as_good_as_loops(leg: Leg, stops: [Stop], size: Int) -> Bool {
  every laps in 2..stops.size + 1 {
    if begins_with_loop(stops, size, laps) {
      covered = stops_of(leg).size
      leg.step is :circle(names)
        and (covered > size * laps or (covered == size * laps and names.size <= size))
    }
  }
}

spec fn begins_with_loop(stops: [Stop], size: Int, laps: Int) -> Bool {
  1 <= size <= stops.size
    and not stops[..size].has(none)
    and repeated(stops[..size], laps).is_prefix_of(stops)
}

// The stops that some legs stand for.
pub spec fn unfolded(legs: [Leg]) -> [Stop] { legs.flat_map(leg => stops_of(leg)) }

// The same, with the screen that the legs start from.
pub spec fn stops_from(screen: Text, legs: [Leg]) -> [Stop] { [some(screen)] + unfolded(legs) }

// The stops from `from` on begin with these screens, of which there's at least one.
pub spec fn has_run(stops: [Stop], run: [Text], from: Int) -> Bool {
  0 <= from < from + run.size <= stops.size
    and every at, screen in run { stops[from + at] == some(screen) }
}

pub spec fn stops_of(leg: Leg) -> [Stop] {
  match leg.step {
    :screen(name) => repeated([some(name)], leg.laps)
    :gap => repeated([none], leg.laps)
    :circle(names) => repeated(names.map(name => some(name)), leg.laps)
  }
}

pub spec fn repeated<T: Exact>(lap: [T], times: Int) -> [T] {
  claim result.size == lap.size * max(times, 0)

  if times <= 0 { [] } else { repeated(lap, times - 1) + lap }
}

proof fn more_laps_go_further(stops: [Stop], fewer: Int, more: Int) {
  require fewer <= more
  claim repeated(stops, fewer).is_prefix_of(repeated(stops, more))
}

pub proof fn leg_is_in_place(screen: Text, legs: [Leg], at: Int) {
  require 0 <= at < legs.size
  claim (stops_from(screen, legs[..at]) + stops_of(legs[at])).is_prefix_of(stops_from(screen, legs))
}

pub proof fn leg_has_its_screens(leg: Leg) {
  claim match leg.step {
    :screen(name) => stops_of(leg) == [some(name)]
    :gap => stops_of(leg) == [none]
    :circle(names) => has_run(stops_of(leg), names + names, 0)
      and stops_of(leg).last() == some(some(names[names.size - 1]))
  }

  if leg.step is :circle(names) {
    lap = names.map(name => some(name))
    more_laps_go_further(lap, 2, leg.laps)
  }
}
