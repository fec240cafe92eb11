// Folds the screens that a customer repeated into loops.

pub const max_loop_size = 20

// A screen's name, or none for a gap.
pub type Stop = Text?

// A loop can't hold a gap, since nobody knows that the missing screens were the same each time.
pub type Step = screen(Text) | gap | circle(List<Text>)

// `laps` is how many times in a row the step was taken, which is 1 unless it's a loop.
pub data Leg { step: Step, laps: Size }

// `goes_on` says that there were more stops than the legs cover.
pub data Route { legs: List<Leg>, goes_on: Bool }

// Folds the stops from the first one on, until there are `depth` legs.
pub fn fold(stops: [Stop], depth: Size) -> Route {
  // Folding hides nothing, and invents nothing.
  claim unfolded(result.legs).is_prefix_of(stops)
  claim result.goes_on == (unfolded(result.legs).size < stops.size)
  claim if result.goes_on { result.legs.size == depth } else { result.legs.size <= depth }

  var legs = List<Leg>(), at = 0
  while at < stops.size and legs.size < depth {
    invariant 0 <= at <= stops.size and legs.size <= depth and unfolded(legs) == stops[..at]

    (leg, size) = first_leg(stops[at..])
    legs.push(leg)
    at += size
  }

  Route { legs, goes_on: at < stops.size }
}

// Returns the leg that the stops begin with, and how many of them it covers. Of the loops that
// start there, that's the one that covers most, and of those the one with the fewest screens.
fn first_leg(stops: [Stop]) -> (Leg, Size) {
  require not stops.is_empty()
  claim 1 <= result.1 <= stops.size and stops_of(result.0) == stops[..result.1]

  first = stops[0] else return (Leg { step: :gap, laps: 1 }, 1)
  var best = Leg { step: :screen(first), laps: 1 }, covered = 1
  for size in 1..min(max_loop_size, stops.size / 2) + 1 {
    if stops[size - 1] is none { break }
    (laps, end) = count_laps(stops, size)
    if laps >= 2 and end > covered {
      best = Leg { step: :circle(names_of(stops[..size])), laps }
      covered = end
    }
  }

  (best, covered)
}

// Returns how many times in a row the first `size` stops come, and where the last of those ends.
fn count_laps(stops: [Stop], size: Size) -> (Size, Size) {
  require 1 <= size <= stops.size
  claim size <= result.1 <= stops.size and stops[..result.1] == repeated(stops[..size], result.0)

  var laps = 1, end = size
  while end + size <= stops.size and stops[end..end + size] == stops[..size] {
    laps += 1
    end += size
  }

  (laps, end)
}

fn names_of(stops: [Stop]) -> List<Text> {
  claim result.map(name => some(name)) == stops

  stops.map(stop => stop else panic("a loop has no gap"))
}

// The stops that some legs stand for.
pub spec fn unfolded(legs: [Leg]) -> [Stop] { legs.flat_map(leg => stops_of(leg)) }

spec fn stops_of(leg: Leg) -> [Stop] {
  match leg.step {
    :screen(name) => repeated([some(name)], leg.laps)
    :gap => repeated([none], leg.laps)
    :circle(names) => repeated(names.map(name => some(name)), leg.laps)
  }
}

spec fn repeated(stops: [Stop], times: Int) -> [Stop] {
  if times <= 0 { [] } else { repeated(stops, times - 1) + stops }
}
