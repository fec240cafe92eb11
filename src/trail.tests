import time
import ./session { Screen, Sequence }

// Walks a session that has these numbers, and writes a gap as "?".
fn walked(numbers: [Sequence], start: Size, direction: Direction) -> Text {
  walked_past([], numbers, start, direction)
}

// The same, where the views with the numbers in `spinners` are hidden.
fn walked_past(
  spinners: [Sequence],
  numbers: [Sequence],
  start: Size,
  direction: Direction,
) -> Text {
  var session = Session("1.0", time.date(Moment.epoch()))
  for sequence in numbers {
    screen: Screen = if spinners.has(sequence) { "spinner" } else { "home" }
    _ = session.record(View { sequence, screen })
  }

  Walker { direction, hidden: ["spinner"], common_names: Map() }.walk(session, start)
    .map(stop => stop.map(view => "{view.sequence}") else "?")
    .join(" ")
}

test walked {
  [1], 0, :before             => "1"
  [1], 0, :after              => "1"
  [1, 2, 3], 1, :before       => "2 1"
  [1, 2, 3], 1, :after        => "2 3"
  [1, 2, 4, 5, 9], 0, :after  => "1 2 ? 4 5 ? 9"
  [1, 2, 4, 5, 9], 4, :before => "9 ? 5 4 ? 2 1"
  [3, 4], 1, :before          => "4 3 ?"
  [10_000, 1], 1, :before     => "10000 ? 1"
}

test walked_past {
  [2, 3], [1, 2, 3, 4], 0, :after  => "1 4"
  [2, 3], [1, 2, 3, 4], 3, :before => "4 1"
  [1, 3], [1, 2, 3], 1, :after     => "2"
  [1, 3], [1, 2, 3], 1, :before    => "2"
  [2], [1, 2, 4], 0, :after        => "1 ? 4"
  [2], [1, 2, 4], 2, :before       => "4 ? 1"
  [3], [1, 3, 5], 0, :after        => "1 ? 5"
  [3], [1, 3], 0, :after           => "1 ?"
  [1], [1, 3], 1, :before          => "3 ?"
  [2], [2, 3], 1, :before          => "3 ?"
  [2], [2, 4], 1, :before          => "4 ?"
}
