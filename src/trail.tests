import time
import ./session { Sequence }

// Walks a session that has these numbers, and writes a gap as "?".
fn walked(numbers: [Sequence], start: Size, direction: Direction) -> Text {
  var session = Session("1.0", time.date(Moment.epoch()))
  for sequence in numbers { _ = session.record(View { sequence, screen: "home" }) }
  walk(session, start, direction)
    .map(stop => stop.map(view => "{view.sequence}") else "?")
    .join(" ")
}

test walked {
  [1], 0, :before             => "1"
  [1], 0, :after              => "1"
  [1, 2, 3], 1, :before       => "2 1"
  [1, 2, 3], 1, :after        => "2 3"
  [1, 2, 4, 5, 9], 0, :after  => "1 2 ? 4 5 ? 9"
  [1, 2, 4, 5, 9], 4, :before => "9 ? 5 4 ? 2 1"
  [3, 4], 1, :before          => "4 3 ?"
  [10_000, 1], 1, :before     => "10000 ? 1"
}
