import ./folding
import ./model { ModelRoute }

// The route of one session from the screen "h". Each letter is a screen, and a "?" is a gap.
fn circling_of(letters: Str, direction: Direction = :after) -> Circling {
  stops = folding.stops_of_letters(letters)
  route = folding.fold(stops, stops.size)
  count("h", [Flow { legs: route.legs, goes_on: route.goes_on, sessions: 1 }], direction)
}

fn backtracks(letters: Str) -> Text {
  circling_of(letters).backtracks
    .map((found, sessions) => "{found.screen}{found.via}{sessions}")
    .join(" ")
}

test backtracks {
  "abc"    => ""
  "ah"     => "ha1"
  "aba"    => "ab1"
  "abba"   => "ab1"
  "aaa"    => ""
  "a?a"    => ""
  "ab?a"   => ""
  "?a?"    => ""
  "ababab" => "ab1 ba1"
}

fn loops(letters: Str, direction: Direction) -> Text {
  circling_of(letters, direction).loops
    .map((found, sessions) => "{found.screens.map(name => name.value).join("")}{sessions}")
    .sorted()
    .join(" ")
}

test loops {
  "aba", :after          => ""
  "bcabca", :after       => "abc1"
  "bcabca", :before      => "acb1"
  "abab?baba?cc", :after => "ab1 c1"
}

test "a loop has up to 20 screens, even if one is the chosen view" {
  twenty = "habcdefgijklmnopqrst"
  expect loops(twenty.repeat(2)[1..], :after) == "abcdefgijklmnopqrsth1"
  expect loops((twenty + "u").repeat(2)[1..], :after) == ""
}

test "every word of up to seven stops has the loops that it has in the plain model" {
  direction = each(Direction.all)
  var words: List<Text> = [""]
  for _ in 0..7 {
    words = words.flat_map(word => [word + "a", word + "b", word + "h", word + "?"])
    words.retain(word => not word.ends_with("??"))
    for word in words {
      seen = if direction is :before { model.backward("h" + word) } else { "h" + word }
      plain = model.loops_of(ModelRoute { steps: [], laps: [], seen, goes_on: false })
      expect loops(word, direction) == plain.sorted().map(letters => "{letters}1").join(" ")
      expect circling_of(word, direction).looping == min(plain.size, 1)
    }
  }
}
