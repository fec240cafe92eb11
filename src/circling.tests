// The route of one session from the screen "h". Each letter is a screen, and a "?" is a gap.
fn circling_of(letters: Str, direction: Direction = :after) -> Circling {
  stops = letters.char_list().map(letter => if letter == '?' { none } else { some("{letter}") })
  route = folding.fold(stops, 9)
  count("h", [Flow { legs: route.legs, goes_on: route.goes_on, sessions: 1 }], direction)
}

fn backtracks(letters: Str) -> Text {
  circling_of(letters).backtracks
    .map((found, sessions) => "{found.screen}{found.via}{sessions}")
    .join(" ")
}

test backtracks {
  "abc"    => ""
  "ah"     => "ha1"
  "aba"    => "ab1"
  "abba"   => "ab1"
  "aaa"    => ""
  "a?a"    => ""
  "ab?a"   => ""
  "?a?"    => ""
  "ababab" => "ab1 ba1"
}

fn loops(letters: Str, direction: Direction) -> Text {
  circling_of(letters, direction).loops
    .map((found, sessions) => "{found.screens.join("")}{sessions}")
    .join(" ")
}

test loops {
  "aba", :after          => ""
  "bcabca", :after       => "abc1"
  "bcabca", :before      => "acb1"
  "abab?baba?cc", :after => "ab1 c1"
}
