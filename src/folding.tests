// Each letter is a screen, and a "?" is a gap.
fn folded(letters: Str, depth: Size = 99) -> Text {
  stops = letters.char_list().map(letter => if letter == '?' { none } else { some("{letter}") })
  route = fold(stops, depth)
  legs = route.legs.map(leg => match leg.step {
    :screen(name) => copy name
    :gap => "?"
    :circle(names) => "({names.join("")}){leg.laps}"
  })

  legs.join(" ") + if route.goes_on { "..." } else { "" }
}

test folded {
  ""         => ""
  "abc"      => "a b c"
  "aba"      => "a b a"
  "aaab"     => "(a)3 b"
  "cabababd" => "c (ab)3 d"
  "ababac"   => "(ab)2 a c"
  "abababab" => "(ab)4"
  "aabaab"   => "(aab)2"
  "a?a?a?"   => "a ? a ? a ?"
  "abab?ab"  => "(ab)2 ? a b"
}

test "a loop is one step of the depth" {
  expect folded("abababcd", depth: 2) == "(ab)3 c..."
  expect folded("abababc", depth: 2) == "(ab)3 c"
}

test "a loop has up to 20 screens" {
  twenty = "abcdefghijklmnopqrst"
  expect folded(twenty.repeat(2)) == "({twenty})2"
  expect not folded((twenty + "u").repeat(2)).contains("(")
}
