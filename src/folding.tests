import ./model { Question }

// Each letter is a screen, and a "?" is a gap.
pub fn stops_of_letters(letters: Str) -> List<Stop> {
  letters.char_list().map(letter => if letter == '?' { none } else { some("{letter}") })
}

fn folded(letters: Str, depth: Size = 99) -> Text {
  route = fold(stops_of_letters(letters), depth)
  legs = route.legs.map(leg => match leg.step {
    :screen(name) => copy name
    :gap => "?"
    :circle(names) => "({names.join("")}){leg.laps}"
  })

  legs.join(" ") + if route.goes_on { "..." } else { "" }
}

test folded {
  ""         => ""
  "abc"      => "a b c"
  "aba"      => "a b a"
  "aaab"     => "(a)3 b"
  "cabababd" => "c (ab)3 d"
  "ababac"   => "(ab)2 a c"
  "abababab" => "(ab)4"
  "aabaab"   => "(aab)2"
  "a?a?a?"   => "a ? a ? a ?"
  "abab?ab"  => "(ab)2 ? a b"
}

test "a loop is one step of the depth" {
  expect folded("abababcd", depth: 2) == "(ab)3 c..."
  expect folded("abababc", depth: 2) == "(ab)3 c"
}

test "a loop has up to 20 screens" {
  twenty = "abcdefghijklmnopqrst"
  expect folded(twenty.repeat(2)) == "({twenty})2"
  expect not folded((twenty + "u").repeat(2)).contains("(")
}

test "every word of up to eight stops folds as it does in the plain model" {
  question = Question { screen: "h", is_before: false, is_last: false, depth: 4, min_percent: 1 }
  var words: List<Text> = [""]
  for _ in 0..8 {
    words = words.flat_map(word => [word + "a", word + "b", word + "?"])
    words.retain(word => not word.ends_with("??"))
    for word in words {
      if word.ends_with("?") { continue }
      plain = model.route_of("h" + word.replace("?", "_"), question) else panic("it starts with h")
      legs = List.filled_by(plain.steps.size, at => {
        if plain.laps[at] > 1 { "{plain.steps[at]}{plain.laps[at]}" } else { copy plain.steps[at] }
      })

      expect folded(word, depth: 4) == legs.join(" ") + if plain.goes_on { "..." } else { "" }
    }
  }
}
