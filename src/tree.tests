import ./folding

// Each word is one session's route, each letter is a screen, and a "?" is a gap. "-" is no screens.
fn tree_of(
  words: Str,
  depth: Size = 9,
  min_sessions: Int = 1,
  direction: Direction = :after,
) -> Node {
  var routes = Map<Route, Size>()
  for word in words.words() {
    stops = folding.stops_of_letters(word.trim_prefix("-"))
    routes.get_or_insert(folding.fold(stops, depth), 0) += 1
  }

  grow(:screen("help"), none, flows_of(routes), direction, min_sessions)
}

fn Node.counts(self) -> (Int, Int, Int, Int) { (@sessions, @continuing, @ending, @other) }

test "routes share their common start, and the busiest branch is first" {
  tree = tree_of("c ab ac a - b")
  expect tree.counts() == (6, 5, 1, 0)
  expect tree.branches.map(branch => branch.step.value.screens.join("")) == ["a", "b", "c"]
  expect tree.branches[0].counts() == (3, 2, 1, 0)
}

test "rare branches are gathered as other" {
  tree = tree_of("ab ab ac b ?", min_sessions: 2)
  expect tree.counts() == (5, 3, 0, 2)
  expect tree.branches[0].counts() == (3, 2, 0, 1)
}

test "a session that goes past the depth is other, and hasn't ended" {
  expect tree_of("a ab", depth: 1).branches[0].counts() == (2, 0, 1, 1)
}

test "sessions share a loop, however often they went round it" {
  tree = tree_of("abababc ababc abab", direction: :before)
  expect tree.branches.size == 1 and tree.branches[0].counts() == (3, 2, 1, 0)
  expect tree.branches[0].step.value == Label { kind: :circle, screens: ["b", "a"] }
  expect tree.branches[0].laps == [Laps { laps: 2, sessions: 2 }, Laps { laps: 3, sessions: 1 }]
}
