// A slow, plain version of the reports, written from README.md. It calls none of the real code.
// A session is a word with a letter for each screen, and a "_" for each view that never arrived.

pub data Question { screen: Text, is_before: Bool, is_last: Bool, depth: Int, min_percent: Int }

// A step is a letter, a "?" for a gap, or a loop's letters in parentheses. `seen` is the chosen
// screen and the letters that the steps cover, in the order that the customer saw them.
pub data ModelRoute { steps: List<Text>, laps: List<Int>, seen: Text, goes_on: Bool }

// The common name of each letter that has been mapped.
pub data Names { common: Map<Text, Text> = Map() }

// Maps a letter, or removes its mapping if there's no `common_name`. Returns the reply's status.
pub fn Names.change(edit self, screen: Text, common_name: Text?) -> Int {
  name = common_name else return if @common.swap_remove(screen) is none { 404 } else { 204 }
  var changed = copy @common
  changed[screen] = name
  if changed.values().any(value => changed.has(value)) { return 409 }
  @common = changed
  200
}

pub fn Names.renamed(self, word: Str) -> Text {
  word.char_list().map(letter => @common.get("{letter}") else "{letter}").join("")
}

pub fn backward(word: Str) -> Text {
  word.char_list().reversed().map(letter => "{letter}").join("")
}

pub fn route_of(word: Str, question: Question) -> ModelRoute? {
  var session = word
  while session.strip_suffix("_") is some(shorter) { session = shorter }
  (earlier, later) = if question.is_last {
    session.cut_last(question.screen[0])
  } else {
    session.cut(question.screen[0])
  }

  if later is none { return none }
  var rest = if question.is_before { backward(earlier) } else { "{later else ""}" }
  while rest.contains("__") { rest = rest.replace("__", "_") }
  rest = rest.replace("_", "?")

  var route = ModelRoute { steps: [], laps: [], seen: question.screen, goes_on: false }
  while not rest.is_empty() and route.steps.size < question.depth {
    var body = "{rest[..1]}", laps = 1
    for size in 1..=min(rest.size, 20) {
      for times in 2..=rest.size / size {
        repeats = rest.starts_with(rest[..size].repeat(times)) and not rest[..size].contains("?")
        if repeats and size * times > body.size * laps {
          body = "{rest[..size]}"
          laps = times
        }
      }
    }

    in_order = if question.is_before { backward(body) } else { copy body }
    route.steps.push(if laps > 1 { "({in_order})" } else { in_order })
    route.laps.push(laps)
    route.seen.add(body.repeat(laps))
    rest = "{rest[body.size * laps..]}"
  }

  if question.is_before { route.seen = backward(route.seen) }
  route.goes_on = not rest.is_empty()
  route
}

fn is_common(sessions: Int, total: Int, question: Question) -> Bool {
  sessions > 0 and sessions * 100 >= total * question.min_percent
}

fn starting_with(routes: [ModelRoute], steps: [Text]) -> List<ModelRoute> {
  routes.filter(route => route.steps.first_items(steps.size) == steps)
}

// Every list of steps that some route starts with.
fn starts_of(routes: [ModelRoute]) -> List<List<Text>> {
  var starts = List<List<Text>>()
  for route in routes {
    for size in 1..=route.steps.size { _ = starts.push_unique(copy route.steps[..size]) }
  }

  starts
}

// Returns a line for each node of the tree, and one for each of a loop's numbers of laps.
pub fn tree_lines(routes: [ModelRoute], question: Question) -> List<Text> {
  shown = starts_of(routes)
    .filter(steps => is_common(starting_with(routes, steps).size, routes.size, question))
  var lines = List<Text>(), nodes = copy shown
  nodes.push([])
  for steps in nodes {
    arrived = starting_with(routes, steps)
    var continuing = 0, ending = 0, other = 0
    for route in arrived {
      if route.steps == steps and not route.goes_on {
        ending += 1
      } else if route.steps != steps and shown.has(copy route.steps[..steps.size + 1]) {
        continuing += 1
      } else {
        other += 1
      }
    }

    path = question.screen + steps.join("")
    lines.push("{path}: {arrived.size} = {continuing} + {ending} + {other}")
    if path.ends_with(")") {
      for laps, group in arrived.group_by(route => route.laps[steps.size - 1]) {
        lines.push("{path}: {group.size} went round {laps} times")
      }
    }
  }

  lines.sorted()
}

// Each loop in what was seen, once, from the letter that makes it sort first.
pub fn loops_of(route: ModelRoute) -> List<Text> {
  var loops = List<Text>()
  for from in 0..route.seen.size {
    for size in 1..=min(route.seen.size - from, 20) {
      letters = route.seen[from..from + size]
      twice = letters.repeat(2)
      if letters.contains("?") or not route.seen.contains(twice) { continue }
      if any fewer in 1..size { letters[..fewer].repeat(size / fewer) == letters } { continue }

      ways_in = List.filled_by(size, at => "{twice[at..at + size]}")
      _ = loops.push_unique(ways_in.sorted()[0])
    }
  }

  loops
}

// Each backtrack on the route, once, as its screen and then the one that it went to.
pub fn backtracks_of(route: ModelRoute) -> List<Text> {
  letters = ["a", "b", "c", "d", "e"]
  var backtracks = List<Text>()
  for screen in letters {
    for via in letters {
      came_back = any times in 1..=route.seen.size {
        route.seen.contains("{screen}{via.repeat(times)}{screen}")
      }

      if via != screen and came_back { backtracks.push("{screen}{via}") }
    }
  }

  backtracks
}

// The route's first step, its first two, and so on.
pub fn beginnings_of(route: ModelRoute) -> List<Text> {
  List.filled_by(route.steps.size, at => route.steps[..at + 1].join(""))
}

// Returns a line for each thing that `finds` finds on enough of the routes.
pub fn counted_lines(
  routes: [ModelRoute],
  question: Question,
  finds: fn(ModelRoute) -> List<Text>,
) -> List<Text> {
  found = routes.flat_map(finds)
  Set.of(found)
    .keys()
    .filter(thing => is_common(found.count(other => other == thing), routes.size, question))
    .map(thing => "{thing} {found.count(other => other == thing)}")
    .sorted()
}

// Returns a line for each thing that `finds` finds on enough of either version's routes.
pub fn compared_lines(
  base: [ModelRoute],
  target: [ModelRoute],
  question: Question,
  finds: fn(ModelRoute) -> List<Text>,
) -> List<Text> {
  (in_base, in_target) = (base.flat_map(finds), target.flat_map(finds))
  var lines = List<Text>()
  for thing in Set.of(copy in_base + in_target) {
    before = in_base.count(other => other == thing)
    after = in_target.count(other => other == thing)
    if is_common(before, base.size, question) or is_common(after, target.size, question) {
      lines.push("{thing} {pair_line(before, base.size, after, target.size)}")
    }
  }

  lines.sorted()
}

// Compares the routes on which `finds` finds anything.
pub fn total_line(
  base: [ModelRoute],
  target: [ModelRoute],
  finds: fn(ModelRoute) -> List<Text>,
) -> Text {
  before = base.count(route => not finds(route).is_empty())
  after = target.count(route => not finds(route).is_empty())
  pair_line(before, base.size, after, target.size)
}

// The percentages and their change are in tenths.
fn pair_line(base: Int, base_total: Int, target: Int, target_total: Int) -> Text {
  (before, after) = (tenths(base, base_total), tenths(target, target_total))
  "{base} ({before}) to {target} ({after}) is {after - before}"
}

// Divides as on paper, and rounds by the next digit.
fn tenths(part: Int, total: Int) -> Int {
  hundredths = part * 10_000 / total
  hundredths / 10 + if hundredths % 10 >= 5 { 1 } else { 0 }
}
