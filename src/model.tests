// A slow, plain version of the reports, written from README.md. It calls none of the real code.
// A session is a word with a letter for each screen, and a "_" for each view that never arrived.

pub type Parameter = earlier | later | not_earlier | not_later | follow
pub data Condition { parameter: Parameter, screen: Text }

pub data Question {
  screen: Text,
  is_before: Bool,
  is_last: Bool,
  depth: Int,
  min_percent: Int,
  conditions: List<Condition> = [],
  hidden: List<Text> = [],
  stored: List<Text> = [],  // every session, whatever its version and day
}

// A step is a letter, a "?" for a gap, or a loop's letters in parentheses. `seen` is the chosen
// screen and the letters that the steps cover, in the order that the customer saw them.
pub data ModelRoute { steps: List<Text>, laps: List<Int>, seen: Text, goes_on: Bool }

// The common name of each letter that has been mapped.
pub data Names { common: Map<Text, Text> = Map() }

// Maps a letter, or removes its mapping if there's no `common_name`. Returns the reply's status.
pub fn Names.change(edit self, screen: Text, common_name: Text?) -> Int {
  name = common_name else return if @common.swap_remove(screen) is none { 404 } else { 204 }
  var changed = copy @common
  changed[screen] = name
  if changed.values().any(value => changed.has(value)) { return 409 }
  @common = changed
  200
}

pub fn Names.renamed(self, word: Str) -> Text {
  word.char_list().map(letter => @common.get("{letter}") else "{letter}").join("")
}

pub fn backward(word: Str) -> Text {
  word.char_list().reversed().map(letter => "{letter}").join("")
}

// The letters on each side of the chosen view, nearest first.
data Sides { earlier: Text, later: Text }

fn sides_of(word: Str, question: Question) -> Sides? {
  var session = copy word
  while session.strip_suffix("_") is some(shorter) { session = shorter }

  // This comes second, since a hidden view still shows that the one before it is missing.
  for letter in question.hidden { session = session.replace(letter, "") }

  (earlier, later) = if question.is_last {
    session.cut_last(question.screen[0])
  } else {
    session.cut(question.screen[0])
  }

  Sides { earlier: backward(earlier), later: try later }
}

fn Sides.ahead(self, question: Question) -> Text {
  if question.is_before { @earlier } else { @later }
}

pub fn is_refused(question: Question) -> Bool {
  question.hidden.has(question.screen)
    or question.conditions.any(it => question.hidden.has(it.screen))
}

pub fn hidden_list(question: Question) -> List<Text> {
  ["a", "b", "c", "d", "e"].map(letter => "{letter}").filter(letter => question.hidden.has(letter))
}

pub fn unseen_list(question: Question) -> List<Text> {
  ["a", "b", "c", "d", "e"]
    .map(letter => "{letter}")
    .filter(letter => question.conditions.any(it => it.screen == letter))
    .filter(letter => not question.stored.any(word => word.contains(letter)))
}

fn followed(question: Question) -> List<Text> {
  question.conditions.filter(it => it.parameter is :follow).map(it => it.screen)
}

// An answer of none is unsure.
fn shows(side: Str, screen: Str) -> Bool? {
  if side.contains(screen) { true } else if side.contains("_") { none } else { false }
}

fn follows(ahead: Str, screens: [Text]) -> Bool? {
  if screens.is_empty() { return true }
  if ahead.starts_with("_") { return none }
  follows(ahead.strip_prefix(screens[0]) else return false, screens[1..])
}

// Returns the name of the count that the session is in, if it showed the screen.
pub fn verdict_of(word: Str, question: Question) -> Text? {
  sides = try sides_of(word, question)
  answers = question.conditions.map(it => match it.parameter {
    :earlier => shows(sides.earlier, it.screen)
    :later => shows(sides.later, it.screen)
    :not_earlier => shows(sides.earlier, it.screen).map(answer => not answer)
    :not_later => shows(sides.later, it.screen).map(answer => not answer)
    :follow => follows(sides.ahead(question), followed(question))
  })

  if answers.has(false) { "left_out" } else if answers.has(none) { "unsure" } else { "matched" }
}

// Writes `beyond` as in "b 2, a 1, gap 1". There are too few letters for it to have any `other`.
pub fn beyond_line(words: [Text], question: Question) -> Text {
  next = words
    .filter(word => verdict_of(word, question) == "matched")
    .filter_map(word => sides_of(word, question))
    .map(sides => "{sides.ahead(question)[followed(question).size..].first_bytes(1)}")
  rows = ["a", "b", "c", "d", "e"].map(letter => ("{letter}", next.count(it => it == letter)))
  rest: List<(Text, Int)> = [
    ("gap", next.count(it => it == "_")),
    ("ending", next.count(it => it == "")),
  ]
  (rows.sorted_by(row => -row.1) + rest)
    .filter(row => row.1 > 0)
    .map(row => "{row.0} {row.1}")
    .join(", ")
}

// Returns the routes of the matched sessions.
pub fn routes_of(words: [Text], question: Question) -> List<ModelRoute> {
  words
    .filter(word => verdict_of(word, question) == "matched")
    .filter_map(word => route_of(word, question))
}

pub fn route_of(word: Str, question: Question) -> ModelRoute? {
  var rest = (try sides_of(word, question)).ahead(question)
  while rest.contains("__") { rest = rest.replace("__", "_") }
  rest = rest.replace("_", "?")

  var route = ModelRoute { steps: [], laps: [], seen: question.screen, goes_on: false }
  while not rest.is_empty() and route.steps.size < question.depth {
    var body = "{rest[..1]}", laps = 1
    for size in 1..=min(rest.size, 20) {
      for times in 2..=rest.size / size {
        repeats = rest.starts_with(rest[..size].repeat(times)) and not rest[..size].contains("?")
        if repeats and size * times > body.size * laps {
          body = "{rest[..size]}"
          laps = times
        }
      }
    }

    in_order = if question.is_before { backward(body) } else { copy body }
    route.steps.push(if laps > 1 { "({in_order})" } else { in_order })
    route.laps.push(laps)
    route.seen.add(body.repeat(laps))
    rest = "{rest[body.size * laps..]}"
  }

  if question.is_before { route.seen = backward(route.seen) }
  route.goes_on = not rest.is_empty()
  route
}

fn is_common(sessions: Int, total: Int, question: Question) -> Bool {
  sessions > 0 and sessions * 100 >= total * question.min_percent
}

fn starting_with(routes: [ModelRoute], steps: [Text]) -> List<ModelRoute> {
  routes.filter(route => route.steps.first_items(steps.size) == steps)
}

// Every list of steps that some route starts with.
fn starts_of(routes: [ModelRoute]) -> List<List<Text>> {
  var starts = List<List<Text>>()
  for route in routes {
    for size in 1..=route.steps.size { _ = starts.push_unique(copy route.steps[..size]) }
  }

  starts
}

// Returns a line for each node of the tree, and one for each of a loop's numbers of laps.
pub fn tree_lines(routes: [ModelRoute], question: Question) -> List<Text> {
  common = starts_of(routes)
    .filter(steps => is_common(starting_with(routes, steps).size, routes.size, question))
  var lines = List<Text>(), nodes = copy common
  nodes.push([])
  for steps in nodes {
    arrived = starting_with(routes, steps)
    var continuing = 0, ending = 0, other = 0
    for route in arrived {
      if route.steps == steps and not route.goes_on {
        ending += 1
      } else if route.steps != steps and common.has(copy route.steps[..steps.size + 1]) {
        continuing += 1
      } else {
        other += 1
      }
    }

    path = question.screen + steps.join("")
    lines.push("{path}: {arrived.size} = {continuing} + {ending} + {other}")
    if path.ends_with(")") {
      for laps, group in arrived.group_by(route => route.laps[steps.size - 1]) {
        lines.push("{path}: {group.size} went round {laps} times")
      }
    }
  }

  lines.sorted()
}

// Each loop in what was seen, once, from the letter that makes it sort first.
pub fn loops_of(route: ModelRoute) -> List<Text> {
  var loops = List<Text>()
  for from in 0..route.seen.size {
    for size in 1..=min(route.seen.size - from, 20) {
      letters = route.seen[from..from + size]
      twice = letters.repeat(2)
      if letters.contains("?") or not route.seen.contains(twice) { continue }
      if any fewer in 1..size { letters[..fewer].repeat(size / fewer) == letters } { continue }

      ways_in = List.filled_by(size, at => "{twice[at..at + size]}")
      _ = loops.push_unique(ways_in.sorted()[0])
    }
  }

  loops
}

// Each backtrack on the route, once, as its screen and then the one that it went to.
pub fn backtracks_of(route: ModelRoute) -> List<Text> {
  letters = ["a", "b", "c", "d", "e"]
  var backtracks = List<Text>()
  for screen in letters {
    for via in letters {
      came_back = any times in 1..=route.seen.size {
        route.seen.contains("{screen}{via.repeat(times)}{screen}")
      }

      if via != screen and came_back { backtracks.push("{screen}{via}") }
    }
  }

  backtracks
}

// Each of the route's steps that's a gap.
pub fn gaps_of(route: ModelRoute) -> List<Text> { route.steps.filter(step => step == "?") }

// The route's first step, its first two, and so on.
pub fn beginnings_of(route: ModelRoute) -> List<Text> {
  List.filled_by(route.steps.size, at => route.steps[..at + 1].join(""))
}

// Returns a line for each thing that `finds` finds on enough of the routes.
pub fn counted_lines(
  routes: [ModelRoute],
  question: Question,
  finds: fn(ModelRoute) -> List<Text>,
) -> List<Text> {
  found = routes.flat_map(finds)
  Set.of(found)
    .keys()
    .filter(thing => is_common(found.count(other => other == thing), routes.size, question))
    .map(thing => "{thing} {found.count(other => other == thing)}")
    .sorted()
}

// Returns a line for each thing that `finds` finds on enough of either version's routes.
pub fn compared_lines(
  base: [ModelRoute],
  target: [ModelRoute],
  question: Question,
  finds: fn(ModelRoute) -> List<Text>,
) -> List<Text> {
  (in_base, in_target) = (base.flat_map(finds), target.flat_map(finds))
  var lines = List<Text>()
  for thing in Set.of(copy in_base + in_target) {
    before = in_base.count(other => other == thing)
    after = in_target.count(other => other == thing)
    if is_common(before, base.size, question) or is_common(after, target.size, question) {
      lines.push("{thing} {pair_line(before, base.size, after, target.size)}")
    }
  }

  lines.sorted()
}

// Compares the routes on which `finds` finds anything.
pub fn total_line(
  base: [ModelRoute],
  target: [ModelRoute],
  finds: fn(ModelRoute) -> List<Text>,
) -> Text {
  before = base.count(route => not finds(route).is_empty())
  after = target.count(route => not finds(route).is_empty())
  pair_line(before, base.size, after, target.size)
}

// Compares the sessions that have this verdict, out of all that have one.
pub fn verdict_line(base: [Text], target: [Text], question: Question, verdict: Str) -> Text {
  in_base = base.filter_map(word => verdict_of(word, question))
  in_target = target.filter_map(word => verdict_of(word, question))
  before = in_base.count(it => it == verdict)
  after = in_target.count(it => it == verdict)
  pair_line(before, in_base.size, after, in_target.size)
}

// The percentages and their change are in tenths.
fn pair_line(base: Int, base_total: Int, target: Int, target_total: Int) -> Text {
  (before, after) = (tenths(base, base_total), tenths(target, target_total))
  "{base} ({before}) to {target} ({after}) is {after - before}"
}

// Divides as on paper, and rounds by the next digit.
fn tenths(part: Int, total: Int) -> Int {
  hundredths = part * 10_000 / total
  hundredths / 10 + if hundredths % 10 >= 5 { 1 } else { 0 }
}
