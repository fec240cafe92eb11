// Compares both reports with the plain model in ../model.tests, on generated sessions.
import json
import random
import server/scenarios
import ../main { with_server }
import ../model { Question }
import ../turns { Turns }
import ./calls { client, compare, map_name, paths, post }
import ./replies {
  add_tree_lines, backtrack_text, beyond_line, blamed, compared_lines, counted_lines, loop_text,
  pair_line, route_text,
}

with scenarios, Turns = turns.new()

// With so few screens, generated sessions often share routes and go round loops.
type Slot = a | b | c | d | missing
type Run { slots: List<Slot>, times: Int } where slots.size <= 4 and 1 <= times <= 4
type Day = Int where 1 <= it <= 3  // of March 2027

type Drawn { runs: List<Run>, is_new: Bool, day: Day, split: Int }
  where runs.size <= 4 and 0 <= split <= 9

type DrawnSessions = List<Drawn> where it.size <= 12
type SmallDepth = Int where 1 <= it <= 6
type WholePercent = Int where 1 <= it <= 60

// The app never sends "e", so it's only ever a common name. With none, the mapping is removed.
type Name = a | b | c | d | e
data Renaming { screen: Name, common_name: Name?, day: Day }
type Renamings = List<Renaming> where it.size <= 6

data Condition { parameter: model.Parameter, screen: Name }
type Conditions = List<Condition> where it.size <= 4
type Hide = List<Name> where it.size <= 3

data Asked {
  depth: SmallDepth,
  min_percent: WholePercent,
  first_day: Day? = none,
  last_day: Day? = none,
  conditions: Conditions = [],
  hide: Hide = [],
}

fn Drawn.word(self) -> Text {
  letters = @runs.map(run => {
    run.slots.map(slot => if slot is :missing { "_" } else { slot.name }).join("").repeat(run.times)
  })

  letters.join("")
}

fn random_session(edit rng: random.Rng) -> Drawn {
  var runs = List<Run>()
  for _ in 0..rng.between(1, 4) {
    slots = List.filled_by(rng.between(1, 3), _ => Slot.all[rng.below(Slot.all.size)])
    runs.push(Run { slots, times: rng.between(1, 3) })
  }

  Drawn { runs, is_new: rng.chance(0.4), day: rng.between(1, 3), split: rng.below(10) }
}

// Posts the views from `from` on, or all of them if that would leave none.
fn post_drawn(id: Str, drawn: Drawn, from: Int) {
  letters = drawn.word().char_list().map(letter => "{letter}")
  later = List.filled_by(letters.size, at => if at < from { "_" } else { "{letters[at]}" })
  batch = [later, letters].first_where(views => views.any(letter => letter != "_")) else return
  expect post(id, batch.join(" "), if drawn.is_new { "2.0" } else { "1.0" }).status() == 200
}

// Each session's later views arrive on its day, and all of its views arrive after the last day.
fn play(sessions: [Drawn], renamings: [Renaming]) -> model.Names {
  var names = model.Names {}
  for day in 1..=3 {
    for at, drawn in sessions {
      if drawn.day == day { post_drawn("s{at}", drawn, from: drawn.split) }
    }

    for renaming in renamings.filter(renaming => renaming.day == day) {
      screen = renaming.screen.name
      reply = match renaming.common_name {
        some(common_name) => map_name(screen, common_name.name)
        none => client("admin").delete("/names?screen={screen}")
      }

      expect reply.status() == names.change(screen, renaming.common_name.map(name => name.name))
    }

    scenarios.move_clock(24h)
  }

  for at, drawn in sessions { post_drawn("s{at}", drawn, from: 0) }
  names
}

fn expect_model_tree(query: Str, words: [Text], question: Question) {
  report = paths(query)
  doc = json.parse(report.body)
  expect doc.at("hidden").decode<List<Text>>() == model.hidden_list(question)
  expect doc.at("unseen").decode<List<Text>>() == model.unseen_list(question)

  // Whatever is hidden or asked for, each session that showed the screen is counted.
  expect report.int_at("matched") + report.int_at("left_out") + report.int_at("unsure")
    == words.count(word => word.contains(question.screen))

  for verdict in ["matched", "left_out", "unsure"] {
    expect report.int_at(verdict)
      == words.count(word => model.verdict_of(word, question) == verdict)
  }

  expect beyond_line(doc.at("beyond")) == model.beyond_line(words, question)

  routes = model.routes_of(words, question)
  var lines = List<Text>()
  add_tree_lines(edit lines, "", doc.at("tree"))
  expect lines.sorted() == model.tree_lines(routes, question)
  expect report.int_at("looping") == routes.count(route => not model.loops_of(route).is_empty())
  expect report.int_at("backtracking")
    == routes.count(route => not model.backtracks_of(route).is_empty())
  expect report.int_at("gapped") == routes.count(route => not model.gaps_of(route).is_empty())
  expect counted_lines(doc.at("loops"), loop_text)
    == model.counted_lines(routes, question, model.loops_of)
  expect counted_lines(doc.at("backtracks"), backtrack_text)
    == model.counted_lines(routes, question, model.backtracks_of)
}

fn expect_model_comparison(
  query: Str,
  base_words: [Text],
  target_words: [Text],
  question: Question,
) {
  (base, target) = (model.routes_of(base_words, question), model.routes_of(target_words, question))
  report = compare("{query}&base=1.0&target=2.0")
  expect (report.status() == 404) == (base.is_empty() or target.is_empty())
  if report.status() == 404 { return }

  doc = json.parse(report.body)
  expect doc.at("hidden").decode<List<Text>>() == model.hidden_list(question)
  expect doc.at("unseen").decode<List<Text>>() == model.unseen_list(question)
  for verdict in ["matched", "left_out", "unsure"] {
    expect pair_line(doc.at(verdict))
      == model.verdict_line(base_words, target_words, question, verdict)
  }

  expect report.int_at("base_sessions") == base.size
  expect report.int_at("target_sessions") == target.size
  expect compared_lines(doc.at("routes"), route_text)
    == model.compared_lines(base, target, question, model.beginnings_of)
  expect compared_lines(doc.at("loops"), loop_text)
    == model.compared_lines(base, target, question, model.loops_of)
  expect compared_lines(doc.at("backtracks"), backtrack_text)
    == model.compared_lines(base, target, question, model.backtracks_of)
  expect pair_line(doc.at("looping")) == model.total_line(base, target, model.loops_of)
  expect pair_line(doc.at("backtracking")) == model.total_line(base, target, model.backtracks_of)
  expect pair_line(doc.at("gapped")) == model.total_line(base, target, model.gaps_of)
}

fn expect_model_reports(sessions: [Drawn], names: model.Names, asked: Asked) {
  Asked { depth, min_percent, first_day, last_day, conditions, hide } = asked
  var options = "depth={depth}&min_percent={min_percent}"
  if first_day is some(day) { options.add("&first_day=2027-03-0{day}") }
  if last_day is some(day) { options.add("&last_day=2027-03-0{day}") }
  for it in conditions { options.add("&{it.parameter.name}={it.screen.name}") }
  for screen in hide { options.add("&hide={screen.name}") }
  if (first_day else 1) > (last_day else 3) {
    expect paths("screen=a&direction=after&{options}").status() == 400
    return
  }

  covered = sessions.filter(drawn => (first_day else 1) <= drawn.day <= (last_day else 3))
  [base, target] = [false, true].map(is_new => {
    covered.filter(drawn => drawn.is_new == is_new).map(drawn => names.renamed(drawn.word()))
  }) else panic("there are two versions")

  renamed = conditions.map(it => model.Condition {
    parameter: it.parameter,
    screen: names.renamed(it.screen.name),
  })

  for screen in ["a", "b"] {
    for (is_before, is_last) in [(false, false), (false, true), (true, false), (true, true)] {
      question = Question {
        screen: names.renamed(screen),
        is_before,
        is_last,
        depth,
        min_percent,
        conditions: renamed,
        hidden: hide.map(it => names.renamed(it.name)),
        stored: sessions.map(drawn => names.renamed(drawn.word())),
      }

      query = "screen={screen}&direction={if is_before { "before" } else { "after" }}"
        + "&visit={if is_last { "last" } else { "first" }}&{options}"

      if model.is_refused(question) {
        expect blamed(paths(query)) == "hide"
        expect blamed(compare("{query}&base=1.0&target=2.0")) == "hide"
        continue
      }

      expect_model_tree(query, copy base + target, question)
      expect_model_tree("{query}&version=2.0", target, question)
      expect_model_comparison(query, base, target, question)
    }
  }
}

test "the reports agree with a plain model" (
  sessions: DrawnSessions,
  renamings: Renamings,
  asked: Asked,
) {
  set_time_limit(5m)
  with_server(() => {
    names = play(sessions, renamings)
    expect_model_reports(sessions, names, Asked {
      depth: asked.depth,
      min_percent: asked.min_percent,
    })

    expect_model_reports(sessions, names, Asked { ..asked, conditions: [], hide: [] })
    expect_model_reports(sessions, names, Asked { ..asked, hide: [] })
    if not asked.hide.is_empty() { expect_model_reports(sessions, names, asked) }
  })
}

// Generated sessions are often too few to give long lists and percentages that need rounding.
test "the reports agree with a plain model on 60 sessions, under several mappings and for each range of days" {
  set_time_limit(5m)
  mappings: List<(Name, Name)> = each([], [(:a, :e), (:c, :e)], [(:c, :a), (:d, :b)])
  renamings = mappings.map(((screen, common_name)) => Renaming { screen, common_name, day: 2 })
  var rng = random.new(1)
  sessions = List.filled_by(60, _ => random_session(edit rng))
  ranges: List<(Day?, Day?)> = [(none, none), (2, none), (none, 2), (2, 2)]
  with_server(() => {
    names = play(sessions, renamings)
    for (first_day, last_day) in ranges {
      expect_model_reports(sessions, names, Asked { depth: 3, min_percent: 5, first_day, last_day })
    }
  })
}

// Generated conditions often match none of a few generated sessions.
test "the reports agree with a plain model on 60 sessions, for each pair of conditions" {
  set_time_limit(5m)
  first = each(model.Parameter.all)
  var rng = random.new(2)
  sessions = List.filled_by(60, _ => random_session(edit rng))
  with_server(() => {
    names = play(sessions, [Renaming { screen: :d, common_name: :c, day: 2 }])
    for second in model.Parameter.all {
      conditions: Conditions = [
        Condition { parameter: first, screen: :d },
        Condition { parameter: second, screen: [Name.a, Name.b, Name.c][rng.below(3)] },
      ]

      expect_model_reports(sessions, names, Asked { depth: 2, min_percent: 5, conditions })
    }
  })
}

// Generated screens to hide are often refused, since the query also names them.
test "the reports agree with a plain model on 60 sessions, with screens hidden" {
  set_time_limit(5m)
  hide: Hide = each([:c], [:e], [:d, :c], [:b, :c, :e])
  var rng = random.new(3)
  sessions = List.filled_by(60, _ => random_session(edit rng))
  narrowings: List<List<(model.Parameter, Name)>> = [
    [],
    [(:follow, :a)],
    [(:follow, :b)],
    [(:follow, :b), (:follow, :a)],
    [(:earlier, :b), (:not_later, :a)],
  ]

  with_server(() => {
    names = play(sessions, [Renaming { screen: :d, common_name: :e, day: 2 }])
    for pairs in narrowings {
      conditions = pairs.map(((parameter, screen)) => Condition { parameter, screen })
      expect_model_reports(sessions, names, Asked { depth: 3, min_percent: 2, conditions, hide })
    }
  })
}
