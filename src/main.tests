// These tests run the real server on a simulated network, disk and clock.
import json
import random
import sim
import tasks
import server/access_test { Customer }
import server/request_search
import server/scenarios { Reply, anonymous }
import ./model { Question }
import ./tree
import ./turns { Turns, in_turn }
import ./scenes/calls {
  after_pay, after_review, before_help, client, compare, damage_rows, health, map_name, paths, post,
  post_each, post_ways_to_help,
}
import ./scenes/replies {
  add_tree_lines, backtrack_text, beyond, beyond_line, blamed, compared_lines, counted_lines,
  loop_text, loops, main_path, pair_line, route_text, tree_lines, verdicts,
}

with scenarios, Turns = turns.new()

const tokens = [
  "APP_TOKENS=app:app-token-for-tests", "ANALYST_TOKENS=ann:analyst-token-for-tests",
  "ADMIN_TOKENS=bo:admin-token-for-tests",
]

pub fn with_server(scenario: fn()) { scenarios.run(main, settings: tokens, scenario) }

pub fn with_unstarted_server(settings: [Str], scenario: fn()) {
  scenarios.run(main, autostart: false, settings: settings, scenario)
}

test "the tree shows what people did before a screen" {
  with_server(() => {
    _ = post("a", "home pay error pay error help")
    _ = post("b", "help home")
    _ = post("c", "home cards")
    expect paths("screen=help&direction=before&depth=1").json_at("tree")
      == `{"kind":"screen","screens":["help"],"sessions":2,"continuing":1,"ending":1,"other":0,`
        + `"branches":[{"kind":"loop","screens":["pay","error"],"laps":[{"laps":2,"sessions":1}],`
        + `"sessions":1,"continuing":0,"ending":0,"other":1,"branches":[]}]}`
  })
}

test "a missing number is a gap until its view arrives" {
  with_server(() => {
    _ = post("s", "_ cards _ help _ _ home")
    expect main_path("screen=help&direction=before") == "help gap() cards gap()"
    expect main_path("screen=help&direction=after") == "help gap() home"
    _ = post("s", "login _ freeze")
    expect main_path("screen=help&direction=before") == "help freeze cards login"
  })
}

test "a session counts once, from its first visit or its last" {
  with_server(() => {
    _ = post("s", "home help cards help")
    expect paths("screen=help&direction=before").int_at("tree.sessions") == 1
    expect main_path("screen=help&direction=before") == "help home"
    expect main_path("screen=help&direction=before&visit=last") == "help cards help home"
  })
}

test "a tree can be narrowed to one version, and to its common branches" {
  with_server(() => {
    _ = post("a", "home help", version: "1.1")
    _ = post("b", "cards help", version: "1.10")
    _ = post("c", "cards help", version: "1.10")
    expect paths("screen=help&direction=before&version=1.1").int_at("tree.sessions") == 1
    expect paths("screen=help&direction=before&min_percent=33.3").int_at("tree.other") == 0
    expect paths("screen=help&direction=before&min_percent=33.4").int_at("tree.other") == 1
    expect paths("screen=hel&direction=before").int_at("tree.sessions") == 0
  })
}

test "a loop that's hidden in rare branches is still reported" {
  with_server(() => {
    _ = post("a", "pay error pay error cards help")
    _ = post("b", "error pay error pay loans help")
    _ = post("c", "home home help")
    report = paths("screen=help&direction=before&min_percent=50")
    expect report.int_at("tree.other") == 3
    expect report.int_at("looping") == 3 and report.int_at("backtracking") == 2
    expect report.json_at("loops") == `[{"screens":["error","pay"],"sessions":2}]`
    expect report.json_at("backtracks")
      == `[{"screen":"error","via":"pay","sessions":2},{"screen":"pay","via":"error","sessions":2}]`
  })
}

test "a loop may include the chosen view, if both laps are within the depth" {
  with_server(() => {
    _ = post("s", "pay error pay error")
    expect loops("screen=pay&direction=after") == "1 looping, 1 of (error pay)"
    expect main_path("screen=pay&direction=after") == "pay error pay error"
    expect loops("screen=pay&direction=after&depth=2") == "0 looping"
    expect paths("screen=pay&direction=after&depth=2").int_at("backtracking") == 1
  })
}

test "a loop may overlap another" {
  with_server(() => {
    _ = post("s", "home pay pay error pay error")
    expect loops("screen=home&direction=after") == "1 looping, 1 of (error pay), 1 of (pay)"
  })
}

test "laps on either side of a gap aren't a loop" {
  with_server(() => {
    _ = post("s", "pay error _ pay error")
    expect loops("screen=pay&direction=after") == "0 looping"
  })
}

test "a loop counts only on the chosen side of the chosen view" {
  with_server(() => {
    _ = post("s", "help help")
    expect loops("screen=help&direction=before&visit=last") == "1 looping, 1 of (help)"
    expect loops("screen=help&direction=before&visit=first") == "0 looping"
  })
}

test "a loop may lie inside another, and is given only in its shortest form" {
  with_server(() => {
    _ = post("s", "home a b a b a b a b")
    _ = post("t", "home a a b a a b")
    expect loops("screen=home&direction=after") == "2 looping, 1 of (a), 1 of (a a b), 1 of (a b)"
  })
}

test "a loop that ends at the chosen view is written in the order that the customer saw it" {
  with_server(() => {
    _ = post("s", "error amount review error amount review")
    expect loops("screen=review&direction=before&visit=last")
      == "1 looping, 1 of (amount review error)"
  })
}

// The two sessions share their screens, so their batches also race for the same counts.
test "whatever fails, and however batches race, each session is counted once" {
  set_time_limit(5m)
  with_server(() => {
    _ = map_name("support", "help")
    batches = [("s", "support _ help"), ("s", "_ home help"), ("t", "_ help"), ("t", "home")]
    _ = simulate(() => tasks.map(batches, ((session, screens)) => post(session, screens)))
    for (session, screens) in batches { expect post(session, screens).status() == 200 }

    report = paths("screen=help&direction=before&visit=last")
    expect report.int_at("tree.sessions") == 2 and report.int_at("tree.branches.0.sessions") == 2
    expect client("analyst").get("/screens").json_at("screens")
      == `[{"screen":"help","version":"1.0","common_name":"help","sessions":2},`
        + `{"screen":"home","version":"1.0","common_name":"home","sessions":2},`
        + `{"screen":"support","version":"1.0","common_name":"help","sessions":1}]`
  })
}

// The late view and the mapping each change which name the session is counted under.
test "a report that races with a batch and a mapping counts the session once" {
  with_server(() => {
    _ = post("s", "_ faq help")
    _ = map_name("support", "help")
    replies = simulate(only: [], () => tasks.map_index(3, caller => match caller {
      0 => paths("screen=help&direction=after")
      1 => post("s", "support")
      else => map_name("faq", "help")
    }))

    expect replies.all(reply => reply.status() == 200)
    expect replies[0].int_at("tree.sessions") == 1
    expect main_path("screen=help&direction=after") == "help loop(help)"
  })
}

test "two versions are compared under their common names" {
  with_server(() => {
    _ = post("a", "pay home pay HelpVC")
    _ = post("b", "cards HelpVC")
    _ = post("c", "pay help", version: "2.0")
    _ = map_name("HelpVC", "help")
    report = compare("screen=help&direction=before&base=1.0&target=2.0")
    expect report.int_at("base_sessions") == 2 and report.int_at("target_sessions") == 1
    expect report.json_at("backtracking")
      == `{"base":{"sessions":1,"percent":50.0},"target":{"sessions":0,"percent":0.0},"change":-50.0}`
    expect report.text_at("backtracks.0.via") == "home"
    expect report.int_at("routes.size") == 4
    expect report.json_at("routes.1")
      == `{"steps":[{"kind":"screen","screens":["pay"]}],"base":{"sessions":1,"percent":50.0},`
        + `"target":{"sessions":1,"percent":100.0},"change":50.0}`
  })
}

test "a comparison keeps what's rare in just one version, with the largest change first" {
  with_server(() => {
    for i, route in ["help a", "help a", "help b b", "help c"] { _ = post("old{i}", route) }
    _ = post("new", "help b b", version: "2.0")
    report = compare("screen=help&direction=after&base=1.0&target=2.0&min_percent=50")
    expect report.int_at("routes.size") == 2
    expect report.json_at("routes.0.change") == "75.0"
      and report.json_at("routes.1.change") == "-50.0"
    expect report.int_at("loops.0.base.sessions") == 1
      and report.json_at("looping.change") == "75.0"
  })
}

test "a comparison counts the loops that include the chosen view" {
  with_server(() => {
    _ = post("a", "pay error pay error", version: "1")
    _ = post("b", "pay done", version: "1")
    _ = post("c", "pay error pay error pay error", version: "2")
    _ = post("d", "PayVC error pay error", version: "2")
    _ = map_name("PayVC", "pay")
    report = compare("screen=pay&direction=after&base=1&target=2")
    counts = `"base":{"sessions":1,"percent":50.0},"target":{"sessions":2,"percent":100.0},`
      + `"change":50.0`
    expect report.json_at("looping") == `{` + counts + `}`
    expect report.json_at("loops") == `[{"screens":["error","pay"],` + counts + `}]`
  })
}

test "a version with no sessions can't be compared" {
  with_server(() => {
    _ = post("s", "help")
    expect compare("screen=help&direction=after&base=1.0&target=2.0").text_at("error")
      == "no_sessions"
    expect compare("screen=help&direction=after&base=2.0&target=1.0").status() == 404
    expect compare("screen=help&direction=after&base=1.0").status() == 400
  })
}

test "a refused comparison doesn't deny the sessions of other days" {
  with_server(() => {
    _ = post("s", "help")
    _ = post("t", "help", version: "2.0")
    refused = compare("screen=help&direction=after&base=1.0&target=2.0&first_day=2027-03-02")
    expect refused.status() == 404
    expect refused.text_at("message")
      == "One of the versions has no sessions for that screen and range of days."
  })
}

// The simulated clock starts on 2027-03-01.
test "a report can be narrowed to the days on which sessions first arrived" {
  with_server(() => {
    for session in ["a", "b", "c"] {
      _ = post(session, "home help")
      scenarios.move_clock(24h)
    }

    _ = post("a", "_ _ cards")
    for (days, sessions) in [
      ("first_day=2027-03-02", 2),
      ("last_day=2027-03-01", 1),
      ("first_day=2027-03-02&last_day=2027-03-02", 1),
      ("first_day=2027-03-04", 0),
    ] {
      expect paths("screen=help&direction=after&{days}").int_at("tree.sessions") == sessions
    }

    expect main_path("screen=help&direction=after&last_day=2027-03-01") == "help cards"
  })
}

test "a day ends at midnight UTC" {
  with_server(() => {
    scenarios.move_clock(14h + 58m)  // from just after 09:00
    _ = post("a", "help")
    scenarios.move_clock(2m)
    _ = post("b", "help")
    for days in ["last_day=2027-03-01", "first_day=2027-03-02"] {
      expect paths("screen=help&direction=after&{days}").int_at("tree.sessions") == 1
    }
  })
}

// Reports find sessions by a key's first parts, which mustn't match a longer name or another case.
test "names and versions that start alike are kept apart" {
  names = ["a", "A", "ab", "a\u{0}", "a\u{0}b", "a\u{1}", "a/", "é"]
  with_server(() => {
    for i, screen in names {
      for j, version in names {
        view = json.object().put("sequence", 1).put("screen", screen).finish()
        body = "\{\"session\":\"{i} {j}\",\"version\":{json.quote(version)},\"views\":[{view}]}"
        expect client("app").post("/views", body).status() == 200
      }
    }

    for name in names {
      query =
        "screen={name.percent_encode()}&direction=after&first_day=0001-01-01&last_day=9999-12-31"
      expect paths(query).int_at("tree.sessions") == names.size
      expect paths("{query}&version={name.percent_encode()}").int_at("tree.sessions") == 1
    }
  })
}

fn post_ways_from_pay() {
  post_each(["pay _ done", "pay _ home", "pay home", "_ pay home"])
}

test "a report can be narrowed to the sessions that showed a screen earlier, or didn't" {
  with_server(() => {
    post_ways_to_help()
    expect verdicts(before_help) == "5/0/0"
    expect verdicts("{before_help}&earlier=pay") == "2/2/1"
    expect paths("{before_help}&earlier=pay").int_at("looping") == 1
    expect verdicts("{before_help}&not_earlier=pay") == "2/2/1"
    expect paths("{before_help}&not_earlier=pay").int_at("looping") == 0
    expect beyond("{before_help}&not_earlier=pay") == "cards 1, ending 1"
    expect verdicts("{before_help}&earlier=pay&not_earlier=pay") == "0/4/1"
    expect verdicts("{before_help}&earlier=home&earlier=cards&depth=1") == "1/3/1"
  })
}

test "a gap makes a condition unsure, unless a stored view or another condition settles it" {
  with_server(() => {
    post_ways_from_pay()
    expect verdicts("{after_pay}&later=done") == "1/2/1"
    expect beyond("{after_pay}&later=done") == "gap 1"
    expect verdicts("{after_pay}&not_later=done") == "2/1/1"
    expect verdicts("{after_pay}&earlier=cards") == "0/3/1"
    expect verdicts("{after_pay}&earlier=cards&later=done") == "0/4/0"
    expect verdicts("{after_pay}&later=done&follow=home") == "0/2/2"
  })
}

test "a late view settles an unsure session" {
  (late, settled) = each(("_ error", "1/0/0"), ("_ cards", "0/1/0"))
  with_server(() => {
    _ = post("s", "home _ help")
    expect verdicts("{before_help}&earlier=error") == "0/0/1"
    _ = post("s", late)
    expect verdicts("{before_help}&earlier=error") == settled
  })
}

test "a condition takes any of a screen's names, and is judged from the chosen view alone" {
  with_server(() => {
    _ = post("s", "help pay HelpVC")
    _ = map_name("HelpVC", "help")
    after_help = "screen=help&direction=after"
    expect verdicts("{after_help}&later=HelpVC") == "1/0/0"
    expect verdicts("{after_help}&later=help") == "1/0/0"
    expect verdicts("{after_help}&not_later=HelpVC") == "0/1/0"
    expect verdicts("{after_help}&earlier=help") == "0/1/0"
    expect verdicts("{after_help}&visit=last&later=help") == "0/1/0"
    expect verdicts("{after_help}&visit=last&earlier=HelpVC") == "1/0/0"
    expect verdicts("{after_help}&visit=last&not_earlier=HelpVC") == "0/1/0"
    expect verdicts("{after_pay}&follow=HelpVC") == "1/0/0"
    expect beyond(after_pay) == "help 1"
  })
}

test "`follow` goes a view at a time, whatever the tree folds and however deep it is" {
  with_server(() => {
    post_ways_to_help()
    expect verdicts("{before_help}&follow=error") == "2/2/1"
    report = paths("{before_help}&follow=error")
    branches = json.parse(report.body).at("tree").at("branches").decode<List<tree.Label>>()
    expect branches == [
      tree.Label { kind: :screen, screens: ["error"] },
      tree.Label { kind: :circle, screens: ["pay", "error"] },
    ]
    expect report.int_at("tree.branches.0.sessions") == 1
    expect report.int_at("tree.branches.1.sessions") == 1

    expect verdicts("{before_help}&follow=error&follow=pay&depth=1") == "2/2/1"
    expect verdicts("{before_help}&follow=pay&follow=error") == "0/4/1"
    expect verdicts("{before_help}&follow=error&follow=pay&follow=error") == "1/3/1"
  })
}

test "`follow` stops at the first gap, difference or end" {
  with_server(() => {
    _ = post("s", "_ home pay _ done")
    expect verdicts("{after_pay}&follow=error&follow=cards") == "0/0/1"
    expect verdicts("screen=home&direction=after&follow=error&follow=cards") == "0/1/0"
    expect verdicts("screen=done&direction=after&follow=home") == "0/1/0"
    expect verdicts("screen=home&direction=before&follow=login&follow=splash") == "0/0/1"
  })
}

test "following a rare screen opens it up" {
  with_server(() => {
    post_each(List.filled(198, "home a"[..]) + ["home b c", "home b d"])
    query = "screen=home&direction=after&min_percent=5"
    expect paths(query).int_at("tree.other") == 2
    expect beyond(query) == "a 198, b 2"

    expect verdicts("{query}&follow=b") == "2/198/0"
    report = paths("{query}&follow=b")
    expect report.int_at("min_sessions") == 1
    expect main_path("{query}&follow=b") == "home b c"
    expect report.json_at("tree.branches.0.branches.1.screens") == `["d"]`
  })
}

test "a report takes 20 condition values in all" {
  extra = each("earlier", "later", "not_earlier", "not_later", "follow")
  with_server(() => {
    _ = post("s", "home" + " a".repeat(10))
    query = "screen=home&direction=after" + "&follow=a&later=a".repeat(10)
    expect verdicts(query) == "1/0/0"
    expect compare("{query}&base=1.0&target=1.0").status() == 200
    for reply in [paths("{query}&{extra}=a"), compare("{query}&{extra}=a&base=1.0&target=1.0")] {
      expect reply.status() == 400
      expect reply.text_at("message") == "a report takes at most 20 condition values"
    }
  })
}

test "a comparison gives each verdict as a share of the version, and the rest of those matched" {
  with_server(() => {
    post_each(["error help", "error done", "error done", "error _ done"], version: "1")
    post_each(["error pay error pay help", "error done"], version: "2")
    query = "screen=error&direction=after&base=1&target=2"
    report = compare("{query}&later=help")
    doc = json.parse(report.body)
    expect pair_line(doc.at("matched")) == "1 (250) to 1 (500) is 250"  // in tenths of a percent
    expect pair_line(doc.at("left_out")) == "2 (500) to 1 (500) is 0"
    expect pair_line(doc.at("unsure")) == "1 (250) to 0 (0) is -250"
    expect report.int_at("base_sessions") == 1 and report.int_at("target_sessions") == 1
    expect pair_line(doc.at("looping")) == "0 (0) to 1 (1000) is 1000"

    refused = compare("{query}&later=pay")
    expect refused.status() == 404 and refused.text_at("error") == "no_sessions"
    expect refused.text_at("message").ends_with("that match the conditions.")
  })
}

test "`beyond` shows what's one view past those followed, however the tree folds it" {
  with_server(() => {
    post_ways_to_help()
    expect paths(before_help).json_at("beyond")
      == `{"screens":[{"screen":"error","sessions":2},{"screen":"cards","sessions":1}],`
        + `"other":0,"gap":1,"ending":1}`
    expect beyond("{before_help}&follow=error") == "pay 2"
    expect beyond("{before_help}&follow=error&follow=pay&depth=1") == "error 1, home 1"
    expect verdicts("{before_help}&follow=error&follow=pay&follow=home") == "1/3/1"
    expect beyond("{before_help}&follow=error&follow=pay&follow=home") == "ending 1"
    expect beyond("{before_help}&follow=cards&follow=home") == "ending 1"
    expect beyond("{before_help}&follow=loans") == ""
  })
}

test "`beyond` lists the 50 most common screens" {
  with_server(() => {
    for number in reverse 10..62 { _ = post("{number}", "home s{number}") }
    _ = post("again", "home s61")
    once = List.filled_by(49, at => "s{at + 10} 1").join(", ")
    expect beyond("screen=home&direction=after") == "s61 2, {once}, other 2"
  })
}

test "`beyond` breaks ties in the order of /screens" {
  names = ["é", "b", "a/", "a\u{1}", "a\u{0}b", "a\u{0}", "a", "B", "9", "10", "😀", "\u{ff5e}"]
  with_server(() => {
    for at, name in names { expect post("{at}", "! {name}").status() == 200 }
    doc = json.parse(client("analyst").get("/screens").body)
    var listed = List<Text>()
    for row in doc.at("screens").items() { listed.push("{row.at("screen").text()} 1") }
    expect listed.size == names.size + 1
    expect beyond("screen=!&direction=after") == listed[1..].join(", ")
  })
}

fn post_ways_from_review() {
  post_each(["review spinner done", "review done", "review spinner spinner done"])
}

test "hiding a screen joins the routes that it split, for that one report" {
  with_server(() => {
    post_ways_from_review()
    joined = paths("{after_review}&hide=spinner")
    expect joined.json_at("hidden") == `["spinner"]` and joined.int_at("looping") == 0
    expect main_path("{after_review}&hide=spinner") == "review done"
    expect joined.int_at("tree.branches.size") == 1 and joined.int_at("tree.branches.0.ending") == 3

    split = paths(after_review)
    expect split.json_at("hidden") == "[]" and split.int_at("looping") == 1
    expect split.int_at("tree.branches.size") == 3
  })
}

test "a hidden view takes none of the depth" {
  with_server(() => {
    _ = post("s", "home toast pay spinner done")
    for (from, route) in [
      ("home&direction=after", "home pay done"),
      ("done&direction=before", "done pay home"),
    ] {
      query = "screen={from}&hide=toast&hide=spinner&depth=2"
      expect main_path(query) == route
      expect paths(query).int_at("tree.branches.0.branches.0.ending") == 1
      expect paths(query).json_at("hidden") == `["spinner","toast"]`
    }
  })
}

test "hiding a screen shows the loop and the backtracks that it broke up" {
  with_server(() => {
    _ = post("s", "home pay spinner error pay error help")
    expect loops(before_help) == "0 looping"

    query = "{before_help}&hide=spinner"
    expect main_path(query) == "help loop(pay,error) home"
    expect paths(query).json_at("tree.branches.0.laps") == `[{"laps":2,"sessions":1}]`
    expect loops(query) == "1 looping, 1 of (error pay)"
    expect paths(query).json_at("backtracks")
      == `[{"screen":"error","via":"pay","sessions":1},{"screen":"pay","via":"error","sessions":1}]`
  })
}

test "a backtrack by way of a hidden screen is a screen twice running" {
  with_server(() => {
    _ = post("s", "home pay spinner pay")
    plain = paths("screen=home&direction=after")
    expect plain.int_at("looping") == 0 and plain.int_at("backtracking") == 1

    query = "screen=home&direction=after&hide=spinner"
    expect tree_lines(query)
      == ["home: 1 = 1 + 0 + 0", "home(pay): 1 = 0 + 1 + 0", "home(pay): 1 went round 2 times"]
    expect paths(query).int_at("looping") == 1 and paths(query).int_at("backtracking") == 0
  })
}

test "a session that has only hidden views further on ends" {
  query = "screen=home&direction={each("before", "after")}&hide=splash&hide=spinner"
  with_server(() => {
    _ = post("s", "splash home spinner")
    expect tree_lines(query) == ["home: 1 = 0 + 1 + 0"]
    expect beyond(query) == "ending 1"
  })
}

test "hiding a screen never hides a gap, and gaps that it brings together are one" {
  (screens, route) = each(
    ("review spinner _ done", "review gap() done"),
    ("review _ spinner done", "review gap() done"),
    ("review _ spinner _ done", "review gap() done"),
    ("review pay spinner _ pay", "review pay gap() pay"),
    ("review _ spinner", "review gap()"),
  )

  with_server(() => {
    _ = post("s", screens)
    expect main_path("{after_review}&hide=spinner") == route
    expect verdicts("{after_review}&hide=spinner&not_later=help") == "0/0/1"
  })
}

test "`follow` and `beyond` pass over hidden views" {
  with_server(() => {
    post_ways_from_review()
    expect beyond("{after_review}&hide=spinner") == "done 3"
    expect verdicts("{after_review}&hide=spinner&follow=done") == "3/0/0"
    expect beyond("{after_review}&hide=spinner&follow=done") == "ending 3"
    expect verdicts("{after_review}&follow=done") == "1/2/0"
    expect beyond("screen=done&direction=before&hide=spinner") == "review 3"
  })
}

test "`follow` and `beyond` stop at a gap on either side of a hidden view" {
  screens = each("review spinner _ done", "review _ spinner done", "review _ spinner")
  with_server(() => {
    _ = post("s", screens)
    expect verdicts("{after_review}&hide=spinner&follow=done") == "0/0/1"
    expect beyond("{after_review}&hide=spinner") == "gap 1"
  })
}

fn post_renamed_spinner() {
  post_each(["review LoadingVC done"], version: "1")
  post_each(["review spinner done", "review done"], version: "2")
  expect map_name("LoadingVC", "spinner").status() == 200
}

test "a screen is hidden under all of its names, whichever is given" {
  with_server(() => {
    post_renamed_spinner()
    query = "{after_review}&base=1&target=2"
    report = compare("{query}&hide=LoadingVC")
    expect report.json_at("hidden") == `["spinner"]`
    expect compared_lines(json.parse(report.body).at("routes"), route_text)
      == ["done 1 (1000) to 2 (1000) is 0"]
    expect compare("{query}&hide=spinner").body == report.body
    expect compare("{query}&hide=spinner&hide=LoadingVC").body == report.body
  })
}

// Asks both routes about the data of `post_renamed_spinner`.
fn both_reports(query: Str) -> List<Reply> { [paths(query), compare("{query}&base=1&target=2")] }

test "the chosen screen can't be hidden, nor one that a condition names, under any of its names" {
  with_server(() => {
    post_renamed_spinner()
    for reply in both_reports("{after_review}&hide=review") { expect blamed(reply) == "hide" }
    for name in ["spinner", "LoadingVC"] {
      for other in ["spinner", "LoadingVC"] {
        hide = "hide=alert&hide={name}&hide=toast"
        for reply in both_reports("screen={other}&direction=after&{hide}") {
          expect blamed(reply) == "hide"
        }

        for condition in model.Parameter.all {
          for reply in both_reports("{after_review}&{hide}&{condition.name}={other}") {
            expect blamed(reply) == "hide"
          }
        }
      }
    }
  })
}

test "a report takes 10 `hide` values, apart from its 20 condition values" {
  with_server(() => {
    post_renamed_spinner()
    query = after_review + "&hide=spinner".repeat(10) + "&later=done".repeat(20)
    for reply in both_reports(query) { expect reply.json_at("hidden") == `["spinner"]` }
    for hide in [
      "&hide=spinner".repeat(11),
      "&hide=",
      "&hide=toast&hide",
      "&hide={"x".repeat(201)}",
    ] {
      for reply in both_reports("{after_review}{hide}") { expect blamed(reply) == "hide" }
    }
  })
}

test "hiding a screen that nobody saw changes only `hidden`" {
  with_server(() => {
    post_renamed_spinner()
    plain = both_reports(after_review)
    for at, reply in both_reports("{after_review}&hide=nobody") {
      expect reply.json_at("hidden") == `["nobody"]`
      expect reply.body == plain[at].body.replace(`"hidden":[]`, `"hidden":["nobody"]`)
    }
  })
}

test "`hidden` is in the order of /screens" {
  names = ["é", "b", "a/", "a\u{1}", "a\u{0}", "a", "B", "10", "😀", "\u{ff5e}"]
  with_server(() => {
    for at, name in names { expect post("{at}", "! {name}").status() == 200 }
    doc = json.parse(client("analyst").get("/screens").body)
    var listed = List<Text>()
    for row in doc.at("screens").items() { listed.push(row.at("screen").text()) }
    hide = names.map(name => "&hide={name.percent_encode()}").join("")
    report = json.parse(paths("screen=!&direction=after{hide}").body)
    expect report.at("hidden").decode<List<Text>>() == listed[1..]
  })
}

test "a version that loses views is shown to have gaps where it seems to have cured a loop" {
  with_server(() => {
    post_each(["pay error pay error help"], version: "1")
    post_each(["pay _ pay error help"], version: "2")
    doc = json.parse(compare("{before_help}&base=1&target=2").body)
    expect pair_line(doc.at("looping")) == "1 (1000) to 0 (0) is -1000"
    expect pair_line(doc.at("gapped")) == "0 (0) to 1 (1000) is 1000"
    expect doc.at("unseen").decode<List<Text>>() == []
    for (depth, gapped) in [("", 1), ("&depth=3", 1), ("&depth=2", 0)] {
      expect paths("{before_help}{depth}").int_at("gapped") == gapped
    }
  })
}

test "`gapped` counts each matched session once, wherever the tree puts it" {
  with_server(() => {
    post_each([
      "home _ pay _ done",
      "home pay error pay error _ done",
      "_ home cards",
      "home _ spinner",
    ])

    after_home = "screen=home&direction=after"
    for (extra, gapped) in [
      ("", 3),
      ("&min_percent=100", 3),
      ("&hide=spinner", 3),
      ("&depth=2", 3),
      ("&depth=1", 2),
      ("&follow=pay", 1),
    ] {
      expect paths("{after_home}{extra}").int_at("gapped") == gapped
    }

    expect verdicts("{after_home}&follow=pay") == "1/1/2"
    expect paths("screen=home&direction=before").int_at("gapped") == 1
    expect paths("screen=nobody&direction=before").int_at("gapped") == 0
  })
}

test "a screen that a condition names and nobody saw is listed in `unseen`" {
  with_server(() => {
    post_each(["error DoneVC"], version: "1")
    post_each(["error"], version: "2")
    _ = map_name("DoneVC", "done")
    _ = map_name("ChatVC", "chat")
    after_error = "screen=error&direction=after"
    for (extra, counts, unseen) in [
      ("", "2/0/0", `[]`),
      ("&not_later=Done", "2/0/0", `["Done"]`),
      ("&not_later=done", "1/1/0", `[]`),
      ("&not_later=done&version=2", "1/0/0", `[]`),
      ("&not_later=done&first_day=2027-03-02", "0/0/0", `[]`),
      ("&not_later=DoneV&not_later=erro", "2/0/0", `["DoneV","erro"]`),
      ("&later=ChatVC&follow=chat&not_earlier=Zed&hide=nobody", "0/2/0", `["Zed","chat"]`),
    ] {
      expect verdicts("{after_error}{extra}") == counts
      expect paths("{after_error}{extra}").json_at("unseen") == unseen
    }

    expect compare("{after_error}&base=1&target=2").json_at("unseen") == `[]`
    expect compare("{after_error}&base=1&target=2&not_later=Done").json_at("unseen") == `["Done"]`
  })
}

fn post_to_full_disk() {
  scenarios.set_disk_fault(:full)
  expect post("unlucky", "home help").status() == 507
  scenarios.set_disk_fault(:ok)
}

test "/healthz fails for a minute after the store fails to save a batch" {
  with_server(() => {
    _ = post("s", "home help")
    expect post("s", "").status() == 400
    expect anonymous().post("/views", `{}`).status() == 401
    expect post("s", "cards").status() == 409
    scenarios.wait(1s)
    expect health() == 200

    post_to_full_disk()
    for (time, status) in [(1s, 503), (49s, 503), (9s, 503), (2s, 200)] {
      scenarios.wait(time)
      expect health() == status
      expect paths(before_help).int_at("matched") == 1
    }
  })
}

type Trouble = full_disk | failed_sync | lost_files | damaged_row

fn server_files() -> List<Text> { scenarios.main_host().edit_disk(disk => disk.files.keys()) }

test "/healthz fails for as long as batches do, whatever is wrong with the store" {
  trouble = each(Trouble.all)
  with_server(() => {
    _ = post("s", "welcome")
    match trouble {
      :full_disk => scenarios.set_disk_fault(:full)
      :failed_sync => scenarios.set_disk_fault(:error)
      :lost_files => for path in server_files() { scenarios.remove_file(path) }
      :damaged_row => {
        sim.allow_panics(3)  // That's how the library stops a request that reads one.
        damage_rows("welcome")
      }
    }

    // The store gives the first batch another reason than it gives those after it.
    for _ in 0..3 {
      expect health() == 200
      expect post("s", "_ help").status() >= 500
      scenarios.wait(1s)
      expect health() == 503
      scenarios.wait(60s)
    }
  })
}

test "the minute runs from the latest failure, whatever is saved meanwhile or the date does" {
  jump = each(-1h, 1h)
  with_server(() => {
    post_to_full_disk()
    scenarios.wait(40s)
    post_to_full_disk()
    scenarios.move_clock(jump)
    scenarios.wait(58s)
    expect post("s", "home").status() == 200
    expect health() == 503
    scenarios.wait(3s)
    expect health() == 200
  })
}

test "/healthz isn't failed by a mapping that can't be saved" {
  with_server(() => {
    scenarios.set_disk_fault(:error)
    expect map_name("a", "b").status() == 503
    scenarios.wait(1s)
    expect health() == 200
  })
}

fn serve_on_shared_turns() -> u8 {
  serve() catch _ { return 1 }
  0
}

// A scene's reports take no time, so these tests hold turns themselves.
fn with_shared_turns(scenario: fn()) {
  scenarios.run(serve_on_shared_turns, settings: tokens, () => {
    _ = post("s", "home help")
    scenario()
  })
}

// Takes `count` turns, and then runs `meanwhile`. They're given up `time` after that starts.
fn hold_turns(count: Int, time: Duration, meanwhile: fn()) {
  _ = tasks.all(
    () => {
      scenarios.wait(1s)
      meanwhile()
    },
    () => tasks.each_index(count, _ => in_turn(() => { _ = tasks.sleep(time + 1s) })),
  )
}

// Asks /paths for an even number and /compare for an odd one, and hangs up after `patience`.
fn ask_for_report(number: Int, patience: Duration = 5m) -> Reply {
  targets = ["/paths?{before_help}", "/compare?{before_help}&base=1.0&target=1.0"]
  client("analyst").with_timeout(patience).get(targets[number % 2])
}

fn expect_two_turns() {
  hold_turns(1, 5s, () => { expect ask_for_report(0, patience: 1s).end is :status(200) })
  hold_turns(2, 5s, () => { expect ask_for_report(1, patience: 1s).end is :gave_up })
}

test "reports wait for a turn, and then get the reply that they'd get alone" {
  with_shared_turns(() => {
    alone = [ask_for_report(0).body, ask_for_report(1).body]
    began = Clock.monotonic()
    simulate(only: [], () => hold_turns(2, 5s, () => tasks.each_index(6, at => {
      expect ask_for_report(at).body == alone[at % 2]
      expect Clock.monotonic() - began >= 5s
    })))
  })
}

fn expect_other_routes_to_answer() {
  scenarios.wait(1s)
  began = Clock.monotonic()
  expect post("t", "home").status() == 200 and health() == 200
  expect map_name("a", "b").status() == 200
  expect client("admin").delete("/names?screen=a").status() == 204
  for path in ["/screens", "/names"] { expect client("analyst").get(path).status() == 200 }
  expect Clock.monotonic() - began < 1s
}

test "no other route waits for a turn" {
  with_shared_turns(() => hold_turns(2, 100s, () => {
    _ = tasks.all(expect_other_routes_to_answer, () => tasks.map_index(6, at => ask_for_report(at)))
  }))
}

test "waiting counts toward a report's two minutes" {
  (held, status) = each((119s, 200), (121s, 504))
  with_shared_turns(() => {
    hold_turns(
      2,
      held,
      () => for reply in tasks.map_index(2, at => ask_for_report(at)) {
        expect reply.status() == status
        if status == 504 {
          expect reply.text_at("message") == "the request took too long"
        }
      },
    )

    expect_two_turns()
  })
}

test "no turn is lost to a report that fails, or whose caller hangs up while it waits" {
  with_shared_turns(() => {
    for _ in 0..2 {
      expect compare("{before_help}&base=1.0&target=2.0").status() == 404
      expect paths("{before_help}&hide=help").status() == 400
    }

    hold_turns(
      2,
      5s,
      () => for at in 0..2 { expect ask_for_report(at, patience: 1s).end is :gave_up },
    )

    expect_two_turns()
  })
}

test "nor is one lost to a report that the server stops partway" {
  with_server(() => {
    _ = post("s", "welcome help")
    sim.allow_panics(6)  // At a damaged row, the library stops the read and then its request.
    damage_rows("welcome")
    for at in 0..3 { expect ask_for_report(at).status() == 500 }
  })
}

// With so few screens, generated sessions often share routes and go round loops.
type Slot = a | b | c | d | missing
type Run { slots: List<Slot>, times: Int } where slots.size <= 4 and 1 <= times <= 4
type Day = Int where 1 <= it <= 3  // of March 2027

type Drawn { runs: List<Run>, is_new: Bool, day: Day, split: Int }
  where runs.size <= 4 and 0 <= split <= 9

type DrawnSessions = List<Drawn> where it.size <= 12
type SmallDepth = Int where 1 <= it <= 6
type WholePercent = Int where 1 <= it <= 60

// The app never sends "e", so it's only ever a common name. With none, the mapping is removed.
type Name = a | b | c | d | e
data Renaming { screen: Name, common_name: Name?, day: Day }
type Renamings = List<Renaming> where it.size <= 6

data Condition { parameter: model.Parameter, screen: Name }
type Conditions = List<Condition> where it.size <= 4
type Hide = List<Name> where it.size <= 3

data Asked {
  depth: SmallDepth,
  min_percent: WholePercent,
  first_day: Day? = none,
  last_day: Day? = none,
  conditions: Conditions = [],
  hide: Hide = [],
}

fn Drawn.word(self) -> Text {
  letters = @runs.map(run => {
    run.slots.map(slot => if slot is :missing { "_" } else { slot.name }).join("").repeat(run.times)
  })

  letters.join("")
}

// Posts the views from `from` on, or all of them if that would leave none.
fn post_drawn(id: Str, drawn: Drawn, from: Int) {
  letters = drawn.word().char_list().map(letter => "{letter}")
  later = List.filled_by(letters.size, at => if at < from { "_" } else { "{letters[at]}" })
  batch = [later, letters].first_where(views => views.any(letter => letter != "_")) else return
  expect post(id, batch.join(" "), if drawn.is_new { "2.0" } else { "1.0" }).status() == 200
}

// Each session's later views arrive on its day, and all of its views arrive after the last day.
fn play(sessions: [Drawn], renamings: [Renaming]) -> model.Names {
  var names = model.Names {}
  for day in 1..=3 {
    for at, drawn in sessions {
      if drawn.day == day { post_drawn("s{at}", drawn, from: drawn.split) }
    }

    for renaming in renamings.filter(renaming => renaming.day == day) {
      screen = renaming.screen.name
      reply = match renaming.common_name {
        some(common_name) => map_name(screen, common_name.name)
        none => client("admin").delete("/names?screen={screen}")
      }

      expect reply.status() == names.change(screen, renaming.common_name.map(name => name.name))
    }

    scenarios.move_clock(24h)
  }

  for at, drawn in sessions { post_drawn("s{at}", drawn, from: 0) }
  names
}

fn expect_model_tree(query: Str, words: [Text], question: Question) {
  report = paths(query)
  doc = json.parse(report.body)
  expect doc.at("hidden").decode<List<Text>>() == model.hidden_list(question)
  expect doc.at("unseen").decode<List<Text>>() == model.unseen_list(question)

  // Whatever is hidden or asked for, each session that showed the screen is counted.
  expect report.int_at("matched") + report.int_at("left_out") + report.int_at("unsure")
    == words.count(word => word.contains(question.screen))

  for verdict in ["matched", "left_out", "unsure"] {
    expect report.int_at(verdict)
      == words.count(word => model.verdict_of(word, question) == verdict)
  }

  expect beyond_line(doc.at("beyond")) == model.beyond_line(words, question)

  routes = model.routes_of(words, question)
  var lines = List<Text>()
  add_tree_lines(edit lines, "", doc.at("tree"))
  expect lines.sorted() == model.tree_lines(routes, question)
  expect report.int_at("looping") == routes.count(route => not model.loops_of(route).is_empty())
  expect report.int_at("backtracking")
    == routes.count(route => not model.backtracks_of(route).is_empty())
  expect report.int_at("gapped") == routes.count(route => not model.gaps_of(route).is_empty())
  expect counted_lines(doc.at("loops"), loop_text)
    == model.counted_lines(routes, question, model.loops_of)
  expect counted_lines(doc.at("backtracks"), backtrack_text)
    == model.counted_lines(routes, question, model.backtracks_of)
}

fn expect_model_comparison(
  query: Str,
  base_words: [Text],
  target_words: [Text],
  question: Question,
) {
  (base, target) = (model.routes_of(base_words, question), model.routes_of(target_words, question))
  report = compare("{query}&base=1.0&target=2.0")
  expect (report.status() == 404) == (base.is_empty() or target.is_empty())
  if report.status() == 404 { return }

  doc = json.parse(report.body)
  expect doc.at("hidden").decode<List<Text>>() == model.hidden_list(question)
  expect doc.at("unseen").decode<List<Text>>() == model.unseen_list(question)
  for verdict in ["matched", "left_out", "unsure"] {
    expect pair_line(doc.at(verdict))
      == model.verdict_line(base_words, target_words, question, verdict)
  }

  expect report.int_at("base_sessions") == base.size
  expect report.int_at("target_sessions") == target.size
  expect compared_lines(doc.at("routes"), route_text)
    == model.compared_lines(base, target, question, model.beginnings_of)
  expect compared_lines(doc.at("loops"), loop_text)
    == model.compared_lines(base, target, question, model.loops_of)
  expect compared_lines(doc.at("backtracks"), backtrack_text)
    == model.compared_lines(base, target, question, model.backtracks_of)
  expect pair_line(doc.at("looping")) == model.total_line(base, target, model.loops_of)
  expect pair_line(doc.at("backtracking")) == model.total_line(base, target, model.backtracks_of)
  expect pair_line(doc.at("gapped")) == model.total_line(base, target, model.gaps_of)
}

fn expect_model_reports(sessions: [Drawn], names: model.Names, asked: Asked) {
  Asked { depth, min_percent, first_day, last_day, conditions, hide } = asked
  var options = "depth={depth}&min_percent={min_percent}"
  if first_day is some(day) { options.add("&first_day=2027-03-0{day}") }
  if last_day is some(day) { options.add("&last_day=2027-03-0{day}") }
  for it in conditions { options.add("&{it.parameter.name}={it.screen.name}") }
  for screen in hide { options.add("&hide={screen.name}") }
  if (first_day else 1) > (last_day else 3) {
    expect paths("screen=a&direction=after&{options}").status() == 400
    return
  }

  covered = sessions.filter(drawn => (first_day else 1) <= drawn.day <= (last_day else 3))
  [base, target] = [false, true].map(is_new => {
    covered.filter(drawn => drawn.is_new == is_new).map(drawn => names.renamed(drawn.word()))
  }) else panic("there are two versions")

  renamed = conditions.map(it => model.Condition {
    parameter: it.parameter,
    screen: names.renamed(it.screen.name),
  })

  for screen in ["a", "b"] {
    for (is_before, is_last) in [(false, false), (false, true), (true, false), (true, true)] {
      question = Question {
        screen: names.renamed(screen),
        is_before,
        is_last,
        depth,
        min_percent,
        conditions: renamed,
        hidden: hide.map(it => names.renamed(it.name)),
        stored: sessions.map(drawn => names.renamed(drawn.word())),
      }

      query = "screen={screen}&direction={if is_before { "before" } else { "after" }}"
        + "&visit={if is_last { "last" } else { "first" }}&{options}"

      if model.is_refused(question) {
        expect blamed(paths(query)) == "hide"
        expect blamed(compare("{query}&base=1.0&target=2.0")) == "hide"
        continue
      }

      expect_model_tree(query, copy base + target, question)
      expect_model_tree("{query}&version=2.0", target, question)
      expect_model_comparison(query, base, target, question)
    }
  }
}

test "the reports agree with a plain model" (
  sessions: DrawnSessions,
  renamings: Renamings,
  asked: Asked,
) {
  set_time_limit(5m)
  with_server(() => {
    names = play(sessions, renamings)
    expect_model_reports(sessions, names, Asked {
      depth: asked.depth,
      min_percent: asked.min_percent,
    })

    expect_model_reports(sessions, names, Asked { ..asked, conditions: [], hide: [] })
    expect_model_reports(sessions, names, Asked { ..asked, hide: [] })
    if not asked.hide.is_empty() { expect_model_reports(sessions, names, asked) }
  })
}

fn random_session(edit rng: random.Rng) -> Drawn {
  var runs = List<Run>()
  for _ in 0..rng.between(1, 4) {
    slots = List.filled_by(rng.between(1, 3), _ => Slot.all[rng.below(Slot.all.size)])
    runs.push(Run { slots, times: rng.between(1, 3) })
  }

  Drawn { runs, is_new: rng.chance(0.4), day: rng.between(1, 3), split: rng.below(10) }
}

// Generated sessions are often too few to give long lists and percentages that need rounding.
test "so do the reports on 60 sessions, under several mappings and for each range of days" {
  set_time_limit(5m)
  mappings: List<(Name, Name)> = each([], [(:a, :e), (:c, :e)], [(:c, :a), (:d, :b)])
  renamings = mappings.map(((screen, common_name)) => Renaming { screen, common_name, day: 2 })
  var rng = random.new(1)
  sessions = List.filled_by(60, _ => random_session(edit rng))
  ranges: List<(Day?, Day?)> = [(none, none), (2, none), (none, 2), (2, 2)]
  with_server(() => {
    names = play(sessions, renamings)
    for (first_day, last_day) in ranges {
      expect_model_reports(sessions, names, Asked { depth: 3, min_percent: 5, first_day, last_day })
    }
  })
}

// Generated conditions often match none of a few generated sessions.
test "so do the reports on 60 sessions, for each pair of conditions" {
  set_time_limit(5m)
  first = each(model.Parameter.all)
  var rng = random.new(2)
  sessions = List.filled_by(60, _ => random_session(edit rng))
  with_server(() => {
    names = play(sessions, [Renaming { screen: :d, common_name: :c, day: 2 }])
    for second in model.Parameter.all {
      conditions: Conditions = [
        Condition { parameter: first, screen: :d },
        Condition { parameter: second, screen: [Name.a, Name.b, Name.c][rng.below(3)] },
      ]

      expect_model_reports(sessions, names, Asked { depth: 2, min_percent: 5, conditions })
    }
  })
}

// Generated screens to hide are often refused, since the query also names them.
test "so do the reports on 60 sessions, with screens hidden" {
  set_time_limit(5m)
  hide: Hide = each([:c], [:e], [:d, :c], [:b, :c, :e])
  var rng = random.new(3)
  sessions = List.filled_by(60, _ => random_session(edit rng))
  narrowings: List<List<(model.Parameter, Name)>> = [
    [],
    [(:follow, :a)],
    [(:follow, :b)],
    [(:follow, :b), (:follow, :a)],
    [(:earlier, :b), (:not_later, :a)],
  ]

  with_server(() => {
    names = play(sessions, [Renaming { screen: :d, common_name: :e, day: 2 }])
    for pairs in narrowings {
      conditions = pairs.map(((parameter, screen)) => Condition { parameter, screen })
      expect_model_reports(sessions, names, Asked { depth: 3, min_percent: 2, conditions, hide })
    }
  })
}

// This sends generated requests, and fails if one breaks a rule in state.stet, panics or gets
// a 500.
test "no sequence of requests breaks a rule" (seed: request_search.Seed) {
  request_search.run(with_server, seed, name => {
    _ = post(name, "home pay home pay _ support")
    _ = map_name("support", "help")
    _ = compare("screen=help&direction=before&base=1.0&target=1.0")
    Customer { people: [client("admin"), client("analyst"), client("app")] }
  })
}
