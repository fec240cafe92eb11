// Hiding screens from a report.
import json
import server/scenarios { Reply }
import ../main { with_server }
import ../model
import ../turns { Turns }
import ./calls { after_review, before_help, client, compare, map_name, paths, post, post_each }
import ./replies {
  beyond, blamed, compared_lines, loops, main_path, route_text, tree_lines, verdicts,
}

with scenarios, Turns = turns.new()

fn post_ways_from_review() {
  post_each(["review spinner done", "review done", "review spinner spinner done"])
}

fn post_renamed_spinner() {
  post_each(["review LoadingVC done"], version: "1")
  post_each(["review spinner done", "review done"], version: "2")
  expect map_name("LoadingVC", "spinner").status() == 200
}

// Asks both routes about the data of `post_renamed_spinner`.
fn both_reports(query: Str) -> List<Reply> { [paths(query), compare("{query}&base=1&target=2")] }

test "hiding a screen joins the routes that it split, for that one report" {
  with_server(() => {
    post_ways_from_review()
    joined = paths("{after_review}&hide=spinner")
    expect joined.json_at("hidden") == `["spinner"]` and joined.int_at("looping") == 0
    expect main_path("{after_review}&hide=spinner") == "review done"
    expect joined.int_at("tree.branches.size") == 1 and joined.int_at("tree.branches.0.ending") == 3

    split = paths(after_review)
    expect split.json_at("hidden") == "[]" and split.int_at("looping") == 1
    expect split.int_at("tree.branches.size") == 3
  })
}

test "a hidden view takes none of the depth" {
  with_server(() => {
    _ = post("s", "home toast pay spinner done")
    for (from, route) in [
      ("home&direction=after", "home pay done"),
      ("done&direction=before", "done pay home"),
    ] {
      query = "screen={from}&hide=toast&hide=spinner&depth=2"
      expect main_path(query) == route
      expect paths(query).int_at("tree.branches.0.branches.0.ending") == 1
      expect paths(query).json_at("hidden") == `["spinner","toast"]`
    }
  })
}

test "hiding a screen shows the loop and the backtracks that it broke up" {
  with_server(() => {
    _ = post("s", "home pay spinner error pay error help")
    expect loops(before_help) == "0 looping"

    query = "{before_help}&hide=spinner"
    expect main_path(query) == "help loop(pay,error) home"
    expect paths(query).json_at("tree.branches.0.laps") == `[{"laps":2,"sessions":1}]`
    expect loops(query) == "1 looping, 1 of (error pay)"
    expect paths(query).json_at("backtracks")
      == `[{"screen":"error","via":"pay","sessions":1},{"screen":"pay","via":"error","sessions":1}]`
  })
}

test "a backtrack by way of a hidden screen is a screen twice running" {
  with_server(() => {
    _ = post("s", "home pay spinner pay")
    plain = paths("screen=home&direction=after")
    expect plain.int_at("looping") == 0 and plain.int_at("backtracking") == 1

    query = "screen=home&direction=after&hide=spinner"
    expect tree_lines(query)
      == ["home: 1 = 1 + 0 + 0", "home(pay): 1 = 0 + 1 + 0", "home(pay): 1 went round 2 times"]
    expect paths(query).int_at("looping") == 1 and paths(query).int_at("backtracking") == 0
  })
}

test "a session that has only hidden views further on ends" {
  query = "screen=home&direction={each("before", "after")}&hide=splash&hide=spinner"
  with_server(() => {
    _ = post("s", "splash home spinner")
    expect tree_lines(query) == ["home: 1 = 0 + 1 + 0"]
    expect beyond(query) == "ending 1"
  })
}

test "hiding a screen never hides a gap, and gaps that it brings together are one" {
  (screens, route) = each(
    ("review spinner _ done", "review gap() done"),
    ("review _ spinner done", "review gap() done"),
    ("review _ spinner _ done", "review gap() done"),
    ("review pay spinner _ pay", "review pay gap() pay"),
    ("review _ spinner", "review gap()"),
  )

  with_server(() => {
    _ = post("s", screens)
    expect main_path("{after_review}&hide=spinner") == route
    expect verdicts("{after_review}&hide=spinner&not_later=help") == "0/0/1"
  })
}

test "`follow` and `beyond` pass over hidden views" {
  with_server(() => {
    post_ways_from_review()
    expect beyond("{after_review}&hide=spinner") == "done 3"
    expect verdicts("{after_review}&hide=spinner&follow=done") == "3/0/0"
    expect beyond("{after_review}&hide=spinner&follow=done") == "ending 3"
    expect verdicts("{after_review}&follow=done") == "1/2/0"
    expect beyond("screen=done&direction=before&hide=spinner") == "review 3"
  })
}

test "`follow` and `beyond` stop at a gap on either side of a hidden view" {
  screens = each("review spinner _ done", "review _ spinner done", "review _ spinner")
  with_server(() => {
    _ = post("s", screens)
    expect verdicts("{after_review}&hide=spinner&follow=done") == "0/0/1"
    expect beyond("{after_review}&hide=spinner") == "gap 1"
  })
}

test "a screen is hidden under all of its names, whichever is given" {
  with_server(() => {
    post_renamed_spinner()
    query = "{after_review}&base=1&target=2"
    report = compare("{query}&hide=LoadingVC")
    expect report.json_at("hidden") == `["spinner"]`
    expect compared_lines(json.parse(report.body).at("routes"), route_text)
      == ["done 1 (1000) to 2 (1000) is 0"]
    expect compare("{query}&hide=spinner").body == report.body
    expect compare("{query}&hide=spinner&hide=LoadingVC").body == report.body
  })
}

test "the chosen screen can't be hidden, nor one that a condition names, under any of its names" {
  with_server(() => {
    post_renamed_spinner()
    for reply in both_reports("{after_review}&hide=review") { expect blamed(reply) == "hide" }
    for name in ["spinner", "LoadingVC"] {
      for other in ["spinner", "LoadingVC"] {
        hide = "hide=alert&hide={name}&hide=toast"
        for reply in both_reports("screen={other}&direction=after&{hide}") {
          expect blamed(reply) == "hide"
        }

        for condition in model.Parameter.all {
          for reply in both_reports("{after_review}&{hide}&{condition.name}={other}") {
            expect blamed(reply) == "hide"
          }
        }
      }
    }
  })
}

test "a report takes 10 `hide` values, apart from its 20 condition values" {
  with_server(() => {
    post_renamed_spinner()
    query = after_review + "&hide=spinner".repeat(10) + "&later=done".repeat(20)
    for reply in both_reports(query) { expect reply.json_at("hidden") == `["spinner"]` }
    for hide in [
      "&hide=spinner".repeat(11),
      "&hide=",
      "&hide=toast&hide",
      "&hide={"x".repeat(201)}",
    ] {
      for reply in both_reports("{after_review}{hide}") { expect blamed(reply) == "hide" }
    }
  })
}

test "hiding a screen that nobody saw changes only `hidden`" {
  with_server(() => {
    post_renamed_spinner()
    plain = both_reports(after_review)
    for at, reply in both_reports("{after_review}&hide=nobody") {
      expect reply.json_at("hidden") == `["nobody"]`
      expect reply.body == plain[at].body.replace(`"hidden":[]`, `"hidden":["nobody"]`)
    }
  })
}

test "`hidden` is in the order of /screens" {
  names = ["é", "b", "a/", "a\u{1}", "a\u{0}", "a", "B", "10", "😀", "\u{ff5e}"]
  with_server(() => {
    for at, name in names { expect post("{at}", "! {name}").status() == 200 }
    doc = json.parse(client("analyst").get("/screens").body)
    var listed = List<Text>()
    for row in doc.at("screens").items() { listed.push(row.at("screen").text()) }
    hide = names.map(name => "&hide={name.percent_encode()}").join("")
    report = json.parse(paths("screen=!&direction=after{hide}").body)
    expect report.at("hidden").decode<List<Text>>() == listed[1..]
  })
}
