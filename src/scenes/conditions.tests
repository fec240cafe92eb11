// Narrowing a report with conditions, and the screens that it lists in `unseen`.
import json
import server/scenarios
import ../main { with_server }
import ../tree
import ../turns { Turns }
import ./calls {
  after_pay, before_help, compare, map_name, paths, post, post_each, post_ways_to_help,
}
import ./replies { beyond, main_path, verdicts }

with scenarios, Turns = turns.new()

fn post_ways_from_pay() {
  post_each(["pay _ done", "pay _ home", "pay home", "_ pay home"])
}

test "a report can be narrowed to the sessions that showed a screen earlier, or didn't" {
  with_server(() => {
    post_ways_to_help()
    expect verdicts(before_help) == "5/0/0"
    expect verdicts("{before_help}&earlier=pay") == "2/2/1"
    expect paths("{before_help}&earlier=pay").int_at("looping") == 1
    expect verdicts("{before_help}&not_earlier=pay") == "2/2/1"
    expect paths("{before_help}&not_earlier=pay").int_at("looping") == 0
    expect beyond("{before_help}&not_earlier=pay") == "cards 1, ending 1"
    expect verdicts("{before_help}&earlier=pay&not_earlier=pay") == "0/4/1"
    expect verdicts("{before_help}&earlier=home&earlier=cards&depth=1") == "1/3/1"
  })
}

test "a gap makes a condition unsure, unless a stored view or another condition settles it" {
  with_server(() => {
    post_ways_from_pay()
    expect verdicts("{after_pay}&later=done") == "1/2/1"
    expect beyond("{after_pay}&later=done") == "gap 1"
    expect verdicts("{after_pay}&not_later=done") == "2/1/1"
    expect verdicts("{after_pay}&earlier=cards") == "0/3/1"
    expect verdicts("{after_pay}&earlier=cards&later=done") == "0/4/0"
    expect verdicts("{after_pay}&later=done&follow=home") == "0/2/2"
  })
}

test "a late view settles an unsure session" {
  (late, settled) = each(("_ error", "1/0/0"), ("_ cards", "0/1/0"))
  with_server(() => {
    _ = post("s", "home _ help")
    expect verdicts("{before_help}&earlier=error") == "0/0/1"
    _ = post("s", late)
    expect verdicts("{before_help}&earlier=error") == settled
  })
}

test "a condition takes any of a screen's names, and is judged from the chosen view alone" {
  with_server(() => {
    _ = post("s", "help pay HelpVC")
    _ = map_name("HelpVC", "help")
    after_help = "screen=help&direction=after"
    expect verdicts("{after_help}&later=HelpVC") == "1/0/0"
    expect verdicts("{after_help}&later=help") == "1/0/0"
    expect verdicts("{after_help}&not_later=HelpVC") == "0/1/0"
    expect verdicts("{after_help}&earlier=help") == "0/1/0"
    expect verdicts("{after_help}&visit=last&later=help") == "0/1/0"
    expect verdicts("{after_help}&visit=last&earlier=HelpVC") == "1/0/0"
    expect verdicts("{after_help}&visit=last&not_earlier=HelpVC") == "0/1/0"
    expect verdicts("{after_pay}&follow=HelpVC") == "1/0/0"
    expect beyond(after_pay) == "help 1"
  })
}

test "`follow` goes a view at a time, whatever the tree folds and however deep it is" {
  with_server(() => {
    post_ways_to_help()
    expect verdicts("{before_help}&follow=error") == "2/2/1"
    report = paths("{before_help}&follow=error")
    branches = json.parse(report.body).at("tree").at("branches").decode<List<tree.Label>>()
    expect branches == [
      tree.Label { kind: :screen, screens: ["error"] },
      tree.Label { kind: :circle, screens: ["pay", "error"] },
    ]
    expect report.int_at("tree.branches.0.sessions") == 1
    expect report.int_at("tree.branches.1.sessions") == 1

    expect verdicts("{before_help}&follow=error&follow=pay&depth=1") == "2/2/1"
    expect verdicts("{before_help}&follow=pay&follow=error") == "0/4/1"
    expect verdicts("{before_help}&follow=error&follow=pay&follow=error") == "1/3/1"
  })
}

test "`follow` stops at the first gap, difference or end" {
  with_server(() => {
    _ = post("s", "_ home pay _ done")
    expect verdicts("{after_pay}&follow=error&follow=cards") == "0/0/1"
    expect verdicts("screen=home&direction=after&follow=error&follow=cards") == "0/1/0"
    expect verdicts("screen=done&direction=after&follow=home") == "0/1/0"
    expect verdicts("screen=home&direction=before&follow=login&follow=splash") == "0/0/1"
  })
}

test "following a rare screen opens it up" {
  with_server(() => {
    post_each(List.filled(198, "home a"[..]) + ["home b c", "home b d"])
    query = "screen=home&direction=after&min_percent=5"
    expect paths(query).int_at("tree.other") == 2
    expect beyond(query) == "a 198, b 2"

    expect verdicts("{query}&follow=b") == "2/198/0"
    report = paths("{query}&follow=b")
    expect report.int_at("min_sessions") == 1
    expect main_path("{query}&follow=b") == "home b c"
    expect report.json_at("tree.branches.0.branches.1.screens") == `["d"]`
  })
}

test "a report takes 20 condition values in all" {
  extra = each("earlier", "later", "not_earlier", "not_later", "follow")
  with_server(() => {
    _ = post("s", "home" + " a".repeat(10))
    query = "screen=home&direction=after" + "&follow=a&later=a".repeat(10)
    expect verdicts(query) == "1/0/0"
    expect compare("{query}&base=1.0&target=1.0").status() == 200
    for reply in [paths("{query}&{extra}=a"), compare("{query}&{extra}=a&base=1.0&target=1.0")] {
      expect reply.status() == 400
      expect reply.text_at("message") == "a report takes at most 20 condition values"
    }
  })
}

test "a screen that a condition names and nobody saw is listed in `unseen`" {
  with_server(() => {
    post_each(["error DoneVC"], version: "1")
    post_each(["error"], version: "2")
    _ = map_name("DoneVC", "done")
    _ = map_name("ChatVC", "chat")
    after_error = "screen=error&direction=after"
    for (extra, counts, unseen) in [
      ("", "2/0/0", `[]`),
      ("&not_later=Done", "2/0/0", `["Done"]`),
      ("&not_later=done", "1/1/0", `[]`),
      ("&not_later=done&version=2", "1/0/0", `[]`),
      ("&not_later=done&first_day=2027-03-02", "0/0/0", `[]`),
      ("&not_later=DoneV&not_later=erro", "2/0/0", `["DoneV","erro"]`),
      ("&later=ChatVC&follow=chat&not_earlier=Zed&hide=nobody", "0/2/0", `["Zed","chat"]`),
    ] {
      expect verdicts("{after_error}{extra}") == counts
      expect paths("{after_error}{extra}").json_at("unseen") == unseen
    }

    expect compare("{after_error}&base=1&target=2").json_at("unseen") == `[]`
    expect compare("{after_error}&base=1&target=2&not_later=Done").json_at("unseen") == `["Done"]`
  })
}

test "a refused comparison has no `unseen`, and /paths lists the screen until any version has it" {
  with_server(() => {
    post_each(["home b c"], version: "1")
    post_each(["home a d"], version: "2")
    query = "screen=home&direction=after&later=Zed"
    refused = compare("{query}&base=1&target=2")
    expect refused.status() == 404 and refused.text_at("error") == "no_sessions"
    expect not refused.contains("unseen")
    expect verdicts(query) == "0/2/0" and paths(query).json_at("unseen") == `["Zed"]`

    post_each(["Zed"], version: "3")
    expect verdicts(query) == "0/2/0" and paths(query).json_at("unseen") == `[]`
  })
}
