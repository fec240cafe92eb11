// Missing views, in the tree and in `gapped`. What a gap does to a loop, a condition or a hidden
// screen is tested with those.
import json
import server/scenarios
import ../main { with_server }
import ../turns { Turns }
import ./calls { before_help, compare, paths, post, post_each }
import ./replies { main_path, pair_line, verdicts }

with scenarios, Turns = turns.new()

test "a missing number is a gap until its view arrives" {
  with_server(() => {
    _ = post("s", "_ cards _ help _ _ home")
    expect main_path("screen=help&direction=before") == "help gap() cards gap()"
    expect main_path("screen=help&direction=after") == "help gap() home"
    _ = post("s", "login _ freeze")
    expect main_path("screen=help&direction=before") == "help freeze cards login"
  })
}

test "`gapped` counts each matched session once, wherever the tree puts it" {
  with_server(() => {
    post_each([
      "home _ pay _ done",
      "home pay error pay error _ done",
      "_ home cards",
      "home _ spinner",
    ])

    after_home = "screen=home&direction=after"
    for (extra, gapped) in [
      ("", 3),
      ("&min_percent=100", 3),
      ("&hide=spinner", 3),
      ("&depth=2", 3),
      ("&depth=1", 2),
      ("&follow=pay", 1),
    ] {
      expect paths("{after_home}{extra}").int_at("gapped") == gapped
    }

    expect verdicts("{after_home}&follow=pay") == "1/1/2"
    expect paths("screen=home&direction=before").int_at("gapped") == 1
    expect paths("screen=nobody&direction=before").int_at("gapped") == 0
  })
}

test "a version that loses views is shown to have gaps where it seems to have cured a loop" {
  with_server(() => {
    post_each(["pay error pay error help"], version: "1")
    post_each(["pay _ pay error help"], version: "2")
    doc = json.parse(compare("{before_help}&base=1&target=2").body)
    expect pair_line(doc.at("looping")) == "1 (1000) to 0 (0) is -1000"
    expect pair_line(doc.at("gapped")) == "0 (0) to 1 (1000) is 1000"
    expect doc.at("unseen").decode<List<Text>>() == []
    for (depth, gapped) in [("", 1), ("&depth=3", 1), ("&depth=2", 0)] {
      expect paths("{before_help}{depth}").int_at("gapped") == gapped
    }
  })
}
