// GET /compare: two versions side by side, and when that is refused.
import json
import server/scenarios
import ../main { with_server }
import ../turns { Turns }
import ./calls { compare, map_name, post, post_each }
import ./replies { pair_line, route_text }

with scenarios, Turns = turns.new()

test "two versions are compared under their common names" {
  with_server(() => {
    _ = post("a", "pay home pay HelpVC")
    _ = post("b", "cards HelpVC")
    _ = post("c", "pay help", version: "2.0")
    _ = map_name("HelpVC", "help")
    report = compare("screen=help&direction=before&base=1.0&target=2.0")
    expect report.int_at("base_sessions") == 2 and report.int_at("target_sessions") == 1
    expect report.json_at("backtracking")
      == `{"base":{"sessions":1,"percent":50.0},"target":{"sessions":0,"percent":0.0},"change":-50.0}`
    expect report.text_at("backtracks.0.via") == "home"
    expect report.int_at("routes.size") == 4
    expect report.json_at("routes.1")
      == `{"steps":[{"kind":"screen","screens":["pay"]}],"base":{"sessions":1,"percent":50.0},`
        + `"target":{"sessions":1,"percent":100.0},"change":50.0}`
  })
}

test "a comparison keeps what's rare in just one version, with the largest change first" {
  with_server(() => {
    for i, route in ["help a", "help a", "help b b", "help c"] { _ = post("old{i}", route) }
    _ = post("new", "help b b", version: "2.0")
    report = compare("screen=help&direction=after&base=1.0&target=2.0&min_percent=50")
    expect report.int_at("routes.size") == 2
    expect report.json_at("routes.0.change") == "75.0"
      and report.json_at("routes.1.change") == "-50.0"
    expect report.int_at("loops.0.base.sessions") == 1
      and report.json_at("looping.change") == "75.0"
  })
}

test "routes whose changes tie in size are in the order of their steps" {
  with_server(() => {
    post_each(["home b c"], version: "1")
    post_each(["home a d"], version: "2")
    doc = json.parse(compare("screen=home&direction=after&base=1&target=2").body)
    var rows = List<Text>()
    for row in doc.at("routes").items() { rows.push("{route_text(row)} {pair_line(row)}") }
    expect rows == [
      "a 0 (0) to 1 (1000) is 1000",
      "ad 0 (0) to 1 (1000) is 1000",
      "b 1 (1000) to 0 (0) is -1000",
      "bc 1 (1000) to 0 (0) is -1000",
    ]
  })
}

test "a comparison counts the loops that include the chosen view" {
  with_server(() => {
    _ = post("a", "pay error pay error", version: "1")
    _ = post("b", "pay done", version: "1")
    _ = post("c", "pay error pay error pay error", version: "2")
    _ = post("d", "PayVC error pay error", version: "2")
    _ = map_name("PayVC", "pay")
    report = compare("screen=pay&direction=after&base=1&target=2")
    counts = `"base":{"sessions":1,"percent":50.0},"target":{"sessions":2,"percent":100.0},`
      + `"change":50.0`
    expect report.json_at("looping") == `{` + counts + `}`
    expect report.json_at("loops") == `[{"screens":["error","pay"],` + counts + `}]`
  })
}

test "a comparison gives each verdict as a share of the version, and the rest of those matched" {
  with_server(() => {
    post_each(["error help", "error done", "error done", "error _ done"], version: "1")
    post_each(["error pay error pay help", "error done"], version: "2")
    query = "screen=error&direction=after&base=1&target=2"
    report = compare("{query}&later=help")
    doc = json.parse(report.body)
    expect pair_line(doc.at("matched")) == "1 (250) to 1 (500) is 250"  // in tenths of a percent
    expect pair_line(doc.at("left_out")) == "2 (500) to 1 (500) is 0"
    expect pair_line(doc.at("unsure")) == "1 (250) to 0 (0) is -250"
    expect report.int_at("base_sessions") == 1 and report.int_at("target_sessions") == 1
    expect pair_line(doc.at("looping")) == "0 (0) to 1 (1000) is 1000"

    refused = compare("{query}&later=pay")
    expect refused.status() == 404 and refused.text_at("error") == "no_sessions"
    expect refused.text_at("message").ends_with("that match the conditions.")
  })
}

test "a version with no sessions can't be compared" {
  with_server(() => {
    _ = post("s", "help")
    expect compare("screen=help&direction=after&base=1.0&target=2.0").text_at("error")
      == "no_sessions"
    expect compare("screen=help&direction=after&base=2.0&target=1.0").status() == 404
    expect compare("screen=help&direction=after&base=1.0").status() == 400
  })
}

test "a refused comparison doesn't deny the sessions of other days" {
  with_server(() => {
    _ = post("s", "help")
    _ = post("t", "help", version: "2.0")
    refused = compare("screen=help&direction=after&base=1.0&target=2.0&first_day=2027-03-02")
    expect refused.status() == 404
    expect refused.text_at("message")
      == "One of the versions has no sessions for that screen and range of days."
  })
}
