// GET /paths: its tree, and which sessions it finds and counts.
import json
import tasks
import server/scenarios
import ../main { with_server }
import ../turns { Turns }
import ./calls { client, map_name, paths, post, post_each }
import ./replies { main_path, tree_lines }

with scenarios, Turns = turns.new()

test "the tree shows what people did before a screen" {
  with_server(() => {
    _ = post("a", "home pay error pay error help")
    _ = post("b", "help home")
    _ = post("c", "home cards")
    expect paths("screen=help&direction=before&depth=1").json_at("tree")
      == `{"kind":"screen","screens":["help"],"sessions":2,"continuing":1,"ending":1,"other":0,`
        + `"branches":[{"kind":"loop","screens":["pay","error"],"laps":[{"laps":2,"sessions":1}],`
        + `"sessions":1,"continuing":0,"ending":0,"other":1,"branches":[]}]}`
  })
}

test "branches that tie go by kind and then by name, whichever session came first" {
  sessions: List<Str> = ["home a a", "home _ a", "home b", "home B", "home a"]
  posted = each(sessions, sessions.reversed())
  with_server(() => {
    post_each(posted)
    expect tree_lines("screen=home&direction=after") == [
      "home: 5 = 5 + 0 + 0",
      "homeB: 1 = 0 + 1 + 0",
      "homea: 1 = 0 + 1 + 0",
      "homeb: 1 = 0 + 1 + 0",
      "home?: 1 = 1 + 0 + 0",
      "home?a: 1 = 0 + 1 + 0",
      "home(a): 1 = 0 + 1 + 0",
      "home(a): 1 went round 2 times",
    ]
  })
}

test "a tree can be narrowed to one version, and to its common branches" {
  with_server(() => {
    _ = post("a", "home help", version: "1.1")
    _ = post("b", "cards help", version: "1.10")
    _ = post("c", "cards help", version: "1.10")
    expect paths("screen=help&direction=before&version=1.1").int_at("tree.sessions") == 1
    expect paths("screen=help&direction=before&min_percent=33.3").int_at("tree.other") == 0
    expect paths("screen=help&direction=before&min_percent=33.4").int_at("tree.other") == 1
    expect paths("screen=hel&direction=before").int_at("tree.sessions") == 0
  })
}

test "a session counts once, from its first visit or its last" {
  with_server(() => {
    _ = post("s", "home help cards help")
    expect paths("screen=help&direction=before").int_at("tree.sessions") == 1
    expect main_path("screen=help&direction=before") == "help home"
    expect main_path("screen=help&direction=before&visit=last") == "help cards help home"
  })
}

// The simulated clock starts on 2027-03-01.
test "a report can be narrowed to the days on which sessions first arrived" {
  with_server(() => {
    for session in ["a", "b", "c"] {
      _ = post(session, "home help")
      scenarios.move_clock(24h)
    }

    _ = post("a", "_ _ cards")
    for (days, sessions) in [
      ("first_day=2027-03-02", 2),
      ("last_day=2027-03-01", 1),
      ("first_day=2027-03-02&last_day=2027-03-02", 1),
      ("first_day=2027-03-04", 0),
    ] {
      expect paths("screen=help&direction=after&{days}").int_at("tree.sessions") == sessions
    }

    expect main_path("screen=help&direction=after&last_day=2027-03-01") == "help cards"
  })
}

test "a day ends at midnight UTC" {
  with_server(() => {
    scenarios.move_clock(14h + 58m)  // from just after 09:00
    _ = post("a", "help")
    scenarios.move_clock(2m)
    _ = post("b", "help")
    for days in ["last_day=2027-03-01", "first_day=2027-03-02"] {
      expect paths("screen=help&direction=after&{days}").int_at("tree.sessions") == 1
    }
  })
}

// Reports find sessions by a key's first parts, which mustn't match a longer name or another case.
test "names and versions that start alike are kept apart" {
  names = ["a", "A", "ab", "a\u{0}", "a\u{0}b", "a\u{1}", "a/", "é"]
  with_server(() => {
    for i, screen in names {
      for j, version in names {
        view = json.object().put("sequence", 1).put("screen", screen).finish()
        body = "\{\"session\":\"{i} {j}\",\"version\":{json.quote(version)},\"views\":[{view}]}"
        expect client("app").post("/views", body).status() == 200
      }
    }

    for name in names {
      query =
        "screen={name.percent_encode()}&direction=after&first_day=0001-01-01&last_day=9999-12-31"
      expect paths(query).int_at("tree.sessions") == names.size
      expect paths("{query}&version={name.percent_encode()}").int_at("tree.sessions") == 1
    }
  })
}

// The two sessions share their screens, so their batches also race for the same counts.
test "whatever fails, and however batches race, each session is counted once" {
  set_time_limit(5m)
  with_server(() => {
    _ = map_name("support", "help")
    batches = [("s", "support _ help"), ("s", "_ home help"), ("t", "_ help"), ("t", "home")]
    _ = simulate(() => tasks.map(batches, ((session, screens)) => post(session, screens)))
    for (session, screens) in batches { expect post(session, screens).status() == 200 }

    report = paths("screen=help&direction=before&visit=last")
    expect report.int_at("tree.sessions") == 2 and report.int_at("tree.branches.0.sessions") == 2
    expect client("analyst").get("/screens").json_at("screens")
      == `[{"screen":"help","version":"1.0","common_name":"help","sessions":2},`
        + `{"screen":"home","version":"1.0","common_name":"home","sessions":2},`
        + `{"screen":"support","version":"1.0","common_name":"help","sessions":1}]`
  })
}

// The late view and the mapping each change which name the session is counted under.
test "a report that races with a batch and a mapping counts the session once" {
  with_server(() => {
    _ = post("s", "_ faq help")
    _ = map_name("support", "help")
    replies = simulate(only: [], () => tasks.map_index(3, caller => match caller {
      0 => paths("screen=help&direction=after")
      1 => post("s", "support")
      else => map_name("faq", "help")
    }))

    expect replies.all(reply => reply.status() == 200)
    expect replies[0].int_at("tree.sessions") == 1
    expect main_path("screen=help&direction=after") == "help loop(help)"
  })
}
