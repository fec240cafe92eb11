// These tests run the real server on a simulated network, disk and clock.
import json
import tasks
import server/scenarios { Reply, TestClient, anonymous, as_user, kill, start }

with scenarios

fn with_server(scenario: fn()) {
  settings = ["APP_TOKENS=app:app-token-for-tests", "ANALYST_TOKENS=ann:analyst-token-for-tests"]
  scenarios.run(main, settings: settings, scenario)
}

fn client(name: Str) -> TestClient {
  as_user(name).with_header("authorization", "Bearer {name}-token-for-tests")
}

// Posts a session's views, numbered from 1. A "_" stands for a view that isn't in this batch.
fn post(session: Str, screens: Str, version: Str = "1.0") -> Reply {
  var views = List<Text>()
  for at, screen in screens.words().list() {
    if screen == "_" { continue }
    views.push(json.object().put("sequence", at + 1).put("screen", screen).finish())
  }

  body = "\{\"session\":\"{session}\",\"version\":\"{version}\",\"views\":[{views.join(",")}]}"
  client("app").post("/views", body)
}

test "a view is stored once, and survives a crash" {
  with_server(() => {
    expect post("s", "home _ help").body == `{"added":2,"repeated":0}`
    kill()
    start([])
    expect post("s", "home cards help").body == `{"added":1,"repeated":2}`
  })
}

test "a batch that contradicts what's stored is refused whole" {
  with_server(() => {
    _ = post("s", "_ cards")
    refused = post("s", "home loans")
    expect refused.status() == 409 and refused.text_at("error") == "view_conflict"
    expect post("s", "home", version: "2.0").text_at("error") == "version_conflict"
    expect post("s", "home cards").body == `{"added":1,"repeated":1}`
  })
}

test "a malformed batch is refused" {
  views = each(
    `[]`,
    `[{"sequence":0,"screen":"home"}]`,
    `[{"sequence":10001,"screen":"home"}]`,
    `[{"sequence":1,"screen":""}]`,
    `[{"screen":"home"}]`,
  )

  with_server(() => {
    body = `{"session":"s","version":"1.0","views":` + views + `}`
    expect client("app").post("/views", body).status() == 400
  })
}

test "posting views takes the app's token" {
  with_server(() => {
    body = `{"session":"s","version":"1.0","views":[{"sequence":1,"screen":"home"}]}`
    expect anonymous().post("/views", body).status() == 401
    expect client("stranger").post("/views", body).status() == 401
    expect client("analyst").post("/views", body).status() == 401
  })
}

// With `only: []` there are no faults, and just the order of the server's tasks changes.
test "when two batches race for one number, only one gets it" {
  with_server(() => {
    statuses = simulate(only: [], () => tasks.map_index(2, i => post("s", "screen{i}").status()))
    expect statuses.sorted() == [200, 409]
  })
}

// This runs many times, each with a different crash, power loss, full disk or failed sync.
test "whatever fails, an acknowledged view is kept" {
  with_server(() => {
    batches = ["home", "_ cards", "_ _ help"]
    replies = simulate(() => tasks.map_index(3, i => post("s", batches[i])))
    for i, reply in replies {
      retry = post("s", batches[i])
      expect retry.status() == 200
      if reply.end is :status(200) { expect retry.int_at("repeated") == 1 }
    }

    expect post("s", "home cards help").int_at("repeated") == 3
  })
}

fn paths(query: Str) -> Reply { client("analyst").get("/paths?{query}") }

// Follows the busiest branch from the root to a leaf.
fn main_path(query: Str) -> Text {
  doc = json.parse(paths(query).body)
  var node = doc.at("tree"), steps = List<Text>()
  loop {
    screens = node.at("screens").decode<List<Text>>().join(",")
    kind = node.at("kind").text()
    steps.push(if kind == "screen" { screens } else { "{kind}({screens})" })
    if node.at("continuing").int() == 0 { return steps.join(" ") }
    node = node.at("branches").item(0)
  }
}

test "the tree shows what people did before a screen" {
  with_server(() => {
    _ = post("a", "home pay error pay error help")
    _ = post("b", "help home")
    _ = post("c", "home cards")
    expect paths("screen=help&direction=before&depth=1").json_at("tree")
      == `{"kind":"screen","screens":["help"],"sessions":2,"continuing":1,"ending":1,"other":0,`
        + `"branches":[{"kind":"loop","screens":["pay","error"],"laps":[{"laps":2,"sessions":1}],`
        + `"sessions":1,"continuing":0,"ending":0,"other":1,"branches":[]}]}`
  })
}

test "a missing number is a gap until its view arrives" {
  with_server(() => {
    _ = post("s", "_ cards _ help _ _ home")
    expect main_path("screen=help&direction=before") == "help gap() cards gap()"
    expect main_path("screen=help&direction=after") == "help gap() home"
    _ = post("s", "login _ freeze")
    expect main_path("screen=help&direction=before") == "help freeze cards login"
  })
}

test "a session counts once, from its first visit or its last" {
  with_server(() => {
    _ = post("s", "home help cards help")
    expect paths("screen=help&direction=before").int_at("tree.sessions") == 1
    expect main_path("screen=help&direction=before") == "help home"
    expect main_path("screen=help&direction=before&visit=last") == "help cards help home"
  })
}

test "a tree can be narrowed to one version, and to its common branches" {
  with_server(() => {
    _ = post("a", "home help", version: "1.1")
    _ = post("b", "cards help", version: "1.10")
    _ = post("c", "cards help", version: "1.10")
    expect paths("screen=help&direction=before&version=1.1").int_at("tree.sessions") == 1
    expect paths("screen=help&direction=before&min_percent=33.3").int_at("tree.other") == 0
    expect paths("screen=help&direction=before&min_percent=33.4").int_at("tree.other") == 1
    expect paths("screen=hel&direction=before").int_at("tree.sessions") == 0
  })
}

test "a malformed question is refused" {
  query = each(
    "screen=help",
    "direction=after",
    "screen=help&direction=up",
    "screen=help&direction=after&depth=0",
    "screen=help&direction=after&depth=21",
    "screen=help&direction=after&min_percent=0",
  )

  with_server(() => { expect paths(query).status() == 400 })
}

test "only staff read reports" {
  with_server(() => {
    expect anonymous().get("/paths?screen=help&direction=after").status() == 401
    expect client("app").get("/paths?screen=help&direction=after").status() == 401
  })
}
