// Who may use each route, and what staff may learn from it.
import server/access_test { Customer }
import server/scenarios { anonymous }
import server/two_worlds
import ../main { with_server, with_unstarted_server }
import ../turns { Turns }
import ./calls { client, compare, map_name, paths, post }

with scenarios, Turns = turns.new()

test "posting views takes the app's token" {
  with_server(() => {
    body = `{"session":"s","version":"1.0","views":[{"sequence":1,"screen":"home"}]}`
    expect anonymous().post("/views", body).status() == 401
    expect client("stranger").post("/views", body).status() == 401
    expect client("analyst").post("/views", body).status() == 401
    expect client("admin").post("/views", body).status() == 401
  })
}

test "only staff read reports" {
  with_server(() => {
    _ = post("s", "help")
    query = "screen=help&direction=after"
    for path in ["/screens", "/names", "/paths?{query}", "/compare?{query}&base=1.0&target=1.0"] {
      expect anonymous().get(path).status() == 401
      expect client("app").get(path).status() == 401
      expect client("analyst").get(path).status() == 200
      expect client("admin").get(path).status() == 200
    }
  })
}

test "an analyst or the app can't change a mapping" {
  with_server(() => {
    _ = map_name("a", "b")
    for (name, status) in [("analyst", 403), ("app", 401), ("stranger", 401)] {
      expect map_name("a", "c", by: name).status() == status
      expect client(name).delete("/names?screen=a").status() == status
    }
  })
}

// This finds the routes by itself, so it covers any that are added later.
test "each role is refused by every route but its own" {
  set_time_limit(5m)
  access_test.run(
    with_server,
    name => {
      _ = post(name, "home home help cards")
      _ = map_name("{name} support", "help")
      _ = paths("screen=help&direction=before")
      _ = compare(
        "screen=help&direction=before&base=1.0&target=1.0"
          + "&earlier=home&later=cards&follow=home&follow=home"
      )
      (admin, analyst, app) = (client("admin"), client("analyst"), client("app"))
      Customer {
        people: [admin, analyst, app],
        refused: [
          (app, "/* except /views /healthz"),
          (analyst, "POST PUT PATCH DELETE /*"),
          (admin, "/views"),
        ],
      }
    },
    [:shared("/*")],
  )
}

test "the server won't start if a token has two roles" {
  (analyst, admin) = each(("app", "admin"), ("analyst", "app"), ("analyst", "analyst"))
  settings = [
    "APP_TOKENS=app:app-token-for-tests",
    "ANALYST_TOKENS=ann:{analyst}-token-for-tests",
    "ADMIN_TOKENS=bo:{admin}-token-for-tests",
  ]

  with_unstarted_server(settings, () => {
    ended = scenarios.run_command("")
    expect ended.exit_code == 2 and ended.stderr.contains("has a token of")
  })
}

test "no reply to staff depends on a session's ID" {
  two_worlds.run(with_server, worlds => {
    _ = post("m", "cards help")
    _ = worlds.secretly_either(
      owner: client("app"),
      outsiders: [client("analyst"), client("admin")],
      () => post("a", "pay error pay error help"),
      () => post("z", "pay error pay error help"),
    )

    // The app can tell which it was. This is refused in both worlds, but for different reasons.
    views = `[{"sequence":1,"screen":"pay"},{"sequence":1,"screen":"help"}]`
    _ = client("app").post("/views", `{"session":"a","version":"2.0","views":` + views + `}`)
    worlds.also_get([
      "/paths?screen=help&direction=before",
      "/compare?screen=help&direction=before&base=1.0&target=1.0",
    ])
  })
}
