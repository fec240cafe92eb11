// Which queries each route refuses, and which parameter it blames.
import server/scenarios { anonymous }
import ../main { with_server }
import ../turns { Turns }
import ./calls { client, compare, map_name, paths, post }
import ./replies { blamed }

with scenarios, Turns = turns.new()

const report_parameters = "screen direction visit depth min_percent first_day last_day hide "
  + "earlier later not_earlier not_later follow"

// The parameters that README.md gives each route.
fn parameters_of(route: Str) -> Text {
  match route {
    "GET /paths" => "{report_parameters} version"
    "GET /compare" => "{report_parameters} base target"
    "GET /screens" => "cursor limit"
    "PUT /names" | "DELETE /names" => "screen"
    else => ""
  }
}

test "a malformed question is refused" {
  query = each(
    "screen=help",
    "direction=after",
    "screen=help&direction=up",
    "screen=help&direction=after&depth=0",
    "screen=help&direction=after&depth=21",
    "screen=help&direction=after&min_percent=0",
    "screen=help&direction=after&first_day=2027-02-30",
    "screen=help&direction=after&first_day=2027-03-02&last_day=2027-03-01",
  )

  with_server(() => { expect paths(query).status() == 400 })
}

test "a report refuses an unknown or empty parameter, and names it" {
  with_server(() => {
    _ = post("s", "help")
    one = "screen=help&direction=before"
    two = "{one}&base=1.0&target=1.0"
    for (extra, name) in [
      ("earlyer=pay", "earlyer"),
      ("follow=", "follow"),
      ("verison=1", "verison"),
      ("version=", "version"),
      ("first_day=", "first_day"),
      ("last_day", "last_day"),
      ("Depth=2", "Depth"),
      ("depth%5B%5D=2", "depth[]"),
    ] {
      expect blamed(paths("{one}&{extra}")) == name
      expect blamed(compare("{extra}&{two}")) == name
    }

    expect blamed(paths(two)) == "base"
    expect blamed(compare("{two}&version=1.0")) == "version"
    expect blamed(paths("sceen=help&direction=before")) == "sceen"
    expect blamed(compare("{one}&base=1.0&targt=1.0")) == "targt"
    expect paths("{one}&=pay").status() == 400

    // An escaped name is known, and a stray & is no parameter.
    expect paths("{one}&&%64epth=2&").status() == 200
  })
}

test "/names and /screens refuse a parameter that they'd ignore, and change nothing" {
  with_server(() => {
    _ = post("s", "home Old")
    (admin, analyst, body) = (client("admin"), client("analyst"), `{"common_name":"new"}`)
    expect blamed(admin.put("/names?screen=Old&version=1", body)) == "version"
    expect analyst.get("/names").json_at("names") == "[]"
    expect admin.put("/names?screen=Old", body).status() == 200
    expect blamed(admin.delete("/names?screen=Old&version=1")) == "version"
    expect analyst.get("/names").json_at("names") == `[{"screen":"Old","common_name":"new"}]`
    expect blamed(analyst.get("/names?screen=Old")) == "screen"
    expect blamed(analyst.get("/screens?version=1")) == "version"
    expect blamed(analyst.get("/screens?limit=0&version=1")) == "version"

    // A caller who isn't allowed is refused first.
    expect anonymous().get("/screens?version=1").status() == 401
    expect analyst.put("/names?screen=Old&version=1", body).status() == 403
    expect analyst.delete("/names?screen=Old&version=1").status() == 403
  })
}

test "a known parameter is named if it's empty, out of range or given twice" {
  with_server(() => {
    _ = post("s", "home Old")
    for query in ["limit=", "limit=0", "limit=1001", "limit=1&limit=2"] {
      expect blamed(client("analyst").get("/screens?{query}")) == "limit"
    }

    expect blamed(map_name("", "new")) == "screen"
    expect blamed(client("admin").delete("/names?screen=")) == "screen"
    expect blamed(paths("screen=home&direction=after&depth=1&depth=2")) == "depth"
  })
}

test "/screens takes an empty `cursor` as left out, and /views and /healthz ignore the query" {
  with_server(() => {
    body = `{"session":"s","version":"1.0","views":[{"sequence":1,"screen":"home"}]}`
    expect client("app").post("/views?x=1", body).status() == 200
    expect anonymous().get("/healthz?x=1").status() == 200
    expect client("analyst").get("/screens?cursor=&limit=1").text_at("screens.0.screen") == "home"
  })
}

// This finds the routes by itself, so it covers any that are added later.
test "each route but /views and /healthz names its first unknown parameter, whatever else is wrong" {
  value = each("=1", "=", "")
  with_server(() => {
    for (method, path) in scenarios.served_routes() {
      route = "{method} {path}"
      if route is "POST /views" | "GET /healthz" { continue }

      for name in "{report_parameters} version base target cursor limit Screen".words() {
        is_known = parameters_of(route).words().has(name)
        query = "{name}{if is_known { "=1" } else { value }}&another=1"
        expect blamed(client("admin").call(method, "{path}?{query}", ""))
          == if is_known { "another" } else { name }
      }
    }
  })
}
