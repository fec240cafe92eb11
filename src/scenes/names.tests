// /names: mapping renamed screens to common names, and what that does to a report.
import tasks
import server/scenarios { kill, start }
import ../main { with_server }
import ../turns { Turns }
import ./calls { client, map_name, paths, post }
import ./replies { main_path }

with scenarios, Turns = turns.new()

test "a renamed screen is merged with its common name, until the mapping is removed" {
  with_server(() => {
    _ = post("a", "../Start HelpVC", version: "1.0")
    _ = post("b", "home help", version: "2.0")
    expect map_name("HelpVC", "help").status() == 200
    expect map_name("../Start", "home").status() == 200
    kill()
    start([])
    for screen in ["help", "HelpVC"] {
      merged = paths("screen={screen}&direction=before")
      expect merged.text_at("screen") == "help" and merged.int_at("tree.branches.0.sessions") == 2
    }

    expect client("admin").delete("/names?screen=HelpVC").status() == 204
    expect client("admin").delete("/names?screen=HelpVC").status() == 404
    expect main_path("screen=HelpVC&direction=before") == "HelpVC home"
    expect paths("screen=help&direction=before").int_at("tree.sessions") == 1
    expect client("analyst").get("/names").body
      == `{"names":[{"screen":"../Start","common_name":"home"}]}`
  })
}

test "a session that showed a screen under two names counts once" {
  with_server(() => {
    _ = post("s", "support home help")
    _ = map_name("support", "help")
    expect paths("screen=help&direction=after").int_at("tree.sessions") == 1
    expect main_path("screen=help&direction=after") == "help home help"
  })
}

test "mappings never form a chain" {
  with_server(() => {
    expect map_name("a", "a").status() == 409
    expect map_name("a", "b").status() == 200
    expect map_name("b", "c").status() == 409
    expect map_name("c", "a").status() == 409
    expect map_name("a", "c").status() == 200
    expect map_name("b", "c").status() == 200
  })
}

test "two mappings that race don't form a chain" {
  with_server(() => {
    names = ["a", "b", "c"]
    statuses =
      simulate(only: [], () => tasks.map_index(2, i => map_name(names[i], names[i + 1]).status()))
    expect statuses.sorted() == [200, 409]
  })
}
