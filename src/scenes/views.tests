// POST /views: which batches are stored, and that they stay stored.
import tasks
import server/scenarios { kill, start }
import ../main { with_server }
import ../turns { Turns }
import ./calls { client, post }

with scenarios, Turns = turns.new()

test "a view is stored once, and survives a crash" {
  with_server(() => {
    expect post("s", "home _ help").body == `{"added":2,"repeated":0}`
    kill()
    start([])
    expect post("s", "home cards help").body == `{"added":1,"repeated":2}`
  })
}

test "a batch that contradicts what's stored is refused whole" {
  with_server(() => {
    _ = post("s", "_ cards")
    refused = post("s", "home loans")
    expect refused.status() == 409 and refused.text_at("error") == "view_conflict"
    expect post("s", "home", version: "2.0").text_at("error") == "version_conflict"
    expect post("s", "home cards").body == `{"added":1,"repeated":1}`
  })
}

test "a batch may repeat one of its own views, but not contradict it" {
  with_server(() => {
    first = `{"session":"s","version":"1.0","views":[{"sequence":1,"screen":"home"},`
    expect client("app").post("/views", first + `{"sequence":1,"screen":"help"}]}`).status() == 409
    expect client("app").post("/views", first + `{"sequence":1,"screen":"home"}]}`).body
      == `{"added":1,"repeated":1}`
  })
}

test "a malformed batch is refused" {
  views = each(
    `[]`,
    `[{"sequence":0,"screen":"home"}]`,
    `[{"sequence":10001,"screen":"home"}]`,
    `[{"sequence":1,"screen":""}]`,
    `[{"screen":"home"}]`,
  )

  with_server(() => {
    body = `{"session":"s","version":"1.0","views":` + views + `}`
    expect client("app").post("/views", body).status() == 400
  })
}

test "a batch may reach each limit on its size, but not pass one" {
  (session, version, screen) = ("s".repeat(128), "v".repeat(64), "é".repeat(100))
  with_server(() => {
    expect post("{session}s", "home").status() == 400
    expect post("s", "home", "{version}v").status() == 400
    expect post("s", "{screen}é").status() == 400
    expect post("s", "home ".repeat(1_001)).status() == 400
    expect client("analyst").get("/screens").json_at("screens") == "[]"

    largest = post(session, "{screen} ".repeat(1_000), version)
    expect largest.status() == 200 and largest.int_at("added") == 1_000
  })
}

// With `only: []` there are no faults, and just the order of the server's tasks changes.
test "when two batches race for one number, only one gets it" {
  with_server(() => {
    statuses = simulate(only: [], () => tasks.map_index(2, i => post("s", "screen{i}").status()))
    expect statuses.sorted() == [200, 409]
  })
}

// This runs many times, each with a different crash, power loss, full disk or failed sync.
test "whatever fails, an acknowledged view is kept" {
  with_server(() => {
    batches = ["home", "_ cards", "_ _ help"]
    replies = simulate(() => tasks.map_index(3, i => post("s", batches[i])))
    for i, reply in replies {
      retry = post("s", batches[i])
      expect retry.status() == 200
      if reply.end is :status(200) { expect retry.int_at("repeated") == 1 }
    }

    expect post("s", "home cards help").int_at("repeated") == 3
  })
}
