// What the scenes share for calling the server and setting up its data.
import json
import tasks
import server/scenarios { Reply, TestClient, anonymous, as_user }

pub const before_help = "screen=help&direction=before"
pub const after_pay = "screen=pay&direction=after"
pub const after_review = "screen=review&direction=after"

pub fn client(name: Str) -> TestClient {
  as_user(name).with_header("authorization", "Bearer {name}-token-for-tests")
}

// Posts a session's views, numbered from 1. A "_" stands for a view that isn't in this batch.
pub fn post(session: Str, screens: Str, version: Str = "1.0") -> Reply {
  var views = List<Text>()
  for at, screen in screens.words().list() {
    if screen == "_" { continue }
    views.push(json.object().put("sequence", at + 1).put("screen", screen).finish())
  }

  body = "\{\"session\":\"{session}\",\"version\":\"{version}\",\"views\":[{views.join(",")}]}"
  client("app").post("/views", body)
}

pub fn post_each(sessions: [Str], version: Str = "1.0") {
  for at, screens in sessions {
    expect post("{version} {at}", screens, version).status() == 200
  }
}

pub fn post_ways_to_help() {
  post_each([
    "home pay error help",
    "home pay error pay error help",
    "home cards help",
    "help",
    "home _ help",
  ])
}

pub fn paths(query: Str) -> Reply { client("analyst").get("/paths?{query}") }

pub fn compare(query: Str) -> Reply { client("analyst").get("/compare?{query}") }

pub fn map_name(screen: Str, common_name: Str, by: Str = "admin") -> Reply {
  body = json.object().put("common_name", common_name).finish()
  client(by).put("/names?screen={screen.percent_encode()}", body)
}

// Asks on several connections, which go to different cores.
pub fn health() -> Int {
  statuses = tasks.map_index(8, _ => anonymous().get("/healthz").status())
  expect statuses.all(status => status == statuses[0])
  statuses[0]
}

// Flips a bit in each file that has the text.
pub fn damage_rows(text: Str) {
  scenarios.wait(24h, jumps: 10)  // By now, the rows have moved from memory to a table's file.
  scenarios.main_host().edit_disk(
    disk => for path in disk.files.keys() {
      edit bytes = disk.files.get(path) else continue
      if bytes.find_bytes(text) is some(at) { bytes[at] ^= 1 }
    }
  )
}
