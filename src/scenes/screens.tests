// GET /screens: the list of screens and its pages.
import server/scenarios
import ../main { with_server }
import ../turns { Turns }
import ./calls { client, map_name, post }

with scenarios, Turns = turns.new()

test "screens are listed by name and version, a page at a time" {
  with_server(() => {
    _ = post("a", "support")
    _ = post("a", "support home support")
    _ = post("b", "home")
    _ = post("c", "home", version: "2.0")
    _ = map_name("support", "help")
    first = client("analyst").get("/screens?limit=2")
    expect first.json_at("screens")
      == `[{"screen":"home","version":"1.0","common_name":"home","sessions":2},`
        + `{"screen":"home","version":"2.0","common_name":"home","sessions":1}]`
    expect client("analyst").get("/screens?cursor={first.text_at("next")}").body
      == `{"screens":[{"screen":"support","version":"1.0","common_name":"help","sessions":1}],`
        + `"next":null}`
  })
}

test "the largest `limit`, or a junk `cursor`, gives the first page of /screens" {
  query = each("limit=1000", "cursor=junk")
  with_server(() => {
    _ = post("s", "home Old")
    expect client("analyst").get("/screens?{query}").body
      == `{"screens":[{"screen":"Old","version":"1.0","common_name":"Old","sessions":1},`
        + `{"screen":"home","version":"1.0","common_name":"home","sessions":1}],"next":null}`
  })
}
