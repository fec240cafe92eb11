// `beyond`, which shows what could be followed next.
import json
import server/scenarios
import ../main { with_server }
import ../turns { Turns }
import ./calls { before_help, client, paths, post, post_ways_to_help }
import ./replies { beyond, verdicts }

with scenarios, Turns = turns.new()

test "`beyond` shows what's one view past those followed, however the tree folds it" {
  with_server(() => {
    post_ways_to_help()
    expect paths(before_help).json_at("beyond")
      == `{"screens":[{"screen":"error","sessions":2},{"screen":"cards","sessions":1}],`
        + `"other":0,"gap":1,"ending":1}`
    expect beyond("{before_help}&follow=error") == "pay 2"
    expect beyond("{before_help}&follow=error&follow=pay&depth=1") == "error 1, home 1"
    expect verdicts("{before_help}&follow=error&follow=pay&follow=home") == "1/3/1"
    expect beyond("{before_help}&follow=error&follow=pay&follow=home") == "ending 1"
    expect beyond("{before_help}&follow=cards&follow=home") == "ending 1"
    expect beyond("{before_help}&follow=loans") == ""
  })
}

test "`beyond` lists the 50 most common screens" {
  with_server(() => {
    for number in reverse 10..62 { _ = post("{number}", "home s{number}") }
    _ = post("again", "home s61")
    once = List.filled_by(49, at => "s{at + 10} 1").join(", ")
    expect beyond("screen=home&direction=after") == "s61 2, {once}, other 2"
  })
}

test "`beyond` breaks ties in the order of /screens" {
  names = ["é", "b", "a/", "a\u{1}", "a\u{0}b", "a\u{0}", "a", "B", "9", "10", "😀", "\u{ff5e}"]
  with_server(() => {
    for at, name in names { expect post("{at}", "! {name}").status() == 200 }
    doc = json.parse(client("analyst").get("/screens").body)
    var listed = List<Text>()
    for row in doc.at("screens").items() { listed.push("{row.at("screen").text()} 1") }
    expect listed.size == names.size + 1
    expect beyond("screen=!&direction=after") == listed[1..].join(", ")
  })
}
