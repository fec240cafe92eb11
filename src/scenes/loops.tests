// The loops and backtracks that /paths counts.
import server/scenarios
import ../main { with_server }
import ../turns { Turns }
import ./calls { paths, post }
import ./replies { loops, main_path }

with scenarios, Turns = turns.new()

test "a loop that's hidden in rare branches is still reported" {
  with_server(() => {
    _ = post("a", "pay error pay error cards help")
    _ = post("b", "error pay error pay loans help")
    _ = post("c", "home home help")
    report = paths("screen=help&direction=before&min_percent=50")
    expect report.int_at("tree.other") == 3
    expect report.int_at("looping") == 3 and report.int_at("backtracking") == 2
    expect report.json_at("loops") == `[{"screens":["error","pay"],"sessions":2}]`
    expect report.json_at("backtracks")
      == `[{"screen":"error","via":"pay","sessions":2},{"screen":"pay","via":"error","sessions":2}]`
  })
}

test "a loop may include the chosen view, if both laps are within the depth" {
  with_server(() => {
    _ = post("s", "pay error pay error")
    expect loops("screen=pay&direction=after") == "1 looping, 1 of (error pay)"
    expect main_path("screen=pay&direction=after") == "pay error pay error"
    expect loops("screen=pay&direction=after&depth=2") == "0 looping"
    expect paths("screen=pay&direction=after&depth=2").int_at("backtracking") == 1
  })
}

test "a loop may overlap another" {
  with_server(() => {
    _ = post("s", "home pay pay error pay error")
    expect loops("screen=home&direction=after") == "1 looping, 1 of (error pay), 1 of (pay)"
  })
}

test "a loop may lie inside another, and is given only in its shortest form" {
  with_server(() => {
    _ = post("s", "home a b a b a b a b")
    _ = post("t", "home a a b a a b")
    expect loops("screen=home&direction=after") == "2 looping, 1 of (a), 1 of (a a b), 1 of (a b)"
  })
}

test "laps on either side of a gap aren't a loop" {
  with_server(() => {
    _ = post("s", "pay error _ pay error")
    expect loops("screen=pay&direction=after") == "0 looping"
  })
}

test "a loop counts only on the chosen side of the chosen view" {
  with_server(() => {
    _ = post("s", "help help")
    expect loops("screen=help&direction=before&visit=last") == "1 looping, 1 of (help)"
    expect loops("screen=help&direction=before&visit=first") == "0 looping"
  })
}

test "a loop that ends at the chosen view is written in the order that the customer saw it" {
  with_server(() => {
    _ = post("s", "error amount review error amount review")
    expect loops("screen=review&direction=before&visit=last")
      == "1 looping, 1 of (amount review error)"
  })
}

test "loops and backtracks that tie are in the order of their screens' names" {
  with_server(() => {
    _ = post("s", "home d c d c")
    _ = post("t", "home b a b a")
    expect loops("screen=home&direction=after") == "2 looping, 1 of (a b), 1 of (c d)"
    expect paths("screen=home&direction=after").json_at("backtracks")
      == `[{"screen":"a","via":"b","sessions":1},{"screen":"b","via":"a","sessions":1},`
        + `{"screen":"c","via":"d","sessions":1},{"screen":"d","via":"c","sessions":1}]`
  })
}
