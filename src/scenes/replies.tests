// Reads parts of the server's replies as short texts, for the scenes to compare.
import json
import server/scenarios { Reply }
import ../share { Percent }
import ./calls { paths }

// Returns the parameter that a 400 names.
pub fn blamed(reply: Reply) -> Text {
  expect reply.status() == 400
  expect reply.text_at("message").starts_with("{reply.text_at("field")}: ")
  reply.text_at("field")
}

// Returns a report's `matched`, `left_out` and `unsure`, as in "2/2/1".
pub fn verdicts(query: Str) -> Text {
  report = paths(query)
  expect report.int_at("tree.sessions") == report.int_at("matched")
  ["matched", "left_out", "unsure"].map(name => "{report.int_at(name)}").join("/")
}

// Follows the busiest branch from the root to a leaf.
pub fn main_path(query: Str) -> Text {
  doc = json.parse(paths(query).body)
  var node = doc.at("tree"), steps = List<Text>()
  loop {
    screens = node.at("screens").decode<List<Text>>().join(",")
    kind = node.at("kind").text()
    steps.push(if kind == "screen" { screens } else { "{kind}({screens})" })
    if node.at("continuing").int() == 0 { return steps.join(" ") }
    node = node.at("branches").item(0)
  }
}

// Returns a report's `looping`, and then each of its loops with its sessions.
pub fn loops(query: Str) -> Text {
  doc = json.parse(paths(query).body)
  var line = "{doc.at("looping").int()} looping"
  for row in doc.at("loops").items() {
    screens = row.at("screens").decode<List<Text>>().join(" ")
    line.add(", {row.at("sessions").int()} of ({screens})")
  }

  line
}

// Returns the rows of a report's `beyond`, and then those of its other counts that aren't 0.
pub fn beyond_line(found: json.Node) -> Text {
  var parts = List<Text>()
  for row in found.at("screens").items() {
    parts.push("{row.at("screen").text()} {row.at("sessions").int()}")
  }

  for name in ["other", "gap", "ending"] {
    if found.at(name).int() != 0 { parts.push("{name} {found.at(name).int()}") }
  }

  parts.join(", ")
}

pub fn beyond(query: Str) -> Text { beyond_line(json.parse(paths(query).body).at("beyond")) }

fn step_text(node: json.Node) -> Text {
  screens = node.at("screens").decode<List<Text>>().join("")
  match node.at("kind").text() {
    "gap" => "?"
    "loop" => "({screens})"
    else => screens
  }
}

pub fn loop_text(row: json.Node) -> Text { row.at("screens").decode<List<Text>>().join("") }

pub fn backtrack_text(row: json.Node) -> Text { "{row.at("screen").text()}{row.at("via").text()}" }

pub fn route_text(row: json.Node) -> Text {
  var path = ""
  for step in row.at("steps").items() { path.add(step_text(step)) }
  path
}

pub fn add_tree_lines(edit lines: List<Text>, parent: Str, node: json.Node) {
  path = "{parent}{step_text(node)}"
  counts = ["continuing", "ending", "other"].map(name => "{node.at(name).int()}")
  lines.push("{path}: {node.at("sessions").int()} = {counts.join(" + ")}")
  if path.ends_with(")") {
    for row in node.at("laps").items() {
      lines.push("{path}: {row.at("sessions").int()} went round {row.at("laps").int()} times")
    }
  }

  var counts_below = List<Int>()
  for branch in node.at("branches").items() {
    add_tree_lines(edit lines, path, branch)
    counts_below.push(branch.at("sessions").int())
  }

  expect counts_below.reversed().is_sorted()
}

// Returns a line for each node of a report's tree, as in "ab: 3 = 2 + 1 + 0", where the numbers are
// its `sessions`, `continuing`, `ending` and `other`.
pub fn tree_lines(query: Str) -> List<Text> {
  var lines = List<Text>()
  add_tree_lines(edit lines, "", json.parse(paths(query).body).at("tree"))
  lines
}

// Returns a line for each row of a list in /paths, which has to have the most common first.
pub fn counted_lines(
  rows: json.Node,
  name_of: fn(json.Node) -> Text fails json.Error,
) -> List<Text> {
  var lines = List<Text>(), counts = List<Int>()
  for row in rows.items() {
    lines.push("{name_of(row)} {row.at("sessions").int()}")
    counts.push(row.at("sessions").int())
  }

  expect counts.reversed().is_sorted()
  lines.sorted()
}

fn tenths(percent: json.Node) -> Int { percent.decode<Percent>().units }

pub fn pair_line(pair: json.Node) -> Text {
  sides = ["base", "target"].map(side => {
    "{pair.at(side).at("sessions").int()} ({tenths(pair.at(side).at("percent"))})"
  })

  "{sides.join(" to ")} is {tenths(pair.at("change"))}"
}

// Returns a line for each row of a list in /compare, which has to have the largest change first.
pub fn compared_lines(
  rows: json.Node,
  name_of: fn(json.Node) -> Text fails json.Error,
) -> List<Text> {
  var lines = List<Text>(), changes = List<Int>()
  for row in rows.items() {
    lines.push("{name_of(row)} {pair_line(row)}")
    changes.push(tenths(row.at("change")).abs())
  }

  expect changes.reversed().is_sorted()
  lines.sorted()
}
