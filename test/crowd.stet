// Asks the built server for six reports at once, when it has memory for only two or three.
import exec
import json
import random
import tasks
import web
import ./built { Batch, Receipt, View, client, start }

// No two of these take the same route, and their long names make a report large with few sessions.
fn post_varied(app: web.Client, number: Int) {
  var rng = random.new(u64(number))
  var views = List.filled_by(20, at => {
    View { sequence: at + 1, screen: "{rng.below(30)}".pad_start(200, 'x') }
  })

  views.push(View { sequence: 21, screen: "help" })
  batch = Batch { session: "session{number}", version: "{number % 2}", views }
  _ = app.post_json<Receipt>("/views", json.encode(batch))
}

fn main() {
  server = start(memory: "500M")
  (app, analyst) = (client("app"), client("analyst"))
  tasks.each_index(20_000, max_tasks: 32, number => post_varied(app, number))

  queries: List<Url> = [
    "/paths?screen=help&direction=before&depth=20",
    "/compare?screen=help&direction=before&depth=20&base=0&target=1",
  ]

  alone = queries.map(query => analyst.get(query).body)
  tasks.each_index(6, at => {
    if analyst.get(queries[at % 2]).body != alone[at % 2] { panic("a report changed in a crowd") }
  })

  if exec.stop(server, :term, 10s) is not :exited(0) { panic("the server didn't stop cleanly") }
}
