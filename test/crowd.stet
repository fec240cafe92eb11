// Asks the built server for far more reports at once than it has memory for.
import exec
import json
import random
import tasks
import web
import ./built { Batch, Receipt, View, check_crowd, client, start }

// No two of these take the same route, and their long names make a report large with few sessions.
fn post_varied(app: web.Client, number: Int) {
  var rng = random.new(u64(number))
  var views = List.filled_by(20, at => {
    View { sequence: at + 1, screen: "{rng.below(30)}".pad_start(200, 'x') }
  })

  views.push(View { sequence: 21, screen: "help" })
  batch = Batch { session: "session{number}", version: "{number % 2}", views }
  _ = app.post_json<Receipt>("/views", json.encode(batch))
}

fn main() {
  server = start(memory: "1G")  // Reports are stopped once half of this is in use.
  app = client("app")
  tasks.each_index(20_000, max_tasks: 32, number => post_varied(app, number))
  check_crowd(reports: 16)

  if exec.stop(server, :term, 10s) is not :exited(0) { panic("the server didn't stop cleanly") }
}
