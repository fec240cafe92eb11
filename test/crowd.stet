// Asks the built server for far more reports at once than it has memory for.
import random
import tasks
import web
import ./built { Batch, check_crowd, client, long_name, start, stop }

// No two of these take the same route, and their long names make a report large with few sessions.
fn post_varied(app: web.Client, number: Int) {
  var rng = random.new(u64(number))
  screens = List.filled_by(20, _ => long_name(rng.below(30))) + ["help"]
  Batch("session{number}", "{number % 2}", screens).post(app)
}

fn main() {
  server = start(memory: "1G")  // Reports are stopped once half of this is in use.
  app = client("app")
  tasks.each_index(20_000, max_tasks: 32, number => post_varied(app, number))
  check_crowd(reports: 16)

  stop(server)
}
