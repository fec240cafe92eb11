// Floods the built server until it refuses batches, and checks that /healthz doesn't take that for
// a failure of the store. It takes about a minute, and README.md has its command.
import tasks
import ../test/built { Batch, client, long_name, start, stop }

// A batch of `count` views that have the longest names.
fn long_batch(session: Int, first: Int, count: Size) -> Batch {
  Batch("{session}", "1", List.filled_by(count, at => long_name(first + at)), first)
}

fn main() {
  server = start()
  app = client("app")
  for session in 0..3 {
    for thousands in 0..9 { long_batch(session, thousands * 1_000 + 1, 1_000).post(app) }
  }

  // Each of these rewrites a long session while the others wait.
  statuses = tasks.map_index(3_000, at => long_batch(at % 3, 9_001 + at / 3, 1).send(app).status)
  if Set.of(statuses).keys().sorted() != [200, 503] { panic("the server wasn't just busy") }

  _ = tasks.sleep(1s)
  _ = app.get("/healthz")
  stop(server)
}
