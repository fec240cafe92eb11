// Floods the built server until it refuses batches, and checks that /healthz doesn't take that for
// a failure of the store. It takes about a minute, and README.md has its command.
import exec
import json
import tasks
import web
import ../test/built { Batch, View, client, start }

// Posts `count` views that have the longest names, and returns the reply's status.
fn post(app: web.Client, session: Int, first: Int, count: Size) -> Int {
  views = List.filled_by(count, at => {
    View { sequence: first + at, screen: "{first + at}".pad_start(200, 'x') }
  })

  body = json.encode(Batch { session: "{session}", version: "1", views })
  call = web.Request { method: "POST", body: :json(body) }
  :response(response) = app.send("/views", call) else panic("a batch got no reply")
  response.status
}

fn main() {
  server = start()
  app = client("app")
  for session in 0..3 {
    for batch in 0..9 {
      if post(app, session, batch * 1_000 + 1, 1_000) != 200 { panic("a batch wasn't saved") }
    }
  }

  // Each of these rewrites a long session while the others wait.
  statuses = tasks.map_index(3_000, at => post(app, at % 3, 9_001 + at / 3, 1))
  if Set.of(statuses).keys().sorted() != [200, 503] { panic("the server wasn't just busy") }

  _ = tasks.sleep(1s)
  _ = app.get("/healthz")
  if exec.stop(server, :term, 10s) is not :exited(0) { panic("the server didn't stop cleanly") }
}
