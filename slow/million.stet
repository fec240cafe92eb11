// Runs the built server with a million sessions, the size that README.md gives times for, and asks
// for the reports that need most memory. It takes about five minutes, and README.md has its
// command.
import exec
import json
import random
import tasks
import web
import ../test/built { Batch, Comparison, Paths, Receipt, View, adds_up, client, start }

const sessions = 1_000_000
const phones = 64

// Hardly any two of these take the same route, so a deep report has to hold them all.
fn post_session(app: web.Client, number: Int) {
  var rng = random.new(u64(number))
  var views = List.filled_by(20, at => {
    View { sequence: at + 1, screen: "SomeViewController{rng.below(rng.between(1, 30))}" }
  })

  views.push(View { sequence: 21, screen: "help" })
  batch = Batch { session: "session{number}", version: "{number % 2}", views }
  _ = app.post_json<Receipt>("/views", json.encode(batch))
}

fn main() {
  server = start()
  app = client("app")
  _ = tasks.map_index(
    phones,
    phone => for number in phone..sessions by phones { post_session(app, number) },
  )

  var analyst = client("analyst")
  analyst.timeout = 3m

  // A shallow report comes last, since it can be made to pay for the memory that a deep one freed.
  for depth in [20, 5] {
    paths = analyst.get_json<Paths>("/paths?screen=help&direction=before&depth={depth}")
    if paths.tree.sessions != sessions or not adds_up(paths.tree) { panic("the tree is wrong") }

    compared = analyst.get_json<Comparison>(
      "/compare?screen=help&direction=before&depth={depth}&base=0&target=1"
    )
    if compared != Comparison { base_sessions: sessions / 2, target_sessions: sessions / 2 } {
      panic("the comparison is wrong")
    }
  }

  if exec.stop(server, :term, 10s) is not :exited(0) { panic("the server didn't stop cleanly") }
}
