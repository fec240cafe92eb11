// Runs the built server on real sockets and files, with the largest session that it accepts and a
// few thousand ordinary ones. Tests of behavior, races and failures are in src/main.tests.
import exec
import json { Json }
import random
import settings
import tasks
import web

data View is Json { sequence: Int, screen: Text }
data Batch is Json { session: Text, version: Text, views: List<View> }
data Receipt is Json { added: Int }
data Node is Json { sessions: Int, continuing: Int, ending: Int, other: Int, branches: List<Node> }
data Paths is Json { tree: Node, looping: Int }
data Comparison is Json { base_sessions: Int, target_sessions: Int }

// Starts the server, and waits until it says that it's ready.
fn start() -> exec.Child {
  program = settings.program("PROGRAM") else panic("PROGRAM isn't set")
  tokens: List<exec.EnvVar> = [
    exec.EnvVar { name: "APP_TOKENS", value: "app:app-token-for-tests" },
    exec.EnvVar { name: "ANALYST_TOKENS", value: "ann:analyst-token-for-tests" },
    exec.EnvVar { name: "ADMIN_TOKENS", value: "bo:admin-token-for-tests" },
  ]

  options = exec.Start {
    output: :pipe,
    error: :inherit,
    settings: tokens,
    overrides: exec.any_environment(),
  }

  :started(server) = exec.start(program, options) else panic("the server didn't start")
  if Exec.stream(server, :output)?.next() is none { panic("the server didn't start") }
  server
}

fn client(name: Str) -> web.Client {
  url = settings.url("URL") else panic("URL isn't set")
  var api = web.Client { site: web.site(url) }
  api.auth = web.bearer_from_secret("{name}-token-for-tests", url)
  api
}

fn long_name(number: Int) -> Text { "{number}".pad_start(200, 'x') }

// Posts 10,000 views that go round this many screens, in the largest batches and the worst order.
fn post_longest(app: web.Client, screens: Int) {
  for batch in reverse 0..10 {
    views = List.filled_by(1_000, at => {
      sequence = (batch + 1) * 1_000 - at
      View { sequence, screen: long_name(sequence % screens) }
    })

    body = json.encode(Batch {
      session: "{screens}".pad_start(128, 's'),
      version: "v".repeat(64),
      views,
    })

    if app.post_json<Receipt>("/views", body).added != 1_000 { panic("a view wasn't added") }
  }
}

fn post_ordinary(app: web.Client, number: Int) {
  var rng = random.new(u64(number))
  var views = List.filled_by(30, at => View { sequence: at + 1, screen: "screen{rng.below(4)}" })
  views.push(View { sequence: 32 - number % 2, screen: "help" })
  batch = Batch { session: "session{number}", version: "{number % 2}", views }
  _ = app.post_json<Receipt>("/views", json.encode(batch))
}

fn adds_up(node: Node) -> Bool {
  node.sessions == node.continuing + node.ending + node.other
    and node.continuing == node.branches.sum(branch => branch.sessions)
    and node.branches.all(adds_up)
}

fn main() {
  var server = start()
  app = client("app")
  for screens in [2, 20, 10_000] { post_longest(app, screens) }
  _ = tasks.map_index(16, worker => for at in 0..250 { post_ordinary(app, worker * 250 + at) })

  // The views are really on the disk.
  _ = exec.stop(server, :kill, 0s)
  server = start()

  analyst = client("analyst")
  longest = analyst.get_json<Paths>("/paths?screen={long_name(1)}&direction=after&depth=20")
  if longest.tree.sessions != 3 or longest.looping != 2 { panic("the long sessions are wrong") }

  widest = analyst.get_json<Paths>("/paths?screen=help&direction=before&depth=20&min_percent=0.1")
  if widest.tree.sessions != 4_000 or not adds_up(widest.tree) { panic("the tree is wrong") }

  compared = analyst.get_json<Comparison>(
    "/compare?screen=help&direction=before&depth=20&min_percent=0.1&base=0&target=1"
  )
  if compared != Comparison { base_sessions: 2_000, target_sessions: 2_000 } {
    panic("the comparison is wrong")
  }

  if exec.stop(server, :term, 10s) is not :exited(0) { panic("the server didn't stop cleanly") }
}
