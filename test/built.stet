// What the scripts in test/ and slow/ need to start the built server, call it and stop it.
import exec
import json { Json }
import settings
import tasks
import web

pub data View is Json { sequence: Int, screen: Text }
pub data Batch is Json { session: Text, version: Text, views: List<View> }
data Receipt is Json { added: Int }

pub data Node is Json {
  sessions: Int,
  continuing: Int,
  ending: Int,
  other: Int,
  branches: List<Node>,
}

pub data Listed is Json { screen: Text, sessions: Int }
pub data Beyond is Json { screens: List<Listed>, other: Int, gap: Int, ending: Int }

pub data Paths is Json {
  hidden: List<Text>,
  matched: Int,
  left_out: Int,
  unsure: Int,
  tree: Node,
  beyond: Beyond,
  looping: Int,
}

pub data Comparison is Json { base_sessions: Int, target_sessions: Int }

// Starts the server, and waits until it says that it's ready. `memory` is a limit, such as "2G".
pub fn start(memory: Setting? = none) -> exec.Child {
  program = settings.program("PROGRAM") else panic("PROGRAM isn't set")
  var variables: List<exec.EnvVar> = [
    exec.EnvVar { name: "APP_TOKENS", value: "app:app-token-for-tests" },
    exec.EnvVar { name: "ANALYST_TOKENS", value: "ann:analyst-token-for-tests" },
    exec.EnvVar { name: "ADMIN_TOKENS", value: "bo:admin-token-for-tests" },
  ]

  if memory is some(limit) {
    variables.push(exec.EnvVar { name: "STET_MEMORY", value: limit })
  }

  options = exec.Start {
    output: :pipe,
    error: :inherit,
    settings: variables,
    overrides: exec.any_environment(),
  }

  :started(server) = exec.start(program, options) else panic("the server didn't start")
  if Exec.stream(server, :output)?.next() is none { panic("the server didn't start") }
  server
}

pub fn stop(server: exec.Child) {
  if exec.stop(server, :term, 10s) is not :exited(0) { panic("the server didn't stop cleanly") }
}

pub fn client(name: Str) -> web.Client {
  url = settings.url("URL") else panic("URL isn't set")
  var api = web.Client { site: web.site(url) }
  api.auth = web.bearer_from_secret("{name}-token-for-tests", url)
  api.timeout = 3m  // A report may take two minutes.
  api
}

// A screen's name that has 200 bytes, which is the most that's allowed.
pub fn long_name(number: Int) -> Text { "{number}".pad_start(200, 'x') }

pub fn Batch.new(session: Text, version: Text, screens: [Text], first_number: Int = 1) -> Batch {
  views = List.filled_by(screens.size, at => {
    View { sequence: first_number + at, screen: screens[at] }
  })

  Batch { session, version, views }
}

// Returns the reply, whatever its status.
pub fn Batch.send(self, app: web.Client) -> web.Response {
  call = web.Request { method: "POST", body: :json(json.encode(self)) }
  :response(response) = app.send("/views", call) else panic("a batch got no reply")
  response
}

// Sends the batch, and checks that each of its views was added.
pub fn Batch.post(self, app: web.Client) {
  response = @send(app)
  if response.status != 200 { panic("a batch wasn't saved") }
  if json.decode<Receipt>(response.body).added != @views.size { panic("a view wasn't added") }
}

pub fn adds_up(node: Node) -> Bool {
  node.sessions == node.continuing + node.ending + node.other
    and node.continuing == node.branches.sum(branch => branch.sessions)
    and node.branches.all(adds_up)
}

// `sessions` is how many the report would cover with no conditions.
pub fn accounts_for(paths: Paths, sessions: Int) -> Bool {
  Beyond { screens, other, gap, ending } = paths.beyond
  paths.matched + paths.left_out + paths.unsure == sessions
    and screens.sum(row => row.sessions) + other + gap + ending == paths.matched
    and paths.tree.sessions == paths.matched
    and adds_up(paths.tree)
}

// Checks that deep reports on versions 0 and 1, asked for together, get the replies that they
// get alone, and that batches and /healthz are answered meanwhile.
pub fn check_crowd(reports: Int) {
  (app, analyst) = (client("app"), client("analyst"))
  queries: List<Url> = [
    "/paths?screen=help&direction=before&depth=20",
    "/compare?screen=help&direction=before&depth=20&base=0&target=1",
  ]

  alone = queries.map(query => analyst.get(query).body)

  // These callers hang up while their reports run, which mustn't use up the two turns.
  _ = tasks.map(queries, query => analyst.send(query, web.Request { timeout: 100ms }))

  tasks.each_index(reports, at => {
    if analyst.get(queries[at % 2]).body != alone[at % 2] { panic("a report changed in a crowd") }

    Batch("meanwhile", "0", ["elsewhere"], first_number: at + 1).post(app)
    _ = app.get("/healthz")
  })
}
