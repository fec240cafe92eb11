// A service that merges the app's sessions into trees of the paths before or after a screen.
// NOTES.md lists the rules that must always hold, and README.md says what checks each of them.
import cores
import error
import semaphore
import settings
import system
import server/config
import server/http
import server/saved_state
import server/saved_state_disk
import ./access { Credentials }
import ./health
import ./names
import ./reports
import ./screens
import ./selection
import ./state { database }
import ./turns { Turns }
import ./views

// A report only gathers its routes while it has a turn.
claim before selection.count_sessions(_, _, _) inside semaphore.with_permit { true }

fn add_routes(edit router: http.Router<Text>) {
  // Only the health check is public, and only an administrator changes anything but views.
  claim before http.Router.adds(_, route, _) {
    route.entry is :credential | :staff or route.text == "GET /healthz"
  }

  claim before http.Router.adds(_, route, _) {
    not route.writes or route.entry is :staff or route.text == "POST /views"
  }

  // A large value is freed in one step, which can't be paused, and the server stops a request if a
  // step outlasts `cpu`. That takes about 2 s for each GB, so allow a second for each 100 MB.
  claim before http.Router.with(_, options, _) {
    if options.memory is some(bytes) {
      options.cpu is some(cpu) and cpu.seconds() >= bytes / 100_000_000
    }
  }

  views.add_routes(edit router)
  screens.add_routes(edit router)
  reports.add_routes(edit router)
  names.add_routes(edit router)
  health.add_routes(edit router)
}

fn answer_failure(request: http.Request, failure: error.Error) -> http.Response {
  health.note_failure(request, failure)
  http.coded_errors(request, failure)
}

fn main() {
  with Turns = turns.new() { serve() }
}

fn serve() {
  system.private_file_modes()  // so that this machine's other users can't read what it saves
  host = settings.host("HOST") else "127.0.0.1"
  port = settings.port("PORT") else 8080
  credentials = Credentials.from_env()
  http_config = http.Config { max_body: 65_536, staff_role: access.admin_role }

  // Check the settings first, since opening the data may upgrade it, and that can't be undone.
  http_config.validate(host)
  with saved_state.Store = saved_state_disk.open(database) {
    cores.each(config.core_count(port), _ => {
      http.serve(
        host,
        port,
        http_config,
        request => credentials.sign_in(request),
        answer_failure,
        add_routes,
        store: database.upkeep(),
      )
    })
  }
}
