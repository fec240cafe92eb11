// Runs the real server on a simulated network, disk and clock. The tests that do so are in scenes/,
// with a file for each subject, and their shared helpers are in its calls.tests and replies.tests.
import server/access_test { Customer }
import server/request_search
import server/scenarios
import ./turns { Turns }
import ./scenes/calls { client, compare, map_name, post }

with scenarios, Turns = turns.new()

const tokens = [
  "APP_TOKENS=app:app-token-for-tests", "ANALYST_TOKENS=ann:analyst-token-for-tests",
  "ADMIN_TOKENS=bo:admin-token-for-tests",
]

pub fn with_server(scenario: fn()) { scenarios.run(main, settings: tokens, scenario) }

pub fn with_unstarted_server(settings: [Str], scenario: fn()) {
  scenarios.run(main, autostart: false, settings: settings, scenario)
}

fn serve_on_shared_turns() -> u8 {
  serve() catch _ { return 1 }
  0
}

// A scene's reports take no time, so this lets a test hold the server's turns itself.
pub fn with_shared_turns(scenario: fn()) {
  scenarios.run(serve_on_shared_turns, settings: tokens, () => {
    _ = post("s", "home help")
    scenario()
  })
}

// This sends generated requests, and fails if one breaks a rule in state.stet, panics or gets
// a 500.
test "no sequence of requests breaks a rule" (seed: request_search.Seed) {
  request_search.run(with_server, seed, name => {
    _ = post(name, "home pay home pay _ support")
    _ = map_name("support", "help")
    _ = compare("screen=help&direction=before&base=1.0&target=1.0")
    Customer { people: [client("admin"), client("analyst"), client("app")] }
  })
}
