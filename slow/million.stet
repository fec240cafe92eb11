// Runs the built server with a million sessions of each of two kinds, the size that README.md gives
// times for, and asks for the reports that need most memory. It takes up to a quarter of an hour,
// and README.md has its command.
import random
import tasks
import ../test/built {
  Batch, Comparison, Paths, accounts_for, adds_up, check_crowd, client, start, stop,
}

const sessions = 1_000_000
const phones = 64

// Hardly any two of these take the same route, so a deep report has to hold them all.
fn wandering_to_help(edit rng: random.Rng) -> List<Text> {
  List.filled_by(20, _ => "SomeViewController{rng.below(rng.between(1, 30))}") + ["help"]
}

// Nor do these, and each also has a loop of its own, which the tree doesn't fold.
fn circling_through_pay(edit rng: random.Rng) -> List<Text> {
  lap = List.filled_by(9, _ => "SomeViewController{rng.below(30)}") + ["pay"]
  copy lap + lap
}

fn post_sessions(name: Str, screens_of: fn(edit random.Rng) -> List<Text>) {
  app = client("app")
  _ = tasks.map_index(
    phones,
    phone => for number in phone..sessions by phones {
      var rng = random.new(u64(number))
      Batch("{name}{number}", "{number % 2}", screens_of(edit rng)).post(app)
    },
  )
}

// Asks for both reports, and returns how many sessions are looping.
fn check_reports(screen: Str, depth: Int) -> Int {
  analyst = client("analyst")
  paths =
    analyst.get_json<Paths>("/paths?screen={screen}&direction=before&visit=last&depth={depth}")
  if paths.tree.sessions != sessions or not adds_up(paths.tree) { panic("the tree is wrong") }

  compared = analyst.get_json<Comparison>(
    "/compare?screen={screen}&direction=before&visit=last&depth={depth}&base=0&target=1"
  )
  if compared != Comparison { base_sessions: sessions / 2, target_sessions: sessions / 2 } {
    panic("the comparison is wrong")
  }

  paths.looping
}

// Adds 19 conditions that every session meets, but only once each of its views has been looked at.
fn with_unseen(take query: Url) -> Url {
  for number in 30..49 {
    query = query.add_query_param("not_earlier", "SomeViewController{number}")
  }

  query
}

// Asks for both reports with 20 conditions, and then follows the busiest screen.
fn check_narrowed(screen: Str) {
  analyst = client("analyst")
  query = with_unseen("/paths?screen={screen}&direction=before&visit=last&depth=20")
  paths = analyst.get_json<Paths>(query.add_query_param("not_later", screen))
  if paths.matched != sessions or not accounts_for(paths, sessions) { panic("a session is lost") }

  compared = analyst.get_json<Comparison>(
    with_unseen(
      "/compare?screen={screen}&direction=before&visit=last&depth=20&base=0&target=1&not_later={screen}"
    )
  )
  if compared != Comparison { base_sessions: sessions / 2, target_sessions: sessions / 2 } {
    panic("the narrowed comparison is wrong")
  }

  busiest = paths.beyond.screens[0]
  branch = analyst.get_json<Paths>(query.add_query_param("follow", busiest.screen))
  if branch.matched != busiest.sessions or not accounts_for(branch, sessions) {
    panic("the branch is wrong")
  }
}

// Hides 10 screens, starting at number `first`.
fn with_hidden(take query: Url, first: Int) -> Url {
  for number in first..first + 10 {
    query = query.add_query_param("hide", "SomeViewController{number}")
  }

  query
}

// Asks for both reports with 19 conditions and 10 screens hidden. Nobody saw those from number 50,
// so hiding them leaves the most to hold.
fn check_hidden(screen: Str) {
  analyst = client("analyst")
  for first in [0, 50] {
    query = with_unseen("/paths?screen={screen}&direction=before&visit=last&depth=20")
    paths = analyst.get_json<Paths>(with_hidden(query, first))
    if paths.matched != sessions or not accounts_for(paths, sessions) {
      panic("hiding lost a session")
    }

    if paths.hidden.size != 10 or paths.beyond.screens.any(row => paths.hidden.has(row.screen)) {
      panic("a screen wasn't hidden")
    }

    both =
      with_unseen("/compare?screen={screen}&direction=before&visit=last&depth=20&base=0&target=1")
    compared = analyst.get_json<Comparison>(with_hidden(both, first))
    if compared != Comparison { base_sessions: sessions / 2, target_sessions: sessions / 2 } {
      panic("the comparison that hides screens is wrong")
    }
  }
}

fn main() {
  server = start(memory: "10G")  // as README.md advises
  post_sessions("wandering", wandering_to_help)
  check_narrowed("help")
  check_hidden("help")
  check_crowd(reports: 6)

  // A shallow report comes last, since it can be made to pay for the memory that a deep one freed.
  for depth in [20, 5] { _ = check_reports("help", depth) }

  post_sessions("circling", circling_through_pay)
  if check_reports("pay", 20) != sessions { panic("a loop was missed") }
  check_narrowed("pay")
  check_hidden("pay")

  stop(server)
}
