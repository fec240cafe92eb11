// Runs the built server with a million sessions of each of two kinds, the size that README.md gives
// times for, and asks for the reports that need most memory. It takes up to a quarter of an hour,
// and README.md has its command.
import random
import tasks
import ../test/built { Batch, Comparison, Paths, accounts_for, check_crowd, client, start, stop }

const sessions = 1_000_000
const phones = 64

fn screen_name(number: Int) -> Text { "SomeViewController{number}" }

// Hardly any two of these take the same route, so a deep report has to hold them all.
fn wandering_to_help(edit rng: random.Rng) -> List<Text> {
  List.filled_by(20, _ => screen_name(rng.below(rng.between(1, 30)))) + ["help"]
}

// Nor do these, and each also has a loop of its own, which the tree doesn't fold.
fn circling_through_pay(edit rng: random.Rng) -> List<Text> {
  lap = List.filled_by(9, _ => screen_name(rng.below(30))) + ["pay"]
  copy lap + lap
}

fn post_sessions(name: Str, screens_of: fn(edit random.Rng) -> List<Text>) {
  app = client("app")
  _ = tasks.map_index(
    phones,
    phone => for number in phone..sessions by phones {
      var rng = random.new(u64(number))
      Batch("{name}{number}", "{number % 2}", screens_of(edit rng)).post(app)
    },
  )
}

// A report on what came before the last view of `screen`.
data Question {
  screen: Text,
  depth: Int = 20,
  not_earlier: List<Text> = [],
  not_later: List<Text> = [],
  follow: List<Text> = [],
  hide: List<Text> = [],
}

fn Question.added_to(self, route: Url) -> Url {
  var url = route
    .add_query_param("screen", @screen)
    .add_query_param("direction", "before")
    .add_query_param("visit", "last")
    .add_query_param("depth", "{@depth}")
  for screen in @not_earlier { url = url.add_query_param("not_earlier", screen) }
  for screen in @not_later { url = url.add_query_param("not_later", screen) }
  for screen in @follow { url = url.add_query_param("follow", screen) }
  for screen in @hide { url = url.add_query_param("hide", screen) }
  url
}

fn Question.paths(self) -> Paths { client("analyst").get_json<Paths>(@added_to("/paths")) }

// Checks that every session is matched in both reports, and returns that of /paths.
fn check_reports(question: Question) -> Paths {
  paths = question.paths()
  if paths.matched != sessions or not accounts_for(paths, sessions) {
    panic("a session is lost in {question}")
  }

  compared = client("analyst").get_json<Comparison>(question.added_to("/compare?base=0&target=1"))
  if compared != Comparison { base_sessions: sessions / 2, target_sessions: sessions / 2 } {
    panic("the comparison is wrong for {question}")
  }

  paths
}

// Every session meets these 19 conditions, but only once each of its views has been looked at.
fn with_conditions(screen: Text) -> Question {
  Question { screen, not_earlier: List.filled_by(19, at => screen_name(30 + at)) }
}

// Asks for both reports with 20 conditions, and then follows the busiest screen.
fn check_narrowed(screen: Text) {
  paths = check_reports(Question { ..with_conditions(screen), not_later: [screen] })
  busiest = paths.beyond.screens[0]
  branch = Question { ..with_conditions(screen), follow: [busiest.screen] }.paths()
  if branch.matched != busiest.sessions or not accounts_for(branch, sessions) {
    panic("the branch is wrong")
  }
}

// Asks for both reports with 19 conditions and 10 screens hidden. Nobody saw those from number 50,
// so hiding them leaves the most to hold.
fn check_hidden(screen: Text) {
  for first in [0, 50] {
    hide = List.filled_by(10, at => screen_name(first + at))
    paths = check_reports(Question { ..with_conditions(screen), hide })
    if paths.hidden.size != 10 or paths.beyond.screens.any(row => paths.hidden.has(row.screen)) {
      panic("a screen wasn't hidden")
    }
  }
}

fn main() {
  server = start(memory: "10G")  // as README.md advises
  post_sessions("wandering", wandering_to_help)
  check_narrowed("help")
  check_hidden("help")
  check_crowd(reports: 6)

  // A shallow report comes last, since it can be made to pay for the memory that a deep one freed.
  for depth in [20, 5] { _ = check_reports(Question { screen: "help", depth }) }

  post_sessions("circling", circling_through_pay)
  if check_reports(Question { screen: "pay" }).looping != sessions { panic("a loop was missed") }
  check_narrowed("pay")
  check_hidden("pay")

  stop(server)
}
