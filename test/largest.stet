// Runs the built server on real sockets and files, with the largest session that it accepts and a
// few thousand ordinary ones. Tests of behavior, races and failures are in src/scenes/.
import exec
import random
import tasks
import web
import ./built {
  Batch, Comparison, Paths, View, accounts_for, adds_up, client, long_name, start, stop,
}

// Posts 10,000 views that go round this many screens, in the largest batches and the worst order.
fn post_longest(app: web.Client, screens: Int) {
  for thousands in reverse 0..10 {
    first = thousands * 1_000 + 1
    names = List.filled_by(1_000, at => long_name((first + at) % screens))
    var batch = Batch("{screens}".pad_start(128, 's'), "v".repeat(64), names, first)
    batch.views.reverse()
    batch.post(app)
  }
}

fn post_ordinary(app: web.Client, number: Int) {
  var rng = random.new(u64(number))
  screens = List.filled_by(30, _ => "screen{rng.below(4)}")
  var batch = Batch("session{number}", "{number % 2}", screens)
  batch.views.push(View { sequence: 32 - number % 2, screen: "help" })  // Half have a gap.
  batch.post(app)
}

fn main() {
  var server = start()
  app = client("app")
  for screens in [2, 20, 10_000] { post_longest(app, screens) }
  _ = tasks.map_index(16, worker => for at in 0..250 { post_ordinary(app, worker * 250 + at) })

  // The views are really on the disk.
  _ = exec.stop(server, :kill, 0s)
  server = start()

  analyst = client("analyst")
  longest = analyst.get_json<Paths>("/paths?screen={long_name(1)}&direction=after&depth=20")
  if longest.tree.sessions != 3 or longest.looping != 2 { panic("the long sessions are wrong") }

  // These are the most conditions, with the longest names, and one is met by a session's last view.
  var query: Url = "/paths?screen={long_name(1)}&direction=after&depth=20&later={long_name(0)}"
  for number in 2..=20 { query = query.add_query_param("follow", long_name(number)) }
  narrowed = analyst.get_json<Paths>(query)
  if narrowed.matched != 1
      or not accounts_for(narrowed, 3)
      or narrowed.beyond.screens[0].screen != long_name(21) {
    panic("the narrowed report is wrong")
  }

  // Add the most screens to hide. One of them is every other view of a session.
  query = "/paths?screen={long_name(1)}&direction=after&depth=20&hide={long_name(0)}"
  for number in 2..=10 { query = query.add_query_param("hide", long_name(number)) }
  if analyst.get_json<Paths>(query).looping != 2 { panic("hiding broke a loop") }
  for number in 11..=30 { query = query.add_query_param("follow", long_name(number)) }
  hiding = analyst.get_json<Paths>(query)
  if hiding.matched != 1
      or hiding.hidden.size != 10
      or not accounts_for(hiding, 3)
      or hiding.beyond.screens[0].screen != long_name(31) {
    panic("the report that hides screens is wrong")
  }

  // The longest query has names in which every byte is escaped.
  query = "/paths?screen={"é".repeat(100)}&direction=after"
  for _ in 0..10 { query = query.add_query_param("hide", "è".repeat(100)) }
  for _ in 0..20 {
    query = query.add_query_param("not_earlier", "ê".repeat(100))
  }

  if analyst.get_json<Paths>(query).hidden != ["è".repeat(100)] { panic("a name was changed") }

  widest = analyst.get_json<Paths>("/paths?screen=help&direction=before&depth=20&min_percent=0.1")
  if widest.tree.sessions != 4_000 or not adds_up(widest.tree) { panic("the tree is wrong") }

  compared = analyst.get_json<Comparison>(
    "/compare?screen=help&direction=before&depth=20&min_percent=0.1&base=0&target=1"
  )
  if compared != Comparison { base_sessions: 2_000, target_sessions: 2_000 } {
    panic("the comparison is wrong")
  }

  stop(server)
}
