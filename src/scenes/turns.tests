// Reports take turns, and no other route waits for them.
import sim
import tasks
import server/scenarios { Reply }
import ../main { with_server, with_shared_turns }
import ../turns { Turns, in_turn }
import ./calls { before_help, client, compare, damage_rows, health, map_name, paths, post }

with scenarios, Turns = turns.new()

// Takes `count` turns, and then runs `meanwhile`. They're given up `time` after that starts.
fn hold_turns(count: Int, time: Duration, meanwhile: fn()) {
  _ = tasks.all(
    () => {
      scenarios.wait(1s)
      meanwhile()
    },
    () => tasks.each_index(count, _ => in_turn(() => { _ = tasks.sleep(time + 1s) })),
  )
}

// Asks /paths for an even number and /compare for an odd one, and hangs up after `patience`.
fn ask_for_report(number: Int, patience: Duration = 5m) -> Reply {
  targets = ["/paths?{before_help}", "/compare?{before_help}&base=1.0&target=1.0"]
  client("analyst").with_timeout(patience).get(targets[number % 2])
}

fn expect_two_turns() {
  hold_turns(1, 5s, () => { expect ask_for_report(0, patience: 1s).end is :status(200) })
  hold_turns(2, 5s, () => { expect ask_for_report(1, patience: 1s).end is :gave_up })
}

fn expect_other_routes_to_answer() {
  scenarios.wait(1s)
  began = Clock.monotonic()
  expect post("t", "home").status() == 200 and health() == 200
  expect map_name("a", "b").status() == 200
  expect client("admin").delete("/names?screen=a").status() == 204
  for path in ["/screens", "/names"] { expect client("analyst").get(path).status() == 200 }
  expect Clock.monotonic() - began < 1s
}

test "reports wait for a turn, and then get the reply that they'd get alone" {
  with_shared_turns(() => {
    alone = [ask_for_report(0).body, ask_for_report(1).body]
    began = Clock.monotonic()
    simulate(only: [], () => hold_turns(2, 5s, () => tasks.each_index(6, at => {
      expect ask_for_report(at).body == alone[at % 2]
      expect Clock.monotonic() - began >= 5s
    })))
  })
}

test "only the reports wait for a turn" {
  with_shared_turns(() => hold_turns(2, 100s, () => {
    _ = tasks.all(expect_other_routes_to_answer, () => tasks.map_index(6, at => ask_for_report(at)))
  }))
}

test "waiting counts toward a report's two minutes" {
  (held, status) = each((119s, 200), (121s, 504))
  with_shared_turns(() => {
    hold_turns(
      2,
      held,
      () => for reply in tasks.map_index(2, at => ask_for_report(at)) {
        expect reply.status() == status
        if status == 504 {
          expect reply.text_at("message") == "the request took too long"
        }
      },
    )

    expect_two_turns()
  })
}

test "no turn is lost to a report that fails, or whose caller hangs up while it waits" {
  with_shared_turns(() => {
    for _ in 0..2 {
      expect compare("{before_help}&base=1.0&target=2.0").status() == 404
      expect paths("{before_help}&hide=help").status() == 400
    }

    hold_turns(
      2,
      5s,
      () => for at in 0..2 { expect ask_for_report(at, patience: 1s).end is :gave_up },
    )

    expect_two_turns()
  })
}

test "no turn is lost to a report that the server stops partway" {
  with_server(() => {
    _ = post("s", "welcome help")
    sim.allow_panics(6)  // At a damaged row, the library stops the read and then its request.
    damage_rows("welcome")
    for at in 0..3 { expect ask_for_report(at).status() == 500 }
  })
}
