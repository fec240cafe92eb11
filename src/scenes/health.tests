// GET /healthz: which failures of the store it shows, and for how long.
import sim
import server/scenarios { anonymous, kill, start }
import ../main { with_server }
import ../turns { Turns }
import ./calls { before_help, damage_rows, health, map_name, paths, post }

with scenarios, Turns = turns.new()

type Trouble = full_disk | failed_sync | lost_files | damaged_row

fn post_to_full_disk() {
  scenarios.set_disk_fault(:full)
  expect post("unlucky", "home help").status() == 507
  scenarios.set_disk_fault(:ok)
}

fn server_files() -> List<Text> { scenarios.main_host().edit_disk(disk => disk.files.keys()) }

test "/healthz fails for a minute after the store fails to save a batch" {
  with_server(() => {
    _ = post("s", "home help")
    expect post("s", "").status() == 400
    expect anonymous().post("/views", `{}`).status() == 401
    expect post("s", "cards").status() == 409
    scenarios.wait(1s)
    expect health() == 200

    post_to_full_disk()
    for (time, status) in [(1s, 503), (49s, 503), (9s, 503), (2s, 200)] {
      scenarios.wait(time)
      expect health() == status
      expect paths(before_help).int_at("matched") == 1
    }
  })
}

test "/healthz fails for as long as batches do, whatever is wrong with the store" {
  trouble = each(Trouble.all)
  with_server(() => {
    _ = post("s", "welcome")
    match trouble {
      :full_disk => scenarios.set_disk_fault(:full)
      :failed_sync => scenarios.set_disk_fault(:error)
      :lost_files => for path in server_files() { scenarios.remove_file(path) }
      :damaged_row => {
        sim.allow_panics(3)  // That's how the library stops a request that reads one.
        damage_rows("welcome")
      }
    }

    // The store gives the first batch another reason than it gives those after it.
    for _ in 0..3 {
      expect health() == 200
      expect post("s", "_ help").status() >= 500
      scenarios.wait(1s)
      expect health() == 503
      scenarios.wait(60s)
    }
  })
}

test "/healthz times its minute from the latest failure, whatever is saved or the date does" {
  jump = each(-1h, 1h)
  with_server(() => {
    post_to_full_disk()
    scenarios.wait(40s)
    post_to_full_disk()
    scenarios.move_clock(jump)
    scenarios.wait(58s)
    expect post("s", "home").status() == 200
    expect health() == 503
    scenarios.wait(3s)
    expect health() == 200
  })
}

test "a restart ends the minute for which /healthz fails" {
  with_server(() => {
    _ = post("s", "home Old")
    post_to_full_disk()
    scenarios.wait(1s)
    expect health() == 503

    kill()
    start([])
    expect health() == 200
    expect paths("screen=home&direction=after").int_at("matched") == 1
    expect post("unlucky", "home help").status() == 200
  })
}

test "/healthz isn't failed by a mapping that can't be saved" {
  with_server(() => {
    scenarios.set_disk_fault(:error)
    expect map_name("a", "b").status() == 503
    scenarios.wait(1s)
    expect health() == 200
  })
}
