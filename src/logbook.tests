import system { FakeDisk }
import ./policy { Policy }
import ./samples { id, pool_at, usual_policy, worker }

with Fs, Disk, FileInfo, FileControl = FakeDisk.new()

fn saved_turn(request: Request = :sent(none)) -> Turn {
  io.make_folders("state")
  begun = Turn.begin(id(7), pool_at(100s + 1us, [worker(7), worker(8)]))
  current = Turn { ..begun, lingered_until: 105s, request }
  Logbook.new("state", "boot", id(1)).save(current)
  current
}

test "a turn is read back until it's cleared" {
  current = saved_turn(each(:sent(none), :recorded(none)))
  logbook = Logbook.new("state", "boot", id(1))
  expect logbook.load() == current
  logbook.clear()
  expect logbook.load() is none
}

// The time of a request is rounded up to a millisecond.
fn asked_at(drawn: Turn, ms: u32?) -> Turn {
  asked_by = ms.map(each => Duration.from_ms(each))
  request: Request = match drawn.request {
    :recorded(earlier) => :recorded(earlier.map(each => Box.of(asked_at(each.value, ms))))
    :sent(_) => :sent(asked_by)
    :killed(_) => :killed(asked_by)
  }

  Turn { ..drawn, request }
}

test "all that a turn knows is read back" (drawn: Turn, asked_ms: u32?) {
  current = asked_at(drawn, asked_ms)
  io.make_folders("state")
  logbook = Logbook.new("state", "boot", id(1))
  logbook.save(current)
  expect logbook.load() == current
}

test "the record never makes a request older than it is" {
  io.make_folders("state")
  logbook = Logbook.new("state", "boot", id(1))
  logbook.save(Turn { ..Turn.begin(id(12), pool_at(0s, [])), request: :sent(1001us) })
  expect logbook.load()?.asked_by() == 2ms
}

test "a file that doesn't say when the worker was last seen is still read" {
  Fs.files["state/turn-boot-1-0.json"] =
    `{"pid":7,"start_ticks":0,"began_ms":100000,"pool_size":2,"was_asked":true}`.bytes
  expect Logbook.new("state", "boot", id(1)).load()
    == Turn { worker: id(7), began: 100s, pool_size: 2, lingered_until: 100s, request: :sent(none) }
}

// Loads a file that says that worker 7 of two began its turn at 100 s, and has these fields too.
fn loaded_with(fields: Str) -> Turn {
  Fs.files["state/turn-boot-1-0.json"] =
    concat([`{"pid":7,"start_ticks":0,"began_ms":100000,"pool_size":2,`, fields, "}"])
  Logbook.new("state", "boot", id(1)).load() else panic("there's a file")
}

// Returns how much of 30 s worker 7 has left at 110 s, if that's a new run's first look.
fn time_until_kill(fields: Str) -> Duration? {
  pool = pool_at(110s, [worker(7), worker(8)])
  policy = Policy { ..usual_policy(), kill_after: 30s }
  loaded_with(fields).after_look(pool, policy).time_until_kill(pool, policy)
}

test "a file says how far the request had got" {
  expect time_until_kill(`"was_asked":false`) is none
  expect time_until_kill(`"was_asked":true`) == 30s
  expect time_until_kill(`"was_asked":true,"asked_by_ms":101000`) == 21s
  expect time_until_kill(`"was_asked":true,"asked_by_ms":101000,"was_killed":true`) is none
}

test "a file's replaced_by_ms ends the wait for a short pool, unless the pool was full" {
  early = worker(9, started: 102s)
  pool = pool_at(200s, [early])
  (fields, stage) = each<(Str, turn.Stage)>(
    (`"replaced_by_ms":200001`, :unreplaced),
    (`"replaced_by_ms":200000`, :confirmed(early)),
    (`"replaced_by_ms":200000,"was_full":true`, :unreplaced),
  )

  current = loaded_with(`"was_asked":true,"last_seen_ms":105000,` + fields)
  expect current.stage(pool, usual_policy()) == stage
}

test "a file's last_seen_ms says whether the pool was filled during the exit" {
  (first, second) = (pool.Worker { ..worker(9, 102s), is_stopped: true }, worker(10, 104s))
  (fields, stage) = each<(Str, turn.Stage)>(
    (`"last_seen_ms":103000`, :confirmed(second)),
    (`"last_seen_ms":104000`, :warming(first)),
  )

  current = loaded_with(`"was_asked":true,"replaced_by_ms":104000,"was_full":true,` + fields)
  expect current.stage(pool_at(200s, [first, second]), usual_policy()) == stage
}

test "a turn from another boot or another supervisor isn't read" {
  _ = saved_turn()
  expect Logbook.new("state", "other", id(1)).load() is none
  expect Logbook.new("state", "boot", id(2)).load() is none
  expect Logbook.new("state", "boot", ProcessId { pid: 1, start_ticks: 9 }).load() is none
}

test "a damaged file isn't taken for no turn" {
  _ = saved_turn()
  Fs.files["state/turn-boot-1-0.json"] = []
  expect Logbook.new("state", "boot", id(1)).load() fails Damaged { .. }
}

test "whatever is wrong with the file, the failure names it" (kept: u8, added: List<u8>) {
  _ = saved_turn()
  name = "state/turn-boot-1-0.json"
  Fs.files[name] = concat([Fs.files[name].first_items(kept), added])
  loaded = Logbook.new("state", "boot", id(1)).load() catch e {
    expect "{e}".contains(name)
    return
  }

  expect loaded is not none
}
