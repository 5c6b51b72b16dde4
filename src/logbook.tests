import system { FakeDisk }
import ./samples { id, pool_at, worker }

with Fs, Disk, FileInfo, FileControl = FakeDisk.new()

fn saved_turn(was_asked: Bool = true) -> Turn {
  io.make_folders("state")
  begun = Turn.begin(id(7), pool_at(100s + 1us, [worker(7), worker(8)]))
  current = Turn { ..begun, last_seen: 105s, was_asked }
  Logbook.new("state", "boot", id(1)).save(current)
  current
}

test "a turn is read back until it's cleared" {
  current = saved_turn(each(true, false))
  logbook = Logbook.new("state", "boot", id(1))
  expect logbook.load() == current
  logbook.clear()
  expect logbook.load() is none
}

// The time of a request is rounded up to a millisecond.
fn asked_at(drawn: Turn, ms: u32?) -> Turn {
  passed_from = drawn.passed_from.map(earlier => Box.of(asked_at(earlier.value, ms)))
  Turn { ..drawn, asked_by: ms.map(each => Duration.from_ms(each)), passed_from }
}

test "all that a turn knows is read back" (drawn: Turn, asked_ms: u32?) {
  current = asked_at(drawn, asked_ms)
  io.make_folders("state")
  logbook = Logbook.new("state", "boot", id(1))
  logbook.save(current)
  expect logbook.load() == current
}

test "a file that doesn't say when the worker was last seen is still read" {
  Fs.files["state/turn-boot-1-0.json"] =
    `{"pid":7,"start_ticks":0,"began_ms":100000,"pool_size":2,"was_asked":true}`.bytes
  expect Logbook.new("state", "boot", id(1)).load()
    == Turn { worker: id(7), began: 100s, pool_size: 2, last_seen: 100s, was_asked: true }
}

test "a turn from another boot or another supervisor isn't read" {
  _ = saved_turn()
  expect Logbook.new("state", "other", id(1)).load() is none
  expect Logbook.new("state", "boot", id(2)).load() is none
  expect Logbook.new("state", "boot", ProcessId { pid: 1, start_ticks: 9 }).load() is none
}

test "a damaged file isn't taken for no turn" {
  _ = saved_turn()
  Fs.files["state/turn-boot-1-0.json"] = []
  expect Logbook.new("state", "boot", id(1)).load() fails Damaged { .. }
}

test "whatever is wrong with the file, the failure names it" (kept: u8, added: List<u8>) {
  _ = saved_turn()
  name = "state/turn-boot-1-0.json"
  Fs.files[name] = concat([Fs.files[name].first_items(kept), added])
  loaded = Logbook.new("state", "boot", id(1)).load() catch e {
    expect "{e}".contains(name)
    return
  }

  expect loaded is not none
}
