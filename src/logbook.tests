import system { FakeDisk }
import ./samples { id, pool_at, worker }

with Fs, Disk, FileInfo, FileControl = FakeDisk.new()

fn saved_turn(was_asked: Bool = true) -> Turn {
  io.make_folders("state")
  current = Turn { ..Turn.begin(id(7), pool_at(100s + 1us, [worker(7), worker(8)])), was_asked }
  Logbook.new("state", "boot", id(1)).save(current)
  current
}

test "a turn is read back until it's cleared" {
  current = saved_turn(each(true, false))
  logbook = Logbook.new("state", "boot", id(1))
  expect logbook.load() == current
  logbook.clear()
  expect logbook.load() is none
}

test "a turn from another boot or another supervisor isn't read" {
  _ = saved_turn()
  expect Logbook.new("state", "other", id(1)).load() is none
  expect Logbook.new("state", "boot", id(2)).load() is none
  expect Logbook.new("state", "boot", ProcessId { pid: 1, start_ticks: 9 }).load() is none
}

test "a damaged file isn't taken for no turn" {
  _ = saved_turn()
  Fs.files["state/turn-boot-1-0.json"] = []
  expect Logbook.new("state", "boot", id(1)).load() fails json.Error { .. }
}
