import system { FakeDisk }
import tasks
import ./samples { id, worker }

with Fs, Disk, FileInfo, FileControl = FakeDisk.new()

// The machine booted an hour ago.
fn look(workers: List<Worker>) -> Pool { Pool { now: 1h, date: Clock.now(), workers } }

fn heir(pid: Pid, age: Duration) -> Worker {
  Worker { ..worker(pid, 1h - age), id: ProcessId { pid, start_ticks: 1 } }
}

fn touch(name: Str, age: Duration = 0s) {
  Fs.write_file("s/{name}", [])
  date = FileTime.of(Clock.now() - age)
  file_details.set_times("s/{name}", date, date)
}

// Returns what a round says.
fn Marks.round(edit self, workers: List<Worker>, asked: ProcessId? = none) -> List<Text> {
  _ = tasks.sleep(1s)
  messages = @follow(@read(), look(workers))
  messages + @tidy(look(workers), asked)
}

test "a mark is told once, and stays until its worker has been asked or has gone" {
  var marks = Marks.new("s")
  for i in 0..2 {
    touch("retire-11")
    expect marks.round([worker(11)]).join("") == ["worker 11 is marked for retirement", ""][i]
    expect marks.workers() == Set.of([id(11)]) and io.exists("s/retire-11")
  }

  expect each(0, 1) == 0 or marks.round([worker(11)], asked: id(11)).is_empty()
  expect marks.round([]).is_empty() and marks.workers().is_empty() and not io.exists("s/retire-11")
}

test "a mark that's withdrawn is forgotten, and can be made again" {
  var marks = Marks.new("s")
  for _ in 0..2 {
    touch("retire-11")
    expect marks.round([worker(11)]) == ["worker 11 is marked for retirement"]
    io.remove("s/retire-11")
    expect marks.round([worker(11)]).is_empty() and marks.workers().is_empty()
  }
}

test "only a pid as the plan prints it makes a mark" {
  others = ["-0", "-011", "-+11", "--11", "-11 ", "-11.bak", "-", "11", "-abc", "-{"9".repeat(30)}"]
  for ending in others[..] + ["-12"] { touch("retire{ending}") }
  var marks = Marks.new("s")
  expect marks.round([worker(11)]) == ["warning: 12 isn't a worker"]
  expect io.list_names("s") == others.map(ending => "retire{ending}").sorted()
}

test "a missing folder has no marks" {
  var marks = Marks.new("s")
  expect marks.round([worker(11)]).is_empty()
}

test "a mark isn't for a worker that started after it was made" {
  var marks = Marks.new("s")
  if each(false, true) { _ = marks.round([worker(11)]) }
  touch("retire-11")
  expect marks.round([heir(11, age: 969ms)])
    == ["warning: 11 isn't a worker that was running when it was marked"]
  expect marks.workers().is_empty() and not io.exists("s/retire-11")
}

test "a worker can be marked in the tick in which it starts" {
  var marks = Marks.new("s")
  touch("retire-11")
  expect marks.round([heir(11, age: 980ms)]) == ["worker 11 is marked for retirement"]
}

test "a mark that can't be removed never passes to an heir of the pid, whatever its date" {
  Fs.write_file("s/retire-11/inside", [])
  date = FileTime.of(Clock.now() + 24h)
  file_details.set_times("s/retire-11", date, date)
  var marks = Marks.new("s")
  _ = marks.round([worker(11)])
  for workers in [List<Worker>(), [heir(11, age: 1s)]] {
    [trouble] = marks.round(workers) else panic("there's one")
    expect trouble.starts_with("can't remove the mark for 11")
      and marks.workers() == Set.of([id(11)])
  }

  io.remove("s/retire-11/inside")
  file_details.set_times("s/retire-11", date, date)
  expect marks.round([heir(11, age: 2s)]).is_empty() and not io.exists("s/retire-11")
}

test "touching a mark again marks the worker that has the pid by then" {
  var marks = Marks.new("s")
  touch("retire-11")
  _ = marks.round([worker(11)])
  touch("retire-11")
  expect marks.round([heir(11, age: 1.5s)]) == ["worker 11 is marked for retirement"]
  expect marks.workers() == Set.of([heir(11, 0s).id])
}

test "a file with an old date is a mark if a run saw it come, and the next run takes it too" {
  var marks = Marks.new("s")
  _ = marks.round([worker(11)])
  touch("retire-11", age: 24h)
  for _ in 0..2 {
    expect marks.round([worker(11)]) == ["worker 11 is marked for retirement"]
    expect marks.round([worker(11)]).is_empty()
    marks = Marks.new("s")
  }
}

test "a mark survives a restart after the clock has been set forward" {
  touch("retire-11")
  var marks = Marks.new("s")
  _ = marks.round([worker(11)])
  _ = tasks.sleep(24h)  // The looks' time since boot stands still.
  expect marks.round([worker(11)]).is_empty()
  marks = Marks.new("s")
  expect marks.round([worker(11)]) == ["worker 11 is marked for retirement"]
}
