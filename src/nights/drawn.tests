// The rules on drawn nights, and then the nights that searches have found to be hard.
import time
import ../policy { Policy }
import ../pool { Host }
import ../pretend/night { Delay, check_requests, run_until, set_workers }
import ../pretend/reader { times_said }
import ../samples { usual_policy }

with night

type Megabytes = Int where 100 <= it <= 990
type Leak = Int where 0 <= it <= 4
type Second = Int where 0 <= it <= 1200
type Minimum = Int where 0 <= it <= 4
type Workers = List<Drawn> where it.size <= 5
type Restarts = List<Second> where it.size <= 3

data Drawn { memory: Megabytes, leak: Leak, crashes_at: Second? }

data Night {
  workers: Workers,
  minimum: Minimum,
  exit_seconds: Delay,
  restart_seconds: Delay,
  busy_from: Second,  // for 200 s
  restarts: Restarts,
}

fn Night.play(self) {
  set_workers(@workers.map(each => (Int(each.memory), Int(each.leak))))
  for i, each in @workers {
    Host.processes[i].exits_at = each.crashes_at.map(time => Int(time))
  }

  Host.exit_seconds = @exit_seconds
  Host.restart_seconds = @restart_seconds
  Fs.files["busy"] =
    "{Moment.from_seconds(@busy_from)} {Moment.from_seconds(@busy_from + 200)}".bytes
  for second in @restarts.sorted() + [1200] {
    run_until(second, Policy { ..usual_policy(), minimum: @minimum, interval: 5s })
  }
}

fn Night.check_rules(self) {
  for i, request in Host.requests {
    expect request.others_ready >= @minimum
    expect request.at + 70 <= @busy_from or request.at >= @busy_from + 200
    expect Host.requests.count(other => other.pid == request.pid) == 1
    expect request.others_exiting == 0
    if i == 0 or not Host.requests[i - 1].is_excused { expect request.unfinished == 0 }
  }
}

// Returns the second since which the output has said that this worker will overrun. A later plan
// that doesn't mark it takes that back.
fn named_since(pid: Int) -> Int? {
  var began: Moment? = none, since: Int? = none, second = 0
  for line in Stdout.out.utf8_lossy().lines() {
    first_word = line.words().first() else continue
    if time.parse(first_word) is some(date) {
      began = began else date
      second = (date - (began else date)).seconds()
      if line.contains(" overrun: worker {pid} ") { since = since else second }
    } else if first_word == "{pid}" and not line.ends_with("OVERRUNS") {
      since = none
    }
  }

  since
}

// A look for a gap's turn shifts all later ones, so they needn't be at multiples of the interval.
fn first_look_from(second: Int) -> Int {
  for call in Host.look.calls {
    if call.result is :seen(pool) and pool.now.seconds() >= second { return pool.now.seconds() }
  }

  second
}

fn Night.check_overruns_were_told(self) {
  for overrun in Host.overran {
    // A prediction takes a minute's readings of a ready worker, all in one run.
    run_began = @restarts.filter(second => second < overrun.at).max() else 0
    measured_by = first_look_from(max(run_began, overrun.process.started + 60)) + 60
    if measured_by >= overrun.at { continue }

    // It's told as soon as it's certain that the worker can't be asked in time.
    hopeless_by = if @minimum >= @workers.size {
      0
    } else if overrun.process.was_asked {
      overrun.at - 1
    } else if overrun.at - 10 < @busy_from + 200 {
      min(overrun.at - 5, @busy_from - 70)
    } else {
      overrun.at - 5
    }

    expect named_since(overrun.process.pid) is some(second)
      and second <= max(measured_by, hopeless_by)
  }
}

test "the rules hold on any night" (night: Night) {
  night.play()
  night.check_rules()
}

// A drawn crash seldom falls within a turn, so this puts one at each stage of the first.
test "the rules hold whenever another worker crashes" {
  leaking = Drawn { memory: 700, leak: 1, crashes_at: none }
  crashing = Drawn { memory: 100, leak: 0, crashes_at: each(0..12) * 15 + 10 }
  night = Night {
    workers: [leaking, leaking, crashing],
    minimum: 0,
    exit_seconds: each(3, 70),
    restart_seconds: each(20, 90),
    busy_from: 1200,
    restarts: [],
  }

  night.play()
  night.check_rules()
  expect Host.requests.size >= 2
}

test "on any night, a worker that overruns was named beforehand" (night: Night) {
  night.play()
  night.check_overruns_were_told()
}

test "a pool that has time enough never overruns, and is never said to" (workers: Workers) {
  // The shortest life is 450 s, and five turns take 375 s.
  set_workers(workers.map(each => (100, Int(each.leak) / 2)))
  policy = Policy { ..usual_policy(), minimum: max(workers.size - 1, 0), interval: 5s }
  run_until(2000, policy)
  expect Host.overran.is_empty() and times_said("overrun") == 0
  check_requests(policy.minimum)
}

test "a worker that overruns at a new run's first prediction needn't have been named" {
  // The second run's first look is at 551 s, and worker 103 reaches the ceiling at 611 s.
  night = Night {
    workers: [
      Drawn { memory: 100, leak: 3, crashes_at: none },
      Drawn { memory: 100, leak: 4, crashes_at: 0 },
    ],
    minimum: 0,
    exit_seconds: 1,
    restart_seconds: 80,
    busy_from: 16,
    restarts: [547],
  }

  night.play()
  night.check_overruns_were_told()
}

test "a worker that overruns just after its handover was due is named" {
  // Worker 101 is asked at 220 s, and reaches the ceiling at 231 s.
  night = Night {
    workers: [Drawn { memory: 100, leak: 4, crashes_at: 5 }],
    minimum: 0,
    exit_seconds: 11,
    restart_seconds: 1,
    busy_from: 0,
    restarts: [156],
  }

  night.play()
  expect Host.overran.map(overrun => overrun.at) == [231] and named_since(101) == 230
}

test "a vacancy isn't forgotten during an exit that outlasts the margin" {
  // Worker 11 is asked at 345 s, and stays until its crash.
  night = Night {
    workers: [
      Drawn { memory: 100, leak: 2, crashes_at: 441 },
      Drawn { memory: 100, leak: 3, crashes_at: none },
      Drawn { memory: 100, leak: 4, crashes_at: none },
    ],
    minimum: 0,
    exit_seconds: 1,
    restart_seconds: 65,
    busy_from: 11,
    restarts: [],
  }

  night.play()
  night.check_rules()
}

test "a slow supervisor's workers that often come just after a death don't make a scale-down" {
  // Workers start at 750 s, 821 s and 900 s, each within 5 s of another's death.
  night = Night {
    workers: [
      Drawn { memory: 100, leak: 1, crashes_at: none },
      Drawn { memory: 100, leak: 3, crashes_at: none },
      Drawn { memory: 100, leak: 3, crashes_at: 0 },
      Drawn { memory: 100, leak: 4, crashes_at: none },
    ],
    minimum: 0,
    exit_seconds: 71,
    restart_seconds: 75,
    busy_from: 96,
    restarts: [],
  }

  night.play()
  night.check_rules()
}

test "workers that always come just after a death, for two margins, do make a scale-down" {
  // From 711 s on the pool is short, and each worker starts within 5 s of a death.
  night = Night {
    workers: [
      Drawn { memory: 100, leak: 0, crashes_at: 776 },
      Drawn { memory: 100, leak: 3, crashes_at: none },
      Drawn { memory: 100, leak: 0, crashes_at: 911 },
      Drawn { memory: 100, leak: 3, crashes_at: none },
    ],
    minimum: 0,
    exit_seconds: 1,
    restart_seconds: 70,
    busy_from: 0,
    restarts: [646],
  }

  night.play()
  night.check_rules()
  expect times_said("worker 108 is ready in place of 105") == 1
}
