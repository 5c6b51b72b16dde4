// Whole nights, played against a pretend supervisor in simulated time.
import io
import sim
import system { FakeDisk }
import tasks
import time
import ./pretend/newsroom { Newsroom }
import ./policy { Span }
import ./pretend/reader { Mood, Reader, times_said, was_said }
import ./samples { checked, checking_policy, id, pool_at, usual_policy, worker }

// Unless something is done, all three reach the ceiling at 900 s.
with Host = Newsroom.new([(100, 1), (100, 1), (100, 1)]),
  Fs, Disk, FileInfo, FileControl = FakeDisk.new(),
  Stdout = Reader.new()

// Takes each worker's memory and leak.
fn set_workers(workers: [(Int, Int)]) { Host.processes = Newsroom.new(workers).processes }

fn turn_file() -> Logbook { Logbook.new("state", "boot", id(1)) }

fn run_program(policy: Policy, busy_file: Path? = none) {
  run(policy, Announcements.open(busy_file), turn_file(), Marks.new("state"))
}

// Starts the program, and runs it until the given second of the night.
fn run_until(second: Int, policy: Policy = usual_policy()) {
  Host.ends_at = second
  io.make_folders("state")
  busy_file: Path? = if io.exists("busy") { "busy" } else { none }
  expect run_program(policy, busy_file) fails Stop.supervisor_gone
}

// The program may be killed and started again at any point, and its disk may fail.
fn run_with_faults(policy: Policy) {
  simulate(() => sim.with_crashes(() => {
    run_program(policy) catch _ {}
  }))
}

// As a new run does, this takes up any turn that's on record.
fn new_watch() -> Watch {
  io.make_folders("state")
  logbook = turn_file()
  current = logbook.load()
  Watch { announcements: Announcements.open(none), logbook, marks: Marks.new("state"), current }
}

fn requests() -> Text {
  Host.requests.map(request => "{request.pid}@{request.at}").join(" ")
}

fn check_requests(minimum: Int = 2) {
  expect Host.requests.all(request => request.others_ready >= minimum and request.unfinished == 0)
}

test "workers that would all overrun together are retired in turn, all night" {
  run_until(4000)
  expect requests().starts_with("11@627 12@698 13@769 101@")
  expect Host.requests.size == 15 and Host.overran.is_empty() and times_said("overrun") == 0
  expect times_said("worker 101 is ready in place of 11") == 1 and times_said("warning") == 0
  check_requests()
}

test "with no worker to spare, it says who will overrun and asks nobody" {
  run_until(899, Policy { ..usual_policy(), minimum: 3 })
  expect requests() == ""
  for pid in 11..=13 {
    expect times_said("overrun: worker {pid} will reach its ceiling at 1970-01-01T00:15:00Z") == 1
  }
}

test "workers go before a busy period that's announced while the program runs" {
  Fs.files["busy"] = []
  _ = tasks.all(
    () => run_until(1050),
    () => {
      _ = tasks.sleep(100s)
      Fs.files["busy"] = "1970-01-01T00:10:00Z 1970-01-01T00:17:00Z".bytes
    },
  )
  expect requests() == "11@316 12@387 13@458" and Host.overran.is_empty()
  check_requests()
}

test "a busy file that's spoiled is reported, and its periods stay in force" {
  Fs.files["busy"] = "1970-01-01T00:10:00Z 1970-01-01T00:17:00Z".bytes
  _ = tasks.all(
    () => run_until(1050),
    () => {
      _ = tasks.sleep(100s)
      Fs.files["busy"] = "tonight".bytes
    },
  )
  expect requests() == "11@316 12@387 13@458"
  expect times_said("warning: keeping the last good busy periods: line 1") == 1
}

test "a busy period with no way round it is respected, and the overruns are told in advance" {
  Fs.files["busy"] = "1970-01-01T00:02:30Z 1970-01-01T01:00:00Z".bytes
  run_until(500)
  expect requests() == "11@60"
  expect times_said("overrun: worker 12 will") == 1 and times_said("overrun: worker 13 will") == 1
}

test "a worker whose leak speeds up moves to the front" {
  set_workers([(100, 1), (100, 1), (100, 0)])
  _ = tasks.all(
    () => run_until(540),
    () => {
      _ = tasks.sleep(100s)
      Host.processes[2].leak = 2
    },
  )
  expect Host.requests.map(request => request.pid) == [13] and Host.requests[0].at < 540
  expect times_said("not growing") > 0
}

test "a worker that a profiler pauses now and then is still retired in time" {
  set_workers([(100, 1), (100, 0), (100, 0)])
  _ = tasks.all(
    () => run_until(1000),
    () => {
      _ = tasks.sleep(500ms)
      for second in 1..1000 {
        for edit process in Host.processes {
          process.is_stopped = process.pid == 11 and second % 45 == 0
        }

        _ = tasks.sleep(1s)
      }
    },
  )
  expect Host.requests.map(request => request.pid) == [11] and Host.overran.is_empty()
}

test "after a long stall, the predictions last until there are new ones" {
  // There are no looks from 540 s to 850 s, and then there's time for all three turns of 13 s.
  _ = tasks.all(
    () => run_until(950, Policy { ..usual_policy(), minimum: 0, warmup: 2s }),
    () => {
      _ = tasks.sleep(540s)
      for _ in 0..310 { Host.look.answer_next(:failed("too many open files")) }
    },
  )
  expect Host.requests.map(request => request.pid) == [11, 12, 13] and Host.overran.is_empty()
}

test "a worker that's about to overrun goes before one that can wait, so the minimum holds" {
  // At the first prediction, worker 11 has 5 s left and worker 12 has 120 s.
  set_workers([(935, 1), (820, 1), (100, 0)])
  run_until(300)
  expect requests() == "11@60 12@125" and Host.overran.is_empty()
  check_requests()
}

test "a worker that won't exit is asked once, and holds up the rest" {
  Host.exit_seconds = 9999
  run_until(899)
  expect requests() == "11@627" and times_said("worker 11 hasn't exited") == 1
  for pid in 11..=13 { expect times_said("overrun: worker {pid} ") == 1 }
}

fn kills() -> Text { Host.kills.map(kill => "{kill.pid}@{kill.at}").join(" ") }
fn killing_after(wait: Span) -> Policy { Policy { ..usual_policy(), kill_after: wait } }

test "a worker that won't exit is killed once, even if it's slow to die and the program restarts" {
  Host.exit_seconds = 9999
  Host.dying_seconds = 20
  run_until(each(630, 660), killing_after(30s))
  run_until(700, killing_after(30s))
  expect kills() == "11@657" and times_said("killed worker 11\n") == 1
}

test "a kill waits for neither the minimum, nor a busy period, nor the next interval" {
  Host.exit_seconds = 9999
  set_workers([(990, 0), (100, 0), (100, 0)])
  Host.processes[1].exits_at = 80
  Fs.files["busy"] = "1970-01-01T00:01:30Z 1970-01-01T01:00:00Z".bytes
  run_until(200, Policy { ..killing_after(95s), ceiling: 900 << 20, interval: 20s })
  expect requests() == "11@0" and kills() == "11@95"
}

test "a worker that exits in time isn't killed" {
  run_until(899, killing_after(3s))
  expect Host.requests.size == 3 and kills() == ""
}

test "a worker that goes just before the kill isn't said to be killed" {
  Host.kill.answer_next(:gone)
  run_until(700, killing_after(2s))
  expect Host.kill.calls.size == 1 and times_said("killed") == 0
}

test "a request that an older version recorded is timed from the first look that finds it" {
  io.make_folders("state")
  Fs.files["state/turn-boot-1-0.json"] =
    `{"pid":12,"start_ticks":0,"began_ms":-90000,"pool_size":3,"was_asked":true}`.bytes
  run_until(20, killing_after(30s))
  run_until(100, killing_after(30s))
  expect requests() == "" and kills() == "12@30"
}

test "the record never makes a request older than it is" {
  io.make_folders("state")
  logbook = turn_file()
  logbook.save(Turn { ..Turn.begin(id(12), pool_at(0s, [])), request: :sent(1001us) })
  expect logbook.load()?.asked_by() == 2ms
}

test "a kill that's refused stops the program" {
  Host.kill.answer_next(:failed("denied"))
  Host.ends_at = 899
  io.make_folders("state")
  expect run_program(killing_after(1s)) fails Stop.cannot_signal(11, "denied")
}

test "nobody else is asked while a replacement is missing, even above the minimum" {
  Host.restart_seconds = 9999
  run_until(899, Policy { ..usual_policy(), minimum: 0 })
  expect requests() == "11@627" and times_said("worker 11 hasn't been replaced") == 1
}

test "a replacement that's suspended or keeps crashing is said to hold up the rest" {
  is_suspended = each(true, false)
  Host.restart_seconds = 0
  _ = tasks.all(
    () => run_until(760),
    () => {
      _ = tasks.sleep(600s)
      for _ in 0..5 {
        _ = tasks.sleep(35s)
        edit newest = Host.processes[2]
        if is_suspended { newest.is_stopped = true } else { newest.exits_at = 0 }
      }
    },
  )
  expect requests() == "11@627" and times_said("and the others are waiting") == 1
}

test "a crash elsewhere puts a retirement off until there's a worker to spare" {
  // The turns were to be at 698 s and 769 s, but the third worker's replacement is ready at 752 s.
  Host.processes[2].leak = 0
  Host.processes[2].exits_at = 690
  run_until(899)
  expect requests() == "11@752 12@817"
  check_requests()
}

test "a supervisor that starts replacements early keeps to the plan" {
  Host.replaces_early = true
  Host.exit_seconds = 8
  run_until(899)
  expect requests() == "11@627 12@698 13@769" and times_said("warning") == 0
  check_requests()
}

test "with early replacements, a scale-down holds one turn up for the margin, and no longer" {
  // Worker 11 exits at 706 s. As on a real clock, its wait doesn't end at the very time of a look.
  Host.replaces_early = true
  Host.exit_seconds = 8
  _ = tasks.all(
    () => run_until(899, Policy { ..usual_policy(), minimum: 1, margin: 120.5s }),
    () => {
      _ = tasks.sleep(600s)
      _ = Host.processes.pop()
    },
  )
  expect requests() == "11@698 12@827" and Host.overran.is_empty()
  expect times_said("in place of") == 2 and times_said("hasn't been replaced") == 1
  check_requests(1)
}

test "a pool that's made smaller during a turn is waited for, but only for the margin" {
  _ = tasks.all(
    () => run_until(899, Policy { ..usual_policy(), minimum: 1 }),
    () => {
      _ = tasks.sleep(629s)
      _ = Host.processes.pop()
    },
  )
  expect requests() == "11@627 12@769" and Host.overran.is_empty()
  expect was_said(":12:30Z worker 101 is ready in place of 11")
  check_requests(1)
}

test "a pool that's made smaller isn't waited for all night because one worker keeps crashing" {
  // The first worker lasts 100 s, and the last is taken away.
  set_workers([(100, 9)] + List.filled(8, (100, 1)) + [(100, 0)])
  _ = tasks.all(
    () => run_until(1000, Policy { ..usual_policy(), minimum: 1 }),
    () => {
      _ = tasks.sleep(20s)
      _ = Host.processes.pop()
    },
  )
  expect Host.overran.filter(overrun => overrun.process.leak == 1).map(overrun => overrun.at) == []
  check_requests(1)
}

test "a crash just after the plan was made stops the request" {
  var watch = new_watch()
  Host.look.answer_next(:seen(pool_at(1h, [worker(11, 0s, 1000), worker(12), worker(13)])))
  Host.look.answer_next(:seen(pool_at(1h, [worker(11, 0s, 1000), worker(12)])))
  _ = watch.round(usual_policy())
  expect Host.look.calls.size == 2 and requests() == "" and watch.logbook.load() is none
}

test "a failing worker that passes just after the plan was made isn't asked" {
  var watch = new_watch()
  others = [12, 13].map(pid => checked(worker(pid), 1h))
  Host.look.answer_next(:seen(pool_at(1h, [checked(worker(11), 1h, 10m)] + others)))
  Host.look.answer_next(:seen(pool_at(1h, [checked(worker(11), 1h)] + others)))
  _ = watch.round(Policy { ..checking_policy(), replace_after: 1m })
  expect Host.look.calls.size == 2 and requests() == "" and watch.logbook.load() is none
}

test "a failing replacement that isn't asked after all leaves the turn's record as it was" {
  begun = Turn.begin(id(11), pool_at(0s, [worker(11)]))
  current = Turn { ..begun, request: :sent(none), also_awaited: [id(7)] }
  var watch = Watch { ..new_watch(), current }
  Host.look.answer_next(:seen(pool_at(1h, [checked(worker(12, 1s), 1h, 10m)])))
  Host.look.answer_next(:failed("too many open files"))
  _ = watch.round(Policy { ..checking_policy(), replace_after: 1m })
  expect Host.look.calls.size == 2 and requests() == ""
  expect watch.logbook.load() == Turn { ..current, refill: :done(1s) }
}

test "if a failing replacement is taken as never asked, the turn that was waiting for it goes on" {
  policy = Policy { ..checking_policy(), minimum: 0, replace_after: 1m }
  io.make_folders("state")
  begun = Turn.begin(id(11), pool_at(0s, [worker(11), worker(13)]))
  turn_file().save(Turn { ..begun, request: :sent(none) })

  // The first run stops between the record and the request.
  var watch = new_watch()
  failing = pool_at(1h, [checked(worker(12, 1s), 1h, 10m), checked(worker(13), 1h)])
  for _ in 0..2 { Host.look.answer_next(:seen(failing)) }
  Host.ask_to_exit.answer_next(:failed("denied"))
  expect watch.round(policy) fails Stop.cannot_signal(12, "denied")

  // The second has no result for worker 12, and worker 13 is at its ceiling.
  watch = new_watch()
  for now in [2h, 2h, 2h + 10s, 2h + 11s] {
    Host.look.answer_next(:seen(pool_at(now, [worker(12, 1s), checked(worker(13, 0s, 1000), now)])))
  }

  for _ in 0..3 { _ = watch.round(policy) }
  expect Host.ask_to_exit.calls.size == 1 and new_watch().current?.worker == id(11)
}

test "a request that's known to have been sent is never taken back" {
  Host.exit_seconds = 9999
  run_until(630)
  run_until(899, Policy { ..usual_policy(), minimum: 3 })
  expect times_said("never asked") == 0 and new_watch().current?.worker == id(11)
}

test "a mark that's removed just after the plan was made isn't carried out" {
  Fs.write_file("state/retire-11", [])
  var watch = new_watch()
  pool = pool_at(1h, [worker(11), worker(12), worker(13)])
  watch.follow_marks(watch.read_marks(), pool)
  io.remove("state/retire-11")
  watch.begin_turn(id(11), pool, usual_policy())
  expect requests() == "" and io.list_names("state").is_empty()
}

test "while the marks can't be read, the other retirements go on" {
  Fs.write_file("state/retire-13", [])
  Fs.denied = ["state/retire-13"]
  run_until(899)
  expect requests() == "11@627 12@698 13@769" and times_said("warning: can't read the marks") == 1
}

test "a later run takes up the retirement that was under way" {
  Host.exit_seconds = 150
  run_until(630)
  run_until(899)
  expect requests() == "11@627 12@839" and times_said("resuming the retirement of worker 11") == 1
  check_requests()
}

test "a later run waits out the margin before it takes a worker that started during the exit" {
  // Worker 13's replacement starts at 642 s. Worker 11 exits at 657 s, and is never replaced.
  Host.exit_seconds = 30
  Host.processes[2].exits_at = 640
  policy = Policy { ..usual_policy(), minimum: 1 }
  run_until(650, policy)
  Host.restart_seconds = 9999
  run_until(660, policy)
  run_until(777, policy)
  expect requests() == "11@627" and times_said("is ready in place of") == 0
  run_until(899, policy)
  expect times_said("worker 101 is ready in place of 11") == 1
}

test "a request that was recorded but may not have been sent is sent" {
  io.make_folders("state")
  turn_file().save(Turn.begin(id(12), pool_at(0s, [])))
  run_until(100)
  expect requests() == "12@0" and times_said("worker 101 is ready in place of 12") == 1
}

test "nobody is asked while the request can't be recorded" {
  Fs.free_bytes = 0
  run_until(700)
  expect requests() == "" and times_said("can't record the retirement of worker 11") == 1
}

test "a failed look is reported, and the night goes on" {
  for _ in 0..3 { Host.look.answer_next(:failed("too many open files")) }
  run_until(899)
  expect times_said("can't see the workers: too many open files") == 1 and Host.requests.size == 3
}

test "a worker that's gone before the signal doesn't begin a turn" {
  Host.ask_to_exit.answer_next(:gone)
  run_until(628)
  expect times_said("asked worker") == 0 and io.list_names("state").is_empty()
}

test "a signal that's refused stops the program" {
  Host.ask_to_exit.answer_next(:failed("denied"))
  Host.ends_at = 899
  io.make_folders("state")
  expect run_program(usual_policy()) fails Stop.cannot_signal(11, "denied")
}

type Megabytes = Int where 100 <= it <= 990
type Leak = Int where 0 <= it <= 4
type Second = Int where 0 <= it <= 1200
type Delay = Int where 1 <= it <= 90
type Minimum = Int where 0 <= it <= 4
data Drawn { memory: Megabytes, leak: Leak, crashes_at: Second? }
type Workers = List<Drawn> where it.size <= 5
type Restarts = List<Second> where it.size <= 3

data Night {
  workers: Workers,
  minimum: Minimum,
  exit_seconds: Delay,
  restart_seconds: Delay,
  busy_from: Second,  // for 200 s
  restarts: Restarts,
}

fn Night.play(self) {
  set_workers(@workers.map(each => (Int(each.memory), Int(each.leak))))
  for i, each in @workers {
    Host.processes[i].exits_at = each.crashes_at.map(time => Int(time))
  }

  Host.exit_seconds = @exit_seconds
  Host.restart_seconds = @restart_seconds
  Fs.files["busy"] =
    "{Moment.from_seconds(@busy_from)} {Moment.from_seconds(@busy_from + 200)}".bytes
  for second in @restarts.sorted() + [1200] {
    run_until(second, Policy { ..usual_policy(), minimum: @minimum, interval: 5s })
  }
}

fn Night.check_rules(self) {
  for i, request in Host.requests {
    expect request.others_ready >= @minimum
    expect request.at + 70 <= @busy_from or request.at >= @busy_from + 200
    expect Host.requests.count(other => other.pid == request.pid) == 1
    expect request.others_exiting == 0

    // To a run that has only ever seen the pool short, the filling of that vacancy looks just like
    // a replacement, or like an extra worker.
    if i == 0 or Host.requests[i - 1].knew_the_size { expect request.unfinished == 0 }
  }
}

// Returns the second since which the output has said that this worker will overrun. A later plan
// that doesn't mark it takes that back.
fn named_since(pid: Int) -> Int? {
  var began: Moment? = none, since: Int? = none, second = 0
  for line in Stdout.out.utf8_lossy().lines() {
    first_word = line.words().first() else continue
    if time.parse(first_word) is some(date) {
      began = began else date
      second = (date - (began else date)).seconds()
      if line.contains(" overrun: worker {pid} ") { since = since else second }
    } else if first_word == "{pid}" and not line.ends_with("OVERRUNS") {
      since = none
    }
  }

  since
}

// A look for a gap's turn shifts all later ones, so they needn't be at multiples of the interval.
fn first_look_from(second: Int) -> Int {
  for call in Host.look.calls {
    if call.result is :seen(pool) and pool.now.seconds() >= second { return pool.now.seconds() }
  }

  second
}

fn Night.check_overruns_were_told(self) {
  for overrun in Host.overran {
    // A prediction takes a minute's readings of a ready worker, all in one run.
    run_began = @restarts.filter(second => second < overrun.at).max() else 0
    measured_by = first_look_from(max(run_began, overrun.process.started + 60)) + 60
    if measured_by >= overrun.at { continue }

    // It's told as soon as it's certain that the worker can't be asked in time.
    hopeless_by = if @minimum >= @workers.size {
      0
    } else if overrun.process.was_asked {
      overrun.at - 1
    } else if overrun.at - 10 < @busy_from + 200 {
      min(overrun.at - 5, @busy_from - 70)
    } else {
      overrun.at - 5
    }

    expect named_since(overrun.process.pid) is some(second)
      and second <= max(measured_by, hopeless_by)
  }
}

test "the rules hold on any night" (night: Night) {
  night.play()
  night.check_rules()
}

test "on any night, a worker that overruns was named beforehand" (night: Night) {
  night.play()
  night.check_overruns_were_told()
}

test "a worker that overruns at a new run's first prediction needn't have been named" {
  // The second run's first look is at 551 s, and worker 103 reaches the ceiling at 611 s.
  night = Night {
    workers: [
      Drawn { memory: 100, leak: 3, crashes_at: none },
      Drawn { memory: 100, leak: 4, crashes_at: 0 },
    ],
    minimum: 0,
    exit_seconds: 1,
    restart_seconds: 80,
    busy_from: 16,
    restarts: [547],
  }

  night.play()
  night.check_overruns_were_told()
}

test "a worker that overruns just after its handover was due is named" {
  // Worker 101 is asked at 220 s, and reaches the ceiling at 231 s.
  night = Night {
    workers: [Drawn { memory: 100, leak: 4, crashes_at: 5 }],
    minimum: 0,
    exit_seconds: 11,
    restart_seconds: 1,
    busy_from: 0,
    restarts: [156],
  }

  night.play()
  expect Host.overran.map(overrun => overrun.at) == [231] and named_since(101) == 230
}

test "a vacancy isn't forgotten during an exit that outlasts the margin" {
  // Worker 11 is asked at 345 s, and stays until its crash.
  night = Night {
    workers: [
      Drawn { memory: 100, leak: 2, crashes_at: 441 },
      Drawn { memory: 100, leak: 3, crashes_at: none },
      Drawn { memory: 100, leak: 4, crashes_at: none },
    ],
    minimum: 0,
    exit_seconds: 1,
    restart_seconds: 65,
    busy_from: 11,
    restarts: [],
  }

  night.play()
  night.check_rules()
}

test "a slow supervisor's workers that often come just after a death don't make a scale-down" {
  // Workers start at 750 s, 821 s and 900 s, each within 5 s of another's death.
  night = Night {
    workers: [
      Drawn { memory: 100, leak: 1, crashes_at: none },
      Drawn { memory: 100, leak: 3, crashes_at: none },
      Drawn { memory: 100, leak: 3, crashes_at: 0 },
      Drawn { memory: 100, leak: 4, crashes_at: none },
    ],
    minimum: 0,
    exit_seconds: 71,
    restart_seconds: 75,
    busy_from: 96,
    restarts: [],
  }

  night.play()
  night.check_rules()
}

test "workers that always come just after a death, for two margins, do make a scale-down" {
  // From 711 s on the pool is short, and each worker starts within 5 s of a death.
  night = Night {
    workers: [
      Drawn { memory: 100, leak: 0, crashes_at: 776 },
      Drawn { memory: 100, leak: 3, crashes_at: none },
      Drawn { memory: 100, leak: 0, crashes_at: 911 },
      Drawn { memory: 100, leak: 3, crashes_at: none },
    ],
    minimum: 0,
    exit_seconds: 1,
    restart_seconds: 70,
    busy_from: 0,
    restarts: [646],
  }

  night.play()
  night.check_rules()
  expect times_said("worker 108 is ready in place of 105") == 1
}

// A drawn crash seldom falls within a turn, so this puts one at each stage of the first.
test "the rules hold whenever another worker crashes" {
  leaking = Drawn { memory: 700, leak: 1, crashes_at: none }
  crashing = Drawn { memory: 100, leak: 0, crashes_at: each(0..12) * 15 + 10 }
  night = Night {
    workers: [leaking, leaking, crashing],
    minimum: 0,
    exit_seconds: each(3, 70),
    restart_seconds: each(20, 90),
    busy_from: 1200,
    restarts: [],
  }

  night.play()
  night.check_rules()
  expect Host.requests.size >= 2
}

test "the replacement of a worker that crashed just before the exit doesn't end the turn" {
  // Worker 11 exits at 630 s, and the two replacements start at 648 s and 650 s.
  Host.restart_seconds = 20
  Host.processes[2].exits_at = 628
  run_until(899, Policy { ..usual_policy(), minimum: 1 })
  expect times_said("worker 102 is ready in place of 11") == 1
  check_requests(1)
}

test "the replacement of a worker that crashed before the request doesn't end the turn" {
  // Worker 11 is asked at 627 s and exits at 697 s. The replacements start at 660 s and 737 s.
  Host.exit_seconds = 70
  Host.restart_seconds = 40
  set_workers([(100, 1), (100, 1), (100, 1), (100, 0)])
  Host.processes[3].exits_at = 620
  run_until(899, Policy { ..usual_policy(), minimum: 1 })
  expect requests() == "11@627 12@797"
  expect times_said("worker 102 is ready in place of 11") == 1
}

type Removed = Int where 0 <= it <= 3
type FatalLeak = Int where 8 <= it <= 90  // A worker lasts from 10 s to 113 s.
type PromptDelay = Int where 0 <= it <= 3

test "a scale-down is over before long, however often a prompt supervisor's workers crash" (
  removed: Removed,
  removed_at: Delay,
  crashing: List<FatalLeak>,
  restart_seconds: PromptDelay,
) {
  workers = List.filled(3, (100, 1)) + crashing.first_items(3).map(leak => (100, Int(leak)))

  // The slow leakers' turns are just as they are on a night with no scale-down.
  turns = [0, removed].map(extra => {
    with Host = Newsroom.new(workers + List.filled(extra, (100, 0))) {
      Host.restart_seconds = restart_seconds
      _ = tasks.all(
        () => run_until(899, Policy { ..usual_policy(), minimum: 1 }),
        () => {
          _ = tasks.sleep(Int(removed_at) * 1s)
          Host.processes.retain(process => process.leak > 0)
        },
      )
      io.remove_tree("state")
      Host.requests.filter(request => request.pid <= 13).map(request => request.at)
    }
  })

  expect turns[0].size == 3 and turns[1] == turns[0]
}

test "a pool that has time enough never overruns, and is never said to" (workers: Workers) {
  // The shortest life is 450 s, and five turns take 375 s.
  set_workers(workers.map(each => (100, Int(each.leak) / 2)))
  policy = Policy { ..usual_policy(), minimum: max(workers.size - 1, 0), interval: 5s }
  run_until(2000, policy)
  expect Host.overran.is_empty() and times_said("overrun") == 0
  check_requests(policy.minimum)
}

type Slack = Int where 1 <= it <= 100

// A look comes every 10 s, so one may not fall in the part of a gap where a turn can begin.
test "however short the gaps are, workers are retired in time, and not much sooner" (
  slack: Slack,
  busy_seconds: Delay,
  first_period: Delay,
) {
  set_workers([(100, 1), (100, 0), (100, 0)])
  cycle = busy_seconds + 80 + slack
  starts = List.filled_by(12, i => Moment.from_seconds(first_period + i * cycle))
  Fs.files["busy"] =
    starts.map(start => "{start} {start + Int(busy_seconds) * 1s}\n").join("").bytes
  run_until(901, Policy { ..usual_policy(), margin: 0s, interval: 10s })

  // With no busy periods, it would be asked at 880 s.
  expect Host.requests.size == 1 and Host.requests[0].at >= 880 - cycle - 80
  expect Host.overran.is_empty() and times_said("overrun") == 0
}

test "nothing that the output's reader does changes a retirement" (moods: List<(Delay, Mood, u8)>) {
  sim.set_max_delay(0ms)
  _ = tasks.all(
    () => run_until(899),
    () => {
      _ = tasks.sleep(550s)
      for (seconds, mood, room) in moods.first_items(8) {
        _ = tasks.sleep(Int(seconds) * 1s)
        Stdout.mood = mood
        Stdout.room = room
      }
    },
  )
  expect requests() == "11@627 12@698 13@769"
}

test "a reader that has missed lines is told of the troubles that it missed" {
  Host.exit_seconds = 9999
  Stdout.mood = :closed
  _ = tasks.all(
    () => run_until(702),
    () => {
      _ = tasks.sleep(700s)
      Stdout.mood = :reading
    },
  )
  expect times_said("lines were dropped") == 1 and times_said("worker 11 hasn't exited") == 1
}

test "what was said in the last round is printed before the program stops" {
  io.make_folders("state")
  turn_file().save(Turn.begin(id(12), pool_at(0s, [])))
  run_until(0)
  expect times_said("resuming") == 1
}

test "the rules hold wherever the program is killed or its disk fails" {
  set_workers([(700, 1), (700, 1), (700, 1)])

  // A run that had forgotten the exiting worker would find it healthy, and ask the next.
  Host.leaks_while_exiting = false
  Host.exit_seconds = 100
  Host.ends_at = 280
  io.make_folders("state")
  policy = Policy { ..usual_policy(), window: 1m, interval: 20s }
  run_with_faults(policy)
  check_requests()
}

test "no mark is lost, wherever the program is killed or its disk fails" {
  set_workers([(100, 0), (100, 0), (100, 0)])
  Host.ends_at = 120
  for pid in [11, 13] { Fs.write_file("state/retire-{pid}", []) }
  io.sync_tree("state")
  policy = Policy { ..usual_policy(), window: 1m, interval: 20s }
  run_with_faults(policy)
  asked = Set.of(Host.requests.map(request => request.pid))
  for pid in [11, 13] { expect asked.has(pid) or Fs.files.has("state/retire-{pid}") }
  expect Set.of([11, 13]).has_all(asked)
  check_requests()
}

test "no worker is killed early, wherever the program is killed or its disk fails" {
  set_workers([(700, 1), (700, 1), (700, 1)])
  Host.exit_seconds = 9999
  Host.ends_at = 160
  io.make_folders("state")
  policy = Policy { ..killing_after(50s), window: 1m, interval: 20s }
  run_with_faults(policy)
  for kill in Host.kills {
    expect Host.requests.any(request => request.pid == kill.pid and request.at + 50 <= kill.at)
  }
}
