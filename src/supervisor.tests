// Runs the real main beside a pretend supervisor that adopts orphans, on a pretend /proc.
import exec { Script }
import io
import sim
import tasks
import ./logbook { Logbook }
import ./main
import ./pretend/machine
import ./pool { ProcessId }
import ./proc
import ./pretend/reader { Mood, last_plan, plan_for, times_said, was_said }
import ./samples { stat_line }
import ./turn { Turn }

with machine

// Times are counted from the start of the run.
data Child {
  pid: Int,
  leak: Int = 0,  // in tenths of a megabyte a second
  parent: Int = 10,
  is_helper: Bool = false,
  started: Duration = 0s,
  exits_at: Duration = forever,
  ignores_requests: Bool = false,
  // Its check fails from the first of these ages until the second.
  fails_at: (Duration, Duration) = (forever, forever),
  check_hangs: Bool = false,
  is_stopped: Bool = false,
  memory: Int = 1000,  // in hundredths of a megabyte
  predecessor: Int? = none,
  is_replaced: Bool = false,
}

fn helper(pid: Int, parent: Int, leak: Int = 0, started: Duration = 0s) -> Child {
  Child { pid, leak, parent, is_helper: true, started }
}

data Request { pid: Int, at: Duration }

// It has the pid 10.
data Supervisor {
  children: List<Child>,
  replaces: Bool = true,
  replaces_early: Bool = false,  // as soon as a worker begins to shut down
  can_check: Bool = true,
  // What the next replacements are like. Later ones leak as the last worker did, and pass.
  replacements: List<Child> = [],
  exit_time: Duration = 0s,
  // The program is stopped at the first time, and started again at the second.
  downtime: (Duration, Duration)? = none,
  now: Duration = 0s,
  next_pid: Int = 101,
  requests: List<Request> = [],
  kills: List<Request> = [],
  overran: Set<Int> = Set(),  // Nothing is killed at the ceiling.
}

// The workers get the pids 11, 12 and so on.
fn supervising(leaks: [Int]) -> Supervisor {
  Supervisor { children: List.filled_by(leaks.size, i => Child { pid: 11 + i, leak: leaks[i] }) }
}

fn Supervisor.take_signals(edit self) {
  for signal in replace(edit ProcessControl.sent_signals, []) {
    edit child = @children.first_where(each => each.pid == signal.pid) else panic("it's alive")
    if signal.what is :kill {
      @kills.push(Request { pid: signal.pid, at: @now })
      child.exits_at = @now
    } else {
      @requests.push(Request { pid: signal.pid, at: @now })
      if not child.ignores_requests { @shut_down(signal.pid) }
    }
  }
}

fn Supervisor.shut_down(edit self, pid: Int) {
  edit child = @children.first_where(each => each.pid == pid) else panic("it's alive")
  child.exits_at = min(child.exits_at, @now + @exit_time)
  if @replaces_early and not child.is_replaced {
    child.is_replaced = true
    @start_successor(copy child, @now + 100ms)
  }
}

// Starts a new worker for each old one, and ends the old ones a second later.
fn Supervisor.reload(edit self) {
  for i, child in copy @children {
    if child.is_replaced { continue }
    @children[i] = Child { ..child, exits_at: min(child.exits_at, @now + 1s), is_replaced: true }
    @start_successor(child, @now + 100ms)
  }
}

fn Supervisor.start_successor(edit self, child: Child, started: Duration) {
  like = if @replacements.is_empty() {
    Child { pid: 0, leak: child.leak }
  } else {
    @replacements.remove(0)
  }

  @children.push(Child { ..like, pid: @next_pid, started, predecessor: child.pid })
  @next_pid += 1
}

fn Supervisor.reap(edit self) {
  now = @now
  for gone in @children.filter(child => child.exits_at <= now) {
    @children.retain(child => child.pid != gone.pid)
    _ = Fs.files.swap_remove("/proc/{gone.pid}/stat")
    for edit child in @children {
      if child.parent == gone.pid { child.parent = 10 }
    }

    if @replaces and not gone.is_helper and not gone.is_replaced { @start_successor(gone, now) }
  }
}

fn Supervisor.write_check(self, child: Child) {
  (from, until) = child.fails_at
  script = Script {
    code: if from <= @now - child.started < until { 1 } else { 0 },
    steps: if child.check_hangs { [:sleep(1h)] } else { [] },
    runnable: @can_check,
  }

  Exec.register("probe", script, ["{child.pid}"])
}

fn Supervisor.write_proc(edit self, first_tick: Int) {
  ProcessControl.live_pids = @children.map(child => child.pid)
  Exec.scripts.clear()
  Exec.register("probe", Script { code: 1 })  // for a pid that has gone
  for child in @children {
    @write_check(child)
    pages = child.memory * 256 / 100
    if pages >= 100 * 256 { @overran.add(child.pid) }
    start_ticks = first_tick + child.started.ms() / 10
    state = if child.is_stopped { "T" } else { "S" }
    Fs.files["/proc/{child.pid}/stat"] =
      stat_line(child.pid, child.parent, state, start_ticks: start_ticks, pages: pages).bytes
  }
}

// Runs the program until the supervisor exits at `end`. It calls `step` just after each look.
fn Supervisor.play(edit self, arguments: Str, end: Duration, step: fn(edit Supervisor)) {
  sim.set_max_delay(0ms)
  usual = "--ceiling 100M --warmup 1s --handover 0.5s --margin 2s --window 5s --interval 100ms"
  first_tick = machine.boot("{usual} {arguments}")
  @write_proc(first_tick)
  downtime = copy @downtime
  machine.run_together(
    () => {
      _ = tasks.sleep(50ms)
      while @now < end {
        @take_signals()
        step(edit self)
        @now += 100ms
        for edit child in @children { child.memory += child.leak }
        @reap()
        @write_proc(first_tick)
        _ = tasks.sleep(100ms)
      }
    },
    () => {
      if downtime is some((from, until)) {
        _ = tasks.limit_waits(from, () => main.main())
        expect replace(edit Log.lines, []) == ["retire: interrupted"]
        _ = tasks.sleep(until - from)
      }

      main.main()
    },
  )
}

fn Supervisor.asked(self) -> List<Int> { @requests.map(request => request.pid) }

test "a crashed worker's helper doesn't count toward the minimum" {
  var supervisor = supervising([0, 40])
  supervisor.children[0].exits_at = 2s
  supervisor.children.push(helper(7777, 11))
  supervisor.play("--min-ready 2", 25s, _ => {})
  expect supervisor.asked() == [] and not was_said("7777") and not was_said("of 3 workers")
  expect was_said("overrun: worker 12 will")
}

test "a crashed worker's helper isn't retired, however it leaks" {
  var supervisor = supervising([0, 0])
  supervisor.children[0].exits_at = 2s
  supervisor.children.push(helper(7777, 11, leak: 40))
  supervisor.play("--min-ready 1", 25s, _ => {})
  expect supervisor.asked() == [] and supervisor.overran.has(7777) and not was_said("7777")
}

test "a helper that's forked during an exit isn't the replacement" {
  var supervisor = Supervisor { ..supervising([40, 40, 40]), replaces: false, exit_time: 1s }
  supervisor.play("--min-ready 1", 25s, night => {
    if night.requests.first() is some(first) and first.at == night.now {
      night.children.push(helper(7777, first.pid, started: night.now + 100ms))
    }
  })

  expect supervisor.asked().size == 1 and not was_said("in place of")
  expect was_said("warning: worker {supervisor.asked()[0]} hasn't been replaced")
}

test "a worker that has inherited a helper's pid counts, and is retired" {
  // Worker 11's replacement starts a look after the helper's exit, or with no look between them.
  var supervisor = supervising([40, 0])
  supervisor.children =
    [Child { ..helper(101, 12), exits_at: each(2.9s, 3s) }] + supervisor.children
  supervisor.children[1].exits_at = 3s
  supervisor.play("--min-ready 1", 30s, _ => {})
  expect supervisor.asked() == [101] and supervisor.overran.is_empty()
}

test "workers are retired in time when the output is full or closed" {
  mood: Mood = each(:stalled, :closed, :broken)
  var supervisor = supervising([20, 20, 20, 20])
  supervisor.play("--min-ready 3 --margin 8s", 50s, night => {
    if night.now == 5s { Stdout.mood = mood }
  })

  expect supervisor.asked().sorted() == [11, 12, 13, 14] and supervisor.overran.is_empty()
}

test "an overrun that was found while the output was full or closed is told afterward" {
  mood: Mood = each(:stalled, :closed)
  var supervisor = supervising([0, 0])
  supervisor.play("--min-ready 2", 20.3s, night => {
    Stdout.mood = if 5s <= night.now < 20s { mood } else { :reading }
    if night.now == 8s { night.children[0].leak = 20 }
  })

  (_, after_warning) = Stdout.out.utf8_lossy().cut_text("warning: lines were dropped")
  expect was_said("overrun: worker 11 will")
  expect (after_warning is none) == (mood is :stalled)
  if after_warning is some(text) {
    expect text.contains("overrun: worker 11 will") and text.contains("plan: 2 of 2 workers")
  }
}

fn announce(spans: [(Duration, Duration)]) {
  now = Clock.now()
  Fs.files["busy"] = spans.map(((start, end)) => "{now + start} {now + end}").join("\n").bytes
}

test "gaps that have no room for a spare turn don't bring retirements forward" {
  announce(List.filled_by(100, i => (5s + i * 6s, 9s + i * 6s)))
  var supervisor = supervising([3, 3, 3, 3])
  supervisor.play("--min-ready 3 --busy busy", 310s, _ => {})
  expect supervisor.requests.map(request => request.at) == [279s, 285s, 291s, 297s]
  expect supervisor.asked().sorted() == [11, 12, 13, 14] and supervisor.overran.is_empty()
}

test "a turn is spared before a busy period that has room before it" {
  announce([(18s, 30s)])
  var supervisor = supervising([36, 0])
  supervisor.play("--min-ready 1 --busy busy", 30s, _ => {})
  expect supervisor.requests == [Request { pid: 11, at: 14.8s }]
}

test "a worker that ignores its request is killed in time to save the others" {
  var supervisor = supervising([20, 20, 20, 20])
  supervisor.children[0].ignores_requests = true
  supervisor.downtime = each(none, (32.65s, 33.7s))
  supervisor.play("--min-ready 3 --margin 8s --kill-after 4s", 50s, _ => {})
  expect supervisor.requests[0] == Request { pid: 11, at: 31.7s }
  expect supervisor.kills == [Request { pid: 11, at: 35.7s }] and was_said("killed worker 11\n")
  expect supervisor.asked().sorted() == [11, 12, 13, 14] and supervisor.overran.is_empty()
}

const checking = "--min-ready 3 --margin 8s --check probe --check-every 0.5s"

fn failing_until(age: Duration, leak: Int = 0) -> Child {
  Child { pid: 0, leak, fails_at: (0s, age) }
}

test "a replacement that never passes stops the retirements, and the overruns are named" {
  var supervisor = Supervisor { ..supervising([40, 40, 40, 40]), replacements: [failing_until(1h)] }
  supervisor.play(checking, 20s, _ => {})
  expect supervisor.asked() == [11] and not was_said("in place of")
  expect last_plan()[0].starts_with("3 of 4") and plan_for(101).ends_with("not growing, FAILING")
  for pid in 12..=14 {
    expect was_said("overrun: worker {pid} will")
    expect plan_for(pid).ends_with("held up by a failing replacement, OVERRUNS")
  }
}

test "a replacement that's slow to pass is waited for" {
  run_as_written()
  var supervisor = supervising([20, 20])
  supervisor.replacements = List.filled(2, failing_until(3s, leak: each(0, 20)))
  supervisor.play("{checking} --min-ready 1 --margin 20s", 44s, _ => {})
  expect supervisor.asked() == [11, 12] and supervisor.overran.is_empty()
  expect 3s < supervisor.requests[1].at - supervisor.requests[0].at < 4s
}

test "a worker whose check hangs is failing, and the others are checked and retired as usual" {
  run_as_written()
  var supervisor = supervising([0, 40, 0, 0])
  supervisor.children[0].check_hangs = true
  supervisor.play("{checking} --min-ready 2", 25s, _ => {})
  expect supervisor.asked() == [12] and supervisor.overran.is_empty()
  expect plan_for(11).ends_with("FAILING")
  for pid in [11, 13, 14] { expect Exec.calls.count(call => call[1] == "{pid}") == 49 }
}

test "a worker that has been asked isn't checked" {
  var supervisor = Supervisor { ..supervising([40, 0]), exit_time: 1h }
  supervisor.play("{checking} --min-ready 1", 20s, night => {
    if night.requests.is_empty() { Exec.calls.clear() }
  })

  expect supervisor.asked() == [11] and Exec.calls.count(call => call[1] == "11") == 0
}

test "when the check can't be started, results lapse and nobody is asked" {
  var supervisor = supervising([each(0, 100), 0, 0, 0])
  supervisor.play("{replacing} --min-ready 0 --margin 0s", 8s, night => {
    night.can_check = night.now < 5s
    if night.now == 7s { night.children[0].memory += night.children[0].leak * 100 }
  })

  expect times_said("warning: can't start the check") == 1
  expect supervisor.asked() == [] and last_plan()[0].starts_with("0 of 4")
  for pid in 11..=14 { expect plan_for(pid).contains("UNCHECKED") }
}

test "workers are checked every 5 s by default" {
  var supervisor = supervising([0])
  supervisor.play("--min-ready 1 --check probe", 12s, _ => {})
  expect Exec.calls == List.filled(3, ["probe", "11"])
}

test "a failing worker that leaks is retired ahead of its ceiling, even below the minimum" {
  var supervisor = supervising([40, 0, 0, 0])
  for i in 0..2 { supervisor.children[i].fails_at = (0s, 1h) }
  supervisor.play(checking, 20s, _ => {})
  expect supervisor.requests == [Request { pid: 11, at: 14s }]
    and not was_said("overrun: worker 11 ")

  // Its replacement passes, and so can't be spared.
  expect was_said("overrun: worker 101 ")
}

test "a failing worker that leaks slowly is retired in time to save the others" {
  var supervisor = supervising([40, 40, 40, 1])
  supervisor.children[3].fails_at = (5s, 1h)
  supervisor.play(checking, 20s, _ => {})
  expect supervisor.asked() == [14, 11, 12, 13] and supervisor.requests[0].at > 9s
  expect not was_said("overrun")
}

test "a failing worker that doesn't leak isn't retired for the others, who are said to overrun" {
  var supervisor = supervising([40, 40, 40, 0])
  supervisor.children[3].fails_at = (5s, 1h)
  growth = each(0, 1)
  supervisor.play(checking, 20s, night => {
    if night.now == 12s { night.children[3].memory += growth }
  })

  expect supervisor.asked() == []
  for pid in 11..=13 { expect times_said("overrun: worker {pid} ") == 1 }
}

const replacing = "{checking} --replace-after 2s"

// Workers 11 and 12 of four fail from 5 s.
fn two_failing(until: Duration = 1h) -> Supervisor {
  var supervisor = supervising([0, 0, 0, 0])
  for i in 0..2 { supervisor.children[i].fails_at = (5s, until) }
  supervisor
}

test "workers that keep failing are replaced in turn, though the pool is below the minimum" {
  run_as_written()
  var supervisor = two_failing()
  supervisor.play(replacing, 20s, _ => {})
  expect supervisor.asked() == [11, 12] and 7s <= supervisor.requests[0].at <= 8s
  expect 1s < supervisor.requests[1].at - supervisor.requests[0].at < 1.5s
  expect last_plan()[0].starts_with("4 of 4")
}

test "workers that only fail for a moment are reported, and not replaced" {
  run_as_written()
  var supervisor = two_failing(until: 6s)
  supervisor.play(replacing, 20s, _ => {})
  expect supervisor.asked() == []
  for pid in [11, 12] {
    expect times_said("warning: worker {pid} is failing its check: it exited") == 1
    expect times_said(" worker {pid} is passing its check again\n") == 1
  }
}

test "a failing worker is reported in a busy period, and replaced after it" {
  run_as_written()
  announce([(4s, 15s)])
  var supervisor = supervising([0, 0, 0, 0])
  supervisor.children[0].fails_at = (5s, 1h)
  supervisor.play("{replacing} --busy busy", 20s, night => {
    if night.now == 6s { expect was_said("warning: worker 11 is failing") }
  })

  expect supervisor.requests == [Request { pid: 11, at: 15s }]
}

test "the others aren't said to overrun if a failing worker will be replaced in time" {
  var supervisor = supervising([40, 40, 40, 0])
  supervisor.children[3].fails_at = (3s, 1h)
  supervisor.play(replacing, 20s, _ => {})
  expect supervisor.asked() == [14, 11, 12, 13] and not was_said("overrun")
}

test "a replacement that keeps failing is replaced, and the next worker waits for a good one" {
  run_as_written()
  var supervisor = Supervisor { ..two_failing(), replacements: [failing_until(1h)] }
  supervisor.downtime = each(none, (10.12s, 10.13s), (10.12s, 10.3s))
  supervisor.play(replacing, 20s, _ => {})
  expect supervisor.asked() == [11, 101, 12] and supervisor.requests[1].at == 10.1s
  expect supervisor.requests[2].at > 11.1s
  expect was_said("worker 102 is ready in place of 101") and not was_said("in place of 11")
}

test "bad replacements are retired for their leaks, and can't take the pool with them" {
  var supervisor = supervising([20, 20, 20, 20])
  supervisor.replacements = List.filled(9, failing_until(1h, leak: 60))
  supervisor.play(checking, 60s, _ => {})
  expect supervisor.asked().first_items(3) == [11, 101, 102]
  expect supervisor.asked()[1..].all(pid => pid > 100)
    and supervisor.overran == Set.of([12, 13, 14])
  for pid in 12..=14 { expect was_said("overrun: worker {pid} will") }
}

fn mark(pid: Int) { Fs.write_file("s/retire-{pid}", []) }
fn is_marked(pid: Int) -> Bool { Fs.files.has("s/retire-{pid}") }

test "a marked worker is retired at once, whether or not it's growing" {
  var supervisor = supervising([0, each(0, 20), 0, 0])
  supervisor.play("--min-ready 2", 10s, night => {
    if night.now == 3s { mark(12) }
    if night.now == 3.1s { expect not is_marked(12) }
  })

  expect supervisor.requests == [Request { pid: 12, at: 3.1s }] and not was_said("warning")
  expect times_said(" worker 12 is marked for retirement\n") == 1
  expect was_said("worker 101 is ready in place of 12")
}

test "marks that were made before the start are carried out in order of pid" {
  var supervisor = Supervisor { ..supervising([0, 0, 0, 0]), downtime: (20ms, 3s) }
  supervisor.children[3].pid = 9
  supervisor.play("--min-ready 2", 8s, night => {
    if night.now == 2s {
      for pid in [11, 9] { mark(pid) }
    }
  })

  expect supervisor.asked() == [9, 11] and supervisor.requests[0].at == 4s
  expect was_said("102 is ready in place of 11") and io.list_names("s") == ["10.lock"]
}

// Worker 11 is suspended from 2 s to 8 s, and is marked at 3 s.
fn Supervisor.suspend_and_mark(edit self) {
  @children[0].is_stopped = 2s <= @now + 100ms < 8s
  if @now == 3s { mark(11) }
  if @now == 5s { expect plan_for(11).ends_with("suspended, MARKED") }
}

test "a suspended worker keeps its mark, even across a restart, and holds up no other" {
  var supervisor = Supervisor { ..supervising([0, 0, 0, 0]), downtime: each(none, (5s, 6s)) }
  has_other = each(false, true)
  supervisor.play("--min-ready 2", 12s, night => {
    night.suspend_and_mark()
    if has_other and night.now == 3s { mark(12) }
  })

  expect supervisor.requests.last() == Request { pid: 11, at: 8s }
  expect supervisor.asked() == if has_other { [12, 11] } else { [11] }
}

test "a mark that's removed is withdrawn" {
  var supervisor = supervising([0, 0, 0, 0])
  supervisor.play("--min-ready 2", 12s, night => {
    night.suspend_and_mark()
    if night.now == 6s { io.remove("s/retire-11") }
  })

  expect supervisor.asked() == [] and not last_plan().any(line => line.contains("MARKED"))
}

test "a mark waits for its worker's warmup, and for a busy period" {
  is_busy = each(false, true)
  announce(if is_busy { [(2s, 5s)] } else { [] })
  var supervisor = supervising([0, 0, 0, 0])
  supervisor.play("--min-ready 2 --busy busy", 7s, night => if night.now == 0s { mark(11) })
  expect supervisor.requests == [Request { pid: 11, at: if is_busy { 5s } else { 1s } }]
}

test "a marked worker that can't be spared waits, and no failing worker is retired for it" {
  run_as_written()
  var supervisor = supervising([0, 1, 0, 0])
  supervisor.children[1].fails_at = (0s, 6s)
  supervisor.play(checking, 8s, night => {
    if night.now == 3s { mark(11) }
    if night.now == 5s {
      expect plan_for(11).ends_with("can't be spared from the minimum, MARKED")
    }
  })

  expect supervisor.asked() == [11] and supervisor.requests[0].at > 6s and not was_said("overrun")
}

test "a marked worker that's failing needs no spare, and goes ahead of a mark that does" {
  var supervisor = supervising([0, 0, 0, 0])
  supervisor.children[1].fails_at = (0s, 1h)
  supervisor.play(checking, 6s, night => if night.now == 3s {
    for pid in [11, 12] { mark(pid) }
  })

  expect supervisor.asked() == [12, 11] and supervisor.requests[0].at == 3.1s
}

test "a failing replacement that a turn is waiting for can be marked" {
  var supervisor = Supervisor { ..supervising([0, 0]), replacements: [failing_until(1h)] }
  supervisor.play("{checking} --min-ready 0", 7s, night => {
    if night.now == 2s {
      for pid in [11, 12] { mark(pid) }
    }

    if night.now == 5s {
      expect plan_for(12).ends_with("held up by a failing replacement, MARKED")
      mark(101)
    }
  })

  expect supervisor.asked() == [11, 101, 12] and supervisor.requests[1].at == 5.1s
}

test "a marked worker that's unchecked holds up no other mark, and nor does one that needs it" {
  var supervisor = supervising([0, 0, 0])
  supervisor.children[0].check_hangs = true
  supervisor.children[2].fails_at = (0s, 1h)
  supervisor.play("--min-ready 1 --check probe --check-every 4s", 7s, night => {
    if night.now == 2s {
      for pid in 11..=13 { mark(pid) }
    }

    if night.now == 4s { expect plan_for(11).ends_with("UNCHECKED, MARKED") }
  })

  expect supervisor.asked() == [13, 12, 11] and supervisor.requests[0].at == 2.1s
  expect supervisor.requests[2].at >= 5s
}

test "a marked worker waits for one that would overrun" {
  // Worker 12 has to be asked by 9.4 s.
  var supervisor = supervising([0, 90, 0, 0])
  supervisor.play("--min-ready 2 --margin 0s", 11s, night => if night.now == 8s { mark(11) })
  expect supervisor.asked() == [12, 11] and supervisor.requests[0].at == 8.1s
}

test "a mark that can't be removed gets one warning, and its worker is asked once" {
  var supervisor = Supervisor { ..supervising([0, 0, 0, 0]), exit_time: 2s, next_pid: 11 }
  supervisor.play("--min-ready 2", 10s, night => {
    if night.now == 3s { Fs.write_file("s/retire-11/inside", []) }
    if night.now == 5s { expect plan_for(11).ends_with("asked to exit") }
  })

  expect supervisor.asked() == [11] and was_said("worker 11 is ready in place of 11")
  expect times_said("warning: can't remove the mark for 11") == 1 and times_said("is marked") == 1
}

test "a mark for a pid that isn't a worker is removed, and other names are left alone" {
  var supervisor = supervising([0, 0, 0, 0])
  supervisor.play("--min-ready 2", 10s, night => {
    if night.now != 3s { return }
    for ending in ["999", "abc", "12.bak"] { Fs.write_file("s/retire-{ending}", []) }
  })

  expect times_said(" warning: 999 isn't a worker\n") == 1 and times_said("warning") == 1
  expect io.list_names("s") == ["10.lock", "retire-12.bak", "retire-abc"]
  expect supervisor.asked() == []
}

type Tenths = Int where 0 <= it <= 120
type Leak = Int where 0 <= it <= 2
type Place = Int where 0 <= it <= 2  // among the supervisor's children
type Minimum = Int where 0 <= it <= 3

// Its check may fail from one age to another.
data Drawn { leak: Leak, fails_at: (Tenths, Tenths?)?, ignores_requests: Bool }

fn Drawn.child(self, pid: Int) -> Child {
  child = Child { pid, leak: Int(@leak) * 40, ignores_requests: @ignores_requests }
  (from, until) = @fails_at else return child
  Child { ..child, fails_at: (Int(from) * 100ms, until.map(age => Int(age) * 100ms) else forever) }
}

// Whether a check since this time could have found the child serving, or found it failing.
fn Child.was_ever(self, serving: Bool, since: Duration, now: Duration) -> Bool {
  (from, until) = @fails_at
  var age = max(since - @started, 1s)
  while age <= now - @started {
    if (from <= age < until) != serving { return true }
    age += 100ms
  }

  false
}

test "the rules hold whoever fails, leaks or won't exit" (
  workers: (Drawn, Drawn, Drawn),
  replacements: List<Drawn>,
  minimum: Minimum,
  stopped_at: Tenths,
) {
  check_night(workers, replacements, minimum, stopped_at, marks: [])
}

test "the rules hold whoever is marked too" (
  workers: (Drawn, Drawn, Drawn),
  replacements: List<Drawn>,
  minimum: Minimum,
  stopped_at: Tenths,
  marks: List<(Tenths, Place)>,
) {
  check_night(workers, replacements, minimum, stopped_at, marks)
}

fn check_night(
  workers: (Drawn, Drawn, Drawn),
  replacements: [Drawn],
  minimum: Minimum,
  stopped_at: Tenths,
  marks: [(Tenths, Place)],
) {
  var supervisor = Supervisor {
    children: [workers.0.child(11), workers.1.child(12), workers.2.child(13)],
    replacements: replacements.map(each => each.child(0)),
    downtime: (Int(stopped_at) * 100ms + 20ms, Int(stopped_at) * 100ms + 100ms),
  }

  var judged = 0
  supervisor.play("{replacing} --min-ready {minimum} --kill-after 1s", 14s, night => {
    for (tenths, place) in marks {
      if night.now == Int(tenths) * 100ms { mark(night.children[place].pid) }
    }

    if night.requests.size == judged { return }
    judged += 1
    expect night.requests.size == judged
    pid = night.requests[judged - 1].pid
    asked = night.children.first_where(child => child.pid == pid) else panic("it's alive")
    since = night.now - 500ms
    is_failing = asked.was_ever(serving: false, since, night.now)
    serving = night.children.filter(child => child.was_ever(serving: true, since, night.now))
    expect is_failing or serving.count(child => child.pid != pid) >= minimum
    if judged > 1 {
      expect night.children.all(child => child.pid != night.requests[judged - 2].pid)
      replacement = night.children.first_where(child => child.pid == 99 + judged)
        else panic("the last worker has been replaced")
      expect (is_failing and pid == replacement.pid) or replacement.was_ever(true, 0s, night.now)
    }
  })

  for kill in supervisor.kills {
    expect supervisor.requests.any(
      request => request.pid == kill.pid and request.at + 1s <= kill.at
    )
  }
}

// Each worker is known by its pid and its start, since a replacement may inherit the pid.
test "just the marked workers are asked, once each, whoever crashes and whenever it restarts" (
  marks: List<(Tenths, Place)>,
  crashes: List<(Tenths, Place)>,
  stopped_at: Tenths,
  stopped_for: Tenths,
) {
  from = Int(stopped_at) * 100ms + 20ms
  var supervisor = supervising([0, 0, 0])
  supervisor.downtime = (from, from + Int(stopped_for) * 30ms + 1ms)
  var waiting = Set<(Int, Duration)>(), judged = 0
  supervisor.play("--min-ready 1", 21s, night => {
    for request in night.requests[judged..] {
      asked = night.children.first_where(child => child.pid == request.pid) else panic("it's alive")
      expect waiting.swap_remove((asked.pid, asked.started))
    }

    judged = night.requests.size
    for place, edit child in night.children {
      if child.exits_at <= night.now { continue }
      if marks.any(((tenths, at)) => at == place and night.now == Int(tenths) * 100ms) {
        mark(child.pid)
        waiting.add((child.pid, child.started))
      }
    }

    if crashes.first_where(((tenths, _)) => night.now == Int(tenths) * 100ms) is some((_, place)) {
      edit child = night.children[place]
      if child.exits_at > night.now {
        _ = waiting.swap_remove((child.pid, child.started))
        child.started = night.now + 100ms
      }
    }
  })

  expect waiting.is_empty() and io.list_names("s") == ["10.lock"]
}

// Its replacements don't leak.
fn mending(leaks: [Int]) -> Supervisor {
  Supervisor { ..supervising(leaks), replacements: List.filled(40, Child { pid: 0 }) }
}

const slow_exits = "--min-ready 2 --handover 1.5s"

fn replacing_early(leaks: [Int]) -> Supervisor {
  Supervisor { ..mending(leaks), replaces_early: true, exit_time: 1s }
}

fn Supervisor.request_times(self) -> List<Duration> { @requests.map(request => request.at) }

test "with early replacements, a restart during an exit delays no later turn" {
  var supervisor = Supervisor { ..replacing_early([50, 50, 50, 50]), downtime: (6.92s, 7s) }
  supervisor.play(slow_exits, 19s, _ => {})
  expect supervisor.request_times() == [6.6s, 9.2s, 11.8s, 14.4s] and times_said("resuming") == 1
  expect supervisor.overran.is_empty() and not was_said("warning")
}

test "with early replacements, a worker that's signaled by hand delays no turn" {
  var supervisor = replacing_early([50, 50, 50, 0])
  supervisor.play(slow_exits, 19s, night => if night.now == 7s { night.shut_down(14) })
  expect supervisor.request_times() == [9.2s, 11.8s, 14.4s]
  expect supervisor.overran.is_empty() and not was_said("warning")
}

test "a graceful reload delays no turn" {
  var supervisor = mending([0, 0, 0, 0])
  supervisor.replacements[3].leak = 120
  supervisor.play("--min-ready 2 --margin 6s", 11s, night => {
    if night.now == 2s { night.reload() }
    if night.now == 3.5s { mark(101) }
  })

  expect supervisor.requests == [Request { pid: 101, at: 3.6s }, Request { pid: 104, at: 4.7s }]
  expect supervisor.overran.is_empty() and not was_said("warning")
}

test "a worker that a reload has already replaced holds the others up for no more than the margin" {
  var supervisor = Supervisor { ..mending([0, 0, 0, 0]), downtime: each(none, (3.22s, 3.3s)) }
  supervisor.play("--min-ready 2", 9s, night => {
    if night.now == 2s { night.reload() }
    if night.now == 2.5s { mark(11) }
    if night.now == 3.5s { mark(101) }
  })

  expect supervisor.asked() == [11, 101] and 4.7s <= supervisor.requests[1].at <= 5.3s
  expect was_said("worker 104 is ready in place of 11")
}

test "after a scale-up, a turn still waits for a replacement of its own" {
  var supervisor = Supervisor { ..mending([0, 0, 0, 0]), replaces: false }
  supervisor.play("--min-ready 2", 7s, night => {
    if night.now == 2s { night.children.push(Child { pid: 15, started: 2.1s }) }
    if night.now == 3s {
      for pid in [11, 12] { mark(pid) }
    }

    if night.now == 4.5s { night.children.push(Child { pid: 16, started: 4.6s }) }
  })

  expect supervisor.request_times() == [3.1s, 5.6s] and was_said("16 is ready in place of 11")
}

fn is_turn_open() -> Bool { Fs.files.any((name, _) => name.starts_with("s/turn-")) }

// Whether every worker has warmed up, and none is on its way out.
fn Supervisor.is_settled(self) -> Bool {
  @children.all(child => child.exits_at == forever and child.started + 1s <= @now)
}

type Upset = signal(Place) | reload

// A worker is marked every second, so there's nearly always a turn under way.
fn check_turns_end(take supervisor: Supervisor, upsets: [(Tenths, Upset)], marked: Place) {
  var excused_until = 0s
  supervisor.play(slow_exits, 14s, night => {
    // If the worker had been replaced already, the turn gives another a margin from the exit.
    if night.requests.last() is some(last) and last.at == night.now {
      was_replaced =
        night.children.any(child => child.predecessor == last.pid and child.started <= last.at)
      excused_until = if was_replaced { last.at + 3s } else { 0s }
    }

    if night.is_settled() and night.now >= excused_until { expect not is_turn_open() }
    if night.now.ms() % 1000 == 0 { mark(night.children[night.children.size - 2 - marked].pid) }
    for (tenths, upset) in upsets.first_items(4) {
      if night.now != Int(tenths) * 100ms { continue }
      match upset {
        :signal(place) => night.shut_down(night.children[place].pid)
        :reload => night.reload()
      }
    }
  })

  expect not supervisor.requests.is_empty()
}

test "no turn outlasts a full and ready pool, whatever is signaled by hand or reloaded" (
  replaces_early: Bool,
  upsets: List<(Tenths, Upset)>,
  marked: Place,
) {
  check_turns_end(Supervisor { ..replacing_early([0, 0, 0, 0]), replaces_early }, upsets, marked)
}

test "no turn outlasts a full and ready pool, whenever the program restarts" (
  replaces_early: Bool,
  stopped_at: Tenths,
) {
  time = Int(stopped_at) * 100ms
  downtime = (time + 20ms, time + 100ms)
  check_turns_end(Supervisor { ..replacing_early([0, 0, 0, 0]), replaces_early, downtime }, [], 2)
}

type Successors = good | never_pass | keep_crashing

const long_warmup = "{slow_exits} --warmup 3s"
const with_checks = "--check probe --check-every 300ms"

// Worker 11 is marked at 4 s, and worker 12 crashes. No successor of 12 is asked.
fn Supervisor.mark_and_crash(edit self, crash: Duration, successors: Successors) {
  if @now == 4s { mark(11) }
  for edit child in @children {
    if child.pid == 12 { child.exits_at = crash }
    if child.predecessor is some(pid) and (pid == 12 or pid > 100) {
      if successors is :never_pass { child.fails_at = (0s, 1h) }
      if successors is :keep_crashing { child.exits_at = child.started + 1s }
    }
  }
}

test "with early replacements, a crashed worker's bad successors don't hold a turn up" {
  run_as_written()
  (successors, checks) = each((Successors.keep_crashing, ""), (Successors.never_pass, with_checks))
  var supervisor = replacing_early([0, 0, 0, 0, 50])
  supervisor.play("{long_warmup} {checks}", 19s, night => {
    night.mark_and_crash(6s, successors)
    if night.now == 7.5s { expect was_said("worker 101 is ready in place of 11") }
  })

  expect supervisor.asked() == [11, 15] and 14s <= supervisor.requests[1].at <= 15s
  expect supervisor.overran.is_empty()
}

test "with early replacements, a crashed worker's good successor doesn't end a turn" {
  run_as_written()
  var supervisor = replacing_early([0, 0, 0, 0, 50])
  supervisor.replacements[0] = failing_until(1h)
  supervisor.play("{long_warmup} {with_checks}", 17s, night => night.mark_and_crash(6s, :good))
  expect supervisor.asked() == [11] and not was_said("in place of")
  expect was_said("overrun: worker 15 will")
}

test "after a restart, a turn doesn't wait for a crashed worker's successor" {
  run_as_written()
  var supervisor = Supervisor { ..mending([0, 0, 0, 50, 0]), downtime: (6.02s, 6.1s) }
  supervisor.play("--min-ready 2 --warmup 3s {with_checks}", 19s, night => {
    night.mark_and_crash(5s, :never_pass)
    if night.now == 7.5s { expect was_said("worker 101 is ready in place of 11") }
  })

  expect supervisor.asked() == [11, 14] and 15s <= supervisor.requests[1].at <= 16s
  expect supervisor.overran.is_empty() and not was_said("held up")
}

type SoonAfter = Int where 1 <= it <= 35  // in tenths of a second

// Another worker crashes some time after the first look that shows the replacement.
data Crash {
  replaces_early: Bool,
  replacement_passes: Bool,
  after: SoonAfter,
  successors: Successors,
}

fn Crash.check_only_the_replacement_counts(self, stopped: (SoonAfter, SoonAfter)? = none) {
  var supervisor = Supervisor { ..replacing_early([0, 0, 0, 0]), replaces_early: @replaces_early }
  if not @replacement_passes { supervisor.replacements[0] = failing_until(1h) }
  started = if @replaces_early { 4.2s } else { 5.1s }
  var due = started + 3s
  if stopped is some((after, tenths)) {
    from = started + Int(after) * 80ms
    supervisor.downtime = (from, from + Int(tenths) * 100ms)
    due = max(due, (from + Int(tenths) * 100ms).round_up(100ms))
  }

  supervisor.play("{long_warmup} {with_checks}", 12s, night => {
    night.mark_and_crash(started + Int(@after) * 100ms, @successors)
    if night.now == started + 2.9s { expect is_turn_open() }
    if night.now == due + 0.2s { expect is_turn_open() != @replacement_passes }
  })

  expect was_said("worker 101 is ready in place of 11") == @replacement_passes
  expect is_turn_open() != @replacement_passes
}

test "once a replacement has been seen, another's crash neither ends its turn nor holds it up" (
  crash: Crash,
) {
  run_as_written()
  crash.check_only_the_replacement_counts()
}

test "nor does a crash end a turn or hold it up if the program restarts" (
  crash: Crash,
  stopped: (SoonAfter, SoonAfter),
) {
  run_as_written()
  crash.check_only_the_replacement_counts(stopped)
}

// Leaves the record of a run that was killed just before it signaled this worker.
fn record_unsent(pid: Int, pool_size: Int) {
  id = proc.identify(pid) else panic("it's alive")
  now = pool.uptime()
  Logbook.new("s", "boot", ProcessId { pid: 10, start_ticks: 500 })
    .save(Turn { worker: id, began: now, pool_size, lingered_until: now })
}

test "a retirement that was recorded but never sent doesn't block the one that makes it a spare" {
  run_as_written()
  var supervisor = Supervisor { ..mending([0, 0, 80]), downtime: (3.02s, 4s) }
  supervisor.children[1].fails_at = (3.2s, 1h)
  supervisor.play("--min-ready 2 {with_checks} --replace-after 1s --kill-after 1s", 12s, night => {
    if night.now == 3s {
      mark(11)
      record_unsent(11, 3)
    }

    if night.now == 5s { expect not plan_for(11).contains("asked to exit") }
  })

  expect supervisor.asked() == [12, 11, 13]
  expect supervisor.request_times() == [5s, 6.2s, 8.7s]
  expect supervisor.kills.is_empty() and supervisor.overran.is_empty()
}

// What keeps worker 11 from being asked.
type Obstacle = suspended | no_spare | busy | unchecked

test "whatever keeps an unsent request back, it's sent or taken back within a handover" (
  obstacle: Obstacle,
  lasts: SoonAfter,
  has_mark: Bool,
) {
  run_as_written()
  until = 4s + Int(lasts) * 100ms
  announce(if obstacle is :busy { [(0s, until)] } else { [] })
  var supervisor = Supervisor { ..mending([0, 0, 0]), downtime: (3.02s, 4s) }
  supervisor.play("--min-ready 2 --busy busy --check probe --check-every 100ms", 10s, night => {
    is_kept_back = 3s <= night.now < until - 100ms
    night.can_check = not (is_kept_back and obstacle is :unchecked)
    for edit child in night.children {
      child.is_stopped = is_kept_back
        and ((child.pid == 11 and obstacle is :suspended)
          or (child.pid == 12 and obstacle is :no_spare))
    }

    if night.now == 3s { record_unsent(11, 3) }
    if night.now == 3s and has_mark { mark(11) }
    if night.now >= 4.5s and night.requests.is_empty() { expect not is_turn_open() }
  })

  // A pass may take another look or two.
  if has_mark or until <= 4.3s { expect supervisor.asked() == [11] }
  if not has_mark and until > 4.5s { expect supervisor.asked() == [] }
}

test "just after a start, a mark doesn't take the turn that a leaking worker needs" {
  announce([(12s, 30s)])
  var supervisor = Supervisor { ..mending([0, 0, 0, 40]), downtime: (20ms, 8s) }
  supervisor.play("--min-ready 2 --warmup 2s --busy busy", 33s, night => {
    if night.now == 5s { mark(11) }
    if night.now == 8s {
      expect was_said("worker 11 is marked") and plan_for(11).ends_with("measuring, MARKED")
    }
  })

  expect supervisor.requests == [Request { pid: 14, at: 9s }, Request { pid: 11, at: 30s }]
  expect supervisor.overran.is_empty()
}

type FastLeak = Int where 90 <= it <= 180  // A worker lasts from 5 s to 10 s.
type Start = Int where 20 <= it <= 50      // in tenths of a second

test "a mark that's there at the start costs no worker that's saved without it" (
  leak: FastLeak,
  started_at: Start,
  busy_after: SoonAfter,
  is_failing: Bool,
) {
  run_as_written()
  start = Int(started_at) * 100ms
  overran = [false, true].map(has_mark => {
    Fs.files.clear()
    Log.lines.clear()
    Stdout.out.clear()
    announce([(start + 1s + Int(busy_after) * 100ms, 1h)])
    var supervisor = Supervisor { ..mending([0, 0, 0, leak]), downtime: (20ms, start) }
    if is_failing { supervisor.children[0].fails_at = (0s, 1h) }
    supervisor.play("--min-ready 2 --busy busy {with_checks}", 11s, night => {
      if has_mark and night.now == 1.5s { mark(11) }
    })

    // A mark goes ahead of a worker that's past its deadline, even one that might just make it.
    if not has_mark and was_said("overrun: worker 14 ") { supervisor.overran.add(14) }
    supervisor.overran
  })

  expect overran[0].has_all(overran[1])
}

test "nobody is asked for a mark while it can't be read" {
  var supervisor = supervising([0, 0, 0, 0])
  supervisor.play("--min-ready 2", 10s, night => {
    night.children[0].is_stopped = 2s <= night.now < 5s
    if night.now == 3s { mark(11) }
    Fs.denied = if 4s <= night.now < 8s { ["s/retire-11"] } else { [] }
  })

  expect times_said("warning: can't read the marks") == 1 and times_said("warning") == 1
  expect supervisor.requests == [Request { pid: 11, at: 8.1s }]
}

test "a suspended worker that may have been asked is taken as never asked, and keeps its mark" {
  var supervisor = Supervisor { ..supervising([0, 0, 0, 0]), downtime: (3.02s, 4s) }
  supervisor.play("--min-ready 2", 8s, night => {
    night.children[0].is_stopped = 3.5s <= night.now < 6s
    if night.now == 3s {
      mark(11)
      record_unsent(11, 4)
    }

    if night.now == 4s { expect plan_for(11).ends_with("may have been asked, MARKED") }
    expect times_said("worker 11 is taken as never asked") == if night.now < 4.5s { 0 } else { 1 }
  })

  expect supervisor.requests == [Request { pid: 11, at: 6.1s }]
}

test "removing the turn file while the program is stopped gives up on a replacement" {
  var supervisor = Supervisor { ..supervising([0, 0, 0, 0]), replaces: false, downtime: (7.5s, 8s) }
  supervisor.play("--min-ready 2", 10s, night => {
    if night.now == 3s { mark(11) }
    if night.now == 4s { mark(12) }
    if night.now == 7.5s { io.remove("s/turn-boot-10-500.json") }
  })

  expect supervisor.requests == [Request { pid: 11, at: 3.1s }, Request { pid: 12, at: 9s }]
  expect not was_said("resuming")
}

test "nobody is asked while the state folder is missing, and the turn begins once it's back" {
  var supervisor = supervising([0, 0, 0, 50])
  warning = "warning: can't record the retirement of worker 14"
  supervisor.play("--min-ready 2", 20s, night => {
    if night.now == 3s { io.remove_tree("s") }
    if night.now == 15s { expect not was_said(warning) }
    if night.now == 15.5s { expect was_said(warning) }
    if night.now == 17s { io.make_folders("s") }
  })

  expect times_said("warning") == 1 and supervisor.requests == [Request { pid: 14, at: 17.1s }]
  expect supervisor.overran.is_empty() and not was_said("overrun")
}

test "a check that's ended by a signal fails, and the warning names the signal" {
  run_as_written()
  var supervisor = supervising([0, 0, 0, 0])
  supervisor.play("--min-ready 2 {with_checks}", 5s, night => {
    // The checks are at 1 s, 1.3 s and so on, and worker 11's is the first each time.
    if 0.9s <= night.now < 3s and night.now.ms() % 300 == 0 { Exec.wait.answer_next(:killed(15)) }
    if night.now == 2.9s { expect was_said("is failing") and not was_said("is passing") }
  })

  expect times_said("warning: worker 11 is failing its check: it was ended by signal 15\n") == 1
  expect times_said(" worker 11 is passing its check again\n") == 1
  expect times_said("warning") == 1 and supervisor.asked() == []
}
