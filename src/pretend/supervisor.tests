// A pretend supervisor that adopts orphans. It runs beside the real main on the pretend machine,
// for the tests in command/.
import exec { Script }
import sim
import tasks
import ../main
import ./machine
import ../samples { stat_line }

with machine

pub const checking = "--min-ready 3 --margin 8s --check probe --check-every 0.5s"
pub const replacing = "{checking} --replace-after 2s"
pub const with_checks = "--check probe --check-every 300ms"
pub const slow_exits = "--min-ready 2 --handover 1.5s"

pub type Tenths = Int where 0 <= it <= 120
pub type SoonAfter = Int where 1 <= it <= 35  // in tenths of a second
pub type Place = Int where 0 <= it <= 2       // among the supervisor's children

// Times are counted from the start of the run.
pub data Child {
  pid: Int,
  leak: Int = 0,  // in tenths of a megabyte a second
  parent: Int = 10,
  is_helper: Bool = false,
  started: Duration = 0s,
  exits_at: Duration = forever,
  ignores_requests: Bool = false,
  // Its check fails from the first of these ages until the second.
  fails_at: (Duration, Duration) = (forever, forever),
  check_hangs: Bool = false,
  is_stopped: Bool = false,
  memory: Int = 1000,  // in hundredths of a megabyte
  predecessor: Int? = none,
  is_replaced: Bool = false,
}

pub fn failing_until(age: Duration, leak: Int = 0) -> Child {
  Child { pid: 0, leak, fails_at: (0s, age) }
}

pub data Request { pid: Int, at: Duration }

// It has the pid 10.
pub data Supervisor {
  children: List<Child>,
  replaces: Bool = true,
  replaces_early: Bool = false,  // as soon as a worker begins to shut down
  can_check: Bool = true,
  // What the next replacements are like. Later ones leak as the last worker did, and pass.
  replacements: List<Child> = [],
  exit_time: Duration = 0s,
  // The program is stopped at the first time, and started again at the second.
  downtime: (Duration, Duration)? = none,
  now: Duration = 0s,
  next_pid: Int = 101,
  requests: List<Request> = [],
  kills: List<Request> = [],
  overran: Set<Int> = Set(),  // Nothing is killed at the ceiling.
}

// The workers get the pids 11, 12 and so on.
pub fn supervising(leaks: [Int]) -> Supervisor {
  Supervisor { children: List.filled_by(leaks.size, i => Child { pid: 11 + i, leak: leaks[i] }) }
}

// Its replacements don't leak.
pub fn mending(leaks: [Int]) -> Supervisor {
  Supervisor { ..supervising(leaks), replacements: List.filled(40, Child { pid: 0 }) }
}

pub fn replacing_early(leaks: [Int]) -> Supervisor {
  Supervisor { ..mending(leaks), replaces_early: true, exit_time: 1s }
}

// Workers 11 and 12 of four fail from 5 s.
pub fn two_failing(until: Duration = 1h) -> Supervisor {
  var supervisor = supervising([0, 0, 0, 0])
  for i in 0..2 { supervisor.children[i].fails_at = (5s, until) }
  supervisor
}

fn Supervisor.take_signals(edit self) {
  for signal in replace(edit ProcessControl.sent_signals, []) {
    edit child = @children.first_where(each => each.pid == signal.pid) else panic("it's alive")
    if signal.what is :kill {
      @kills.push(Request { pid: signal.pid, at: @now })
      child.exits_at = @now
    } else {
      @requests.push(Request { pid: signal.pid, at: @now })
      if not child.ignores_requests { @shut_down(signal.pid) }
    }
  }
}

pub fn Supervisor.shut_down(edit self, pid: Int) {
  edit child = @children.first_where(each => each.pid == pid) else panic("it's alive")
  child.exits_at = min(child.exits_at, @now + @exit_time)
  if @replaces_early and not child.is_replaced {
    child.is_replaced = true
    @start_successor(copy child, @now + 100ms)
  }
}

// Starts a new worker for each old one, and ends the old ones a second later.
pub fn Supervisor.reload(edit self) {
  for i, child in copy @children {
    if child.is_replaced { continue }
    @children[i] = Child { ..child, exits_at: min(child.exits_at, @now + 1s), is_replaced: true }
    @start_successor(child, @now + 100ms)
  }
}

fn Supervisor.start_successor(edit self, child: Child, started: Duration) {
  like = if @replacements.is_empty() {
    Child { pid: 0, leak: child.leak }
  } else {
    @replacements.remove(0)
  }

  @children.push(Child { ..like, pid: @next_pid, started, predecessor: child.pid })
  @next_pid += 1
}

fn Supervisor.reap(edit self) {
  now = @now
  for gone in @children.filter(child => child.exits_at <= now) {
    @children.retain(child => child.pid != gone.pid)
    _ = Fs.files.swap_remove("/proc/{gone.pid}/stat")
    for edit child in @children {
      if child.parent == gone.pid { child.parent = 10 }
    }

    if @replaces and not gone.is_helper and not gone.is_replaced { @start_successor(gone, now) }
  }
}

fn Supervisor.write_check(self, child: Child) {
  (from, until) = child.fails_at
  script = Script {
    code: if from <= @now - child.started < until { 1 } else { 0 },
    steps: if child.check_hangs { [:sleep(1h)] } else { [] },
    runnable: @can_check,
  }

  Exec.register("probe", script, ["{child.pid}"])
}

fn Supervisor.write_proc(edit self, first_tick: Int) {
  ProcessControl.live_pids = @children.map(child => child.pid)
  Exec.scripts.clear()
  Exec.register("probe", Script { code: 1 })  // for a pid that has gone
  for child in @children {
    @write_check(child)
    pages = child.memory * 256 / 100
    if pages >= 100 * 256 { @overran.add(child.pid) }
    start_ticks = first_tick + child.started.ms() / 10
    state = if child.is_stopped { "T" } else { "S" }
    Fs.files["/proc/{child.pid}/stat"] =
      stat_line(child.pid, child.parent, state, start_ticks: start_ticks, pages: pages).bytes
  }
}

// Runs the program until the supervisor exits at `end`. It calls `step` just after each look.
pub fn Supervisor.play(edit self, arguments: Str, end: Duration, step: fn(edit Supervisor)) {
  sim.set_max_delay(0ms)
  usual = "--ceiling 100M --warmup 1s --handover 0.5s --margin 2s --window 5s --interval 100ms"
  first_tick = machine.boot("{usual} {arguments}")
  @write_proc(first_tick)
  downtime = copy @downtime
  machine.run_together(
    () => {
      _ = tasks.sleep(50ms)
      while @now < end {
        @take_signals()
        step(edit self)
        @now += 100ms
        for edit child in @children { child.memory += child.leak }
        @reap()
        @write_proc(first_tick)
        _ = tasks.sleep(100ms)
      }
    },
    () => {
      if downtime is some((from, until)) {
        _ = tasks.limit_waits(from, () => main.main())
        expect replace(edit Log.lines, []) == ["retire: interrupted"]
        _ = tasks.sleep(until - from)
      }

      main.main()
    },
  )
}

pub fn Supervisor.asked(self) -> List<Int> { @requests.map(request => request.pid) }
pub fn Supervisor.request_times(self) -> List<Duration> { @requests.map(request => request.at) }

pub fn announce(spans: [(Duration, Duration)]) {
  now = Clock.now()
  Fs.files["busy"] = spans.map(((start, end)) => "{now + start} {now + end}").join("\n").bytes
}

pub fn mark(pid: Int) { Fs.write_file("s/retire-{pid}", []) }
pub fn is_turn_open() -> Bool { Fs.files.any((name, _) => name.starts_with("s/turn-")) }
