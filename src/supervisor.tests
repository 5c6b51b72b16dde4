// Runs the real main beside a pretend supervisor that adopts orphans, on a pretend /proc.
import sim
import system { FakeDisk, FakeEnv, FakeLog }
import tasks
import unix { FakeMachine, FakeProcess }
import ./main
import ./reader { Mood, Reader }
import ./samples { stat_line }

with Fs, Disk, FileInfo, FileControl = FakeDisk.new(),
  Process, ProcessControl = FakeProcess.new(),
  Machine = FakeMachine.new(),
  Env = FakeEnv.new(),
  Stdout = Reader.new(),
  Log = FakeLog.new()

// Times are counted from the start of the run.
data Child {
  pid: Int,
  leak: Int = 0,  // in tenths of a megabyte a second
  parent: Int = 10,
  is_helper: Bool = false,
  started: Duration = 0s,
  exits_at: Duration = forever,
  ignores_requests: Bool = false,
  memory: Int = 1000,  // in hundredths of a megabyte
}

fn helper(pid: Int, parent: Int, leak: Int = 0, started: Duration = 0s) -> Child {
  Child { pid, leak, parent, is_helper: true, started }
}

data Request { pid: Int, at: Duration }

// It has the pid 10.
data Supervisor {
  children: List<Child>,
  replaces: Bool = true,
  exit_time: Duration = 0s,
  // The program is stopped at the first time, and started again at the second.
  downtime: (Duration, Duration)? = none,
  now: Duration = 0s,
  next_pid: Int = 101,
  requests: List<Request> = [],
  kills: List<Request> = [],
  overran: Set<Int> = Set(),  // Nothing is killed at the ceiling.
}

// The workers get the pids 11, 12 and so on.
fn supervising(leaks: [Int]) -> Supervisor {
  Supervisor { children: List.filled_by(leaks.size, i => Child { pid: 11 + i, leak: leaks[i] }) }
}

fn Supervisor.take_signals(edit self) {
  for signal in replace(edit ProcessControl.sent_signals, []) {
    edit child = @children.first_where(each => each.pid == signal.pid) else panic("it's alive")
    if signal.what is :kill {
      @kills.push(Request { pid: signal.pid, at: @now })
      child.exits_at = @now
    } else {
      @requests.push(Request { pid: signal.pid, at: @now })
      if not child.ignores_requests { child.exits_at = @now + @exit_time }
    }
  }
}

fn Supervisor.reap(edit self) {
  now = @now
  for gone in @children.filter(child => child.exits_at <= now) {
    @children.retain(child => child.pid != gone.pid)
    _ = Fs.files.swap_remove("/proc/{gone.pid}/stat")
    for edit child in @children {
      if child.parent == gone.pid { child.parent = 10 }
    }

    if @replaces and not gone.is_helper {
      @children.push(Child { pid: @next_pid, leak: gone.leak, started: now })
      @next_pid += 1
    }
  }
}

fn Supervisor.write_proc(edit self, first_tick: Int) {
  ProcessControl.live_pids = @children.map(child => child.pid)
  for child in @children {
    pages = child.memory * 256 / 100
    if pages >= 100 * 256 { @overran.add(child.pid) }
    start_ticks = first_tick + child.started.ms() / 10
    Fs.files["/proc/{child.pid}/stat"] =
      stat_line(child.pid, child.parent, start_ticks: start_ticks, pages: pages).bytes
  }
}

// Runs the program until the supervisor exits at `end`. It calls `step` just after each look.
fn Supervisor.play(edit self, arguments: Str, end: Duration, step: fn(edit Supervisor)) {
  sim.set_max_delay(0ms)
  usual = "--ceiling 100M --warmup 1s --handover 0.5s --margin 2s --window 5s --interval 100ms"
  Env.arguments = "--supervisor 10 --state s {usual} {arguments}".words().map(word => Text(word))
  Fs.files["/proc/sys/kernel/random/boot_id"] = "boot\n".bytes
  Fs.files["/proc/10/stat"] = stat_line(10, 1).bytes
  Process.time_asleep = 1h
  first_tick = Process.read_clock(:since_boot) / 10_000_000 - 1
  @write_proc(first_tick)
  downtime = copy @downtime
  (_, exit_code) = tasks.all(
    () => {
      _ = tasks.sleep(50ms)
      while @now < end {
        @take_signals()
        step(edit self)
        @now += 100ms
        for edit child in @children { child.memory += child.leak }
        @reap()
        @write_proc(first_tick)
        _ = tasks.sleep(100ms)
      }

      _ = Fs.files.swap_remove("/proc/10/stat")
    },
    () => {
      if downtime is some((from, until)) {
        _ = tasks.limit_waits(from, () => main.main())
        expect replace(edit Log.lines, []) == ["retire: interrupted"]
        _ = tasks.sleep(until - from)
      }

      main.main()
    },
  )
  expect exit_code == 1 and Log.lines == ["retire: the supervisor has exited"]
}

fn Supervisor.asked(self) -> List<Int> { @requests.map(request => request.pid) }
fn was_said(words: Str) -> Bool { Stdout.out.utf8_lossy().contains(words) }

test "a crashed worker's helper doesn't count toward the minimum" {
  var supervisor = supervising([0, 40])
  supervisor.children[0].exits_at = 2s
  supervisor.children.push(helper(7777, 11))
  supervisor.play("--min-ready 2", 25s, _ => {})
  expect supervisor.asked() == [] and not was_said("7777") and not was_said("of 3 workers")
  expect was_said("overrun: worker 12 will")
}

test "a crashed worker's helper isn't retired, however it leaks" {
  var supervisor = supervising([0, 0])
  supervisor.children[0].exits_at = 2s
  supervisor.children.push(helper(7777, 11, leak: 40))
  supervisor.play("--min-ready 1", 25s, _ => {})
  expect supervisor.asked() == [] and supervisor.overran.has(7777) and not was_said("7777")
}

test "a helper that's forked during an exit isn't the replacement" {
  var supervisor = Supervisor { ..supervising([40, 40, 40]), replaces: false, exit_time: 1s }
  supervisor.play("--min-ready 1", 25s, night => {
    if night.requests.first() is some(first) and first.at == night.now {
      night.children.push(helper(7777, first.pid, started: night.now + 100ms))
    }
  })

  expect supervisor.asked().size == 1 and not was_said("in place of")
  expect was_said("warning: worker {supervisor.asked()[0]} hasn't been replaced")
}

test "a worker that has inherited a helper's pid counts, and is retired" {
  // Worker 11's replacement starts a look after the helper's exit, or with no look between them.
  var supervisor = supervising([40, 0])
  supervisor.children =
    [Child { ..helper(101, 12), exits_at: each(2.9s, 3s) }] + supervisor.children
  supervisor.children[1].exits_at = 3s
  supervisor.play("--min-ready 1", 30s, _ => {})
  expect supervisor.asked() == [101] and supervisor.overran.is_empty()
}

test "workers are retired in time when the output is full or closed" {
  mood: Mood = each(:stalled, :closed, :broken)
  var supervisor = supervising([20, 20, 20, 20])
  supervisor.play("--min-ready 3 --margin 8s", 50s, night => {
    if night.now == 5s { Stdout.mood = mood }
  })

  expect supervisor.asked().sorted() == [11, 12, 13, 14] and supervisor.overran.is_empty()
}

test "an overrun that was found while the output was full or closed is told afterward" {
  mood: Mood = each(:stalled, :closed)
  var supervisor = supervising([0, 0])
  supervisor.play("--min-ready 2", 20.3s, night => {
    Stdout.mood = if 5s <= night.now < 20s { mood } else { :reading }
    if night.now == 8s { night.children[0].leak = 20 }
  })

  (_, after_warning) = Stdout.out.utf8_lossy().cut_text("warning: lines were dropped")
  expect was_said("overrun: worker 11 will")
  expect (after_warning is none) == (mood is :stalled)
  if after_warning is some(text) {
    expect text.contains("overrun: worker 11 will") and text.contains("plan: 2 of 2 workers")
  }
}

fn announce(spans: [(Duration, Duration)]) {
  now = Clock.now()
  Fs.files["busy"] = spans.map(((start, end)) => "{now + start} {now + end}").join("\n").bytes
}

test "gaps that have no room for a spare turn don't bring retirements forward" {
  announce(List.filled_by(100, i => (5s + i * 6s, 9s + i * 6s)))
  var supervisor = supervising([3, 3, 3, 3])
  supervisor.play("--min-ready 3 --busy busy", 310s, _ => {})
  expect supervisor.requests.map(request => request.at) == [279s, 285s, 291s, 297s]
  expect supervisor.asked().sorted() == [11, 12, 13, 14] and supervisor.overran.is_empty()
}

test "a turn is spared before a busy period that has room before it" {
  announce([(18s, 30s)])
  var supervisor = supervising([36, 0])
  supervisor.play("--min-ready 1 --busy busy", 30s, _ => {})
  expect supervisor.requests == [Request { pid: 11, at: 14.8s }]
}

test "a worker that ignores its request is killed in time to save the others" {
  var supervisor = supervising([20, 20, 20, 20])
  supervisor.children[0].ignores_requests = true
  supervisor.downtime = each(none, (32.65s, 33.7s))
  supervisor.play("--min-ready 3 --margin 8s --kill-after 4s", 50s, _ => {})
  expect supervisor.requests[0] == Request { pid: 11, at: 31.7s }
  expect supervisor.kills == [Request { pid: 11, at: 35.7s }] and was_said("killed worker 11\n")
  expect supervisor.asked().sorted() == [11, 12, 13, 14] and supervisor.overran.is_empty()
}
