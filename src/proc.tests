import system { FakeDisk }
import unix { FakeProcess, SentSignal }
import ./samples { stat_line, usual_policy }

with Fs, Disk, FileInfo, FileControl = FakeDisk.new(), Process, ProcessControl = FakeProcess.new()

fn add_process(pid: Int, stat: Str, command: Str = "results\0--port\0") {
  Fs.files["/proc/{pid}/stat"] = stat.bytes
  Fs.files["/proc/{pid}/cmdline"] = command.bytes
}

fn host(command_part: Str = "") -> Linux {
  add_process(10, stat_line(10, 1))
  Linux {
    supervisor: ProcessId { pid: 10, start_ticks: 500 },
    command_part,
    page_bytes: 4096,
    signal: :quit,
  }
}

fn first_look(take linux: Linux, leaving: ProcessId? = none) -> Host.look { linux.look(leaving) }

fn workers_of(linux: Linux) -> List<Worker> {
  :seen(pool) = first_look(linux) else panic("the look failed")
  pool.workers
}

test "a worker's start is rounded up, and its memory is in bytes" {
  add_process(11, stat_line(11, 10))
  expect workers_of(host())
    == [Worker { id: ProcessId { pid: 11, start_ticks: 500 }, started: 5010ms, memory: 409 * 4096 }]
}

test "strangers, grandchildren, the dead, the dying and this program aren't workers" {
  add_process(11, stat_line(11, 10))
  add_process(12, stat_line(12, 1))
  add_process(13, stat_line(13, 11))
  add_process(14, stat_line(14, 10, state: "Z"))
  add_process(15, stat_line(15, 10, flags: 0x400004))
  add_process(Process.pid(), stat_line(Process.pid(), 10))
  Fs.files["/proc/16/cmdline"] = []  // This one exits during the scan.
  Fs.files["/proc/uptime"] = []
  expect workers_of(host()).map(worker => worker.id.pid) == [11]
}

test "a suspended worker is never ready" {
  add_process(11, stat_line(11, 10, state: each("T", "t")))
  expect not workers_of(host())[0].is_ready(24h, usual_policy())
}

test "--match picks children by their whole command line" {
  add_process(11, stat_line(11, 10))
  add_process(12, stat_line(12, 10), "logger\0results\0")
  expect workers_of(host("results --port")).map(worker => worker.id.pid) == [11]
}

test "a worker that's leaving needn't match any more, but an heir of its pid has to" {
  add_process(11, stat_line(11, 10), "stopping")
  start_ticks = each(499, 500)
  expect first_look(host("results"), ProcessId { pid: 11, start_ticks }) is :seen(pool)
    and pool.workers.size == if start_ticks == 500 { 1 } else { 0 }
}

test "a real stat line is read" {
  line = "31410 (cat) R 31312 31312 1436 0 -1 4194304 102 0 0 0 0 0 0 0 20 0 1 0 73160 3133440 386 "
    + "18446744073709551615 94417192521728 94417192541609 140727784000608 0 0 0 0 0 0 0 0 0 17 3 0 "
    + "0 0 0 0 94417192557616 94417192559232 94417962696704 140727784008208 140727784008228 "
    + "140727784008228 140727784009707 0\n"
  expect parse_stat(line.bytes) == Stat {
    parent: 31312,
    start_ticks: 73160,
    resident_pages: 386,
    is_stopped: false,
    has_exited: false,
  }
}

test "a process can't pass for a worker by its name" (name: Text) {
  expect parse_stat(stat_line(11, 3, name: "{name}) S 10 ").bytes)?.parent == 3
}

test "a supervisor whose pid has been reused is gone" {
  linux = Linux { ..host(), supervisor: ProcessId { pid: 10, start_ticks: 499 } }
  expect first_look(linux) is :supervisor_gone
}

test "a stat file that's cut short fails the look" {
  add_process(11, "11 (worker) S 10 7")
  expect first_look(host()) is :failed(_)
}

test "a child whose command line can't be read doesn't match" {
  Fs.files["/proc/11/stat"] = stat_line(11, 10).bytes
  expect workers_of(host("results")).is_empty()
}

test "a process that's there but can't be read fails the look, and isn't taken to have gone" {
  add_process(11, stat_line(11, 10))
  linux = host()
  pid = each(10, 11)
  io.remove("/proc/{pid}/stat")
  io.make_folders("/proc/{pid}/stat")
  expect first_look(linux) is :failed(_)
}

test "a signal that's refused isn't taken for a worker that has gone" {
  ProcessControl.signal_exact.answer_next(:failed(:denied))
  expect host().ask_to_exit(ProcessId { pid: 11, start_ticks: 500 }) is :failed(_)
}

test "a signal goes to the worker, and not to an heir of its pid" {
  ProcessControl.live_pids.push(11)
  ProcessControl.start_times[11] = 500
  expect host().ask_to_exit(ProcessId { pid: 11, start_ticks: 499 }) is :gone
  expect host().ask_to_exit(ProcessId { pid: 11, start_ticks: 500 }) is :asked(_)
  expect ProcessControl.sent_signals == [SentSignal { pid: 11, what: :quit, group: false }]
}

test "a kill goes to the worker, and not to an heir of its pid" {
  ProcessControl.live_pids.push(11)
  ProcessControl.start_times[11] = 500
  expect host().kill(ProcessId { pid: 11, start_ticks: 499 }) is :gone
  expect host().kill(ProcessId { pid: 11, start_ticks: 500 }) is :killed
  expect ProcessControl.sent_signals == [SentSignal { pid: 11, what: :kill, group: false }]
}

test "the shell that started this program through sudo isn't a worker" {
  command = "retire\0--match\0results\0"
  add_process(11, stat_line(11, 10))
  add_process(20, stat_line(20, 10), "sh\0-c\0sudo retire --match results\0")
  add_process(21, stat_line(21, 20), "sudo\0{command}")
  add_process(Process.pid(), stat_line(Process.pid(), 21), command)
  Process.parent = 21
  expect workers_of(host("results")).map(worker => worker.id.pid) == [11]
}

type Depth = Int where 0 <= it <= 8

test "however this program was started, the workers are the supervisor's other children" (
  wrappers: Depth,
  is_under_supervisor: Bool,
  uses_match: Bool,
) {
  for pid in [11, 90] { add_process(pid, stat_line(pid, 10)) }
  var parent = if is_under_supervisor { 10 } else { 1 }
  for pid in 20..20 + wrappers {
    add_process(pid, stat_line(pid, parent))
    parent = pid
  }

  add_process(Process.pid(), stat_line(Process.pid(), parent))
  Process.parent = parent
  linux = host(if uses_match { "results" } else { "" })
  expect workers_of(linux).map(worker => worker.id.pid) == [11, 90]
}

type Member = Int where 11 <= it <= 15
type Parent = Int where 9 <= it <= 15  // 9 has nothing to do with the supervisor.

type Event =
  | start(Member, Parent)  // Any process that had the pid exits first.
  | exit(Member)
  | look
  | failed_look
  | look_that_misses(Member)

data Life { parent: Int, start_ticks: Int, was_seen_elsewhere: Bool = false }

test "the workers are the children that no look has seen with another parent" (
  events: List<Event>,
) {
  var linux = host(), lives = Map<Int, Life>()
  for tick, event in events + [:look] {
    if event is :start(pid, _) | :exit(pid) {
      _ = lives.swap_remove(pid)
      io.remove_tree("/proc/{pid}")
      for _, edit life in lives {
        if life.parent == pid { life.parent = 10 }
      }

      if event is :start(_, parent) { lives[pid] = Life { parent, start_ticks: tick } }
      continue
    }

    var expected = List<Int>()
    for pid, edit life in lives {
      add_process(pid, stat_line(pid, life.parent, start_ticks: life.start_ticks))
      if event is :look_that_misses(missed) and missed == pid {
        io.remove("/proc/{pid}/stat")
      } else if life.parent != 10 {
        life.was_seen_elsewhere = true
      } else if not life.was_seen_elsewhere {
        expected.push(pid)
      }
    }

    if event is :failed_look {
      add_process(99, "cut short")
      expect linux.look(none) is :failed(_)
      io.remove_tree("/proc/99")
    } else {
      expect linux.look(none) is :seen(pool)
        and pool.workers.map(worker => Int(worker.id.pid)) == expected.sorted()

      // Those that have gone don't pile up.
      expect linux.outsiders.all(id => id.pid == 10 or lives.has(id.pid))
    }
  }
}
