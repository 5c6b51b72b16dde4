// Looks, signals and disks that fail, and a program that's killed at any point.
import io
import sim
import ../policy { Policy }
import ../pool { Host }
import ../pretend/night {
  check_requests, killing_after, requests, run_program, run_until, set_workers,
}
import ../pretend/reader { times_said }
import ../samples { usual_policy }
import ../watch { Stop }

with night

// The program may be killed and started again at any point, and its disk may fail.
fn run_with_faults(policy: Policy) {
  simulate(() => sim.with_crashes(() => {
    run_program(policy) catch _ {}
  }))
}

test "a failed look is reported, and the night goes on" {
  for _ in 0..3 { Host.look.answer_next(:failed("too many open files")) }
  run_until(899)
  expect times_said("can't see the workers: too many open files") == 1 and Host.requests.size == 3
}

test "a worker that's gone before the signal doesn't begin a turn" {
  Host.ask_to_exit.answer_next(:gone)
  run_until(628)
  expect times_said("asked worker") == 0 and io.list_names("state").is_empty()
}

test "a signal that's refused stops the program" {
  Host.ask_to_exit.answer_next(:failed("denied"))
  Host.ends_at = 899
  io.make_folders("state")
  expect run_program(usual_policy()) fails Stop.cannot_signal(11, "denied")
}

test "a worker that goes just before the kill isn't said to be killed" {
  Host.kill.answer_next(:gone)
  run_until(700, killing_after(2s))
  expect Host.kill.calls.size == 1 and times_said("killed") == 0
}

test "a kill that's refused stops the program" {
  Host.kill.answer_next(:failed("denied"))
  Host.ends_at = 899
  io.make_folders("state")
  expect run_program(killing_after(1s)) fails Stop.cannot_signal(11, "denied")
}

test "while the marks can't be read, the other retirements go on" {
  Fs.write_file("state/retire-13", [])
  Fs.denied = ["state/retire-13"]
  run_until(899)
  expect requests() == "11@627 12@698 13@769" and times_said("warning: can't read the marks") == 1
}

test "nobody is asked while the request can't be recorded" {
  Fs.free_bytes = 0
  run_until(700)
  expect requests() == "" and times_said("can't record the retirement of worker 11") == 1
}

test "the rules hold wherever the program is killed or its disk fails" {
  set_workers([(700, 1), (700, 1), (700, 1)])

  // A run that had forgotten the exiting worker would find it healthy, and ask the next.
  Host.leaks_while_exiting = false
  Host.exit_seconds = 100
  Host.ends_at = 280
  io.make_folders("state")
  policy = Policy { ..usual_policy(), window: 1m, interval: 20s }
  run_with_faults(policy)
  check_requests()
}

test "no mark is lost, wherever the program is killed or its disk fails" {
  set_workers([(100, 0), (100, 0), (100, 0)])
  Host.ends_at = 120
  for pid in [11, 13] { Fs.write_file("state/retire-{pid}", []) }
  io.sync_tree("state")
  policy = Policy { ..usual_policy(), window: 1m, interval: 20s }
  run_with_faults(policy)
  asked = Set.of(Host.requests.map(request => request.pid))
  for pid in [11, 13] { expect asked.has(pid) or Fs.files.has("state/retire-{pid}") }
  expect Set.of([11, 13]).has_all(asked)
  check_requests()
}

test "no worker is killed early, wherever the program is killed or its disk fails" {
  set_workers([(700, 1), (700, 1), (700, 1)])
  Host.exit_seconds = 9999
  Host.ends_at = 160
  io.make_folders("state")
  policy = Policy { ..killing_after(50s), window: 1m, interval: 20s }
  run_with_faults(policy)
  for kill in Host.kills {
    expect Host.requests.any(request => request.pid == kill.pid and request.at + 50 <= kill.at)
  }
}
