// When workers are checked, and what's told of the results.
import ../pretend/machine
import ../pretend/reader { last_plan, plan_for, times_said, was_said }
import ../pretend/supervisor {
  Supervisor, checking, replacing, supervising, two_failing, with_checks,
}

with machine

test "workers are checked every 5 s by default" {
  var supervisor = supervising([0])
  supervisor.play("--min-ready 1 --check probe", 12s, _ => {})
  expect Exec.calls == List.filled(3, ["probe", "11"])
}

test "a worker that has been asked isn't checked" {
  var supervisor = Supervisor { ..supervising([40, 0]), exit_time: 1h }
  supervisor.play("{checking} --min-ready 1", 20s, night => {
    if night.requests.is_empty() { Exec.calls.clear() }
  })

  expect supervisor.asked() == [11] and Exec.calls.count(call => call[1] == "11") == 0
}

test "a worker whose check hangs is failing, and the others are checked and retired as usual" {
  run_as_written()
  var supervisor = supervising([0, 40, 0, 0])
  supervisor.children[0].check_hangs = true
  supervisor.play("{checking} --min-ready 2", 25s, _ => {})
  expect supervisor.asked() == [12] and supervisor.overran.is_empty()
  expect plan_for(11).ends_with("FAILING")
  for pid in [11, 13, 14] { expect Exec.calls.count(call => call[1] == "{pid}") == 49 }
}

test "when the check can't be started, results lapse and nobody is asked" {
  var supervisor = supervising([each(0, 100), 0, 0, 0])
  supervisor.play("{replacing} --min-ready 0 --margin 0s", 8s, night => {
    night.can_check = night.now < 5s
    if night.now == 7s { night.children[0].memory += night.children[0].leak * 100 }
  })

  expect times_said("warning: can't start the check") == 1
  expect supervisor.asked() == [] and last_plan()[0].starts_with("0 of 4")
  for pid in 11..=14 { expect plan_for(pid).contains("UNCHECKED") }
}

test "a check that's ended by a signal fails, and the warning names the signal" {
  run_as_written()
  var supervisor = supervising([0, 0, 0, 0])
  supervisor.play("--min-ready 2 {with_checks}", 5s, night => {
    // The checks are at 1 s, 1.3 s and so on, and worker 11's is the first each time.
    if 0.9s <= night.now < 3s and night.now.ms() % 300 == 0 { Exec.wait.answer_next(:killed(15)) }
    if night.now == 2.9s { expect was_said("is failing") and not was_said("is passing") }
  })

  expect times_said("warning: worker 11 is failing its check: it was ended by signal 15\n") == 1
  expect times_said(" worker 11 is passing its check again\n") == 1
  expect times_said("warning") == 1 and supervisor.asked() == []
}

test "workers that only fail for a moment are reported, and not replaced" {
  run_as_written()
  var supervisor = two_failing(until: 6s)
  supervisor.play(replacing, 20s, _ => {})
  expect supervisor.asked() == []
  for pid in [11, 12] {
    expect times_said("warning: worker {pid} is failing its check: it exited") == 1
    expect times_said(" worker {pid} is passing its check again\n") == 1
  }
}
