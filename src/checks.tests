import exec { FakeExec, FakeStreams, Script, Scripts }
import sim
import unix { FakeProcess }
import ./pool { Worker }
import ./samples { id, pool_at, usual_policy, worker }

with Exec, Scripts = FakeExec.new(),
  Net = FakeStreams.new(),
  Process, ProcessControl = FakeProcess.new()

const period = 5s

fn look(workers: List<Worker>) {
  Checks.follow(pool_at(uptime(), workers), Policy { ..usual_policy(), check_every: period })
}

fn old(pid: Pid) -> Worker { worker(pid, started: -1h) }
fn answer(pid: Pid, script: Script) { Exec.register("probe", script, ["{pid}"]) }
fn times_checked(pid: Pid) -> Int { Exec.calls.count(call => call == ["probe", "{pid}"]) }
fn told() -> List<Text> { Checks.take_news().messages }
fn wait(time: Duration) { _ = tasks.sleep(time) }

// Every check passes at once, unless the night says otherwise.
fn while_checking(night: fn()) {
  sim.set_max_delay(0ms)
  Exec.register("probe", Script {})
  tasks.cancel_when(night, () => run(system.any_setting("probe"), period))
}

test "a worker is checked as its warmup ends, and then every period, with no more looks" {
  while_checking(() => {
    look([old(11), worker(12, started: uptime() - 58s)])
    wait(1999ms)
    expect times_checked(11) == 1 and times_checked(12) == 0
    wait(2ms)
    expect times_checked(12) == 1
      and Checks.latest(id(12)) is some(Result { failing_since: none, .. })
    wait(20s)
    expect times_checked(11) == 5 and times_checked(12) == 5 and told() == []
  })
}

test "a check that hangs fails at the end of its period, and holds up no other" {
  while_checking(() => {
    answer(11, Script { steps: [:sleep(1h)] })
    answer(12, Script { steps: [:sleep(4999ms)] })
    look([old(11), old(12), old(13)])
    wait(4999ms)
    expect Checks.latest(id(11)) is none and Checks.latest(id(13)) is not none
    wait(16s)
    expect [11, 12, 13].all(pid => times_checked(pid) == 5)
    expect told() == ["warning: worker 11 is failing its check: it didn't finish within 5s"]
  })
}

test "each run of failures is told once, and so is its end, however seldom there's a look" {
  while_checking(() => {
    for code in [3, 4, 0, 0, 5] { Exec.register_once("probe", Script { code }) }
    began = uptime()
    look([old(11)])
    wait(6s)
    expect Checks.latest(id(11)) == Result { began: began + 5s, failing_since: began }
    wait(15s)
    expect told() == [
      "warning: worker 11 is failing its check: it exited with 3",
      "worker 11 is passing its check again",
      "warning: worker 11 is failing its check: it exited with 5",
    ]
    expect told() == []
  })
}

test "a check that can't be started is a trouble, and a failure that lapses meanwhile is broken" {
  while_checking(() => {
    answer(11, Script { code: 1 })
    began = uptime()
    look([old(11)])
    wait(1s)
    missed = each(1, 2)
    for _ in 0..missed { Exec.register_once("probe", Script { runnable: false }) }
    wait(5s)
    expect Checks.latest(id(11)) == Result { began, failing_since: began }
    for _ in 0..2 {
      expect Checks.take_news().troubles == ["can't start the check: it isn't a program"]
    }

    wait(missed * 5s)
    expect Checks.latest(id(11))?.failing_since == if missed == 1 { began } else { began + 15s }
    expect told().size == missed - 1 and Checks.take_news().troubles == []
  })
}

test "a result isn't inherited with a pid, even from a check that's still running" {
  while_checking(() => {
    answer(11, Script { steps: [:sleep(2s)] })
    look([old(11)])
    wait(each(1s, 3s))
    heir = Worker { ..worker(11, started: uptime()), id: ProcessId { pid: 11, start_ticks: 9 } }
    look([heir])
    wait(10s)
    expect Checks.latest(heir.id) is none and Checks.latest(id(11)) is none
  })
}

test "a suspension forgets the result and the check that's running, and a new one follows it" {
  while_checking(() => {
    answer(11, Script { steps: [:sleep(3s)] })
    look([old(11)])
    wait(6s)
    look([Worker { ..old(11), is_stopped: true }])
    wait(1s)
    look([old(11)])
    wait(2s)
    expect Checks.latest(id(11)) is none and times_checked(11) == 3
    wait(2s)
    expect Checks.latest(id(11)) is not none
  })
}

test "nothing is told of a worker that has gone, is suspended or has been asked" {
  while_checking(() => {
    Exec.register("probe", Script { code: 1, steps: [:sleep(2s)] })
    look([old(11), old(12), old(13)])
    wait(1s)
    Checks.excuse(id(13))
    wait(2s)
    look([Worker { ..old(12), is_stopped: true }, old(13)])
    wait(20s)
    expect told() == [] and Exec.calls.size == 3
  })
}
