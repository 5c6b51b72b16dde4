// When workers and replacements that fail their checks are retired.
import ../pretend/machine
import ../pretend/reader { last_plan, plan_for, times_said, was_said }
import ../pretend/supervisor {
  Request, Supervisor, announce, checking, failing_until, replacing, supervising, two_failing,
}

with machine

test "a failing worker that leaks is retired ahead of its ceiling, even below the minimum" {
  var supervisor = supervising([40, 0, 0, 0])
  for i in 0..2 { supervisor.children[i].fails_at = (0s, 1h) }
  supervisor.play(checking, 20s, _ => {})
  expect supervisor.requests == [Request { pid: 11, at: 14s }]
    and not was_said("overrun: worker 11 ")

  // Its replacement passes, and so can't be spared.
  expect was_said("overrun: worker 101 ")
}

test "a failing worker that leaks slowly is retired in time to save the others" {
  var supervisor = supervising([40, 40, 40, 1])
  supervisor.children[3].fails_at = (5s, 1h)
  supervisor.play(checking, 20s, _ => {})
  expect supervisor.asked() == [14, 11, 12, 13] and supervisor.requests[0].at > 9s
  expect not was_said("overrun")
}

test "a failing worker that doesn't leak isn't retired for the others, who are said to overrun" {
  var supervisor = supervising([40, 40, 40, 0])
  supervisor.children[3].fails_at = (5s, 1h)
  growth = each(0, 1)
  supervisor.play(checking, 20s, night => {
    if night.now == 12s { night.children[3].memory += growth }
  })

  expect supervisor.asked() == []
  for pid in 11..=13 { expect times_said("overrun: worker {pid} ") == 1 }
}

test "workers that keep failing are replaced in turn, though the pool is below the minimum" {
  run_as_written()
  var supervisor = two_failing()
  supervisor.play(replacing, 20s, _ => {})
  expect supervisor.asked() == [11, 12] and 7s <= supervisor.requests[0].at <= 8s
  expect 1s < supervisor.requests[1].at - supervisor.requests[0].at < 1.5s
  expect last_plan()[0].starts_with("4 of 4")
}

test "a failing worker is reported in a busy period, and replaced after it" {
  run_as_written()
  announce([(4s, 15s)])
  var supervisor = supervising([0, 0, 0, 0])
  supervisor.children[0].fails_at = (5s, 1h)
  supervisor.play("{replacing} --busy busy", 20s, night => {
    if night.now == 6s { expect was_said("warning: worker 11 is failing") }
  })

  expect supervisor.requests == [Request { pid: 11, at: 15s }]
}

test "the others aren't said to overrun if a failing worker will be replaced in time" {
  var supervisor = supervising([40, 40, 40, 0])
  supervisor.children[3].fails_at = (3s, 1h)
  supervisor.play(replacing, 20s, _ => {})
  expect supervisor.asked() == [14, 11, 12, 13] and not was_said("overrun")
}

test "a replacement that's slow to pass is waited for" {
  run_as_written()
  var supervisor = supervising([20, 20])
  supervisor.replacements = List.filled(2, failing_until(3s, leak: each(0, 20)))
  supervisor.play("{checking} --min-ready 1 --margin 20s", 44s, _ => {})
  expect supervisor.asked() == [11, 12] and supervisor.overran.is_empty()
  expect 3s < supervisor.requests[1].at - supervisor.requests[0].at < 4s
}

test "a replacement that never passes stops the retirements, and the overruns are named" {
  var supervisor = Supervisor { ..supervising([40, 40, 40, 40]), replacements: [failing_until(1h)] }
  supervisor.play(checking, 20s, _ => {})
  expect supervisor.asked() == [11] and not was_said("in place of")
  expect last_plan()[0].starts_with("3 of 4") and plan_for(101).ends_with("not growing, FAILING")
  for pid in 12..=14 {
    expect was_said("overrun: worker {pid} will")
    expect plan_for(pid).ends_with("held up by a failing replacement, OVERRUNS")
  }
}

test "a replacement that keeps failing is replaced, and the next worker waits for a good one" {
  run_as_written()
  var supervisor = Supervisor { ..two_failing(), replacements: [failing_until(1h)] }
  supervisor.downtime = each(none, (10.12s, 10.13s), (10.12s, 10.3s))
  supervisor.play(replacing, 20s, _ => {})
  expect supervisor.asked() == [11, 101, 12] and supervisor.requests[1].at == 10.1s
  expect supervisor.requests[2].at > 11.1s
  expect was_said("worker 102 is ready in place of 101") and not was_said("in place of 11")
}

test "bad replacements are retired for their leaks, and can't take the pool with them" {
  var supervisor = supervising([20, 20, 20, 20])
  supervisor.replacements = List.filled(9, failing_until(1h, leak: 60))
  supervisor.play(checking, 60s, _ => {})
  expect supervisor.asked().first_items(3) == [11, 101, 102]
  expect supervisor.asked()[1..].all(pid => pid > 100)
    and supervisor.overran == Set.of([12, 13, 14])
  for pid in 12..=14 { expect was_said("overrun: worker {pid} will") }
}
