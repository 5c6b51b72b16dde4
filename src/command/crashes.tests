// Another worker's crash neither ends a turn nor holds it up.
import ../pretend/machine
import ../pretend/reader { was_said }
import ../pretend/supervisor {
  SoonAfter, Supervisor, failing_until, is_turn_open, mark, mending, replacing_early, slow_exits,
  with_checks,
}

with machine

const long_warmup = "{slow_exits} --warmup 3s"

type Successors = good | never_pass | keep_crashing

// Another worker crashes some time after the first look that shows the replacement.
data Crash {
  replaces_early: Bool,
  replacement_passes: Bool,
  after: SoonAfter,
  successors: Successors,
}

// Worker 11 is marked at 4 s, and worker 12 crashes. No successor of 12 is asked.
fn Supervisor.mark_and_crash(edit self, crash: Duration, successors: Successors) {
  if @now == 4s { mark(11) }
  for edit child in @children {
    if child.pid == 12 { child.exits_at = crash }
    if child.predecessor is some(pid) and (pid == 12 or pid > 100) {
      if successors is :never_pass { child.fails_at = (0s, 1h) }
      if successors is :keep_crashing { child.exits_at = child.started + 1s }
    }
  }
}

fn Crash.check_only_the_replacement_counts(self, stopped: (SoonAfter, SoonAfter)? = none) {
  var supervisor = Supervisor { ..replacing_early([0, 0, 0, 0]), replaces_early: @replaces_early }
  if not @replacement_passes { supervisor.replacements[0] = failing_until(1h) }
  started = if @replaces_early { 4.2s } else { 5.1s }
  var due = started + 3s
  if stopped is some((after, tenths)) {
    from = started + Int(after) * 80ms
    supervisor.downtime = (from, from + Int(tenths) * 100ms)
    due = max(due, (from + Int(tenths) * 100ms).round_up(100ms))
  }

  supervisor.play("{long_warmup} {with_checks}", 12s, night => {
    night.mark_and_crash(started + Int(@after) * 100ms, @successors)
    if night.now == started + 2.9s { expect is_turn_open() }
    if night.now == due + 0.2s { expect is_turn_open() != @replacement_passes }
  })

  expect was_said("worker 101 is ready in place of 11") == @replacement_passes
  expect is_turn_open() != @replacement_passes
}

test "with early replacements, a crashed worker's bad successors don't hold a turn up" {
  run_as_written()
  (successors, checks) = each((Successors.keep_crashing, ""), (Successors.never_pass, with_checks))
  var supervisor = replacing_early([0, 0, 0, 0, 50])
  supervisor.play("{long_warmup} {checks}", 19s, night => {
    night.mark_and_crash(6s, successors)
    if night.now == 7.5s { expect was_said("worker 101 is ready in place of 11") }
  })

  expect supervisor.asked() == [11, 15] and 14s <= supervisor.requests[1].at <= 15s
  expect supervisor.overran.is_empty()
}

test "with early replacements, a crashed worker's good successor doesn't end a turn" {
  run_as_written()
  var supervisor = replacing_early([0, 0, 0, 0, 50])
  supervisor.replacements[0] = failing_until(1h)
  supervisor.play("{long_warmup} {with_checks}", 17s, night => night.mark_and_crash(6s, :good))
  expect supervisor.asked() == [11] and not was_said("in place of")
  expect was_said("overrun: worker 15 will")
}

test "after a restart, a turn doesn't wait for a crashed worker's successor" {
  run_as_written()
  var supervisor = Supervisor { ..mending([0, 0, 0, 50, 0]), downtime: (6.02s, 6.1s) }
  supervisor.play("--min-ready 2 --warmup 3s {with_checks}", 19s, night => {
    night.mark_and_crash(5s, :never_pass)
    if night.now == 7.5s { expect was_said("worker 101 is ready in place of 11") }
  })

  expect supervisor.asked() == [11, 14] and 15s <= supervisor.requests[1].at <= 16s
  expect supervisor.overran.is_empty() and not was_said("held up")
}

test "once a replacement has been seen, another's crash neither ends its turn nor holds it up" (
  crash: Crash,
) {
  run_as_written()
  crash.check_only_the_replacement_counts()
}

test "nor does a crash end a turn or hold it up if the program restarts" (
  crash: Crash,
  stopped: (SoonAfter, SoonAfter),
) {
  run_as_written()
  crash.check_only_the_replacement_counts(stopped)
}
