// When a marked worker is retired, and what becomes of its mark.
import io
import ../pretend/machine
import ../pretend/reader { last_plan, plan_for, times_said, was_said }
import ../pretend/supervisor {
  Request, SoonAfter, Supervisor, announce, checking, failing_until, mark, mending, supervising,
  with_checks,
}

with machine

type FastLeak = Int where 90 <= it <= 180  // A worker lasts from 5 s to 10 s.
type Start = Int where 20 <= it <= 50      // in tenths of a second

fn is_marked(pid: Int) -> Bool { Fs.files.has("s/retire-{pid}") }

// Worker 11 is suspended from 2 s to 8 s, and is marked at 3 s.
fn Supervisor.suspend_and_mark(edit self) {
  @children[0].is_stopped = 2s <= @now + 100ms < 8s
  if @now == 3s { mark(11) }
  if @now == 5s { expect plan_for(11).ends_with("suspended, MARKED") }
}

test "a marked worker is retired at once, whether or not it's growing" {
  var supervisor = supervising([0, each(0, 20), 0, 0])
  supervisor.play("--min-ready 2", 10s, night => {
    if night.now == 3s { mark(12) }
    if night.now == 3.1s { expect not is_marked(12) }
  })

  expect supervisor.requests == [Request { pid: 12, at: 3.1s }] and not was_said("warning")
  expect times_said(" worker 12 is marked for retirement\n") == 1
  expect was_said("worker 101 is ready in place of 12")
}

test "marks that were made before the start are carried out in order of pid" {
  var supervisor = Supervisor { ..supervising([0, 0, 0, 0]), downtime: (20ms, 3s) }
  supervisor.children[3].pid = 9
  supervisor.play("--min-ready 2", 8s, night => {
    if night.now == 2s {
      for pid in [11, 9] { mark(pid) }
    }
  })

  expect supervisor.asked() == [9, 11] and supervisor.requests[0].at == 4s
  expect was_said("102 is ready in place of 11") and io.list_names("s") == ["10.lock"]
}

test "a mark that's removed is withdrawn" {
  var supervisor = supervising([0, 0, 0, 0])
  supervisor.play("--min-ready 2", 12s, night => {
    night.suspend_and_mark()
    if night.now == 6s { io.remove("s/retire-11") }
  })

  expect supervisor.asked() == [] and not last_plan().any(line => line.contains("MARKED"))
}

test "nobody is asked for a mark while it can't be read" {
  var supervisor = supervising([0, 0, 0, 0])
  supervisor.play("--min-ready 2", 10s, night => {
    night.children[0].is_stopped = 2s <= night.now < 5s
    if night.now == 3s { mark(11) }
    Fs.denied = if 4s <= night.now < 8s { ["s/retire-11"] } else { [] }
  })

  expect times_said("warning: can't read the marks") == 1 and times_said("warning") == 1
  expect supervisor.requests == [Request { pid: 11, at: 8.1s }]
}

test "a mark that can't be removed gets one warning, and its worker is asked once" {
  var supervisor = Supervisor { ..supervising([0, 0, 0, 0]), exit_time: 2s, next_pid: 11 }
  supervisor.play("--min-ready 2", 10s, night => {
    if night.now == 3s { Fs.write_file("s/retire-11/inside", []) }
    if night.now == 5s { expect plan_for(11).ends_with("asked to exit") }
  })

  expect supervisor.asked() == [11] and was_said("worker 11 is ready in place of 11")
  expect times_said("warning: can't remove the mark for 11") == 1 and times_said("is marked") == 1
}

test "a mark for a pid that isn't a worker is removed, and other names are left alone" {
  var supervisor = supervising([0, 0, 0, 0])
  supervisor.play("--min-ready 2", 10s, night => {
    if night.now != 3s { return }
    for ending in ["999", "abc", "12.bak"] { Fs.write_file("s/retire-{ending}", []) }
  })

  expect times_said(" warning: 999 isn't a worker\n") == 1 and times_said("warning") == 1
  expect io.list_names("s") == ["10.lock", "retire-12.bak", "retire-abc"]
  expect supervisor.asked() == []
}

test "a suspended worker keeps its mark, even across a restart, and holds up no other" {
  var supervisor = Supervisor { ..supervising([0, 0, 0, 0]), downtime: each(none, (5s, 6s)) }
  has_other = each(false, true)
  supervisor.play("--min-ready 2", 12s, night => {
    night.suspend_and_mark()
    if has_other and night.now == 3s { mark(12) }
  })

  expect supervisor.requests.last() == Request { pid: 11, at: 8s }
  expect supervisor.asked() == if has_other { [12, 11] } else { [11] }
}

test "a mark waits for its worker's warmup, and for a busy period" {
  is_busy = each(false, true)
  announce(if is_busy { [(2s, 5s)] } else { [] })
  var supervisor = supervising([0, 0, 0, 0])
  supervisor.play("--min-ready 2 --busy busy", 7s, night => if night.now == 0s { mark(11) })
  expect supervisor.requests == [Request { pid: 11, at: if is_busy { 5s } else { 1s } }]
}

test "a marked worker that can't be spared waits, and no failing worker is retired for it" {
  run_as_written()
  var supervisor = supervising([0, 1, 0, 0])
  supervisor.children[1].fails_at = (0s, 6s)
  supervisor.play(checking, 8s, night => {
    if night.now == 3s { mark(11) }
    if night.now == 5s {
      expect plan_for(11).ends_with("can't be spared from the minimum, MARKED")
    }
  })

  expect supervisor.asked() == [11] and supervisor.requests[0].at > 6s and not was_said("overrun")
}

test "a marked worker that's failing needs no spare, and goes ahead of a mark that does" {
  var supervisor = supervising([0, 0, 0, 0])
  supervisor.children[1].fails_at = (0s, 1h)
  supervisor.play(checking, 6s, night => if night.now == 3s {
    for pid in [11, 12] { mark(pid) }
  })

  expect supervisor.asked() == [12, 11] and supervisor.requests[0].at == 3.1s
}

test "a failing replacement that a turn is waiting for can be marked" {
  var supervisor = Supervisor { ..supervising([0, 0]), replacements: [failing_until(1h)] }
  supervisor.play("{checking} --min-ready 0", 7s, night => {
    if night.now == 2s {
      for pid in [11, 12] { mark(pid) }
    }

    if night.now == 5s {
      expect plan_for(12).ends_with("held up by a failing replacement, MARKED")
      mark(101)
    }
  })

  expect supervisor.asked() == [11, 101, 12] and supervisor.requests[1].at == 5.1s
}

test "a marked worker that's unchecked holds up no other mark, and nor does one that needs it" {
  var supervisor = supervising([0, 0, 0])
  supervisor.children[0].check_hangs = true
  supervisor.children[2].fails_at = (0s, 1h)
  supervisor.play("--min-ready 1 --check probe --check-every 4s", 7s, night => {
    if night.now == 2s {
      for pid in 11..=13 { mark(pid) }
    }

    if night.now == 4s { expect plan_for(11).ends_with("UNCHECKED, MARKED") }
  })

  expect supervisor.asked() == [13, 12, 11] and supervisor.requests[0].at == 2.1s
  expect supervisor.requests[2].at >= 5s
}

test "a marked worker waits for one that would overrun" {
  // Worker 12 has to be asked by 9.4 s.
  var supervisor = supervising([0, 90, 0, 0])
  supervisor.play("--min-ready 2 --margin 0s", 11s, night => if night.now == 8s { mark(11) })
  expect supervisor.asked() == [12, 11] and supervisor.requests[0].at == 8.1s
}

test "just after a start, a mark doesn't take the turn that a leaking worker needs" {
  announce([(12s, 30s)])
  var supervisor = Supervisor { ..mending([0, 0, 0, 40]), downtime: (20ms, 8s) }
  supervisor.play("--min-ready 2 --warmup 2s --busy busy", 33s, night => {
    if night.now == 5s { mark(11) }
    if night.now == 8s {
      expect was_said("worker 11 is marked") and plan_for(11).ends_with("measuring, MARKED")
    }
  })

  expect supervisor.requests == [Request { pid: 14, at: 9s }, Request { pid: 11, at: 30s }]
  expect supervisor.overran.is_empty()
}

test "a mark that's there at the start costs no worker that's saved without it" (
  leak: FastLeak,
  started_at: Start,
  busy_after: SoonAfter,
  is_failing: Bool,
) {
  run_as_written()
  start = Int(started_at) * 100ms
  overran = [false, true].map(has_mark => {
    Fs.files.clear()
    Log.lines.clear()
    Stdout.out.clear()
    announce([(start + 1s + Int(busy_after) * 100ms, 1h)])
    var supervisor = Supervisor { ..mending([0, 0, 0, leak]), downtime: (20ms, start) }
    if is_failing { supervisor.children[0].fails_at = (0s, 1h) }
    supervisor.play("--min-ready 2 --busy busy {with_checks}", 11s, night => {
      if has_mark and night.now == 1.5s { mark(11) }
    })

    // A mark goes ahead of a worker that's past its deadline, even one that might just make it.
    if not has_mark and was_said("overrun: worker 14 ") { supervisor.overran.add(14) }
    supervisor.overran
  })

  expect overran[0].has_all(overran[1])
}
