// The record of a turn: what a new run makes of it, and what happens without one.
import io
import ../logbook { Logbook }
import ../pool { ProcessId }
import ../pretend/machine
import ../pretend/reader { plan_for, times_said, was_said }
import ../pretend/supervisor {
  Request, SoonAfter, Supervisor, announce, is_turn_open, mark, mending, supervising, with_checks,
}
import ../proc
import ../turn { Turn }

with machine

// What keeps worker 11 from being asked.
type Obstacle = suspended | no_spare | busy | unchecked

// Leaves the record of a run that was killed just before it signaled this worker.
fn record_unsent(pid: Int, pool_size: Int) {
  id = proc.identify(pid) else panic("it's alive")
  now = pool.uptime()
  Logbook.new("s", "boot", ProcessId { pid: 10, start_ticks: 500 })
    .save(Turn { worker: id, began: now, pool_size, lingered_until: now })
}

test "a worker that ignores its request is killed in time to save the others" {
  var supervisor = supervising([20, 20, 20, 20])
  supervisor.children[0].ignores_requests = true
  supervisor.downtime = each(none, (32.65s, 33.7s))
  supervisor.play("--min-ready 3 --margin 8s --kill-after 4s", 50s, _ => {})
  expect supervisor.requests[0] == Request { pid: 11, at: 31.7s }
  expect supervisor.kills == [Request { pid: 11, at: 35.7s }] and was_said("killed worker 11\n")
  expect supervisor.asked().sorted() == [11, 12, 13, 14] and supervisor.overran.is_empty()
}

test "removing the turn file while the program is stopped gives up on a replacement" {
  var supervisor = Supervisor { ..supervising([0, 0, 0, 0]), replaces: false, downtime: (7.5s, 8s) }
  supervisor.play("--min-ready 2", 10s, night => {
    if night.now == 3s { mark(11) }
    if night.now == 4s { mark(12) }
    if night.now == 7.5s { io.remove("s/turn-boot-10-500.json") }
  })

  expect supervisor.requests == [Request { pid: 11, at: 3.1s }, Request { pid: 12, at: 9s }]
  expect not was_said("resuming")
}

test "nobody is asked while the state folder is missing, and the turn begins once it's back" {
  var supervisor = supervising([0, 0, 0, 50])
  warning = "warning: can't record the retirement of worker 14"
  supervisor.play("--min-ready 2", 20s, night => {
    if night.now == 3s { io.remove_tree("s") }
    if night.now == 15s { expect not was_said(warning) }
    if night.now == 15.5s { expect was_said(warning) }
    if night.now == 17s { io.make_folders("s") }
  })

  expect times_said("warning") == 1 and supervisor.requests == [Request { pid: 14, at: 17.1s }]
  expect supervisor.overran.is_empty() and not was_said("overrun")
}

test "a suspended worker that may have been asked is taken as never asked, and keeps its mark" {
  var supervisor = Supervisor { ..supervising([0, 0, 0, 0]), downtime: (3.02s, 4s) }
  supervisor.play("--min-ready 2", 8s, night => {
    night.children[0].is_stopped = 3.5s <= night.now < 6s
    if night.now == 3s {
      mark(11)
      record_unsent(11, 4)
    }

    if night.now == 4s { expect plan_for(11).ends_with("may have been asked, MARKED") }
    expect times_said("worker 11 is taken as never asked") == if night.now < 4.5s { 0 } else { 1 }
  })

  expect supervisor.requests == [Request { pid: 11, at: 6.1s }]
}

test "a retirement that was recorded but never sent doesn't block the one that makes it a spare" {
  run_as_written()
  var supervisor = Supervisor { ..mending([0, 0, 80]), downtime: (3.02s, 4s) }
  supervisor.children[1].fails_at = (3.2s, 1h)
  supervisor.play("--min-ready 2 {with_checks} --replace-after 1s --kill-after 1s", 12s, night => {
    if night.now == 3s {
      mark(11)
      record_unsent(11, 3)
    }

    if night.now == 5s { expect not plan_for(11).contains("asked to exit") }
  })

  expect supervisor.asked() == [12, 11, 13]
  expect supervisor.request_times() == [5s, 6.2s, 8.7s]
  expect supervisor.kills.is_empty() and supervisor.overran.is_empty()
}

test "whatever keeps an unsent request back, it's sent or taken back within a handover" (
  obstacle: Obstacle,
  lasts: SoonAfter,
  has_mark: Bool,
) {
  run_as_written()
  until = 4s + Int(lasts) * 100ms
  announce(if obstacle is :busy { [(0s, until)] } else { [] })
  var supervisor = Supervisor { ..mending([0, 0, 0]), downtime: (3.02s, 4s) }
  supervisor.play("--min-ready 2 --busy busy --check probe --check-every 100ms", 10s, night => {
    is_kept_back = 3s <= night.now < until - 100ms
    night.can_check = not (is_kept_back and obstacle is :unchecked)
    for edit child in night.children {
      child.is_stopped = is_kept_back
        and ((child.pid == 11 and obstacle is :suspended)
          or (child.pid == 12 and obstacle is :no_spare))
    }

    if night.now == 3s { record_unsent(11, 3) }
    if night.now == 3s and has_mark { mark(11) }
    if night.now >= 4.5s and night.requests.is_empty() { expect not is_turn_open() }
  })

  // A pass may take another look or two.
  if has_mark or until <= 4.3s { expect supervisor.asked() == [11] }
  if not has_mark and until > 4.5s { expect supervisor.asked() == [] }
}
