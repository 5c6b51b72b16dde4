// Early replacements, reloads and scale-ups hold up no turn for long.
import ../pretend/machine
import ../pretend/reader { times_said, was_said }
import ../pretend/supervisor {
  Child, Place, Request, Supervisor, Tenths, is_turn_open, mark, mending, replacing_early,
  slow_exits,
}

with machine

type Upset = signal(Place) | reload

// Whether every worker has warmed up, and none is on its way out.
fn Supervisor.is_settled(self) -> Bool {
  @children.all(child => child.exits_at == forever and child.started + 1s <= @now)
}

// A worker is marked every second, so there's nearly always a turn under way.
fn check_turns_end(take supervisor: Supervisor, upsets: [(Tenths, Upset)], marked: Place) {
  var excused_until = 0s
  supervisor.play(slow_exits, 14s, night => {
    // If the worker had been replaced already, the turn gives another a margin from the exit.
    if night.requests.last() is some(last) and last.at == night.now {
      was_replaced =
        night.children.any(child => child.predecessor == last.pid and child.started <= last.at)
      excused_until = if was_replaced { last.at + 3s } else { 0s }
    }

    if night.is_settled() and night.now >= excused_until { expect not is_turn_open() }
    if night.now.ms() % 1000 == 0 { mark(night.children[night.children.size - 2 - marked].pid) }
    for (tenths, upset) in upsets.first_items(4) {
      if night.now != Int(tenths) * 100ms { continue }
      match upset {
        :signal(place) => night.shut_down(night.children[place].pid)
        :reload => night.reload()
      }
    }
  })

  expect not supervisor.requests.is_empty()
}

test "with early replacements, a restart during an exit delays no later turn" {
  var supervisor = Supervisor { ..replacing_early([50, 50, 50, 50]), downtime: (6.92s, 7s) }
  supervisor.play(slow_exits, 19s, _ => {})
  expect supervisor.request_times() == [6.6s, 9.2s, 11.8s, 14.4s] and times_said("resuming") == 1
  expect supervisor.overran.is_empty() and not was_said("warning")
}

test "with early replacements, a worker that's signaled by hand delays no turn" {
  var supervisor = replacing_early([50, 50, 50, 0])
  supervisor.play(slow_exits, 19s, night => if night.now == 7s { night.shut_down(14) })
  expect supervisor.request_times() == [9.2s, 11.8s, 14.4s]
  expect supervisor.overran.is_empty() and not was_said("warning")
}

test "a graceful reload delays no turn" {
  var supervisor = mending([0, 0, 0, 0])
  supervisor.replacements[3].leak = 120
  supervisor.play("--min-ready 2 --margin 6s", 11s, night => {
    if night.now == 2s { night.reload() }
    if night.now == 3.5s { mark(101) }
  })

  expect supervisor.requests == [Request { pid: 101, at: 3.6s }, Request { pid: 104, at: 4.7s }]
  expect supervisor.overran.is_empty() and not was_said("warning")
}

test "a worker that a reload has already replaced holds the others up for no more than the margin" {
  var supervisor = Supervisor { ..mending([0, 0, 0, 0]), downtime: each(none, (3.22s, 3.3s)) }
  supervisor.play("--min-ready 2", 9s, night => {
    if night.now == 2s { night.reload() }
    if night.now == 2.5s { mark(11) }
    if night.now == 3.5s { mark(101) }
  })

  expect supervisor.asked() == [11, 101] and 4.7s <= supervisor.requests[1].at <= 5.3s
  expect was_said("worker 104 is ready in place of 11")
}

test "after a scale-up, a turn still waits for a replacement of its own" {
  var supervisor = Supervisor { ..mending([0, 0, 0, 0]), replaces: false }
  supervisor.play("--min-ready 2", 7s, night => {
    if night.now == 2s { night.children.push(Child { pid: 15, started: 2.1s }) }
    if night.now == 3s {
      for pid in [11, 12] { mark(pid) }
    }

    if night.now == 4.5s { night.children.push(Child { pid: 16, started: 4.6s }) }
  })

  expect supervisor.request_times() == [3.1s, 5.6s] and was_said("16 is ready in place of 11")
}

test "no turn outlasts a full and ready pool, whatever is signaled by hand or reloaded" (
  replaces_early: Bool,
  upsets: List<(Tenths, Upset)>,
  marked: Place,
) {
  check_turns_end(Supervisor { ..replacing_early([0, 0, 0, 0]), replaces_early }, upsets, marked)
}

test "no turn outlasts a full and ready pool, whenever the program restarts" (
  replaces_early: Bool,
  stopped_at: Tenths,
) {
  time = Int(stopped_at) * 100ms
  downtime = (time + 20ms, time + 100ms)
  check_turns_end(Supervisor { ..replacing_early([0, 0, 0, 0]), replaces_early, downtime }, [], 2)
}
