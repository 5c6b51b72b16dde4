// The rules, on drawn nights with checks, kills, marks and restarts.
import io
import ../pretend/machine
import ../pretend/supervisor { Child, Place, Supervisor, Tenths, mark, replacing, supervising }

with machine

type Leak = Int where 0 <= it <= 2
type Minimum = Int where 0 <= it <= 3

// Its check may fail from one age to another.
data Drawn { leak: Leak, fails_at: (Tenths, Tenths?)?, ignores_requests: Bool }

fn Drawn.child(self, pid: Int) -> Child {
  child = Child { pid, leak: Int(@leak) * 40, ignores_requests: @ignores_requests }
  (from, until) = @fails_at else return child
  Child { ..child, fails_at: (Int(from) * 100ms, until.map(age => Int(age) * 100ms) else forever) }
}

// Whether a check since this time could have found the child serving, or found it failing.
fn Child.was_ever(self, serving: Bool, since: Duration, now: Duration) -> Bool {
  (from, until) = @fails_at
  var age = max(since - @started, 1s)
  while age <= now - @started {
    if (from <= age < until) != serving { return true }
    age += 100ms
  }

  false
}

fn check_night(
  workers: (Drawn, Drawn, Drawn),
  replacements: [Drawn],
  minimum: Minimum,
  stopped_at: Tenths,
  marks: [(Tenths, Place)],
) {
  var supervisor = Supervisor {
    children: [workers.0.child(11), workers.1.child(12), workers.2.child(13)],
    replacements: replacements.map(each => each.child(0)),
    downtime: (Int(stopped_at) * 100ms + 20ms, Int(stopped_at) * 100ms + 100ms),
  }

  var judged = 0
  supervisor.play("{replacing} --min-ready {minimum} --kill-after 1s", 14s, night => {
    for (tenths, place) in marks {
      if night.now == Int(tenths) * 100ms { mark(night.children[place].pid) }
    }

    if night.requests.size == judged { return }
    judged += 1
    expect night.requests.size == judged
    pid = night.requests[judged - 1].pid
    asked = night.children.first_where(child => child.pid == pid) else panic("it's alive")
    since = night.now - 500ms
    is_failing = asked.was_ever(serving: false, since, night.now)
    serving = night.children.filter(child => child.was_ever(serving: true, since, night.now))
    expect is_failing or serving.count(child => child.pid != pid) >= minimum
    if judged > 1 {
      expect night.children.all(child => child.pid != night.requests[judged - 2].pid)
      replacement = night.children.first_where(child => child.pid == 99 + judged)
        else panic("the last worker has been replaced")
      expect (is_failing and pid == replacement.pid) or replacement.was_ever(true, 0s, night.now)
    }
  })

  for kill in supervisor.kills {
    expect supervisor.requests.any(
      request => request.pid == kill.pid and request.at + 1s <= kill.at
    )
  }
}

test "the rules hold whoever fails, leaks or won't exit" (
  workers: (Drawn, Drawn, Drawn),
  replacements: List<Drawn>,
  minimum: Minimum,
  stopped_at: Tenths,
) {
  check_night(workers, replacements, minimum, stopped_at, marks: [])
}

test "the rules hold whoever is marked too" (
  workers: (Drawn, Drawn, Drawn),
  replacements: List<Drawn>,
  minimum: Minimum,
  stopped_at: Tenths,
  marks: List<(Tenths, Place)>,
) {
  check_night(workers, replacements, minimum, stopped_at, marks)
}

// Each worker is known by its pid and its start, since a replacement may inherit the pid.
test "just the marked workers are asked, once each, whoever crashes and whenever it restarts" (
  marks: List<(Tenths, Place)>,
  crashes: List<(Tenths, Place)>,
  stopped_at: Tenths,
  stopped_for: Tenths,
) {
  from = Int(stopped_at) * 100ms + 20ms
  var supervisor = supervising([0, 0, 0])
  supervisor.downtime = (from, from + Int(stopped_for) * 30ms + 1ms)
  var waiting = Set<(Int, Duration)>(), judged = 0
  supervisor.play("--min-ready 1", 21s, night => {
    for request in night.requests[judged..] {
      asked = night.children.first_where(child => child.pid == request.pid) else panic("it's alive")
      expect waiting.swap_remove((asked.pid, asked.started))
    }

    judged = night.requests.size
    for place, edit child in night.children {
      if child.exits_at <= night.now { continue }
      if marks.any(((tenths, at)) => at == place and night.now == Int(tenths) * 100ms) {
        mark(child.pid)
        waiting.add((child.pid, child.started))
      }
    }

    if crashes.first_where(((tenths, _)) => night.now == Int(tenths) * 100ms) is some((_, place)) {
      edit child = night.children[place]
      if child.exits_at > night.now {
        _ = waiting.swap_remove((child.pid, child.started))
        child.started = night.now + 100ms
      }
    }
  })

  expect waiting.is_empty() and io.list_names("s") == ["10.lock"]
}
