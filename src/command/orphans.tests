// Helpers that the supervisor adopts aren't workers.
import ../pretend/machine
import ../pretend/reader { was_said }
import ../pretend/supervisor { Child, Supervisor, supervising }

with machine

fn helper(pid: Int, parent: Int, leak: Int = 0, started: Duration = 0s) -> Child {
  Child { pid, leak, parent, is_helper: true, started }
}

test "a crashed worker's helper doesn't count toward the minimum" {
  var supervisor = supervising([0, 40])
  supervisor.children[0].exits_at = 2s
  supervisor.children.push(helper(7777, 11))
  supervisor.play("--min-ready 2", 25s, _ => {})
  expect supervisor.asked() == [] and not was_said("7777") and not was_said("of 3 workers")
  expect was_said("overrun: worker 12 will")
}

test "a crashed worker's helper isn't retired, however it leaks" {
  var supervisor = supervising([0, 0])
  supervisor.children[0].exits_at = 2s
  supervisor.children.push(helper(7777, 11, leak: 40))
  supervisor.play("--min-ready 1", 25s, _ => {})
  expect supervisor.asked() == [] and supervisor.overran.has(7777) and not was_said("7777")
}

test "a helper that's forked during an exit isn't the replacement" {
  var supervisor = Supervisor { ..supervising([40, 40, 40]), replaces: false, exit_time: 1s }
  supervisor.play("--min-ready 1", 25s, night => {
    if night.requests.first() is some(first) and first.at == night.now {
      night.children.push(helper(7777, first.pid, started: night.now + 100ms))
    }
  })

  expect supervisor.asked().size == 1 and not was_said("in place of")
  expect was_said("warning: worker {supervisor.asked()[0]} hasn't been replaced")
}

test "a worker that has inherited a helper's pid counts, and is retired" {
  // Worker 11's replacement starts a look after the helper's exit, or with no look between them.
  var supervisor = supervising([40, 0])
  supervisor.children =
    [Child { ..helper(101, 12), exits_at: each(2.9s, 3s) }] + supervisor.children
  supervisor.children[1].exits_at = 3s
  supervisor.play("--min-ready 1", 30s, _ => {})
  expect supervisor.asked() == [101] and supervisor.overran.is_empty()
}
