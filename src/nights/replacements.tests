// A turn waits for its own replacement, but not for a pool that has shrunk.
import io
import tasks
import ../policy { Policy }
import ../pool { Host }
import ../pretend/newsroom { Newsroom }
import ../pretend/night { Delay, check_requests, requests, run_until, set_workers }
import ../pretend/reader { times_said, was_said }
import ../samples { usual_policy }

with night

type Removed = Int where 0 <= it <= 3
type FatalLeak = Int where 8 <= it <= 90  // A worker lasts from 10 s to 113 s.
type PromptDelay = Int where 0 <= it <= 3

test "nobody else is asked while a replacement is missing, even above the minimum" {
  Host.restart_seconds = 9999
  run_until(899, Policy { ..usual_policy(), minimum: 0 })
  expect requests() == "11@627" and times_said("worker 11 hasn't been replaced") == 1
}

test "a replacement that's suspended or keeps crashing is said to hold up the rest" {
  is_suspended = each(true, false)
  Host.restart_seconds = 0
  _ = tasks.all(
    () => run_until(760),
    () => {
      _ = tasks.sleep(600s)
      for _ in 0..5 {
        _ = tasks.sleep(35s)
        edit newest = Host.processes[2]
        if is_suspended { newest.is_stopped = true } else { newest.exits_at = 0 }
      }
    },
  )
  expect requests() == "11@627" and times_said("and the others are waiting") == 1
}

test "the replacement of a worker that crashed just before the exit doesn't end the turn" {
  // Worker 11 exits at 630 s, and the two replacements start at 648 s and 650 s.
  Host.restart_seconds = 20
  Host.processes[2].exits_at = 628
  run_until(899, Policy { ..usual_policy(), minimum: 1 })
  expect times_said("worker 102 is ready in place of 11") == 1
  check_requests(1)
}

test "the replacement of a worker that crashed before the request doesn't end the turn" {
  // Worker 11 is asked at 627 s and exits at 697 s. The replacements start at 660 s and 737 s.
  Host.exit_seconds = 70
  Host.restart_seconds = 40
  set_workers([(100, 1), (100, 1), (100, 1), (100, 0)])
  Host.processes[3].exits_at = 620
  run_until(899, Policy { ..usual_policy(), minimum: 1 })
  expect requests() == "11@627 12@797"
  expect times_said("worker 102 is ready in place of 11") == 1
}

test "a supervisor that starts replacements early keeps to the plan" {
  Host.replaces_early = true
  Host.exit_seconds = 8
  run_until(899)
  expect requests() == "11@627 12@698 13@769" and times_said("warning") == 0
  check_requests()
}

test "with early replacements, a scale-down holds one turn up for the margin, and no longer" {
  // Worker 11 exits at 706 s. As on a real clock, its wait doesn't end at the very time of a look.
  Host.replaces_early = true
  Host.exit_seconds = 8
  _ = tasks.all(
    () => run_until(899, Policy { ..usual_policy(), minimum: 1, margin: 120.5s }),
    () => {
      _ = tasks.sleep(600s)
      _ = Host.processes.pop()
    },
  )
  expect requests() == "11@698 12@827" and Host.overran.is_empty()
  expect times_said("in place of") == 2 and times_said("hasn't been replaced") == 1
  check_requests(1)
}

test "a pool that's made smaller during a turn is waited for, but only for the margin" {
  _ = tasks.all(
    () => run_until(899, Policy { ..usual_policy(), minimum: 1 }),
    () => {
      _ = tasks.sleep(629s)
      _ = Host.processes.pop()
    },
  )
  expect requests() == "11@627 12@769" and Host.overran.is_empty()
  expect was_said(":12:30Z worker 101 is ready in place of 11")
  check_requests(1)
}

test "a pool that's made smaller isn't waited for all night because one worker keeps crashing" {
  // The first worker lasts 100 s, and the last is taken away.
  set_workers([(100, 9)] + List.filled(8, (100, 1)) + [(100, 0)])
  _ = tasks.all(
    () => run_until(1000, Policy { ..usual_policy(), minimum: 1 }),
    () => {
      _ = tasks.sleep(20s)
      _ = Host.processes.pop()
    },
  )
  expect Host.overran.filter(overrun => overrun.process.leak == 1).map(overrun => overrun.at) == []
  check_requests(1)
}

test "a scale-down is over before long, however often a prompt supervisor's workers crash" (
  removed: Removed,
  removed_at: Delay,
  crashing: List<FatalLeak>,
  restart_seconds: PromptDelay,
) {
  workers = List.filled(3, (100, 1)) + crashing.first_items(3).map(leak => (100, Int(leak)))

  // The slow leakers' turns are just as they are on a night with no scale-down.
  turns = [0, removed].map(extra => {
    with Host = Newsroom.new(workers + List.filled(extra, (100, 0))) {
      Host.restart_seconds = restart_seconds
      _ = tasks.all(
        () => run_until(899, Policy { ..usual_policy(), minimum: 1 }),
        () => {
          _ = tasks.sleep(Int(removed_at) * 1s)
          Host.processes.retain(process => process.leak > 0)
        },
      )
      io.remove_tree("state")
      Host.requests.filter(request => request.pid <= 13).map(request => request.at)
    }
  })

  expect turns[0].size == 3 and turns[1] == turns[0]
}
