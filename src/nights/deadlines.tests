// Workers are retired in time, or are said to overrun.
import tasks
import ../policy { Policy }
import ../pool { Host }
import ../pretend/night { check_requests, requests, run_until, set_workers }
import ../pretend/reader { times_said }
import ../samples { usual_policy }

with night

test "workers that would all overrun together are retired in turn, all night" {
  run_until(4000)
  expect requests().starts_with("11@627 12@698 13@769 101@")
  expect Host.requests.size == 15 and Host.overran.is_empty() and times_said("overrun") == 0
  expect times_said("worker 101 is ready in place of 11") == 1 and times_said("warning") == 0
  check_requests()
}

test "with no worker to spare, it says who will overrun and asks nobody" {
  run_until(899, Policy { ..usual_policy(), minimum: 3 })
  expect requests() == ""
  for pid in 11..=13 {
    expect times_said("overrun: worker {pid} will reach its ceiling at 1970-01-01T00:15:00Z") == 1
  }
}

test "a worker whose leak speeds up moves to the front" {
  set_workers([(100, 1), (100, 1), (100, 0)])
  _ = tasks.all(
    () => run_until(540),
    () => {
      _ = tasks.sleep(100s)
      Host.processes[2].leak = 2
    },
  )
  expect Host.requests.map(request => request.pid) == [13] and Host.requests[0].at < 540
  expect times_said("not growing") > 0
}

test "a worker that a profiler pauses now and then is still retired in time" {
  set_workers([(100, 1), (100, 0), (100, 0)])
  _ = tasks.all(
    () => run_until(1000),
    () => {
      _ = tasks.sleep(500ms)
      for second in 1..1000 {
        for edit process in Host.processes {
          process.is_stopped = process.pid == 11 and second % 45 == 0
        }

        _ = tasks.sleep(1s)
      }
    },
  )
  expect Host.requests.map(request => request.pid) == [11] and Host.overran.is_empty()
}

test "after a long stall, the predictions last until there are new ones" {
  // There are no looks from 540 s to 850 s, and then there's time for all three turns of 13 s.
  _ = tasks.all(
    () => run_until(950, Policy { ..usual_policy(), minimum: 0, warmup: 2s }),
    () => {
      _ = tasks.sleep(540s)
      for _ in 0..310 { Host.look.answer_next(:failed("too many open files")) }
    },
  )
  expect Host.requests.map(request => request.pid) == [11, 12, 13] and Host.overran.is_empty()
}

test "a worker that's about to overrun goes before one that can wait, so the minimum holds" {
  // At the first prediction, worker 11 has 5 s left and worker 12 has 120 s.
  set_workers([(935, 1), (820, 1), (100, 0)])
  run_until(300)
  expect requests() == "11@60 12@125" and Host.overran.is_empty()
  check_requests()
}

test "a crash elsewhere puts a retirement off until there's a worker to spare" {
  // The turns were to be at 698 s and 769 s, but the third worker's replacement is ready at 752 s.
  Host.processes[2].leak = 0
  Host.processes[2].exits_at = 690
  run_until(899)
  expect requests() == "11@752 12@817"
  check_requests()
}
