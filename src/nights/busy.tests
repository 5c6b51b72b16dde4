// Retirements keep out of busy periods.
import tasks
import ../policy { Policy }
import ../pool { Host }
import ../pretend/night { Delay, check_requests, requests, run_until, set_workers }
import ../pretend/reader { times_said }
import ../samples { usual_policy }

with night

type Slack = Int where 1 <= it <= 100

test "workers go before a busy period that's announced while the program runs" {
  Fs.files["busy"] = []
  _ = tasks.all(
    () => run_until(1050),
    () => {
      _ = tasks.sleep(100s)
      Fs.files["busy"] = "1970-01-01T00:10:00Z 1970-01-01T00:17:00Z".bytes
    },
  )
  expect requests() == "11@316 12@387 13@458" and Host.overran.is_empty()
  check_requests()
}

test "a busy file that's spoiled is reported, and its periods stay in force" {
  Fs.files["busy"] = "1970-01-01T00:10:00Z 1970-01-01T00:17:00Z".bytes
  _ = tasks.all(
    () => run_until(1050),
    () => {
      _ = tasks.sleep(100s)
      Fs.files["busy"] = "tonight".bytes
    },
  )
  expect requests() == "11@316 12@387 13@458"
  expect times_said("warning: keeping the last good busy periods: line 1") == 1
}

test "a busy period with no way round it is respected, and the overruns are told in advance" {
  Fs.files["busy"] = "1970-01-01T00:02:30Z 1970-01-01T01:00:00Z".bytes
  run_until(500)
  expect requests() == "11@60"
  expect times_said("overrun: worker 12 will") == 1 and times_said("overrun: worker 13 will") == 1
}

// A look comes every 10 s, so one may not fall in the part of a gap where a turn can begin.
test "however short the gaps are, workers are retired in time, and not much sooner" (
  slack: Slack,
  busy_seconds: Delay,
  first_period: Delay,
) {
  set_workers([(100, 1), (100, 0), (100, 0)])
  cycle = busy_seconds + 80 + slack
  starts = List.filled_by(12, i => Moment.from_seconds(first_period + i * cycle))
  Fs.files["busy"] =
    starts.map(start => "{start} {start + Int(busy_seconds) * 1s}\n").join("").bytes
  run_until(901, Policy { ..usual_policy(), margin: 0s, interval: 10s })

  // With no busy periods, it would be asked at 880 s.
  expect Host.requests.size == 1 and Host.requests[0].at >= 880 - cycle - 80
  expect Host.overran.is_empty() and times_said("overrun") == 0
}
