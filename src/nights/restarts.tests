// A new run takes up where the last one stopped.
import io
import ../policy { Policy }
import ../pool { Host }
import ../pretend/night { check_requests, requests, run_until, turn_file }
import ../pretend/reader { times_said }
import ../samples { id, pool_at, usual_policy }
import ../turn { Turn }

with night

test "a later run takes up the retirement that was under way" {
  Host.exit_seconds = 150
  run_until(630)
  run_until(899)
  expect requests() == "11@627 12@839" and times_said("resuming the retirement of worker 11") == 1
  check_requests()
}

test "a later run waits out the margin before it takes a worker that started during the exit" {
  // Worker 13's replacement starts at 642 s. Worker 11 exits at 657 s, and is never replaced.
  Host.exit_seconds = 30
  Host.processes[2].exits_at = 640
  policy = Policy { ..usual_policy(), minimum: 1 }
  run_until(650, policy)
  Host.restart_seconds = 9999
  run_until(660, policy)
  run_until(777, policy)
  expect requests() == "11@627" and times_said("is ready in place of") == 0
  run_until(899, policy)
  expect times_said("worker 101 is ready in place of 11") == 1
}

test "a request that was recorded but may not have been sent is sent" {
  io.make_folders("state")
  turn_file().save(Turn.begin(id(12), pool_at(0s, [])))
  run_until(100)
  expect requests() == "12@0" and times_said("worker 101 is ready in place of 12") == 1
}

test "a request that's known to have been sent is never taken back" {
  Host.exit_seconds = 9999
  run_until(630)
  run_until(899, Policy { ..usual_policy(), minimum: 3 })
  expect times_said("never asked") == 0 and turn_file().load()?.worker == id(11)
}
