import ./samples { checked, checking_policy, usual_policy, worker }

test "a worker is ready from the moment that its warmup ends" {
  fresh = worker(7, started: 10s)
  expect not fresh.is_ready(70s - 1us, usual_policy()) and fresh.is_ready(70s, usual_policy())
}

test "with checks, a worker is ready from a pass until three periods after that check began" {
  policy = checking_policy()
  expect worker(7).health(59s, policy) is :warming and worker(7).health(60s, policy) is :unchecked
  expect checked(worker(7), 100s).is_ready(115s - 1us, policy)
  expect checked(worker(7), 100s).health(115s, policy) is :unchecked
}

test "a failure lapses too, and a suspended worker has no result" {
  policy = checking_policy()
  failing = checked(worker(7), 100s, failing_since: 90s)
  expect failing.health(114s, policy) == :failing(90s)
    and failing.health(115s, policy) is :unchecked
  expect Worker { ..failing, is_stopped: true }.health(101s, policy) is :unchecked
}
