import ./pool { Worker }
import ./samples {
  checking_policy, failing, first_turn, passing, pool_at, three_old, usual_policy, worker,
}

test "the next opening waits for a worker to spare" {
  policy = usual_policy()
  expect next_opening(pool_at(100s, three_old()), none, policy) == 100s
  expect next_opening(pool_at(100s, [worker(3, 90s), worker(1), worker(2)]), none, policy) == 150s
  expect next_opening(pool_at(100s, [worker(1), worker(2)]), none, policy) is none

  suspended = Worker { ..worker(3), is_stopped: true }
  expect next_opening(pool_at(100s, [worker(1), worker(2), suspended]), none, policy) is none
}

test "the next opening waits for the current turn, and slips when that's overdue" {
  policy = usual_policy()
  replaced: List<Worker> = [worker(2), worker(3), worker(4, started: 106s)]
  expect next_opening(pool_at(105s, three_old()), first_turn(), policy) == 170s
  expect next_opening(pool_at(107s, replaced), first_turn(), policy) == 166s
  expect next_opening(pool_at(500s, [worker(2), worker(3)]), first_turn(), policy) == 570s
}

test "the next opening expects an unchecked worker to pass, but not a failing one" {
  policy = checking_policy()
  expect next_opening(pool_at(300s, [passing(1), passing(2), worker(3)]), none, policy) == 300s
  expect next_opening(pool_at(300s, [passing(1), passing(2), failing(3)]), none, policy) is none
}

test "the shortfall is how many have to be replaced before there's one to spare" {
  expect shortfall(pool_at(300s, [failing(1), failing(2), passing(3)]), none, checking_policy())
    == 2
}
