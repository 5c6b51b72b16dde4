import ./samples {
  checked, checking_policy, failing, first_turn, id, passing, pool_at, three_old, usual_policy,
  worker,
}

fn stage_at(now: Duration, workers: List<Worker>) -> Stage {
  first_turn().stage(pool_at(now, workers), usual_policy())
}

test "a worker that's still warming up doesn't count toward the minimum" {
  workers: List<Worker> = [worker(1), worker(2), worker(3, started: 100s)]
  expect not may_ask(pool_at(159s, workers), id(1), usual_policy(), [])
  expect may_ask(pool_at(160s, workers), id(1), usual_policy(), [])
}

test "a process that has only inherited a worker's pid isn't asked" {
  heir = ProcessId { pid: 1, start_ticks: 7 }
  expect not may_ask(pool_at(1h, three_old()), heir, usual_policy(), [])
}

test "the whole turn has to fit before a busy period" {
  periods = [Period { start: Moment.from_seconds(200), end: Moment.from_seconds(300) }]
  expect may_ask(pool_at(each(129s, 300s), three_old()), id(1), usual_policy(), periods)
  expect not may_ask(pool_at(each(130s, 299s), three_old()), id(1), usual_policy(), periods)
}

test "a turn ends when the worker has gone and a new one has warmed up" {
  fresh = worker(4, started: 106s)
  expect stage_at(105s, three_old()) is :exiting
  expect stage_at(1h, [worker(2), worker(3)]) is :unreplaced
  expect stage_at(165s, [worker(2), worker(3), fresh]) == :warming(fresh)
  expect stage_at(166s, [worker(2), worker(3), fresh]) == :confirmed(fresh)
}

test "the replacement of a worker that crashed meanwhile doesn't end the turn" {
  other = worker(4, started: 102s)
  fresh = worker(5, started: 130s)
  expect stage_at(170s, [worker(3), other]) is :unreplaced
  expect stage_at(170s, [worker(3), other, fresh]) == :warming(fresh)
}

// Follows the first turn through these looks, and returns its stage at the last.
fn stage_after(looks: [(Duration, List<Worker>)]) -> Stage {
  var current = first_turn(), stage = Stage.exiting
  for (now, workers) in looks {
    current = current.after_look(pool_at(now, workers), usual_policy())
    stage = current.stage(pool_at(now, workers), usual_policy())
  }

  stage
}

test "of two workers that start after the exit, both have to be ready" {
  (first, second) = (worker(4, started: 110s), worker(5, started: 180s))
  expect stage_after([(175s, [worker(3), first])]) is :unreplaced
  expect stage_after([(239s, [worker(3), first, second])]) == :warming(second)
  expect stage_after([(240s, [worker(3), first, second])]) == :confirmed(second)

  suspended = Worker { ..first, is_stopped: true }
  expect stage_after([(240s, [worker(3), suspended, second])]) == :warming(suspended)
}

test "a pool that has shrunk for good holds a turn up for no more than the margin" {
  fresh = worker(4, started: 106s)
  workers: List<Worker> = [worker(3), fresh]
  expect stage_after([(106s, workers), (225s, workers)]) is :unreplaced
  expect stage_after([(106s, workers), (226s, workers)]) == :confirmed(fresh)
}

test "when the wait for a short pool runs out, a worker that started during the exit will do" {
  early = worker(4, started: 102s)
  workers: List<Worker> = [worker(3), early]
  expect stage_after([(106s, workers), (225s, workers)]) is :unreplaced
  expect stage_after([(106s, workers), (226s, workers)]) == :confirmed(early)
}

test "it won't do if another has started since, even one that filled the pool and died" {
  (early, late) = (worker(4, started: 102s), worker(5, started: 200s))
  short: List<Worker> = [worker(3), early]
  expect stage_after([(106s, short), (226s, [early, late])]) == :warming(late)
  expect stage_after([(106s, short), (200s, short + [late]), (1h, short)]) is :unreplaced
}

test "a worker that keeps crashing doesn't hold a turn up" {
  fresh = worker(4, started: 106s)
  expect stage_after([
    (108s, [worker(3), fresh, worker(5, started: 107s)]),
    (166s, [worker(3), fresh, worker(6, started: 165s)]),
  ]) == :confirmed(fresh)
}

test "if the replacement crashes as it warms up, the turn waits for the next" {
  next = worker(5, started: 150s)
  expect stage_after([
    (106s, [worker(2), worker(3), worker(4, started: 106s)]),
    (209s, [worker(2), worker(3), next]),
  ]) == :warming(next)
}

test "a replacement may start early, but the turn lasts until the worker has gone" {
  early = worker(4, started: 101s)
  expect stage_at(170s, three_old() + [early]) is :exiting
  expect stage_at(170s, [worker(2), worker(3), early]) == :confirmed(early)
}

test "if two workers that started during the exit fill the pool, both have to be ready" {
  (first, second) = (Worker { ..worker(4, 101s), is_stopped: true }, worker(5, 103s))
  expect stage_after([(170s, [worker(3), first, second])]) == :warming(first)
}

test "if an early replacement crashes as it warms up, the turn waits for the next" {
  old_two: List<Worker> = [worker(2), worker(3)]
  filled = (106s, old_two + [worker(4, started: 101s)])
  next = worker(5, started: 150s)
  expect stage_after([filled, (140s, old_two)]) is :unreplaced
  expect stage_after([filled, (209s, old_two + [next])]) == :warming(next)
  expect stage_after([filled, (210s, old_two + [next])]) == :confirmed(next)
}

test "with checks, only a current pass counts toward the minimum" {
  third = each(worker(3), failing(3), checked(worker(3), 285s))
  expect not may_ask(pool_at(300s, [passing(1), passing(2), third]), id(1), checking_policy(), [])
  expect may_ask(pool_at(300s, [passing(1), passing(2), passing(3)]), id(1), checking_policy(), [])
}

test "a worker with no result isn't asked, however many are ready" {
  pool = pool_at(300s, [worker(1), passing(2), passing(3), passing(4)])
  expect not may_ask(pool, id(1), checking_policy(), [])
}

test "with checks, every worker that could be the replacement has to pass" {
  earlier = each(worker(4, 110s), failing(4, 110s))
  pool = pool_at(300s, [passing(3), earlier, passing(5, 120s)])
  expect first_turn().stage(pool, checking_policy()) == :warming(earlier)
  expect first_turn().failing_replacements(pool, checking_policy()).has(id(4))
    == (earlier.result is not none)
}

test "a failing worker may be asked below the minimum, but not in a busy period" {
  pool = pool_at(300s, [failing(1), failing(2), passing(3)])
  periods = [Period { start: Moment.from_seconds(370), end: Moment.from_seconds(400) }]
  expect may_ask(pool, id(1), checking_policy(), [])
  expect not may_ask(pool, id(1), checking_policy(), periods)
}

test "a turn only passes on to a failing worker that it's waiting for, once its own has gone" {
  policy = checking_policy()
  workers: List<Worker> = [failing(2), passing(3), failing(4, 110s)]
  expect first_turn().pass_on(id(2), pool_at(300s, workers), 3, policy) is none
  expect first_turn().pass_on(id(4), pool_at(300s, workers + [worker(1)]), 3, policy) is none
  expect first_turn().pass_on(id(4), pool_at(300s, workers), 3, policy)?.worker == id(4)
}

test "a turn that was waiting for two workers still waits for one after the other is retired" {
  policy = checking_policy()
  before = pool_at(300s, [passing(3), failing(4, 110s), failing(5, 120s)])
  next = first_turn().pass_on(id(4), before, 3, policy) else panic("it's failing")
  other = checked(worker(5, 120s), 400s, 290s)
  unchecked = pool_at(400s, [worker(3), other, worker(6, 310s)])
  passed = pool_at(400s, [worker(3), other, checked(worker(6, 310s), 400s)])
  expect next.failing_replacements(unchecked, policy) == []
  expect next.stage(passed, policy) == :warming(other)
  expect next.failing_replacements(passed, policy) == [id(5)]
}
