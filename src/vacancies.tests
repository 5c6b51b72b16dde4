import ./samples { id, pool_at, usual_policy, worker }

fn Vacancies.after(edit self, now: Duration, pids: [Int], leaving: ProcessId? = none) -> Int {
  @record(pool_at(now, pids.map(pid => worker(pid))), leaving, usual_policy())
  @count()
}

test "a worker that goes leaves a vacancy, until a new one comes" {
  var vacancies = Vacancies.new()
  expect vacancies.after(0s, [1, 2, 3]) == 0
  expect vacancies.after(1s, [1]) == 2
  expect vacancies.after(2s, [4]) == 2
  expect vacancies.after(3s, [4, 5, 6, 7]) == 0
}

test "each vacancy is given up after the margin, and the oldest is filled first" {
  var vacancies = Vacancies.new()
  _ = vacancies.after(0s, [1, 2, 3])
  _ = vacancies.after(10s, [1, 2])
  expect vacancies.after(100s, [1, 4]) == 1
  expect vacancies.after(220s, [1, 4]) == 1
  expect vacancies.after(221s, [1, 4]) == 0
}

test "a vacancy that's handed on for two margins is given up, unless the supervisor is slow" {
  delay = each(11s, 12s)
  var vacancies = Vacancies.new()
  _ = vacancies.after(0s, [1, 2, 3])
  _ = vacancies.after(10s, [1, 2])
  for crash in 1..=2 {
    _ = vacancies.after(crash * 100s, [1])
    _ = vacancies.after(crash * 100s + delay, [1, 10 + crash])
  }

  expect vacancies.after(250s, [1, 12]) == 1
  expect vacancies.after(251s, [1, 12]) == if delay == 11s { 0 } else { 1 }
}

test "with no margin, a vacancy still gets a handover" {
  policy = Policy { ..usual_policy(), margin: 0s }
  var vacancies = Vacancies.new()
  vacancies.record(pool_at(0s, [worker(1)]), none, policy)
  for now in [1s, 11s] { vacancies.record(pool_at(now, []), none, policy) }
  expect vacancies.count() == 1
}

test "a replacement that starts early leaves no vacancy" {
  var vacancies = Vacancies.new()
  _ = vacancies.after(0s, [1, 2])
  _ = vacancies.after(1s, [1, 2, 3], id(1))
  expect vacancies.after(2s, [2, 3], id(1)) == 0
}

test "a slow exit leaves its vacancy when it's over, and not when it begins" {
  var vacancies = Vacancies.new()
  _ = vacancies.after(0s, [1, 2, 3], id(1))
  _ = vacancies.after(1h, [1, 2, 3], id(1))
  expect vacancies.after(1h + 1s, [2, 3], id(1)) == 1
  expect vacancies.after(1h + 2s, [2, 4], id(1)) == 1
}
