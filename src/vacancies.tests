import ./samples { id, pool_at, usual_policy, worker }

// Returns how many workers the pool is short of. Extra ones make that negative.
fn Vacancies.after(edit self, now: Duration, pids: [Int], current: Turn? = none) -> Int {
  pool = pool_at(now, pids.map(pid => worker(pid)))
  @record(pool, current, usual_policy())
  @pool_size(pool) - pids.size
}

fn first_of(pool_size: Size) -> Turn { Turn.begin(id(1), pool_at(0s, []), pool_size) }

test "a worker that goes leaves a vacancy, until a new one comes" {
  var vacancies = Vacancies.new()
  expect vacancies.after(0s, [1, 2, 3]) == 0
  expect vacancies.after(1s, [1]) == 2
  expect vacancies.after(2s, [4]) == 2
  expect vacancies.after(3s, [4, 5, 6]) == 0
}

test "each vacancy is given up after the margin, and the oldest is filled first" {
  var vacancies = Vacancies.new()
  _ = vacancies.after(0s, [1, 2, 3])
  _ = vacancies.after(10s, [1, 2])
  expect vacancies.after(100s, [1, 4]) == 1
  expect vacancies.after(220s, [1, 4]) == 1
  expect vacancies.after(221s, [1, 4]) == 0
}

test "a vacancy that's handed on for two margins is given up, unless the supervisor is slow" {
  delay = each(11s, 12s)
  var vacancies = Vacancies.new()
  _ = vacancies.after(0s, [1, 2, 3])
  _ = vacancies.after(10s, [1, 2])
  for crash in 1..=2 {
    _ = vacancies.after(crash * 100s, [1])
    _ = vacancies.after(crash * 100s + delay, [1, 10 + crash])
  }

  expect vacancies.after(250s, [1, 12]) == 1
  expect vacancies.after(251s, [1, 12]) == if delay == 11s { 0 } else { 1 }
}

test "with no margin, a vacancy still gets a handover" {
  policy = Policy { ..usual_policy(), margin: 0s }
  var vacancies = Vacancies.new()
  vacancies.record(pool_at(0s, [worker(1)]), none, policy)
  for now in [1s, 11s] { vacancies.record(pool_at(now, []), none, policy) }
  expect vacancies.pool_size(pool_at(11s, [])) == 1
}

test "a replacement that starts early leaves no vacancy" {
  var vacancies = Vacancies.new()
  _ = vacancies.after(0s, [1, 2])
  _ = vacancies.after(1s, [1, 2, 3], first_of(2))
  expect vacancies.after(each(2s, 1h), [2, 3], first_of(2)) == 0
}

test "a slow exit leaves its vacancy when it's over, and not when it begins" {
  var vacancies = Vacancies.new()
  _ = vacancies.after(0s, [1, 2, 3], first_of(3))
  _ = vacancies.after(1h, [1, 2, 3], first_of(3))
  expect vacancies.after(1h + 1s, [2, 3], first_of(3)) == 1
  expect vacancies.after(1h + 2s, [2, 4], first_of(3)) == 1
}

test "an extra worker makes up for just one that goes, within the margin" {
  var vacancies = Vacancies.new()
  _ = vacancies.after(0s, [1, 2, 3])
  expect vacancies.after(10s, [1, 2, 3, 4]) == -1
  time = each(130s, 131s)
  expect vacancies.after(time, [3, 4]) == if time == 130s { 1 } else { 2 }
}

test "the oldest extra worker is used first, so a rolling reload leaves no vacancy" {
  var vacancies = Vacancies.new()
  _ = vacancies.after(0s, [1, 2])
  _ = vacancies.after(10s, [1, 2, 3])
  _ = vacancies.after(110s, [2, 3, 4])
  expect vacancies.after(210s, [3, 4]) == 0
}

test "a turn's replacement isn't an extra, however late it is" {
  var vacancies = Vacancies.new()
  _ = vacancies.after(0s, [1, 2])
  for now in [1s, 1h] { _ = vacancies.after(now, [2], first_of(2)) }
  expect vacancies.after(2h, [2, 3], first_of(2)) == 0
}

test "a new run takes the pool's size from the turn that it resumes" {
  var early = Vacancies.new(), late = Vacancies.new()
  expect early.after(1s, [1, 2, 3], first_of(2)) == -1 and early.after(2s, [2, 3]) == 0
  _ = late.after(1s, [2], first_of(2))
  expect late.after(2s, [2, 3], first_of(2)) == 0
}
