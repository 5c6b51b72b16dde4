import ./samples { pool_at, usual_policy, worker }

fn leaking(pid: Int, turn_at: Int, will_overrun: Bool = false) -> Prospect {
  Prospect {
    worker: worker(pid),
    fate: :retires(Moment.from_seconds(turn_at)),
    rate: 26_214.4,
    ceiling_at: Moment.from_seconds(7200),
    will_overrun,
  }
}

fn Reporter.told(edit self, now: Duration, prospects: [Prospect]) -> Text {
  @note_plan(prospects, pool_at(now, prospects.map(each => each.worker)), usual_policy()).join("\n")
}

test "the plan is a table, after any overruns" {
  var reporter = Reporter.new()
  warming = Prospect {
    worker: worker(9, 90s),
    health: :warming,
    fate: :warming,
    rate: none,
    ceiling_at: none,
    will_overrun: false,
  }

  expect reporter.told(100s, [leaking(7, 3600), leaking(8, 7300, true), warming]) == """
    overrun: worker 8 will reach its ceiling at 1970-01-01T02:00:00Z (retires at 1970-01-01T02:01:40Z)
    plan: 2 of 3 workers are ready, and the minimum is 2
      pid  memory  per minute  ceiling at            plan
        7  100.0M        1.5M  1970-01-01T02:00:00Z  retires at 1970-01-01T01:00:00Z
        8  100.0M        1.5M  1970-01-01T02:00:00Z  retires at 1970-01-01T02:01:40Z, OVERRUNS
        9  100.0M           -  -                     warming up
    """
}

test "the plan is printed again when it has really changed, but not too often" {
  var reporter = Reporter.new()
  _ = reporter.told(100s, [leaking(7, 3600)])
  expect reporter.told(159s, [leaking(7, 2000)]) == ""
  expect reporter.told(160s, [leaking(7, 3500)]) == ""
  expect reporter.told(161s, [leaking(7, 2000)]).starts_with("plan:")
  expect reporter.told(300s, []) == "plan: 0 of 0 workers are ready, and the minimum is 2"
}

test "an overrun is told at once, and again only after a plan has withdrawn it" {
  var reporter = Reporter.new()
  _ = reporter.told(100s, [leaking(7, 3600)])
  expect reporter.told(101s, [leaking(7, 7300, true)]).starts_with("overrun: worker 7")
  expect reporter.told(102s, [leaking(7, 3600)]) == ""
  expect reporter.told(103s, [leaking(7, 7300, true)]) == ""
  expect reporter.told(160s, [leaking(7, 3600)]).starts_with("plan:")
  expect reporter.told(161s, [leaking(7, 7300, true)]).starts_with("overrun: worker 7")
}

test "a trouble is told once for as long as it lasts" {
  var reporter = Reporter.new()
  expect reporter.note_troubles(["a"]) == ["warning: a"]
  expect reporter.note_troubles(["a", "b"]) == ["warning: b"]
  expect reporter.note_troubles(["b"]).is_empty()
  expect reporter.note_troubles(["a"]) == ["warning: a"]
}
