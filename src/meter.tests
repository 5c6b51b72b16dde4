import ./samples { id, pool_at, usual_policy, worker }

test "the history of a worker that has gone is dropped" {
  var meter = Meter.new()
  meter.record(pool_at(100s, [worker(1), worker(2)]), usual_policy())
  meter.record(pool_at(101s, [worker(2)]), usual_policy())
  expect meter.histories.keys() == [id(2)]
}
