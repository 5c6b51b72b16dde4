import ./samples { id, pool_at, usual_policy, worker }

// Watches workers for a minute, until they have these megabytes at 1,000 s. Each gains one a
// second, so one with 400 reaches the ceiling at 1,600 s.
fn outlook_for(
  megabytes: [Int],
  others: List<Worker> = [],
  current: Turn? = none,
  periods: [Period] = [],
  policy: Policy = usual_policy(),
) -> List<Prospect> {
  var meter = Meter.new(), pool = pool_at(0s, [])
  for ago in reverse 0..=60 {
    leaking = List.filled_by(megabytes.size, i => worker(i + 1, 0s, megabytes[i] - ago))
    pool = pool_at(1000s - ago * 1s, leaking + others)
    meter.record(pool, policy)
  }

  Situation { pool, meter, policy, current, periods, marked: Set() }.prospects()
}

fn retires(seconds: Int) -> Fate { :retires(Moment.from_seconds(seconds)) }
fn fates(prospects: [Prospect]) -> List<Fate> { prospects.map(prospect => prospect.fate) }

fn overrunning(prospects: [Prospect]) -> List<Int> {
  prospects.filter(prospect => prospect.will_overrun).map(prospect => Int(prospect.worker.id.pid))
}

test "turns allow for the handover, the margin and each other" {
  prospects = outlook_for([400, 400, 100])
  expect fates(prospects) == [retires(1398), retires(1469), retires(1769)]
  expect overrunning(prospects).is_empty()
  expect due(prospects, Moment.from_seconds(1397)) is none
  expect due(prospects, Moment.from_seconds(1398)) == id(1)
}

test "a worker that isn't known to be leaking gets no turn" {
  others: List<Worker> = [
    worker(1),
    worker(2, 930s),
    worker(3, 990s),
    Worker { ..worker(4), is_stopped: true },
  ]
  prospects = outlook_for([], others)
  expect fates(prospects) == [:steady, :measuring, :warming, :stopped]
  expect overrunning(prospects).is_empty() and due(prospects, Moment.from_seconds(9999)) is none
}

test "with no worker to spare, each that leaks will overrun" {
  prospects = outlook_for([400], [worker(9)])
  expect fates(prospects) == [:cannot_be_spared, :steady] and overrunning(prospects) == [1]
}

test "with too little time, the worker that's left over will overrun" {
  expect overrunning(outlook_for([900, 901, 902])) == [1]
}

test "a busy period can make a worker overrun" {
  periods = [Period { start: Moment.from_seconds(1100), end: Moment.from_seconds(2000) }]
  prospects = outlook_for([400, 300], [worker(9)], periods: periods)
  expect fates(prospects) == [retires(1000), retires(2000), :steady]
  expect overrunning(prospects) == [2]
}

test "a worker that's over the ceiling during its warmup is reported" {
  expect overrunning(outlook_for([], [worker(9, 990s, 1000)])) == [9]
}

test "a worker that's slow to leave can still overrun" {
  current = Turn {
    worker: id(1),
    began: 900s,
    pool_size: 3,
    lingered_until: 1000s,
    request: :sent(none),
  }

  expect overrunning(outlook_for([980, 100, 100], current: current)).is_empty()
  prospects = outlook_for([995, 100, 100], current: current)
  expect prospects[2].fate is :leaving and overrunning(prospects) == [1]
}

test "a worker is reported at the last look before its ceiling, even if it should just make it" {
  policy = Policy { ..usual_policy(), interval: 20s }
  current: Turn? =
    each(none, Turn { worker: id(1), began: 995s, pool_size: 3, lingered_until: 1000s })
  expect overrunning(outlook_for([979, 100, 100], current: current, policy: policy)).is_empty()
  expect overrunning(outlook_for([980, 100, 100], current: current, policy: policy)) == [1]
}

type Gap = Int where 1 <= it <= 400

// Each look has the seconds since the last, and whether the worker spent them suspended.
test "a steady leak is known after a minute's running, whatever the stalls and suspensions" (
  looks: List<(Gap, Bool)>,
) {
  policy = Policy { ..usual_policy(), ceiling: 1 << 50 }
  var meter = Meter.new(), now = 1000s, seconds_run = 0
  meter.record(pool_at(now, [worker(1, 0s, 0)]), policy)
  for (gap, is_stopped) in looks {
    now += gap * 1s
    if not is_stopped { seconds_run += gap }
    pool = pool_at(now, [Worker { ..worker(1, 0s, seconds_run), is_stopped }])
    meter.record(pool, policy)
    prospect = Situation { pool, meter, policy, marked: Set() }.prospects()[0]
    if is_stopped or seconds_run < 60 {
      expect prospect.rate is none and not prospect.will_overrun
    } else {
      expect prospect.rate is some(rate) and (rate - 1_048_576.0).abs() < 1.0
    }
  }
}
