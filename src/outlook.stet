// What's expected to become of each worker. It's worked out afresh at every look.
import ./busy { Period }
import ./forecast
import ./growth { History }
import ./plan { Calendar, Need }
import ./policy { Policy, Wait }
import ./pool { Health, Pool, ProcessId, Worker }
import ./rota { Failing, Rota, end_of_time }
import ./turn { Turn }

pub type Fate =
  | warming
  | stopped
  | leaving
  | perhaps_asked  // by an earlier run
  | measuring
  | steady
  | retires(Moment)
  | cannot_be_spared
  | held_up  // by a failing replacement

pub data Prospect {
  worker: Worker,
  health: Health = :passing,
  fate: Fate,
  rate: F64?,  // bytes per second
  ceiling_at: Moment?,
  will_overrun: Bool,
  is_marked: Bool = false,  // and hasn't been asked
}

// The history of each worker that has warmed up.
pub type Meter { histories: Map<ProcessId, History> = Map() }

pub fn Meter.new() -> Meter { Meter {} }

// A worker that's warming up fills its caches, which says nothing about its leak.
pub fn Meter.record(edit self, pool: Pool, policy: Policy) {
  ids = Set.of(pool.workers.map(worker => worker.id))
  @histories.retain((id, _) => ids.has(id))
  for worker in pool.workers {
    if not worker.is_stopped and worker.health(pool.now, policy) is not :warming {
      @histories.get_or_insert(worker.id, History.new(policy.window))
        .record(pool.now, worker.memory)
    } else if edit @histories.get(worker.id) is some(history) {
      history.record_suspension(pool.now)
    }
  }
}

// Returns a prospect for each worker of the pool that was last recorded. Those with a turn come
// first, in order.
pub fn Meter.outlook(
  self,
  pool: Pool,
  current: Turn?,
  periods: [Period],
  policy: Policy,
  marked: Set<ProcessId> = Set(),
  watched_for: Duration = forever,
) -> List<Prospect> {
  if watched_for >= growth.shortest_span(policy.window) {
    return @prospects(pool, current, periods, policy, marked)
  }

  // Until there are predictions, a mark could take the turn that another worker needs.
  @prospects(pool, current, periods, policy, Set()).map(each => Prospect {
    ..each,
    is_marked: marked.has(each.worker.id) and each.fate is not :leaving,
  })
}

fn Meter.prospects(
  self,
  pool: Pool,
  current: Turn?,
  periods: [Period],
  policy: Policy,
  marked: Set<ProcessId>,
) -> List<Prospect> {
  var unplanned = List<Prospect>(), in_need = Map<ProcessId, Prospect>()
  var needs = List<Need>(), failing = List<Failing>()
  has_spare = has_spare_for_a_mark(pool, current, policy)
  awaited = current?.failing_replacements(pool, policy) else []
  for worker in pool.workers {
    prospect = @without_a_turn(worker, pool, current, policy, marked.has(worker.id))
    can_go =
      worker.is_failing(pool.now, policy) or (has_spare and worker.is_ready(pool.now, policy))
    is_hurried = prospect.is_marked and can_go
    if @as_failing(prospect, pool, policy) is some(each) {
      in_need[worker.id] = prospect
      failing.push(Failing { ..each, is_awaited: awaited.has(worker.id) })
    } else if prospect.fate is :cannot_be_spared
        and (is_hurried or prospect.ceiling_at is not none) {
      in_need[worker.id] = prospect
      needs.push(prospect.need(is_hurried, policy))
    } else {
      unplanned.push(prospect)
    }
  }

  // The current turn will never end if it's waiting for a failing worker that won't be retired.
  if failing.count(each => each.is_awaited) < awaited.size {
    needs.clear()
    failing.retain(each => each.is_awaited)
    for _, edit prospect in in_need {
      if prospect.fate is :cannot_be_spared { prospect.fate = :held_up }
    }
  }

  opens = forecast.expected_end(pool, current, policy)
  slots = Rota {
    needs,
    failing,
    calendar: Calendar { opens: pool.date_of(opens), periods, turn: policy.turn_length() },
    shortfall: forecast.shortfall(pool, current, policy),
    spare_at: pool.date_of(forecast.next_opening(pool, current, policy) else opens),
    margin: margin_to_aim_for(policy),
  }.slots()

  planned = slots.map(slot => {
    prospect = in_need[slot.need.id]
    will_overrun = slot.is_late() or is_imminent(prospect.ceiling_at, pool, policy)
    Prospect { ..prospect, fate: :retires(slot.start), will_overrun }
  })

  with_turns = Set.of(slots.map(slot => slot.need.id))
  planned + in_need.values().filter(each => not with_turns.has(each.worker.id)) + unplanned
}

// Until there's a spare, a ready worker's mark has no effect on the plan. If the plan counted on an
// unchecked worker for one, the mark would hold up failing workers, which need none.
fn has_spare_for_a_mark(pool: Pool, current: Turn?, policy: Policy) -> Bool {
  if current is not none { return forecast.shortfall(pool, current, policy) == 0 }
  pool.workers.count(worker => worker.is_ready(pool.now, policy)) > policy.minimum
}

// A turn begins at the first look after its time, which may be a whole interval later.
fn margin_to_aim_for(policy: Policy) -> Wait { policy.margin + policy.interval }

fn Prospect.need(self, is_hurried: Bool, policy: Policy) -> Need {
  Need {
    id: @worker.id,
    deadline: @ceiling_at.map(time => time - policy.handover) else end_of_time,
    is_hurried,
  }
}

// Returns none unless the worker is failing, and there's a reason to retire it.
fn Meter.as_failing(self, prospect: Prospect, pool: Pool, policy: Policy) -> Failing? {
  :failing(since) = prospect.health else return none
  has_reason =
    prospect.ceiling_at is not none or policy.replace_after is not none or prospect.is_marked
  if (prospect.fate is :leaving | :perhaps_asked) or not has_reason { return none }

  need = prospect.need(prospect.is_marked, policy)
  replace_at = policy.replace_after.map(wait => pool.date_of(since + wait)) else end_of_time
  is_leaking = prospect.ceiling_at is not none and @histories[need.id].keeps_growing()
  for_growth = if is_leaking { pool.date } else { need.deadline - margin_to_aim_for(policy) }
  Failing { need, earliest: min(for_growth, replace_at), replace_at }
}

// What becomes of a worker if the plan has no turn for it.
fn Meter.without_a_turn(
  self,
  worker: Worker,
  pool: Pool,
  current: Turn?,
  policy: Policy,
  has_mark: Bool,
) -> Prospect {
  history = if worker.is_stopped { none } else { @histories.get(worker.id) }
  rate = history?.rate()
  time_left: Duration? = if worker.memory >= policy.ceiling {
    0s
  } else {
    history?.time_left(policy.ceiling)
  }

  ceiling_at = time_left.map(left => pool.date + left)
  health = worker.health(pool.now, policy)
  if current is some(exit) and exit.worker == worker.id {
    gone_at = pool.date_of(forecast.expected_handover(exit, pool.now, policy))
    will_overrun =
      is_imminent(ceiling_at, pool, policy) or (ceiling_at is some(reached) and reached <= gone_at)
    is_marked = has_mark and not exit.was_asked()
    fate: Fate = if exit.was_asked() { :leaving } else { :perhaps_asked }
    return Prospect { worker, health, fate, rate, ceiling_at, will_overrun, is_marked }
  }

  fate: Fate = if worker.is_stopped {
    :stopped
  } else if health is :warming {
    :warming
  } else if ceiling_at is not none or (has_mark and health is not :unchecked) {
    :cannot_be_spared
  } else if rate is none {
    :measuring
  } else {
    :steady
  }

  will_overrun = ceiling_at is not none
  Prospect { worker, health, fate, rate, ceiling_at, will_overrun, is_marked: has_mark }
}

// Whether this is the last look before the ceiling. An exit can be slower than the handover, so
// it's the last chance to warn, even of a worker that should just make it.
fn is_imminent(ceiling_at: Moment?, pool: Pool, policy: Policy) -> Bool {
  ceiling_at is some(reached) and reached <= pool.date + policy.interval
}

// Returns the worker whose turn has come.
pub fn due(prospects: [Prospect], now: Moment) -> ProcessId? {
  first = try prospects.first()
  if first.fate is :retires(start) and start <= now { first.worker.id } else { none }
}

// A gap between busy periods may leave less than an interval in which to begin a turn. So a turn
// that's waiting for a gap gets a look at its very time.
pub fn time_to_next_look(
  prospects: [Prospect],
  now: Moment,
  periods: [Period],
  policy: Policy,
) -> Duration {
  if prospects.first()?.fate is some(:retires(start))
      and not busy.is_clear(periods, now, policy.turn_length()) {
    min(start - now, policy.interval)
  } else {
    policy.interval
  }
}
