// What's expected to become of each worker. It's worked out afresh at every look.
import ./busy { Period }
import ./forecast
import ./growth
import ./meter { Meter }
import ./plan { Calendar, Need, Slot }
import ./policy { Policy, Wait }
import ./pool { Health, Pool, ProcessId, Uptime, Worker }
import ./rota { Failing, Rota, end_of_time }
import ./turn { Turn }

pub type Fate =
  | warming
  | stopped
  | leaving
  | perhaps_asked  // by an earlier run
  | measuring
  | steady
  | retires(Moment)
  | cannot_be_spared  // from the minimum
  | held_up           // by a failing replacement

pub data Prospect {
  worker: Worker,
  health: Health = :passing,
  fate: Fate,
  rate: F64?,  // bytes per second
  ceiling_at: Moment?,
  will_overrun: Bool,
  is_marked: Bool = false,  // and hasn't been asked
}

// All that one look's plan is made from.
pub data Situation {
  pool: read Pool,
  meter: read Meter,  // It has recorded that pool.
  policy: Policy,
  current: Turn? = none,
  periods: [Period] = [],
  marked: read Set<ProcessId>,
  watched_for: Duration = forever,  // since this run's first look
}

// What's known of a worker before the plan is made.
data Condition {
  worker: read Worker,
  health: Health,
  rate: F64?,
  ceiling_at: Moment?,
  is_marked: Bool,
}

// Returns a prospect for each worker. Those with a turn come first, in order, and then those that
// were in line for one.
pub fn Situation.prospects(self) -> List<Prospect> {
  var in_line = Map<ProcessId, Condition>(), others = List<Condition>()
  var needs = List<Need>(), failing = List<Failing>()
  has_spare = @has_spare_for_a_mark()
  awaited = @current?.failing_replacements(@pool, @policy) else []
  for worker in @pool.workers {
    condition = @condition_of(worker)
    need = @need_of(condition, has_spare) else {
      others.push(condition)
      continue
    }

    in_line[worker.id] = condition
    if condition.health is :failing(since) {
      failing.push(@as_failing(condition, need, since, awaited.has(worker.id)))
    } else {
      needs.push(need)
    }
  }

  // The current turn will never end if it's waiting for a failing worker that won't be retired.
  is_held_up = failing.count(each => each.is_awaited) < awaited.size
  slots = if is_held_up {
    @slots([], failing.filter(each => each.is_awaited))
  } else {
    @slots(needs, failing)
  }

  var prospects = slots.map(slot => @with_a_turn(in_line[slot.need.id], slot))
  with_turns = Set.of(slots.map(slot => slot.need.id))
  for id, condition in in_line {
    if not with_turns.has(id) { prospects.push(@without_a_turn(condition, is_held_up)) }
  }

  for condition in others {
    prospects.push(@without_a_turn(condition, is_held_up: false))
  }

  prospects
}

fn Situation.condition_of(self, worker: Worker) -> Condition {
  history = if worker.is_stopped { none } else { @meter.history(worker.id) }
  time_left: Duration? = if worker.memory >= @policy.ceiling {
    0s
  } else {
    history?.time_left(@policy.ceiling)
  }

  Condition {
    worker,
    health: worker.health(@pool.now, @policy),
    rate: history?.rate(),
    ceiling_at: time_left.map(left => @pool.date + left),
    is_marked: @marked.has(worker.id) and @obstacle(worker) != :leaving,
  }
}

// Returns the fate of a worker that can't be given a turn, however much it needs one.
fn Situation.obstacle(self, worker: Worker) -> Fate? {
  if @current is some(exit) and exit.worker == worker.id {
    if exit.was_asked() { :leaving } else { :perhaps_asked }
  } else if worker.is_stopped {
    :stopped
  } else if worker.health(@pool.now, @policy) is :warming {
    :warming
  } else {
    none
  }
}

// Until there are predictions, a mark could take the turn that another worker needs.
fn Situation.heeds_mark(self, condition: Condition) -> Bool {
  condition.is_marked
    and condition.health is not :unchecked
    and @watched_for >= growth.shortest_span(@policy.window)
}

// Until there's a spare, a ready worker's mark has no effect on the plan. If the plan counted on an
// unchecked worker for one, the mark would hold up failing workers, which need none.
fn Situation.has_spare_for_a_mark(self) -> Bool {
  if @current is not none { return forecast.shortfall(@pool, @current, @policy) == 0 }
  @pool.workers.count(worker => worker.is_ready(@pool.now, @policy)) > @policy.minimum
}

// Returns none unless the worker is in line for a turn.
fn Situation.need_of(self, condition: Condition, has_spare: Bool) -> Need? {
  is_failing = condition.health is :failing(_)
  is_hurried = @heeds_mark(condition) and (is_failing or has_spare)
  has_reason = condition.ceiling_at is not none
    or is_hurried
    or (is_failing and @policy.replace_after is not none)
  if not has_reason or @obstacle(condition.worker) is not none { return none }
  deadline = condition.ceiling_at.map(time => time - @policy.handover) else end_of_time
  Need { id: condition.worker.id, deadline, is_hurried }
}

fn Situation.as_failing(
  self,
  condition: Condition,
  need: Need,
  since: Uptime,
  is_awaited: Bool,
) -> Failing {
  replace_at = @policy.replace_after.map(wait => @pool.date_of(since + wait)) else end_of_time
  is_leaking = condition.ceiling_at is not none
    and (@meter.history(need.id) else panic("a failing worker is measured")).keeps_growing()
  for_growth = if is_leaking { @pool.date } else { need.deadline - margin_to_aim_for(@policy) }
  Failing { need, earliest: min(for_growth, replace_at), replace_at, is_awaited }
}

// A turn begins at the first look after its time, which may be a whole interval later.
fn margin_to_aim_for(policy: Policy) -> Wait { policy.margin + policy.interval }

fn Situation.slots(self, take needs: List<Need>, take failing: List<Failing>) -> List<Slot> {
  opens = forecast.expected_end(@pool, @current, @policy)
  Rota {
    needs,
    failing,
    calendar: Calendar {
      opens: @pool.date_of(opens),
      periods: @periods,
      turn: @policy.turn_length(),
    },
    shortfall: forecast.shortfall(@pool, @current, @policy),
    spare_at: @pool.date_of(forecast.next_opening(@pool, @current, @policy) else opens),
    margin: margin_to_aim_for(@policy),
  }.slots()
}

fn Situation.with_a_turn(self, condition: Condition, slot: Slot) -> Prospect {
  condition.prospect(:retires(slot.start), will_overrun: slot.is_late() or @is_imminent(condition))
}

fn Situation.without_a_turn(self, condition: Condition, is_held_up: Bool) -> Prospect {
  fate: Fate = if @obstacle(condition.worker) is some(obstacle) {
    obstacle
  } else if condition.ceiling_at is not none or @heeds_mark(condition) {
    if is_held_up { :held_up } else { :cannot_be_spared }
  } else if condition.rate is none {
    :measuring
  } else {
    :steady
  }

  condition.prospect(fate, will_overrun: @overruns_without_a_turn(condition))
}

// Only the worker that's on its way out can be gone before its ceiling.
fn Situation.overruns_without_a_turn(self, condition: Condition) -> Bool {
  reached = condition.ceiling_at else return false
  if @current is some(exit) and exit.worker == condition.worker.id {
    gone_at = @pool.date_of(forecast.expected_handover(exit, @pool.now, @policy))
    reached <= gone_at or @is_imminent(condition)
  } else {
    true
  }
}

// Whether this is the last look before the ceiling. An exit can be slower than the handover, so
// it's the last chance to warn, even of a worker that should just make it.
fn Situation.is_imminent(self, condition: Condition) -> Bool {
  condition.ceiling_at is some(reached) and reached <= @pool.date + @policy.interval
}

fn Condition.prospect(self, fate: Fate, will_overrun: Bool) -> Prospect {
  Prospect {
    worker: @worker,
    health: @health,
    fate,
    rate: @rate,
    ceiling_at: @ceiling_at,
    will_overrun,
    is_marked: @is_marked,
  }
}

// Returns the worker whose turn has come.
pub fn due(prospects: [Prospect], now: Moment) -> ProcessId? {
  first = try prospects.first()
  if first.fate is :retires(start) and start <= now { first.worker.id } else { none }
}

// A gap between busy periods may leave less than an interval in which to begin a turn. So a turn
// that's waiting for a gap gets a look at its very time.
pub fn time_to_next_look(
  prospects: [Prospect],
  now: Moment,
  periods: [Period],
  policy: Policy,
) -> Duration {
  if prospects.first()?.fate is some(:retires(start))
      and not busy.is_clear(periods, now, policy.turn_length()) {
    min(start - now, policy.interval)
  } else {
    policy.interval
  }
}
