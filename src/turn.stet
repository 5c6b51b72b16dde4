// One retirement: whether it may begin, and how far it has got.
import ./busy { Period }
import ./policy { Policy }
import ./pool { Pool, ProcessId, Uptime, Worker }

// A turn waits for three things in order: for its worker to exit, for the pool to fill up again,
// and for each worker that could be the replacement to be ready.
pub data Turn {
  worker: ProcessId,
  began: Uptime,
  request: Request = :recorded(none),
  // The worker was still there at this time, so a new one that had started by then came during its
  // exit. That's all that it's for, so it only moves when a look finds a newer one.
  lingered_until: Uptime,
  pool_size: Size,  // with any vacancies, and without any extra workers
  refill: Refill = :not_due,
  // If the pool had extra workers, the newest. A reload may have replaced the worker with it.
  stand_in: ProcessId? = none,
  // If the worker is a failing replacement, the others that the turn was then waiting for.
  also_awaited: List<ProcessId> = [],
}

// How far the request to exit has got.
pub type Request =
  // It may not have been sent. If the worker is a failing replacement, this holds the turn that was
  // waiting for it, which goes on if the request is taken back.
  | recorded(passed_from: Box<Turn>?)
  // It had been sent by this time, which an older version didn't record.
  | sent(asked_by: Uptime?)
  | killed(asked_by: Uptime?)

// Whether new workers have brought the pool back to its size.
pub type Refill =
  // No look has found the worker gone, or its place filled.
  | not_due
  // It has gone. If the pool is still short at this time, it's taken to have shrunk.
  | awaited(until: Uptime)
  // A look has found the pool full. The cutoff is the start of the worker that filled it, or the
  // end of the wait if that came first.
  | done(cutoff: Uptime)

// Returns the latest that a worker can start and be in time for this turn, once that's known.
pub fn Refill.cutoff(self) -> Uptime? {
  claim match self {
    :not_due => result is none
    :awaited(time) | :done(time) => result == time
  }

  if self is :awaited(time) | :done(time) { time } else { none }
}

fn Refill.is_cut_off_by(self, time: Uptime) -> Bool { @cutoff() is some(cutoff) and cutoff <= time }

// What a turn is waiting for, by one look.
pub type Stage =
  | exiting            // for its worker to go
  | unreplaced         // for the pool to fill up, or for a worker that could be the replacement
  | warming(Worker)    // for this one to be ready
  | confirmed(Worker)  // for nothing, since this one is ready in its place

// The spec's meaning of "ready", kept apart from the code's so that each checks the other.
pub spec fn counts_as_ready(worker: Worker, pool: Pool, policy: Policy) -> Bool {
  has_warmed_up(worker, pool, policy)
    and if policy.check_every is not none {
      has_current_result(worker, pool, policy) and worker.result?.failing_since is none
    }
}

spec fn has_warmed_up(worker: Worker, pool: Pool, policy: Policy) -> Bool {
  worker.started.micros() + policy.warmup.micros() <= pool.now.micros() and not worker.is_stopped
}

spec fn has_current_result(worker: Worker, pool: Pool, policy: Policy) -> Bool {
  policy.check_every is some(period)
    and worker.result is some(latest)
    and pool.now.micros() < latest.began.micros() + 3 * period.micros()
}

pub spec fn keeps_minimum(pool: Pool, leaving: ProcessId, policy: Policy) -> Bool {
  pool.workers.count(worker => worker.id != leaving and counts_as_ready(worker, pool, policy))
    >= policy.minimum
}

pub spec fn shows_failing(pool: Pool, id: ProcessId, policy: Policy) -> Bool {
  any worker in pool.workers {
    worker.id == id
      and has_warmed_up(worker, pool, policy)
      and has_current_result(worker, pool, policy)
      and worker.result?.failing_since is not none
  }
}

spec fn could_replace(worker: Worker, retiring: Turn) -> Bool {
  worker.started > retiring.began or worker.id == retiring.stand_in
}

// Whether this look shows that the worker has gone, and that one which could replace it is ready.
pub spec fn shows_replaced(pool: Pool, retiring: Turn, policy: Policy) -> Bool {
  (every worker in pool.workers { worker.id != retiring.worker }) and any worker in pool.workers {
    could_replace(worker, retiring) and counts_as_ready(worker, pool, policy)
  }
}

// Whether this look shows that the worker has gone, and that `id` came in its turn and is failing.
pub spec fn shows_bad_replacement(
  pool: Pool,
  retiring: Turn,
  id: ProcessId,
  policy: Policy,
) -> Bool {
  (every worker in pool.workers { worker.id != retiring.worker })
    and shows_failing(pool, id, policy)
    and (retiring.also_awaited.has(id)
      or any worker in pool.workers { worker.id == id and could_replace(worker, retiring) })
}

// The plan only proposes. This decides whether a worker may be asked to exit right now.
pub fn may_ask(pool: Pool, id: ProcessId, policy: Policy, periods: [Period]) -> Bool {
  claim result
    == (busy.is_clear(periods, pool.date, policy.turn_length())
      and (shows_failing(pool, id, policy)
        or (keeps_minimum(pool, id, policy)
          and pool.workers.any(
            worker => worker.id == id and counts_as_ready(worker, pool, policy)
          ))))

  is_failing = pool.workers.any(worker => worker.id == id and worker.is_failing(pool.now, policy))
  is_ready = pool.workers.any(worker => worker.id == id and worker.is_ready(pool.now, policy))
  others = pool.workers.count(worker => worker.id != id and worker.is_ready(pool.now, policy))
  (is_failing or (is_ready and others >= policy.minimum))
    and busy.is_clear(periods, pool.date, policy.turn_length())
}

pub fn Turn.begin(worker: ProcessId, pool: Pool, pool_size: Size? = none) -> Turn {
  claim if result.stand_in is not none { pool.workers.size > result.pool_size }

  size = pool_size else pool.workers.size
  newest: ProcessId? = pool.workers.max_by(each => (each.started, each.id.pid))?.id
  stand_in = if pool.workers.size > size and newest != worker { newest } else { none }
  Turn { worker, began: pool.now, pool_size: size, lingered_until: pool.now, stand_in }
}

// Whether the request is known to have been sent.
pub fn Turn.was_asked(self) -> Bool { @request is not :recorded(_) }

pub fn Turn.asked_by(self) -> Uptime? {
  if @request is :sent(time) | :killed(time) { time } else { none }
}

pub fn Turn.passed_from(self) -> Turn? {
  if @request is :recorded(some(earlier)) { earlier.value } else { none }
}

// Returns the turn that retires a failing replacement, or none if this turn isn't waiting for it.
pub fn Turn.pass_on(self, id: ProcessId, pool: Pool, pool_size: Size, policy: Policy) -> Turn? {
  claim if result is some(next) {
    next.worker == id and next.began == pool.now and shows_bad_replacement(pool, self, id, policy)
  }

  claim if result is some(next) {
    next.passed_from()
      == Turn { ..self, request: if @was_asked() { @request } else { :recorded(none) } }
  }

  if not @failing_replacements(pool, policy).has(id) { return none }
  awaited = @also_awaited + @awaited(pool, policy).map(worker => worker.id)
  others = pool.workers.map(worker => worker.id).filter(other => other != id and awaited.has(other))

  // This turn's own worker has gone, so there's no going back any further.
  fallback = if @was_asked() { self } else { Turn { ..self, request: :recorded(none) } }
  Turn {
    ..Turn.begin(id, pool, pool_size),
    request: :recorded(Box.of(fallback)),
    also_awaited: others,
  }
}

// An extra worker that makes up for nobody in time has made the pool larger.
pub fn Turn.grown_to(self, pool_size: Size) -> Turn {
  Turn { ..self, pool_size: max(@pool_size, pool_size) }
}

// Returns the turn with what this look shows of it.
pub fn Turn.after_look(self, pool: Pool, policy: Policy) -> Turn {
  // Once the pool has been seen full again, no worker that starts later is in time.
  claim if @refill.cutoff() is some(earlier) {
    result.refill.cutoff() is some(cutoff) and cutoff <= earlier
  }

  claim if pool.workers.all(worker => worker.id != @worker)
      and pool.workers.size >= @pool_size
      and pool.workers.any(worker => worker.started > @began) {
    result.refill.cutoff() is some(cutoff) and pool.workers.any(worker => worker.started >= cutoff)
  }

  if pool.find(@worker) is none { return @note_gone(pool, policy).note_if_full(pool) }
  exiting = @note_lingering(pool)

  // If there were extra workers already, a spare one doesn't show that this one has been replaced.
  if @was_asked() and @stand_in is none { exiting.note_if_full(pool) } else { exiting }
}

fn Turn.note_gone(self, pool: Pool, policy: Policy) -> Turn {
  if @refill is not :not_due { return self }
  Turn { ..self, refill: :awaited(pool.now + policy.longest_vacancy()) }
}

fn Turn.note_lingering(self, pool: Pool) -> Turn {
  has_newer = pool.workers.any(worker => worker.started > @lingered_until)
  Turn {
    ..self,
    request: if @request is :sent(none) { :sent(pool.now) } else { @request },
    lingered_until: if has_newer { pool.now } else { @lingered_until },
  }
}

fn Turn.note_if_full(self, pool: Pool) -> Turn {
  others = pool.workers.filter(worker => worker.id != @worker)
  newest = others.map(worker => worker.started).max() else @began
  if others.size < @pool_size or newest <= @began { return self }
  Turn { ..self, refill: :done(min(@refill.cutoff() else newest, newest)) }
}

pub fn Turn.stage(self, pool: Pool, policy: Policy) -> Stage {
  claim (result is :exiting) == pool.workers.any(worker => worker.id == @worker)
  claim if result is :confirmed(replacement) {
    pool.workers.has(replacement)
      and could_replace(replacement, self)
      and counts_as_ready(replacement, pool, policy)
  }

  // A worker that was there before the turn only ends it once the wait for a new one is over.
  claim if result is :confirmed(replacement) and replacement.started <= @began {
    pool.workers.size >= @pool_size
      and @refill.cutoff() is some(cutoff)
      and cutoff <= pool.now
      and every worker in pool.workers { worker.started <= @began }
  }

  // While the pool is short or another newcomer is warming up, the ready one may not be ours.
  claim if result is :confirmed(_) {
    (pool.workers.size >= @pool_size or (@refill.cutoff() is some(cutoff) and cutoff <= pool.now))
      and every worker in pool.workers {
        if max(@began, @lingered_until) < worker.started <= (@refill.cutoff() else worker.started) {
          counts_as_ready(worker, pool, policy)
        }
      }
  }

  claim if result is :confirmed(_) {
    every worker in pool.workers {
      if @also_awaited.has(worker.id) { counts_as_ready(worker, pool, policy) }
    }
  }

  // While the worker that filled the pool is there, no later one ends the turn or holds it up.
  claim if @refill.cutoff() is some(cutoff)
      and @began < cutoff <= pool.now
      and pool.workers.any(worker => worker.started == cutoff)
      and result is not :exiting {
    (if result is :confirmed(_) {
      every worker in pool.workers {
        if worker.started == cutoff { counts_as_ready(worker, pool, policy) }
      }
    })
      and (result is :confirmed(_) or any worker in pool.workers {
        (worker.started <= cutoff or @also_awaited.has(worker.id))
          and not counts_as_ready(worker, pool, policy)
      })
  }

  // A turn does end, once the pool is full and ready again.
  claim if shows_replaced(pool, self, policy)
      and pool.workers.any(worker => worker.started > @began)
      and pool.workers.size >= @pool_size
      and pool.workers.all(worker => counts_as_ready(worker, pool, policy)) {
    result is :confirmed(_)
  }

  if pool.find(@worker) is not none { return :exiting }
  last = @candidates(pool).max_by(worker => worker.started) else return :unreplaced
  slowest = @awaited(pool, policy).max_by(worker => (worker.is_stopped, worker.started))
  if slowest is some(worker) { :warming(worker) } else { :confirmed(last) }
}

// Returns the workers that this turn is waiting for, and that are failing.
pub fn Turn.failing_replacements(self, pool: Pool, policy: Policy) -> List<ProcessId> {
  claim every id in result { shows_bad_replacement(pool, self, id, policy) }

  if @stage(pool, policy) is not :warming(_) { return [] }
  @awaited(pool, policy)
    .filter(worker => worker.is_failing(pool.now, policy))
    .map(worker => worker.id)
}

// Returns those that have yet to be ready. The last worker's own replacement comes first.
fn Turn.awaited(self, pool: Pool, policy: Policy) -> List<Worker> {
  claim every worker in result {
    pool.workers.has(worker) and (could_replace(worker, self) or @also_awaited.has(worker.id))
  }

  own = @candidates(pool).filter(worker => not worker.is_ready(pool.now, policy))
  if not own.is_empty() { return own }
  pool.workers.filter(
    worker => @also_awaited.has(worker.id) and not worker.is_ready(pool.now, policy)
  )
}

// Linux doesn't say who replaces whom. If other workers have died too, any of the newcomers could
// be the one, so this waits for the pool to fill up, and returns all that have to be ready.
fn Turn.candidates(self, pool: Pool) -> List<Worker> {
  claim every worker in result { pool.workers.has(worker) and could_replace(worker, self) }

  if not @is_full(pool) and not @refill.is_cut_off_by(pool.now) { return [] }
  likely = @likely_replacements(pool)

  // Later ones are left out, or a worker that keeps crashing would hold up every turn.
  in_time = likely.filter(worker => worker.started <= (@refill.cutoff() else worker.started))
  if not in_time.is_empty() { return in_time }
  next_best = likely.min_by(worker => worker.started) else @unlikely_replacement(pool)
  if next_best is some(worker) { [worker] } else { [] }
}

fn Turn.is_full(self, pool: Pool) -> Bool { pool.workers.size >= @pool_size }

fn Turn.newcomers(self, pool: Pool) -> List<Worker> {
  pool.workers.filter(worker => worker.started > @began)
}

// Some supervisors start a replacement before the old worker has gone.
fn Turn.was_replaced_early(self) -> Bool { @refill.is_cut_off_by(@lingered_until) }

// A worker that started during the exit is probably another's replacement, unless it helped to fill
// the pool.
fn Turn.likely_replacements(self, pool: Pool) -> List<Worker> {
  if @was_replaced_early() { return @newcomers(pool) }
  @newcomers(pool).filter(worker => worker.started > @lingered_until)
}

// Returns the worker that will do if none has started since the exit.
fn Turn.unlikely_replacement(self, pool: Pool) -> Worker? {
  from_the_exit: Worker? = @newcomers(pool).max_by(worker => worker.started)
  match @refill {
    // The replacement has died, and another is due.
    :done(_) if not @is_full(pool) => none
    // It may even have started before the request. But that's just what a scale-up looks like, so
    // the supervisor has had its time to start another.
    :awaited(until) if until <= pool.now and @is_full(pool) =>
      from_the_exit else pool.find(try @stand_in)
    :not_due | :awaited(_) | :done(_) => from_the_exit
  }
}

pub fn Turn.is_handover_overdue(self, now: Uptime, policy: Policy) -> Bool {
  now - @began > policy.handover
}

// Returns how much longer the worker has to exit by itself, or none if no kill is to come.
pub fn Turn.time_until_kill(self, pool: Pool, policy: Policy) -> Duration? {
  :sent(some(asked_by)) = @request else return none
  if pool.find(@worker) is none { return none }
  (try policy.kill_after) - (pool.now - asked_by)
}
