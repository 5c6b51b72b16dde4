// When the plan can expect the current turn to end, and a worker to be spare for the next.
import ./policy { Policy }
import ./pool { Pool, Uptime }
import ./turn { Turn }

// When to expect the worker to be gone and its replacement started. Once that's overdue, the best
// guess is that it takes as long again.
pub fn expected_handover(current: Turn, now: Uptime, policy: Policy) -> Uptime {
  policy.handover + if current.is_handover_overdue(now, policy) { now } else { current.began }
}

// Returns when the current retirement can be expected to end, so that a failing worker could go.
pub fn expected_end(pool: Pool, current: Turn?, policy: Policy) -> Uptime {
  unfinished = current else return pool.now
  if unfinished.stage(pool, policy) is :warming(replacement) | :confirmed(replacement) {
    max(pool.now, replacement.started + policy.warmup)
  } else {
    expected_handover(unfinished, pool.now, policy) + policy.warmup
  }
}

// Every worker that isn't failing is expected to pass, and so is a replacement that's yet to come.
fn expected_ready_times(pool: Pool, current: Turn?, policy: Policy) -> List<Uptime> {
  var times = pool.workers
    .filter(worker => not worker.is_stopped and worker.id != current?.worker)
    .filter(worker => not worker.is_failing(pool.now, policy))
    .map(worker => worker.started + policy.warmup)
  if current?.stage(pool, policy) is some(:exiting | :unreplaced) {
    times.push(expected_end(pool, current, policy))
  }

  times
}

// Returns when a ready worker's retirement can be expected to begin: after the current one, and
// with one to spare. Returns none if there won't be one to spare even when all have warmed up.
pub fn next_opening(pool: Pool, current: Turn?, policy: Policy) -> Uptime? {
  spare_at = try expected_ready_times(pool, current, policy).sorted().get(policy.minimum)
  max(expected_end(pool, current, policy), spare_at)
}

// Returns how many failing workers have to be replaced before there's a ready one to spare.
pub fn shortfall(pool: Pool, current: Turn?, policy: Policy) -> Size {
  max(policy.minimum + 1 - expected_ready_times(pool, current, policy).size, 0)
}
