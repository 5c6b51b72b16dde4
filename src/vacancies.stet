// Counts the workers that have gone and that the supervisor has yet to replace, so that a turn can
// tell their replacements from its own. A replacement may also come first, as an extra worker.
import ./policy { Policy }
import ./pool { Pool, ProcessId, Uptime }
import ./turn { Turn }

// A new worker is taken to fill the oldest vacancy. But one that comes just after a death may
// really be that worker's replacement, and then it's the old vacancy that's still open.
data Vacancy {
  opened: Uptime,
  short_since: Uptime,  // when the old vacancy that this may really be was opened
}

pub type Vacancies {
  last_seen: Set<ProcessId>? = none,
  open: List<Vacancy> = [],     // oldest first
  extras: List<Uptime> = [],    // when each joined that has yet to make up for one, oldest first
  has_been_slow: Bool = false,  // whether the supervisor has ever taken more than a handover
}

pub fn Vacancies.new() -> Vacancies { Vacancies {} }

pub fn Vacancies.record(edit self, pool: Pool, current: Turn?, policy: Policy) {
  ids = Set.of(pool.workers.map(worker => worker.id))
  before = replace(edit @last_seen, ids) else {
    // A new run only knows the pool's size from the turn that it resumes.
    starts = pool.workers.map(worker => worker.started).sorted()
    if current is some(resumed) { @extras = copy starts.last_items(surplus(pool, resumed)) }
    return
  }

  // However slow an exit is, a worker that came during it makes up for it.
  limit = policy.longest_vacancy()
  exit_began = if current is some(exit) and before.has(exit.worker) { exit.began } else { pool.now }
  @extras.retain(joined => pool.now - joined <= limit or joined > exit_began)

  for _ in before.difference(ids) {
    @open.push(Vacancy { opened: pool.now, short_since: pool.now })
  }

  for _ in ids.difference(before) { @extras.push(pool.now) }
  while not @extras.is_empty() and not @open.is_empty() {
    @fill_oldest(pool.now, policy)
    _ = @extras.remove(0)
  }

  // One that a turn is still short of isn't an extra, however late it comes.
  if current is some(unfinished) { @extras = copy @extras.last_items(surplus(pool, unfinished)) }

  @open.retain(each => pool.now - each.opened <= limit)

  // A slow supervisor's workers may come just after a death by chance. So that only counts if they
  // always have, and for long enough that it has happened more than once.
  if not @has_been_slow {
    @open.retain(each => pool.now - each.short_since <= limit * 2)
  }
}

fn surplus(pool: Pool, current: Turn) -> Size { max(pool.workers.size - current.pool_size, 0) }

fn Vacancies.fill_oldest(edit self, now: Uptime, policy: Policy) {
  recent = @open.partition_point(each => now - each.opened > policy.handover + policy.interval)
  oldest = @open[0]
  if edit @open[recent..].max_by(each => each.short_since) is some(heir) {
    heir.short_since = min(heir.short_since, oldest.short_since)
  } else {
    @has_been_slow = true
  }

  _ = @open.remove(0)
}

// Returns how many workers the pool that was last recorded is meant to have.
pub fn Vacancies.pool_size(self, pool: Pool) -> Size {
  pool.workers.size + @open.size - @extras.size
}
