// Counts the workers that have gone and that the supervisor has yet to replace, so that a turn can
// tell their replacements from its own.
import ./policy { Policy }
import ./pool { Pool, ProcessId, Uptime }

// A new worker is taken to fill the oldest vacancy. But one that comes just after a death may
// really be that worker's replacement, and then it's the old vacancy that's still open.
data Vacancy {
  opened: Uptime,
  short_since: Uptime,  // when the old vacancy that this may really be was opened
}

pub type Vacancies {
  last_seen: Set<ProcessId>? = none,
  open: List<Vacancy> = [],  // oldest first
  // New workers that came before the one that's leaving had made room for them.
  early: Size = 0,
  has_been_slow: Bool = false,  // whether the supervisor has ever taken more than a handover
}

pub fn Vacancies.new() -> Vacancies { Vacancies {} }

pub fn Vacancies.record(edit self, pool: Pool, leaving: ProcessId?, policy: Policy) {
  ids = Set.of(pool.workers.map(worker => worker.id))
  before = replace(edit @last_seen, ids) else return
  for _ in before.difference(ids) {
    @open.push(Vacancy { opened: pool.now, short_since: pool.now })
  }

  var arrivals = @early + ids.difference(before).size
  while arrivals > 0 and not @open.is_empty() {
    @fill_oldest(pool.now, policy)
    arrivals -= 1
  }

  @early = if leaving is some(id) and ids.has(id) { arrivals } else { 0 }

  limit = policy.longest_vacancy()
  @open.retain(each => pool.now - each.opened <= limit)

  // A slow supervisor's workers may come just after a death by chance. So that only counts if they
  // always have, and for long enough that it has happened more than once.
  if not @has_been_slow {
    @open.retain(each => pool.now - each.short_since <= limit * 2)
  }
}

fn Vacancies.fill_oldest(edit self, now: Uptime, policy: Policy) {
  recent = @open.partition_point(each => now - each.opened > policy.handover + policy.interval)
  oldest = @open[0]
  if edit @open[recent..].max_by(each => each.short_since) is some(heir) {
    heir.short_since = min(heir.short_since, oldest.short_since)
  } else {
    @has_been_slow = true
  }

  _ = @open.remove(0)
}

pub fn Vacancies.count(self) -> Size { @open.size }
