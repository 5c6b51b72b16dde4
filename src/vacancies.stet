// Counts the workers that have gone and that the supervisor has yet to replace, so that a turn can
// tell their replacements from its own.
import ./policy { Policy }
import ./pool { Pool, ProcessId, Uptime }

pub type Vacancies {
  last_seen: Set<ProcessId>? = none,
  opened_at: Deque<Uptime> = Deque(),
  // New workers that came before the one that's leaving had made room for them.
  early: Size = 0,
}

pub fn Vacancies.new() -> Vacancies { Vacancies {} }

pub fn Vacancies.record(edit self, pool: Pool, leaving: ProcessId?, policy: Policy) {
  ids = Set.of(pool.workers.map(worker => worker.id))
  before = replace(edit @last_seen, ids) else return
  for _ in before.difference(ids) { @opened_at.push_back(pool.now) }

  var arrivals = @early + ids.difference(before).size
  while arrivals > 0 and @opened_at.pop_front() is not none { arrivals -= 1 }
  @early = if leaving is some(id) and ids.has(id) { arrivals } else { 0 }
  @opened_at.retain(opened => pool.now - opened <= policy.longest_vacancy())
}

pub fn Vacancies.count(self) -> Size { @opened_at.size }
