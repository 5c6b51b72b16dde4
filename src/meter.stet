// Keeps the history of each worker that has warmed up.
import ./growth { History }
import ./policy { Policy }
import ./pool { Pool, ProcessId }

pub type Meter { histories: Map<ProcessId, History> = Map() }

pub fn Meter.new() -> Meter { Meter {} }

// A worker that's warming up fills its caches, which says nothing about its leak.
pub fn Meter.record(edit self, pool: Pool, policy: Policy) {
  ids = Set.of(pool.workers.map(worker => worker.id))
  @histories.retain((id, _) => ids.has(id))
  for worker in pool.workers {
    if not worker.is_stopped and worker.health(pool.now, policy) is not :warming {
      @histories.get_or_insert(worker.id, History.new(policy.window))
        .record(pool.now, worker.memory)
    } else if edit @histories.get(worker.id) is some(history) {
      history.record_suspension(pool.now)
    }
  }
}

pub fn Meter.history(self, id: ProcessId) -> read History? { @histories.get(id) }
