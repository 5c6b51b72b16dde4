// The loop that looks at the workers and revises the plan.
import tasks
import ./announcements { Announcements }
import ./outlook { Meter }
import ./policy { Policy }
import ./pool { Host, Pool }
import ./report { Reporter, say }

pub type Stop = supervisor_gone | interrupted

Stop is Shown {
  fn text(self) -> LogLine {
    match self {
      :supervisor_gone => "the supervisor has exited"
      :interrupted => "interrupted"
    }
  }
}

type Watch {
  announcements: Announcements,
  meter: Meter = Meter.new(),
  reporter: Reporter = Reporter.new(),
  // What has gone wrong in this round. A later round may do better, so none of it stops the loop.
  troubles: List<Text> = [],
}

// Runs until it fails with a Stop.
pub fn run(policy: Policy, take announcements: Announcements) {
  var watch = Watch { announcements }
  loop {
    next_round = Clock.monotonic() + policy.interval
    watch.round(policy)
    for message in watch.reporter.note_troubles(replace(edit watch.troubles, [])) { say(message) }
    if tasks.sleep(max(next_round - Clock.monotonic(), 0s)) is not :woke { fail Stop.interrupted }
  }
}

fn Watch.round(edit self, policy: Policy) {
  @announcements.reload() catch e { @troubles.push("keeping the last good busy periods: {e}") }
  pool = @look() else return
  @meter.record(pool, policy)
  prospects = @meter.outlook(pool, none, @announcements.periods(), policy)
  for message in @reporter.note_plan(prospects, pool, policy) { say(message) }
}

fn Watch.look(edit self) -> Pool? {
  match Host.look() {
    :seen(pool) => return pool
    :supervisor_gone => fail Stop.supervisor_gone
    :failed(reason) => @troubles.push("can't see the workers: {reason}")
    :timed_out | :canceled | :malformed => @troubles.push("can't see the workers")
  }

  none
}
