// The loop that looks at the workers, revises the plan and carries it out.
import tasks
import ./announcements { Announcements }
import ./busy { Period }
import ./checks { Checks }
import ./logbook { Logbook }
import ./marks { Marks, Reading }
import ./meter { Meter }
import ./outlook { Prospect, Situation }
import ./output { Output }
import ./policy { Policy }
import ./pool { Host, Pid, Pool, ProcessId, Uptime }
import ./report { Reporter }
import ./rules
import ./turn { Turn }
import ./vacancies { Vacancies }

pub type Stop = supervisor_gone | cannot_signal(Pid, Text) | interrupted

Stop is Shown {
  fn text(self) -> LogLine {
    match self {
      :supervisor_gone => "the supervisor has exited"
      :cannot_signal(pid, reason) => "can't signal worker {pid}: {reason}"
      :interrupted => "interrupted"
    }
  }
}

type Watch {
  announcements: Announcements,
  logbook: Logbook,
  marks: Marks,
  current: Turn?,
  first_look: Uptime? = none,
  marked: Set<ProcessId> = Set(),  // by the marks that this round has read
  meter: Meter = Meter.new(),
  vacancies: Vacancies = Vacancies.new(),
  reporter: Reporter = Reporter.new(),
  output: Output = Output.new(),
  // What has gone wrong in this round. A later round may do better, so none of it stops the loop.
  troubles: List<Text> = [],
}

// How long the reader of the output gets to take the last lines.
const parting_wait = 2s

// Runs until it fails with a Stop.
pub fn run(
  policy: Policy,
  take announcements: Announcements,
  take logbook: Logbook,
  take marks: Marks,
) {
  // By the very last look, the worker is failing or its going leaves the minimum ready, and there's
  // time to finish.
  claim before Host.ask_to_exit(id) {
    last Host.look returned :seen(pool)
      and pool.workers.any(worker => worker.id == id)
      and (turn.shows_failing(pool, id, policy) or turn.keeps_minimum(pool, id, policy))
      and last Announcements.periods returned periods
      and busy.is_clear(periods, pool.date, policy.handover + policy.warmup)
  }

  // Whenever this program dies, the next run knows who may have been asked.
  claim before Host.ask_to_exit(id) {
    last Logbook.save(_, saved) returned _ and saved.worker == id
  }

  // What a round claims holds all night: each has the operator's policy, and takes up the turn that
  // the last one left, or that an earlier run saved.
  claim never uses Host.ask_to_exit except [Watch.round]
  claim never uses Host.kill except [Watch.round]
  claim never uses files except [files.read, Watch.round]
  claim before Watch.round(watch, given) {
    given == policy
      and if Watch.round called {
        last Watch.round(left, _) returned _ and left.current == watch.current
      } else {
        last Logbook.load returned saved and saved == watch.current
      }
  }

  // Any other way to print waits for as long as the reader likes, and dies with a closed pipe.
  claim never uses Stdout except [Stdout.write_unbuffered]
  claim never uses Stdout.write_unbuffered except [Output.write]
  claim never uses Log

  current = logbook.load()
  var watch = Watch { announcements, logbook, marks, current }
  if current is some(resumed) {
    watch.output.say("resuming the retirement of worker {resumed.worker.pid}")
  }

  loop {
    began = Clock.monotonic()
    pause = watch.round(policy) catch e {
      watch.print(parting_wait)
      fail e
    }

    for message in watch.reporter.note_troubles(replace(edit watch.troubles, [])) {
      watch.output.say(message)
    }

    // A slow reader only gets the time that would have been spent asleep.
    next_round = began + pause
    watch.print(next_round - Clock.monotonic())
    if tasks.sleep(max(next_round - Clock.monotonic(), 0s)) is not :woke { fail Stop.interrupted }
  }
}

// A reader that has missed some lines is told everything afresh, by the next round.
fn Watch.print(edit self, time: Duration) {
  if @output.write(time) { @reporter = Reporter.new() }
}

// Returns how long after its start the next round is due. rules.stet defines the claims' terms.
fn Watch.round(edit self, policy: Policy) -> Duration {
  // One at a time: who is asked, and which turn the next round takes up.
  claim Host.ask_to_exit.calls.size <= 1
  claim before Host.ask_to_exit(id) { rules.may_go_next(id, old @current, policy) }
  claim rules.may_follow(@current, old @current, policy)
  claim if succeeds { rules.is_for_whoever_was_asked(@current) }

  // Only a request that an earlier run left in doubt can ever be taken back.
  claim if rules.is_in_doubt(@current) { rules.is_in_doubt(old @current) }

  // The record keeps to the same rules at every moment, so they hold across a restart.
  claim never uses files except [files.read, Logbook.save, Logbook.clear, Marks.tidy]
  claim before Logbook.save(_, saved) { rules.may_record(saved, old @current, policy) }
  claim before Logbook.clear(_) { rules.may_record(none, old @current, policy) }

  // Busy periods, kills and marks.
  claim before Host.ask_to_exit(_) { rules.has_fresh_busy_periods() }
  claim before Host.kill(id) { rules.has_had_its_time(id, old @current, policy) }
  claim before Marks.follow(_, reading, pool) { rules.was_seen_after(pool, reading) }
  claim before Marks.tidy(_, pool, asked) { rules.may_tidy_marks(pool, asked, old @current) }

  @announcements.reload() catch e { @troubles.push("keeping the last good busy periods: {e}") }

  // The marks are read first, so that the look has any worker that one was made for.
  reading = @read_marks()
  pool = @look(policy) else return policy.interval
  watched_for = @note_time(pool.now)
  @follow_marks(reading, pool)
  @tell_of_checks()
  @vacancies.record(pool, @current, policy)
  @follow_turn(pool, policy)
  @kill_if_due(pool, policy)

  @meter.record(pool, policy)
  periods = @announcements.periods()
  prospects = @plan(pool, periods, policy, watched_for)
  for message in @reporter.note_plan(prospects, pool, policy) { @output.say(message) }

  // No turn has begun or been taken back so far.
  prove rules.is_kept_or_ended(@current, old @current, policy)
  if @unsent_turn(pool) is some(unsent) {
    @send_or_take_back(unsent, pool, periods, policy, watched_for)
  } else if outlook.due(prospects, pool.date) is some(id)
      and turn.may_ask(pool, id, policy, periods) {
    @begin_turn(id, pool, policy)
  }

  if reading is not none { @troubles.extend(@marks.tidy(pool, @leaving())) }
  @time_to_next_round(prospects, pool, periods, policy)
}

// Returns how long it has been since this run's first look.
fn Watch.note_time(edit self, now: Uptime) -> Duration {
  first_look = @first_look else now
  @first_look = first_look
  now - first_look
}

fn Watch.plan(
  self,
  pool: Pool,
  periods: [Period],
  policy: Policy,
  watched_for: Duration,
) -> List<Prospect> {
  Situation {
    pool,
    meter: @meter,
    policy,
    current: @current,
    periods,
    marked: @marked,
    watched_for,
  }.prospects()
}

// A kill doesn't wait for the next interval.
fn Watch.time_to_next_round(
  self,
  prospects: [Prospect],
  pool: Pool,
  periods: [Period],
  policy: Policy,
) -> Duration {
  pause = outlook.time_to_next_look(prospects, pool.date, periods, policy)
  time_left = @current?.time_until_kill(pool, policy) else return pause
  if time_left > 0s { min(pause, time_left) } else { pause }
}

fn Watch.read_marks(edit self) -> Reading? {
  @marks.read() catch e {
    @troubles.push("can't read the marks: {e}")
    none
  }
}

fn Watch.follow_marks(edit self, reading: Reading?, pool: Pool) {
  @marked.clear()
  for message in @marks.follow(reading else return, pool) { @output.say(message) }
  @marked = @marks.workers()
}

fn Watch.tell_of_checks(edit self) {
  news = Checks.take_news()
  for message in news.messages { @output.say(message) }
  @troubles.extend(news.troubles)
}

// Ends the current turn if its replacement is ready.
fn Watch.follow_turn(edit self, pool: Pool, policy: Policy) {
  // A turn that outlasts its place in the plan is a trouble, whatever is holding it up.
  claim if @current is some(unfinished)
      and pool.now - unfinished.began > policy.handover + policy.warmup + policy.interval {
    @troubles.size > (old @troubles).size
  }

  // Whatever a look adds to the turn is saved for a later run.
  claim if @current is some(later) and @current != old @current {
    any Watch.save(_, saved) returned _ { saved == later }
  }

  earlier = @current else return
  current = earlier.grown_to(@vacancies.pool_size(pool)).after_look(pool, policy)
  @current = current
  if current != earlier { _ = @save(current) }

  pid = current.worker.pid
  is_overdue = current.is_handover_overdue(pool.now, policy)
  match current.stage(pool, policy) {
    :exiting => if is_overdue {
      state = if current.was_asked() { "hasn't exited" } else { "may not have been asked" }
      @troubles.push("worker {pid} {state}, and the others are waiting")
    }
    :unreplaced => if is_overdue {
      @troubles.push("worker {pid} hasn't been replaced, and the others are waiting")
    }
    :warming(_) => if pool.now - current.began > policy.turn_length() {
      @troubles.push("worker {pid}'s replacement isn't ready, and the others are waiting")
    }
    :confirmed(replacement) => {
      @output.say("worker {replacement.id.pid} is ready in place of {pid}")
      @current = none
      @clear_logbook()
    }
  }
}

fn Watch.kill_if_due(edit self, pool: Pool, policy: Policy) {
  current = @current else return
  time_left = current.time_until_kill(pool, policy) else return
  if time_left > 0s { return }
  match Host.kill(current.worker) {
    :killed => @output.say("killed worker {current.worker.pid}")
    :gone => return
    :failed(reason) => fail Stop.cannot_signal(current.worker.pid, reason)
  }

  killed = Turn { ..current, request: :killed(current.asked_by()) }
  @current = killed
  _ = @save(killed)
}

// If the worker isn't asked after all, the record goes back to what it was.
fn Watch.begin_turn(edit self, id: ProcessId, pool: Pool, policy: Policy) {
  claim identical(@current, old @current)
    or (succeeds
      and @current is some(next)
      and next.worker == id
      and next.began == pool.now
      and next.was_asked()
      and if old @current is some(earlier) {
        turn.shows_bad_replacement(pool, earlier, id, policy)
      })

  if copy @current is some(unfinished) {
    next = unfinished.pass_on(id, pool, @vacancies.pool_size(pool), policy) else return
    if not @ask(next, pool, policy) { _ = @save(unfinished) }
  } else if not @ask(Turn.begin(id, pool, @vacancies.pool_size(pool)), pool, policy) {
    @clear_logbook()
  }
}

// Returns the current turn if its worker is still there, and an earlier run died before it could
// note that it had asked.
fn Watch.unsent_turn(self, pool: Pool) -> Turn? {
  current = try @current
  if current.was_asked() or pool.find(current.worker) is none { none } else { current }
}

// A request that can't be sent mustn't hold up the others for more than a handover.
fn Watch.send_or_take_back(
  edit self,
  unsent: Turn,
  pool: Pool,
  periods: [Period],
  policy: Policy,
  watched_for: Duration,
) {
  if watched_for < policy.handover or turn.may_ask(pool, unsent.worker, policy, periods) {
    _ = @ask(unsent, pool, policy)
  } else {
    @take_back(unsent)
  }
}

fn Watch.take_back(edit self, unsent: Turn) {
  claim identical(@current, unsent.passed_from())

  @output.say("worker {unsent.worker.pid} is taken as never asked")
  @current = unsent.passed_from()
  if @current is some(earlier) { _ = @save(earlier) } else { @clear_logbook() }
}

// Returns whether the worker was asked to exit.
fn Watch.ask(edit self, next: Turn, planned: Pool, policy: Policy) -> Bool {
  claim identical(@current, old @current) or (succeeds and result and @current?.was_asked() == true)

  @print(0s)  // An overrun is told at once, and the save may be slow.
  if not @save(next) { return false }
  if @marked.has(next.worker) and @marks.is_withdrawn(next.worker.pid) { return false }

  // Saving and printing can stall for a long time on a machine that's short of memory. So this
  // looks again, and nothing slow comes between that and the signal.
  pool = @look(policy) else return false
  if pool.health_of(next.worker, policy) != planned.health_of(next.worker, policy) { return false }
  if not turn.may_ask(pool, next.worker, policy, @announcements.periods()) { return false }
  asked_by = match Host.ask_to_exit(next.worker) {
    :asked(time) => time
    :gone => return false
    :failed(reason) => fail Stop.cannot_signal(next.worker.pid, reason)
  }

  Checks.excuse(next.worker)
  asked = Turn { ..next, request: :sent(asked_by) }
  @current = asked
  _ = @save(asked)
  @output.say("asked worker {next.worker.pid} to exit")
  true
}

fn Watch.save(edit self, current: Turn) -> Bool {
  @logbook.save(current) catch e {
    @troubles.push("can't record the retirement of worker {current.worker.pid}: {e}")
    return false
  }

  true
}

fn Watch.clear_logbook(edit self) {
  @logbook.clear() catch e {
    @troubles.push("can't remove the record of a retirement: {e}")
  }
}

fn Watch.leaving(self) -> ProcessId? {
  if @current is some(exit) and exit.was_asked() { exit.worker } else { none }
}

fn Watch.look(edit self, policy: Policy) -> Pool? {
  leaving = @leaving()
  match Host.look(leaving) {
    :seen(pool) => {
      Checks.follow(pool, policy)
      if leaving is some(id) { Checks.excuse(id) }
      return pool
    }
    :supervisor_gone => fail Stop.supervisor_gone
    :failed(reason) => @troubles.push("can't see the workers: {reason}")
    :timed_out | :canceled | :malformed => @troubles.push("can't see the workers")
  }

  none
}
