// Runs the operator's check on each worker, in tasks beside the watch, and keeps the results.
import exec
import system
import tasks
import ./policy { Policy, Span }
import ./pool { Pid, Pool, ProcessId, Result, Uptime, uptime }

pub shared port Checks = Board { latest, follow, excuse, take_news, next_due, begin, finish }

default Checks = Board.new()

// Woken whenever a check may have become due sooner.
const changed = tasks.Notify.new()

type Outcome = passed | failed(Text) | not_started(Text)
type Progress = due(Uptime) | running(Uptime) | excused

data Check { worker: ProcessId, began: Uptime }

// What the operator has yet to be told.
pub data News { messages: List<Text> = [], troubles: List<Text> = [] }

data Record {
  progress: Progress,
  result: Result? = none,
  news: News = News {},
  // The trouble with its last check, which is news again until another starts.
  trouble: Text? = none,
}

// A record for each worker of the last look that wasn't suspended.
pub type Board { records: Map<ProcessId, Record> = Map() }

pub fn Board.new() -> Board { Board {} }

fn Board.latest(self, worker: ProcessId) -> Result? { @records.get(worker)?.result }

fn Board.follow(edit self, pool: Pool, policy: Policy) {
  // A worker only ever has its own result, and only until it goes or is suspended.
  claim every id, record in @records {
    if record.result is not none { (old self).latest(id) == record.result }
  }

  claim if policy.check_every is not none {
    every id, _ in @records {
      any worker in pool.workers { worker.id == id and not worker.is_stopped }
    }
  }

  if policy.check_every is none { return }
  running = pool.workers.filter(worker => not worker.is_stopped)
  ids = Set.of(running.map(worker => worker.id))
  @records.retain((id, _) => ids.has(id))
  for worker in running {
    _ = @records.get_or_insert(worker.id, Record { progress: :due(worker.started + policy.warmup) })
  }

  changed.wake_all()
}

// A worker that has been asked to exit isn't checked, and a check that's running doesn't count.
fn Board.excuse(edit self, worker: ProcessId) {
  if edit @records.get(worker) is some(record) {
    record.progress = :excused
    record.trouble = none
  }
}

// A check also fails because its worker has just exited or been suspended. Taking the news after
// a look leaves those out.
fn Board.take_news(edit self) -> News {
  var all = News {}
  for _, edit record in @records {
    news = replace(edit record.news, News {})
    all.messages.extend(news.messages)
    for trouble in news.troubles { _ = all.troubles.push_unique(trouble) }
    if record.trouble is some(trouble) { record.news.troubles.push(trouble) }
  }

  all
}

fn Board.next_due(self) -> (ProcessId, Uptime)? {
  var next: (ProcessId, Uptime)? = none
  for worker, record in @records {
    if record.progress is :due(time) and not (next is some((_, sooner)) and sooner <= time) {
      next = (worker, time)
    }
  }

  next
}

fn Board.begin(edit self, check: Check) {
  if edit @records.get(check.worker) is some(record) { record.progress = :running(check.began) }
}

fn Board.finish(edit self, check: Check, outcome: Outcome, now: Uptime, period: Span) {
  claim every id: ProcessId {
    @latest(id) == (old self).latest(id)
      or (id == check.worker
        and @latest(id) is some(latest)
        and latest.began == check.began
        and (latest.failing_since is none) == (outcome is :passed))
  }

  edit record = @records.get(check.worker) else return
  if record.progress != :running(check.began) { return }
  record.progress = :due(check.began + period)
  record.note(check, outcome, now, period)
  changed.wake_all()
}

fn Record.note(edit self, check: Check, outcome: Outcome, now: Uptime, period: Span) {
  failing_since = if @result is some(last) and last.is_current(now, period) {
    last.failing_since
  } else {
    none
  }

  pid = check.worker.pid
  @trouble = none
  match outcome {
    :passed => {
      if failing_since is not none {
        @news.messages.push("worker {pid} is passing its check again")
      }

      @result = Result { began: check.began, failing_since: none }
    }
    :failed(reason) => {
      if failing_since is none {
        @news.messages.push("warning: worker {pid} is failing its check: {reason}")
      }

      @result = Result { began: check.began, failing_since: failing_since else now }
    }
    :not_started(reason) => {
      trouble = "can't start the check: {reason}"
      _ = @news.troubles.push_unique(trouble)
      @trouble = trouble
    }
  }
}

fn command(program: system.Setting, pid: Pid) -> exec.Command { "{program} {pid}" }

// Fails if the program is missing, or isn't executable.
pub fn find(program: system.Setting) { exec.check_exists(command(program, 1)) }

// Runs until it's canceled.
pub fn run(program: system.Setting, period: Span) {
  claim never uses Stdout
  claim never uses Log

  tasks.workers(max_tasks: tasks.unlimited, next_check, check => {
    claim before Checks.finish(finished, filed, _, _) {
      last perform(_, performed, _) returned found and performed == finished and found == filed
    }

    outcome = perform(program, check, period)
    Checks.finish(check, outcome, uptime(), period)
  })
}

fn next_check() -> tasks.Next<Check> {
  // Starting a process holds up every task. So the watch gets its chance between any two.
  while tasks.sleep(0s) is :woke {
    now = uptime()
    match Checks.next_due() {
      some((worker, due)) if due <= now => {
        check = Check { worker, began: now }
        Checks.begin(check)
        return :ok(check)
      }
      some((_, due)) => _ = changed.wait(due - now)
      none => _ = changed.wait()
    }
  }

  :done
}

fn perform(program: system.Setting, check: Check, period: Span) -> Outcome {
  claim (result is :passed) == (exec.wait_for_end returned :exited(0))

  // Dropping the child kills it if it's still running, along with its group.
  child = match exec.start(command(program, check.worker.pid), exec.Start { group: :new_group }) {
    :started(started) => started
    :not_runnable => return :not_started("it isn't a program")
    :failed(e) => return :not_started("{e}")
  }

  match tasks.limit_waits(check.began + period - uptime(), () => exec.wait_for_end(child)) {
    :exited(0) => :passed
    :exited(code) => :failed("it exited with {code}")
    :killed(signal) => :failed("it was ended by signal {signal}")
    :timed_out | :gone => :failed("it didn't finish within {period}")
  }
}
