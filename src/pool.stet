// The supervisor's workers, as seen at one moment, and which of them are ready.
import unix
import ./policy { Policy }

// A time, counted from the machine's boot. Linux dates processes by this clock, and setting the
// date doesn't move it.
pub type Uptime = Duration

pub fn uptime() -> Uptime { Process.read_clock(:since_boot) / 1000 * 1us }

pub type Pid = Int where 1 <= it

// Pids are reused, so it takes the start time, in the kernel's ticks, to name a process for good.
pub data ProcessId { pid: Pid, start_ticks: Size }

// The result of a check. A failure says when the unbroken run of failures began.
pub data Result { began: Uptime, failing_since: Uptime? }

pub fn Result.is_current(self, now: Uptime, period: Duration) -> Bool {
  now.micros() - @began.micros() < period.micros() * 3
}

pub data Worker {
  id: ProcessId,
  started: Uptime,
  memory: Size,              // resident bytes
  is_stopped: Bool = false,  // suspended by a signal or a debugger
  result: Result? = none,    // its latest, which may have lapsed
}

pub data Pool { now: Uptime, date: Moment, workers: List<Worker> }

// Everything that the program sees of its workers, or does to them.
pub port Host {
  // `leaving` has been asked to exit. It's in the pool until it does, however it has changed.
  look(leaving: ProcessId?) within forever -> seen(Pool) | supervisor_gone | failed(Text)

  // The time is no earlier than the request.
  ask_to_exit(id: ProcessId) -> asked(Uptime) | gone | failed(Text)
  kill(id: ProcessId) -> killed | gone | failed(Text)
}

// Without checks, every worker that has warmed up is taken to be passing.
pub type Health = warming | unchecked | failing(since: Uptime) | passing

pub fn Worker.health(self, now: Uptime, policy: Policy) -> Health {
  claim if result is not :warming { now.micros() >= @started.micros() + policy.warmup.micros() }

  if now.micros() - @started.micros() < policy.warmup.micros() { return :warming }
  period = policy.check_every else return :passing
  latest = @result else return :unchecked
  if @is_stopped or not latest.is_current(now, period) { return :unchecked }
  if latest.failing_since is some(since) { :failing(since) } else { :passing }
}

pub fn Worker.is_ready(self, now: Uptime, policy: Policy) -> Bool {
  claim if result { now.micros() >= @started.micros() + policy.warmup.micros() }

  not @is_stopped and @health(now, policy) is :passing
}

pub fn Worker.is_failing(self, now: Uptime, policy: Policy) -> Bool {
  @health(now, policy) is :failing(_)
}

pub fn Pool.find(self, id: ProcessId) -> Worker? { @workers.first_where(worker => worker.id == id) }

pub fn Pool.health_of(self, id: ProcessId, policy: Policy) -> Health? {
  @find(id)?.health(@now, policy)
}

pub fn Pool.date_of(self, time: Uptime) -> Moment { @date + (time - @now) }
