// Values that several modules' tests share.
import ./policy { Policy }
import ./pool { Pid, Pool, ProcessId, Result, Worker }
import ./turn { Turn }

// A turn takes 71 s.
pub fn usual_policy() -> Policy {
  Policy {
    minimum: 2,
    ceiling: 1000 << 20,
    warmup: 1m,
    handover: 10s,
    margin: 2m,
    window: 5m,
    interval: 1s,
  }
}

pub fn checking_policy() -> Policy { Policy { ..usual_policy(), check_every: 5s } }

pub fn checked(base: Worker, began: Duration, failing_since: Duration? = none) -> Worker {
  Worker { ..base, result: Result { began, failing_since } }
}

pub fn id(pid: Pid) -> ProcessId { ProcessId { pid, start_ticks: 0 } }

pub fn worker(pid: Pid, started: Duration = 0s, megabytes: Size = 100) -> Worker {
  Worker { id: id(pid), started, memory: megabytes << 20 }
}

// The machine booted at the start of 1970, so that dates are easy to read.
pub fn pool_at(now: Duration, workers: List<Worker>) -> Pool {
  Pool { now, date: Moment.epoch() + now, workers }
}

pub fn three_old() -> List<Worker> { [worker(1), worker(2), worker(3)] }

// Worker 1 of three was asked at 100 s, and was still there at 105 s.
pub fn first_turn() -> Turn {
  Turn { ..Turn.begin(id(1), pool_at(100s, three_old())), lingered_until: 105s }
}

// These were last checked at 300 s.
pub fn passing(pid: Int, started: Duration = 0s) -> Worker { checked(worker(pid, started), 300s) }

pub fn failing(pid: Int, started: Duration = 0s) -> Worker {
  checked(worker(pid, started), 300s, 290s)
}

// What /proc/PID/stat holds.
pub fn stat_line(
  pid: Int,
  parent: Int,
  state: Str = "S",
  name: Str = "worker",
  flags: Int = 0,
  start_ticks: Int = 500,
  pages: Int = 409,
) -> Text {
  "{pid} ({name}) {state} {parent} 7 7 0 -1 {flags} 101 0 0 0 0 0 0 0 20 0 1 0 "
    + "{start_ticks} 3133440 {pages} 0 0\n"
}
