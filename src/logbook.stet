// Keeps the current turn in a file. A worker that has been asked to exit looks like any other, so
// without this a later run would count it as ready.
import io
import json { Json }
import time
import ./pool { Pid, ProcessId }
import ./turn { Refill, Request, Turn }

// A turn as the file has it. Files from every older version have to load.
data Entry {
  pid: Pid,
  start_ticks: Size,
  began_ms: time.Milliseconds,
  pool_size: Size,
  was_asked: Bool,
  // Older files lack the rest.
  last_seen_ms: time.Milliseconds? = none,
  asked_by_ms: time.Milliseconds? = none,
  was_killed: Bool = false,
  also_awaited: List<ProcessId> = [],
  stand_in: ProcessId? = none,
  replaced_by_ms: time.Milliseconds? = none,
  was_full: Bool = false,
  passed_from: Box<Entry>? = none,
}

Entry is Json { is_saved = true }

pub data Damaged { file: Path, cause: json.Error }

Damaged is Shown {
  fn text(self) -> LogLine {
    "can't read the retirement that's saved in {@file}: {@cause}"
  }
}

pub type Logbook { file: Path }

// The name says which boot and which supervisor the file is about. So a run never reads one that a
// power failure may have damaged, and saves needn't wait for the disk.
pub fn Logbook.new(folder: Path, boot_id: Str, supervisor: ProcessId) -> Logbook {
  Logbook { file: "{folder}/turn-{boot_id}-{supervisor.pid}-{supervisor.start_ticks}.json" }
}

pub fn Logbook.load(self) -> Turn? {
  saved = io.read(@file) catch io.Error { reason: :missing, .. } { return none }
  entry = json.decode_saved<Entry>(saved) catch cause { fail Damaged { file: @file, cause } }
  turn_of(entry)
}

fn turn_of(entry: Entry) -> Turn {
  Turn {
    worker: ProcessId { pid: entry.pid, start_ticks: entry.start_ticks },
    began: entry.began_ms,
    pool_size: entry.pool_size,
    lingered_until: entry.last_seen_ms else entry.began_ms,
    request: request_of(entry),
    also_awaited: entry.also_awaited,
    stand_in: entry.stand_in,
    refill: refill_of(entry),
  }
}

fn request_of(entry: Entry) -> Request {
  if not entry.was_asked {
    :recorded(entry.passed_from.map(earlier => Box.of(turn_of(earlier.value))))
  } else if entry.was_killed {
    :killed(entry.asked_by_ms)
  } else {
    :sent(entry.asked_by_ms)
  }
}

fn refill_of(entry: Entry) -> Refill {
  time = entry.replaced_by_ms else return :not_due
  if entry.was_full { :done(time) } else { :awaited(time) }
}

pub fn Logbook.save(self, current: Turn) {
  io.save(@file, json.encode_deep(entry_of(current)), durable: false)
}

fn entry_of(current: Turn) -> Entry {
  Entry {
    pid: current.worker.pid,
    start_ticks: current.worker.start_ticks,
    began_ms: current.began,
    pool_size: current.pool_size,
    was_asked: current.was_asked(),
    last_seen_ms: current.lingered_until,
    // The file drops any part of a millisecond, which mustn't bring a kill forward.
    asked_by_ms: current.asked_by().map(time => Duration.from_ms(time.micros().ceil_div(1000))),
    was_killed: current.request is :killed(_),
    also_awaited: current.also_awaited,
    stand_in: current.stand_in,
    replaced_by_ms: current.refill.cutoff(),
    was_full: current.refill is :done(_),
    passed_from: current.passed_from().map(earlier => Box.of(entry_of(earlier))),
  }
}

pub fn Logbook.clear(self) { io.remove(@file, durable: false) }
