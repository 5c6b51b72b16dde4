// The operator's marks, which are files named retire-PID. A file only names a pid, so this keeps
// track of which worker each is for.
import file_details
import io
import system { FileTime }
import ./pool { Pid, Pool, ProcessId, Worker }

// The marks that were in the folder, and when each was last modified.
pub data Reading { began: Moment, files: Map<Pid, Moment> }

data Mark { modified: Moment, worker: ProcessId? }

pub type Marks { folder: Path, known: Map<Pid, Mark> = Map(), read_at: Moment? = none }

pub fn Marks.new(folder: Path) -> Marks { Marks { folder } }

fn Marks.file(self, pid: Pid) -> Path { "{@folder}/retire-{pid}" }

fn marked_pid(name: Str) -> Pid? {
  digits = try name.strip_prefix("retire-")
  pid = try Pid.of(try digits.to_int())
  if digits == "{pid}" { pid } else { none }
}

pub fn Marks.read(self) -> Reading {
  var reading = Reading { began: Clock.now(), files: Map() }
  names = io.list_names(@folder) catch io.Error { reason: :missing | :not_folder, .. } { [] }
  for pid in names.filter_map(name => marked_pid(name)) {
    if @modified(pid) is some(date) { reading.files[pid] = date }
  }

  reading
}

fn Marks.modified(self, pid: Pid) -> Moment? {
  file_details.metadata(@file(pid), follow: false)?.modified.moment()
}

// If that can't be told, the last reading stands.
pub fn Marks.is_withdrawn(self, pid: Pid) -> Bool {
  (@modified(pid) is none) catch _ { false }
}

// Linux dates both a file and a process by the tick, so a mark can seem a little older than its
// worker.
const dating_error = 30ms

fn had_started(worker: Worker, date: Moment, pool: Pool) -> Bool {
  pool.date_of(worker.started) <= date + dating_error
}

spec fn was_running(id: ProcessId, date: Moment, pool: Pool) -> Bool {
  any worker in pool.workers {
    worker.id == id and pool.date + (worker.started - pool.now) <= date + 30ms
  }
}

// Takes a reading and the look that came after it. Returns a message for each new mark.
pub fn Marks.follow(edit self, reading: Reading, pool: Pool) -> List<Text> {
  // A mark keeps its worker, unless its file has changed. It's then for one that had started by
  // then.
  claim every pid, mark in @known {
    reading.files.get(pid) == mark.modified
      and if mark.worker is some(id) {
        (old @known).get(pid)?.worker == id
          or ((old @known).get(pid)?.modified != mark.modified
            and id.pid == pid
            and (was_running(id, mark.modified, pool)
              or (old @read_at is some(date) and was_running(id, date, pool))))
      }
  }

  // No file is overlooked, and one that hasn't changed means what it did.
  claim every pid, modified in reading.files {
    @known.has(pid)
      and if (old @known).get(pid) is some(mark) and mark.modified == modified {
        @known.get(pid) == mark
      }
  }

  var messages = List<Text>()
  before = replace(edit @known, Map())
  for pid, modified in reading.files {
    earlier = before.get(pid)
    if earlier is some(mark) and mark.modified == modified {
      @known[pid] = mark
      continue
    }

    // A file that's moved or copied in may bring an old date with it.
    made = max(modified, @read_at else modified)
    var mark = Mark { modified, worker: none }
    match pool.workers.first_where(worker => worker.id.pid == pid) {
      some(worker) if worker.id == earlier?.worker => mark.worker = worker.id
      some(worker) if had_started(worker, made, pool) => {
        mark.worker = worker.id
        messages.push("worker {pid} is marked for retirement")
      }
      some(_) => messages.push("warning: {pid} isn't a worker that was running when it was marked")
      none => messages.push("warning: {pid} isn't a worker")
    }

    @known[pid] = mark
  }

  @read_at = reading.began
  messages
}

// Returns the workers that marks are for, though they may have been asked or have gone.
pub fn Marks.workers(self) -> Set<ProcessId> { Set.of(@known.filter_map((_, mark) => mark.worker)) }

// Removes each mark unless its worker is in the pool and hasn't been asked. Returns any troubles.
pub fn Marks.tidy(edit self, pool: Pool, asked: ProcessId?) -> List<Text> {
  claim never uses files except [Marks.remove, Marks.redate]
  claim never uses io.remove except [Marks.remove]
  claim before Marks.remove(_, pid) {
    (old @known).get(pid) is some(mark) and every worker in pool.workers {
      if worker.id == mark.worker { worker.id == asked }
    }
  }

  var troubles = List<Text>()
  for pid, mark in copy @known {
    if mark.worker is some(id) and id != asked and pool.find(id) is some(worker) {
      if had_started(worker, mark.modified, pool) { continue }
      @redate(pid, pool.date) catch e {
        troubles.push("a restart would lose the mark for {pid}: {e}")
      }
    } else {
      @remove(pid) catch e { troubles.push("can't remove the mark for {pid}: {e}") }
    }
  }

  troubles
}

// A later run has only the file's date to tell it who was marked.
fn Marks.redate(self, pid: Pid, date: Moment) {
  time = FileTime.of(date)
  file_details.set_times(@file(pid), time, time) catch io.Error { reason: :missing, .. } {}
}

// One that stays is still known, so it's never taken for a new mark.
fn Marks.remove(edit self, pid: Pid) {
  io.remove(@file(pid), durable: false)
  _ = @known.swap_remove(pid)
}
