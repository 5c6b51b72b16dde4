// Finds a supervisor's workers in Linux's /proc, and signals them.
import io
import unix
import ./checks { Checks }
import ./pool { Host, Pid, Pool, ProcessId, Worker, uptime }

// The unit of times in /proc, which doesn't depend on the kernel's own timer.
const tick = 10ms

// PF_EXITING. A large process may take seconds to free its memory before it becomes a zombie.
const exiting_flag = 4

// What's needed from /proc/PID/stat.
data Stat {
  parent: Size,
  start_ticks: Size,
  resident_pages: Size,
  is_stopped: Bool,
  has_exited: Bool,
}

pub data Unreadable { pid: Pid }

Unreadable is Shown {
  fn text(self) -> LogLine { "/proc/{@pid}/stat isn't in Linux's format" }
}

fn parse_stat(line: [u8]) -> Stat? {
  // The second field is the process's name in parentheses. It can hold any bytes, even ") ".
  (_, some(after_name)) = line.cut_last(')') else return none
  fields = after_name.words().list()

  // Fields have the numbers that proc(5) gives them.
  state = try fields.get(0)
  flags = try number_in(fields, 9)
  Stat {
    parent: try number_in(fields, 4),
    start_ticks: try number_in(fields, 22),
    resident_pages: try number_in(fields, 24),
    is_stopped: state == "T" or state == "t",
    has_exited: state == "Z" or state == "X" or (flags & exiting_flag) != 0,
  }
}

fn number_in(fields_from_third: [[u8]], field: Int) -> Size? {
  Size.of(try (try fields_from_third.get(field - 3)).to_int())
}

// Returns none if the process has gone, which it may do even in the middle of the read, or if the
// system hides it from this user.
fn read_process_file(pid: Pid, name: Str) -> List<u8>? {
  io.read("/proc/{pid}/{name}") catch e {
    if e.reason is :missing | :denied or not io.exists("/proc/{pid}") { return none }
    fail e
  }
}

// Returns none unless the process is alive.
fn read_stat(pid: Pid) -> Stat? {
  stat = parse_stat(try read_process_file(pid, "stat")) else fail Unreadable { pid }
  if stat.has_exited { none } else { stat }
}

pub fn identify(pid: Pid) -> ProcessId? {
  ProcessId { pid, start_ticks: (try read_stat(pid)).start_ticks }
}

// Changes at every boot, which pids and start times don't.
pub fn boot_id() -> Text { io.read_text("/proc/sys/kernel/random/boot_id").trim() }

// Whether /proc has shown this very process as a live child of `parent`, and no younger than it's
// taken to be.
spec fn was_read_as_child(worker: Worker, parent: Pid) -> Bool {
  any read_stat(pid) returned some(stat) {
    worker.id == ProcessId { pid, start_ticks: stat.start_ticks }
      and stat.parent == parent
      and not stat.has_exited
      and stat.is_stopped == worker.is_stopped
      and worker.started >= 10ms * (stat.start_ticks + 1)
  }
}

// The workers are the supervisor's children whose command line has `command_part` in it, apart from
// the orphans that it has adopted.
pub data Linux {
  supervisor: ProcessId,
  command_part: Text,
  page_bytes: Int,
  signal: unix.SignalKind,
  outsiders: Set<ProcessId> = Set(),  // the processes that a look has seen with another parent
}

pub Linux is Host {
  fn look(edit self, leaving: ProcessId?) -> Host.look {
    claim if result is :seen(pool) {
      every worker in pool.workers { not (old @outsiders).has(worker.id) }
    }

    claim if result is :seen(pool) {
      (every worker in pool.workers { was_read_as_child(worker, @supervisor.pid) })
        and last identify(pid) returned some(found)
        and pid == @supervisor.pid
        and found == @supervisor
    }

    pool = @scan(leaving) catch e { return :failed("{e}") }

    // Asking afterward shows that its pid meant the same process all through the scan.
    supervisor = identify(@supervisor.pid) catch e { return :failed("{e}") }
    if supervisor == @supervisor { :seen(pool) } else { :supervisor_gone }
  }

  fn ask_to_exit(self, id: ProcessId) -> Host.ask_to_exit {
    claim ProcessControl.signal_exact.calls.size <= 1
    claim before ProcessControl.signal_exact(pid, start_ticks, signal) {
      pid == id.pid and start_ticks == id.start_ticks and signal == @signal
    }

    claim (result is :asked(_)) == (ProcessControl.signal_exact returned :done)
    claim before uptime() { ProcessControl.signal_exact returned :done }
    claim if result is :asked(time) { last uptime returned now and now == time }

    match ProcessControl.signal_exact(id.pid, id.start_ticks, @signal) {
      :done => :asked(uptime())
      :failed(:missing) => :gone
      :failed(e) => :failed("{e}")
    }
  }

  fn kill(self, id: ProcessId) -> Host.kill {
    claim before ProcessControl.signal_exact(pid, start_ticks, signal) {
      pid == id.pid and start_ticks == id.start_ticks and signal is :kill
    }

    match ProcessControl.signal_exact(id.pid, id.start_ticks, :kill) {
      :done => :killed
      :failed(:missing) => :gone
      :failed(e) => :failed("{e}")
    }
  }
}

fn Linux.scan(edit self, leaving: ProcessId?) -> Pool {
  // An outsider is remembered for as long as its pid is in use.
  claim every id in old @outsiders {
    @outsiders.has(id) or last listed_pids returned pids and not pids.has(id.pid)
  }

  claim if succeeds {
    every worker in result.workers {
      was_read_as_child(worker, @supervisor.pid) and not (old @outsiders).has(worker.id)
    }
  }

  // The clock is read first, so that a slow scan can't make a worker seem older than it was.
  var pool = Pool { now: uptime(), date: Clock.now(), workers: [] }

  own_pids = own_lineage()
  pids = listed_pids()
  for pid in pids {
    invariant every id in old @outsiders { @outsiders.has(id) }
    invariant every worker in pool.workers {
      was_read_as_child(worker, @supervisor.pid) and not (old @outsiders).has(worker.id)
    }

    worker = @read_worker(pid, leaving) else continue
    if not own_pids.has(pid) { pool.workers.push(worker) }
  }

  // One that's listed but couldn't be read may be back at the next look.
  @outsiders.retain(id => pids.has(id.pid))
  pool
}

fn listed_pids() -> Set<Pid> {
  Set.of(io.list_names("/proc").filter_map(name => Pid.of(try name.to_int())))
}

// This process and its ancestors. The same supervisor may be running it through a shell, sudo and
// the like, whose command lines all have `command_part` in them.
fn own_lineage() -> Set<Int> {
  var pids = Set.of([Process.pid()]), next = Process.identity().parent
  while Pid.of(next) is some(pid) and pids.add(pid) {
    stat = read_stat(pid) else break
    next = stat.parent
  }

  pids
}

fn Linux.read_worker(edit self, pid: Pid, leaving: ProcessId?) -> Worker? {
  claim if succeeds and result is some(worker) {
    was_read_as_child(worker, @supervisor.pid) and not (old @outsiders).has(worker.id)
  }

  claim if succeeds and result is some(worker) {
    last Checks.latest(id) returned latest and id == worker.id and latest == worker.result
  }

  claim every id in old @outsiders { @outsiders.has(id) }
  claim every read_stat(_) returned found {
    if found is some(stat) and stat.parent != @supervisor.pid {
      @outsiders.has(ProcessId { pid, start_ticks: stat.start_ticks })
    }
  }

  stat = try read_stat(pid)
  id = ProcessId { pid, start_ticks: stat.start_ticks }
  if stat.parent != @supervisor.pid { @outsiders.add(id) }
  if @outsiders.has(id) { return none }

  // A worker may change its command line as it shuts down.
  if id != leaving and not @has_matching_command(pid) { return none }
  Worker {
    id,
    // The kernel rounds down, which could end a warmup early.
    started: tick * (stat.start_ticks + 1),
    memory: stat.resident_pages * @page_bytes,
    is_stopped: stat.is_stopped,
    result: Checks.latest(id),
  }
}

fn Linux.has_matching_command(self, pid: Pid) -> Bool {
  if @command_part.is_empty() { return true }
  arguments = read_process_file(pid, "cmdline") else return false
  arguments.replace("\0", " ").contains(@command_part)
}
