// A pretend supervisor with leaking workers. It keeps its own account of what happens to them, and
// calls none of the program's rules.
import ./excuses { Excuses }
import ../pool { Host, Pool, ProcessId, Worker }

// Times are in seconds since the night began, and memory is in megabytes.
pub const warmup_seconds = 60
pub const ceiling = 1000

pub data Process {
  pid: Int,
  started: Int,
  memory: Int,
  leak: Int,  // each second
  exits_at: Int? = none,
  was_asked: Bool = false,
  is_stopped: Bool = false,
}

pub data Request {
  at: Int,
  pid: Int,
  others_ready: Int,
  others_exiting: Int,
  is_excused: Bool,  // Another worker's replacement may end its turn.
  // Other workers that had been asked, and had no ready replacement yet.
  unfinished: Int,
}

pub data Kill { at: Int, pid: Int }

// A worker that was killed at the ceiling.
pub data Overrun { at: Int, process: Process }

data Vacancy { filled_at: Int, leak: Int, was_asked: Bool }

pub shared type Newsroom {
  pub processes: List<Process>,
  pub ends_at: Int = 0,  // when the supervisor seems to exit
  pub exit_seconds: Int = 3,
  pub dying_seconds: Int = 0,  // after a kill
  pub restart_seconds: Int = 2,
  pub leaks_while_exiting: Bool = true,
  // Whether an asked worker's replacement is due from the request, and not from the exit.
  pub replaces_early: Bool = false,
  pub requests: List<Request> = [],
  pub kills: List<Kill> = [],
  pub overran: List<Overrun> = [],
  pub now: Int = 0,
  excuses: Excuses = Excuses.new(),
  began: MonotonicTime? = none,
  vacancies: List<Vacancy> = [],
  replacements: List<Int> = [],  // when each asked worker's replacement started
  next_pid: Int = 101,
}

// Takes each worker's memory and leak. They have the pids 11, 12 and so on, and are all ready.
pub fn Newsroom.new(workers: [(Int, Int)]) -> Newsroom {
  processes = List.filled_by(workers.size, i => {
    Process { pid: 11 + i, started: -1000, memory: workers[i].0, leak: workers[i].1 }
  })

  Newsroom { processes }
}

fn Newsroom.catch_up(edit self, clock: MonotonicTime) {
  began = @began else clock
  @began = began
  while @now < (clock - began).seconds() { @pass_a_second() }
}

fn Newsroom.open_vacancy(edit self, process: Process) {
  @excuses.note_death(@now)
  filled_at = @now + @restart_seconds
  @vacancies.push(Vacancy { filled_at, leak: process.leak, was_asked: process.was_asked })
}

fn Newsroom.pass_a_second(edit self) {
  @now += 1
  var survivors = List<Process>()
  for process in copy @processes {
    is_leaking = not process.is_stopped and (@leaks_while_exiting or not process.was_asked)
    memory = process.memory + if is_leaking { process.leak } else { 0 }
    if memory >= ceiling { @overran.push(Overrun { at: @now, process }) }
    if memory >= ceiling or (process.exits_at is some(time) and time <= @now) {
      if not (@replaces_early and process.was_asked) { @open_vacancy(process) }
    } else {
      survivors.push(Process { ..process, memory })
    }
  }

  @processes = survivors
  now = @now
  for vacancy in @vacancies.filter(each => each.filled_at <= now) {
    @processes.push(Process { pid: @next_pid, started: now, memory: 100, leak: vacancy.leak })
    @next_pid += 1
    @excuses.note_start(now)
    if vacancy.was_asked { @replacements.push(now) }
  }

  @vacancies.retain(each => each.filled_at > now)
}

pub Newsroom is Host {
  fn look(edit self, _leaving: ProcessId?) -> Host.look {
    @catch_up(Clock.monotonic())
    has_exit = @processes.any(process => process.was_asked)
    @excuses.note_look(@now, has_vacancy: not @vacancies.is_empty(), has_exit)
    if @now >= @ends_at {
      @excuses.note_end_of_run()
      return :supervisor_gone
    }

    workers = @processes.map(process => {
      id = ProcessId { pid: process.pid, start_ticks: 0 }
      Worker {
        id,
        started: process.started * 1s,
        memory: process.memory << 20,
        is_stopped: process.is_stopped,
      }
    })

    :seen(Pool { now: @now * 1s, date: Moment.from_seconds(@now), workers })
  }

  fn ask_to_exit(edit self, id: ProcessId) -> Host.ask_to_exit {
    now = @now
    position = @processes.find_where(process => process.pid == id.pid) else return :gone
    others = @processes.filter(process => process.pid != id.pid)
    @requests.push(Request {
      at: now,
      pid: id.pid,
      others_ready: others.count(
        other => not other.was_asked
          and not other.is_stopped
          and now - other.started >= warmup_seconds
      ),
      others_exiting: others.count(other => other.was_asked),
      is_excused: @excuses.is_size_in_doubt(),
      unfinished: others.count(other => other.was_asked)
        + @vacancies.count(vacancy => vacancy.was_asked)
        + @replacements.count(started => now - started < warmup_seconds),
    })

    edit process = @processes[position]
    process.was_asked = true
    process.exits_at = process.exits_at else (now + @exit_seconds)
    if @replaces_early { @open_vacancy(process) }
    :asked(now * 1s)
  }

  fn kill(edit self, id: ProcessId) -> Host.kill {
    position = @processes.find_where(process => process.pid == id.pid) else return :gone
    @kills.push(Kill { at: @now, pid: id.pid })
    @processes[position].exits_at = @now + @dying_seconds
    :killed
  }
}
