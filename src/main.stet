// Reads the options, and starts the watch on the real machine.
import cli
import io
import serving
import settings
import tasks
import unix
import ./announcements { Announcements }
import ./checks
import ./logbook { Logbook }
import ./marks { Marks }
import ./policy { Policy, Span, Wait }
import ./pool { Host, Pid }
import ./proc
import ./watch

// The only signals are those that watch.run's claims allow, and those that end a check.
claim never uses programs except [watch.run, checks.find, checks.run]

// The policy in those claims is the one that the operator stated.
claim before watch.run(policy, _, _, _) {
  last cli.read<Options>(_, _, _, _, _) returned options
    and policy.minimum == options.minimum
    and policy.ceiling == options.ceiling.bytes
    and policy.warmup == options.warmup
    and policy.handover == options.handover
    and policy.margin == options.margin
    and policy.window == options.window
    and policy.interval == options.interval
    and policy.check_every == if options.check is none { none } else { options.check_every else 5s }
    and policy.replace_after == options.replace_after
    and policy.kill_after == options.kill_after
}

// So are the supervisor, the workers that count and the signal.
claim before proc.Linux.look(linux, _) {
  last cli.read<Options>(_, _, _, _, _) returned options
    and linux.supervisor.pid == options.supervisor
    and linux.command_part == options.command_part
}

claim before proc.Linux.ask_to_exit(linux, _) {
  last cli.read<Options>(_, _, _, _, _) returned options and linux.signal == options.signal.signal
}

claim never uses ProcessControl.signal_exact except [proc.Linux.ask_to_exit, proc.Linux.kill]

claim every request: Request { request.signal.name == request.name }

// Retires a supervisor's leaking workers one at a time, before they reach their memory ceiling.
data Options {
  supervisor: Pid,          // the process whose children are the workers
  command_part: Text = "",  // only count children with this in their command line
  ceiling: Ceiling,         // the resident memory that a worker mustn't reach, such as 2G
  minimum: Size,            // how many workers have to stay ready
  warmup: Wait,             // how long after it starts a worker is ready
  state: cli.File,          // a folder for the lock, the retirement that's under way, and marks
  busy: cli.File?,          // busy periods, with a start and an end on each line
  signal: Request = :term,  // the signal that asks a worker to exit
  handover: Span = 10s,     // how long from asking a worker to exit until its replacement starts
  margin: Wait = 5m,        // how much sooner than necessary to retire a worker
  window: Span = 5m,        // how far back to measure growth
  interval: Span = 1s,      // how often to look at the workers
  check: cli.Setting?,      // a program that's given a worker's pid, and exits with 0 if it serves
  check_every: Span?,       // how often to check each worker, if not every 5s
  replace_after: Span?,     // retire a worker that has been failing its check for this long
  kill_after: Span?,        // kill a worker that's still there this long after it was asked
}
  where check is not none or check_every is none, "--check-every needs --check",
    check is not none or replace_after is none, "--replace-after needs --check"

Options is cli.Cli {
  supervisor as "--supervisor PID"
  command_part as "--match TEXT"
  ceiling as "--ceiling SIZE"
  minimum as "--min-ready N"
  warmup as "--warmup DURATION"
  state as "--state FOLDER"
  busy as "--busy FILE"
  signal as "--signal NAME"
  handover as "--handover DURATION"
  margin as "--margin DURATION"
  window as "--window DURATION"
  interval as "--interval DURATION"
  check as "--check PROGRAM"
  check_every as "--check-every DURATION"
  replace_after as "--replace-after DURATION"
  kill_after as "--kill-after DURATION"
}

table Request | signal: unix.SignalKind {
  term        | :term
  int         | :int
  quit        | :quit
  hup         | :hup
  usr1        | :usr1
  usr2        | :usr2
}

data Ceiling { bytes: Size }

Ceiling is Shown {
  fn text(self) -> Text { "{@bytes}" }
}

Ceiling is FromText {
  misfit = "must be a size, such as 512M or 1.5G"

  fn read(text: Str) -> Ceiling? {
    bytes = try Size.of(try settings.SizeBase.binary.parse_size(text))
    if bytes > 0 { Ceiling { bytes } } else { none }
  }
}

fn Options.policy(self) -> Policy {
  Policy {
    minimum: @minimum,
    ceiling: @ceiling.bytes,
    warmup: @warmup,
    handover: @handover,
    margin: @margin,
    window: @window,
    interval: @interval,
    check_every: if @check is none { none } else { @check_period() },
    replace_after: @replace_after,
    kill_after: @kill_after,
  }
}

fn Options.check_period(self) -> Span { @check_every else 5s }

fn run(options: Options) -> u8 {
  announcements = Announcements.open(options.busy?.path()) catch e {
    return io.report(2, "retire: --busy: {e}")
  }

  if options.check is some(program) {
    checks.find(program.setting()) catch e { return io.report(2, "retire: --check: {e}") }
  }

  supervisor = proc.identify(options.supervisor)
    else return io.report(2, "retire: no process has the pid {options.supervisor}")
  page_bytes = match Machine.memory() {
    :ok(memory) => memory.page
    :failed(e) => return io.report(1, "retire: can't find the size of a page: {e}")
  }

  // Two copies could each count on the worker that the other is retiring. The system frees the lock
  // however this process ends, so a signal needs no cleanup.
  folder = options.state.path()
  io.make_folders(folder)
  _lock = io.lock("{folder}/{supervisor.pid}.lock", 0s) catch io.Error { reason: :busy, .. } {
    return io.report(1, "retire: another copy is already watching {supervisor.pid}")
  }

  linux = proc.Linux {
    supervisor,
    command_part: options.command_part,
    page_bytes,
    signal: options.signal.signal,
  }

  logbook = Logbook.new(folder, proc.boot_id(), supervisor)
  with Host = take linux {
    tasks.cancel_when(
      () => watch.run(options.policy(), announcements, logbook, Marks.new(folder)),
      () => match options.check {
        some(program) => checks.run(program.setting(), options.check_period())
        none => _ = tasks.sleep(forever)
      },
    )
  }

  0
}

fn main() -> u8 {
  options = cli.read<Options>("retire") catch e { return cli.report(e) }
  run(options) catch e {
    // Standard error may be a stalled pipe too. Only a server's log gives up on one.
    _serving = serving.begin()
    io.report(1, "retire: {e}")
  }
}
