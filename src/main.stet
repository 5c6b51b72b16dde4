// retire --supervisor PID --warmup DURATION
import cli
import io
import unix
import ./pool { Host, Pid }
import ./proc

// Retires a supervisor's leaking workers one at a time, before they reach their memory ceiling.
data Options {
  supervisor: Pid,          // the process whose children are the workers
  command_part: Text = "",  // only count children with this in their command line
  warmup: Wait,             // how long after it starts a worker is ready
}

Options is cli.Cli {
  supervisor as "--supervisor PID"
  command_part as "--match TEXT"
  warmup as "--warmup DURATION"
}

type Wait = Duration where it >= 0s

fn run(options: Options) -> u8 {
  supervisor = proc.identify(options.supervisor)
    else return io.report(2, "retire: no process has the pid {options.supervisor}")
  page_bytes = match Machine.memory() {
    :ok(memory) => memory.page
    :failed(e) => return io.report(1, "retire: can't find the size of a page: {e}")
  }

  with Host = proc.Linux { supervisor, command_part: options.command_part, page_bytes } {
    :seen(pool) = Host.look() else return io.report(1, "retire: can't see the workers")
    for worker in pool.workers {
      state = if worker.is_ready(pool.now, options.warmup) { "ready" } else { "not ready" }
      Console.print("{worker.id.pid} {worker.memory} {state}")
    }
  }

  0
}

fn main() -> u8 {
  options = cli.read<Options>("retire") catch e { return cli.report(e) }
  run(options) catch e { io.report(1, "retire: {e}") }
}
