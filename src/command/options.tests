// Runs the real main on a pretend /proc, to see that each option does what README.md says.
import io
import tasks
import unix { SentSignal, SignalKind }
import ../main
import ../pretend/machine
import ../samples { stat_line }

with machine

fn set_child(pid: Int, start_ticks: Int, megabytes: Int, command: Str = "results") {
  pages = (megabytes << 20) / 4096
  Fs.files["/proc/{pid}/stat"] = stat_line(pid, 10, start_ticks: start_ticks, pages: pages).bytes
  Fs.files["/proc/{pid}/cmdline"] = command.bytes
}

// Supervisor 10 has just started workers 11, 12 and 13, and a logger. Worker 11 alone leaks, so
// that it has 1,000M at 900 s. Once it's signaled, it's replaced at once by 21. It goes at once
// too, unless it stays on with `lingers_as` for its command line. The supervisor exits at 899 s.
// Returns each step that the program printed, with its second.
fn play(arguments: Str, lingers_as: Str? = none) -> List<Text> {
  boot_ticks = machine.boot("--ceiling 1000M {arguments}")
  ProcessControl.live_pids = [10, 11, 12, 13, 14]
  for pid in 11..=13 { set_child(pid, boot_ticks, 100) }
  set_child(14, boot_ticks, 100, "logger")

  var steps = List<Text>()
  machine.run_together(
    () => {
      _ = tasks.sleep(500ms)
      for second in 0..899 {
        for line in replace(edit Stdout.out, []).utf8_lossy().lines() {
          if not line.starts_with(" ") { steps.push("{second} {line.cut(' ').1 else ""}") }
        }

        if ProcessControl.sent_signals.is_empty() {
          set_child(11, boot_ticks, 101 + second)
        } else {
          if not Fs.files.has("/proc/21/stat") {
            set_child(21, boot_ticks + (second + 1) * 100, 100)
          }

          match lingers_as {
            some(command) => set_child(11, boot_ticks, 101 + second, command)
            none => _ = Fs.files.swap_remove("/proc/11/stat")
          }
        }

        _ = tasks.sleep(1s)
      }
    },
    () => main.main(),
  )
  steps
}

test "each length of time has its own effect" {
  steps = play("--min-ready 2 --warmup 30s --handover 7s --margin 50s --window 100s --interval 2s")

  // The first prediction takes the warmup and a fifth of the window. The turn is at the first look
  // after 900 s less the handover, the margin and an interval.
  expect steps.first_items(6) == [
    "0 plan: 0 of 4 workers are ready, and the minimum is 2",
    "30 plan: 4 of 4 workers are ready, and the minimum is 2",
    "50 plan: 4 of 4 workers are ready, and the minimum is 2",
    "842 asked worker 11 to exit",
    "844 plan: 3 of 4 workers are ready, and the minimum is 2",
    "874 worker 21 is ready in place of 11",
  ]
}

test "the defaults are those in README.md" {
  expect play("--min-ready 2 --warmup 0s").first_items(3) == [
    "0 plan: 4 of 4 workers are ready, and the minimum is 2",
    "60 plan: 4 of 4 workers are ready, and the minimum is 2",
    "589 asked worker 11 to exit",
  ]
  expect ProcessControl.sent_signals == [SentSignal { pid: 11, what: :term, group: false }]
}

test "--signal sends the signal that it names" {
  signal: SignalKind = each(:term, :int, :quit, :hup, :usr1, :usr2)
  _ = play("--min-ready 2 --warmup 0s --interval 1m --signal {signal.name}")
  expect ProcessControl.sent_signals == [SentSignal { pid: 11, what: signal, group: false }]
}

test "a child that --match leaves out doesn't count toward --min-ready" {
  steps = play("--min-ready 3 --warmup 0s --interval 1m --match results")
  expect steps[0] == "0 plan: 3 of 3 workers are ready, and the minimum is 3"
  expect steps[1].starts_with("60 overrun: worker 11") and ProcessControl.sent_signals.is_empty()
}

test "a worker that renames itself as it shuts down hasn't gone" {
  steps = play("--min-ready 2 --warmup 0s --interval 1m --match results", "shutting down")
  expect not steps.any(step => step.contains("is ready in place of 11"))
  expect steps.any(step => step.contains("worker 11 hasn't exited"))
}

test "a turn lasts for as long as its worker lives, whatever its command line" (command: Text) {
  steps = play("--min-ready 2 --warmup 0s --interval 1m --match results", command)
  expect steps.count(step => step.contains("asked worker 11")) == 1
  expect not steps.any(step => step.contains("is ready in place of"))
  expect steps.any(step => step.contains("overrun: worker 11"))
}

test "--busy moves a turn to before the period" {
  Fs.files["tonight"] = "{Clock.now() + 400s} {Clock.now() + 1h}".bytes

  // A turn takes 20 s, and there's one to spare.
  steps = play("--min-ready 2 --warmup 0s --interval 10s --busy tonight")
  expect steps.filter(step => step.contains("asked")) == ["360 asked worker 11 to exit"]
}

test "a saved retirement that's cut short stops the program, which says what to remove" {
  _ = machine.boot("--ceiling 1G --min-ready 2 --warmup 0s")
  Fs.files["s/turn-boot-10-500.json"] = `{"pid":11,"start_t`.bytes
  expect main.main() == 1
  expect Log.lines.join("\n").contains("s/turn-boot-10-500.json")
}

test "--state holds the lock and the retirement that's under way" {
  _ = play("--min-ready 2 --warmup 6m --interval 1m")
  expect io.list_names("s") == ["10.lock", "turn-boot-10-500.json"]
}
