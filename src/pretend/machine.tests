// A pretend Linux machine, on which tests run the real main.
import tasks
import ../samples { stat_line }

with machine

// Starts a supervisor with the pid 10, and sets the program's arguments. Its state folder is s.
// Returns the start tick of a process that has just started.
pub fn boot(arguments: Str) -> Int {
  Env.arguments = "--supervisor 10 --state s {arguments}".words().map(word => Text(word))
  Fs.files["/proc/sys/kernel/random/boot_id"] = "boot\n".bytes
  Fs.files["/proc/10/stat"] = stat_line(10, 1).bytes
  Process.time_asleep = 1h
  Process.read_clock(:since_boot) / 10_000_000 - 1
}

// Runs the two side by side. The supervisor exits when it's done, which has to stop the program.
pub fn run_together(supervise: fn(), program: fn() -> u8) {
  (_, exit_code) = tasks.all(() => {
    supervise()
    _ = Fs.files.swap_remove("/proc/10/stat")
  }, program)

  expect exit_code == 1 and Log.lines == ["retire: the supervisor has exited"]
}
