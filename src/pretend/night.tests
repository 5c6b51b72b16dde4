// Plays whole nights of the watch against a Newsroom, in simulated time, for the tests in nights/.
import io
import ../announcements { Announcements }
import ../logbook { Logbook }
import ../marks { Marks }
import ../policy { Policy, Span }
import ../pool { Host }
import ./newsroom { Newsroom }
import ../samples { id, usual_policy }
import ../watch { Stop }

with night

pub type Delay = Int where 1 <= it <= 90

pub fn killing_after(wait: Span) -> Policy { Policy { ..usual_policy(), kill_after: wait } }

// Takes each worker's memory and leak.
pub fn set_workers(workers: [(Int, Int)]) { Host.processes = Newsroom.new(workers).processes }

pub fn turn_file() -> Logbook { Logbook.new("state", "boot", id(1)) }

pub fn run_program(policy: Policy, busy_file: Path? = none) {
  watch.run(policy, Announcements.open(busy_file), turn_file(), Marks.new("state"))
}

// Starts the program, and runs it until the given second of the night.
pub fn run_until(second: Int, policy: Policy = usual_policy()) {
  Host.ends_at = second
  io.make_folders("state")
  busy_file: Path? = if io.exists("busy") { "busy" } else { none }
  expect run_program(policy, busy_file) fails Stop.supervisor_gone
}

pub fn requests() -> Text {
  Host.requests.map(request => "{request.pid}@{request.at}").join(" ")
}

pub fn check_requests(minimum: Int = 2) {
  expect Host.requests.all(request => request.others_ready >= minimum and request.unfinished == 0)
}
