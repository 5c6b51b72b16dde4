// Whole nights, played against a pretend supervisor in simulated time.
import io
import system { FakeDisk, FakeStdout }
import ./newsroom { Newsroom }
import ./samples { id, usual_policy }

// Unless something is done, all three reach the ceiling at 900 s.
with Host = Newsroom.new([(100, 1), (100, 1), (100, 1)]),
  Fs, Disk, FileInfo, FileControl = FakeDisk.new(),
  Console, Stdout = FakeStdout.new()

// Starts the program, and runs it until the given second of the night.
fn run_until(second: Int, policy: Policy = usual_policy()) {
  Host.ends_at = second
  io.make_folders("state")
  file: Path? = if io.exists("busy") { "busy" } else { none }
  expect run(
    policy,
    Announcements.open(file),
    Logbook.new("state", "boot", id(1)),
  ) fails Stop.supervisor_gone
}

fn times_said(words: Str) -> Int { Stdout.out.utf8_lossy().count(words) }

fn requests() -> Text {
  Host.requests.map(request => "{request.pid}@{request.at}").join(" ")
}

fn check_requests(minimum: Int = 2) {
  expect Host.requests.all(request => request.others_ready >= minimum and request.unfinished == 0)
}

test "workers that would all overrun together are retired in turn, all night" {
  run_until(4000)
  expect requests().starts_with("11@627 12@698 13@769 101@")
  expect Host.requests.size == 15 and Host.overran.is_empty() and times_said("overrun") == 0
  expect times_said("worker 101 is ready in place of 11") == 1 and times_said("warning") == 0
  check_requests()
}

test "with no worker to spare, it says who will overrun and asks nobody" {
  run_until(899, Policy { ..usual_policy(), minimum: 3 })
  expect requests() == ""
  for pid in 11..=13 {
    expect times_said("overrun: worker {pid} will reach its ceiling at 1970-01-01T00:15:00Z") == 1
  }
}
