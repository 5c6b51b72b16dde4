// Workers that won't exit.
import io
import ../policy { Policy }
import ../pool { Host }
import ../pretend/night { killing_after, requests, run_until, set_workers }
import ../pretend/reader { times_said }

with night

fn kills() -> Text { Host.kills.map(kill => "{kill.pid}@{kill.at}").join(" ") }

test "a worker that won't exit is asked once, and holds up the rest" {
  Host.exit_seconds = 9999
  run_until(899)
  expect requests() == "11@627" and times_said("worker 11 hasn't exited") == 1
  for pid in 11..=13 { expect times_said("overrun: worker {pid} ") == 1 }
}

test "a worker that won't exit is killed once, even if it's slow to die and the program restarts" {
  Host.exit_seconds = 9999
  Host.dying_seconds = 20
  run_until(each(630, 660), killing_after(30s))
  run_until(700, killing_after(30s))
  expect kills() == "11@657" and times_said("killed worker 11\n") == 1
}

test "a kill waits for neither the minimum, nor a busy period, nor the next interval" {
  Host.exit_seconds = 9999
  set_workers([(990, 0), (100, 0), (100, 0)])
  Host.processes[1].exits_at = 80
  Fs.files["busy"] = "1970-01-01T00:01:30Z 1970-01-01T01:00:00Z".bytes
  run_until(200, Policy { ..killing_after(95s), ceiling: 900 << 20, interval: 20s })
  expect requests() == "11@0" and kills() == "11@95"
}

test "a worker that exits in time isn't killed" {
  run_until(899, killing_after(3s))
  expect Host.requests.size == 3 and kills() == ""
}

test "a request that an older version recorded is timed from the first look that finds it" {
  io.make_folders("state")
  Fs.files["state/turn-boot-1-0.json"] =
    `{"pid":12,"start_ticks":0,"began_ms":-90000,"pool_size":3,"was_asked":true}`.bytes
  run_until(20, killing_after(30s))
  run_until(100, killing_after(30s))
  expect requests() == "" and kills() == "12@30"
}
