// The output's reader holds up no retirement, and is told what it missed.
import io
import sim
import tasks
import ../pool { Host }
import ../pretend/night { Delay, requests, run_until, turn_file }
import ../pretend/reader { Mood, times_said }
import ../samples { id, pool_at }
import ../turn { Turn }

with night

test "nothing that the output's reader does changes a retirement" (moods: List<(Delay, Mood, u8)>) {
  sim.set_max_delay(0ms)
  _ = tasks.all(
    () => run_until(899),
    () => {
      _ = tasks.sleep(550s)
      for (seconds, mood, room) in moods.first_items(8) {
        _ = tasks.sleep(Int(seconds) * 1s)
        Stdout.mood = mood
        Stdout.room = room
      }
    },
  )
  expect requests() == "11@627 12@698 13@769"
}

test "a reader that has missed lines is told of the troubles that it missed" {
  Host.exit_seconds = 9999
  Stdout.mood = :closed
  _ = tasks.all(
    () => run_until(702),
    () => {
      _ = tasks.sleep(700s)
      Stdout.mood = :reading
    },
  )
  expect times_said("lines were dropped") == 1 and times_said("worker 11 hasn't exited") == 1
}

test "what was said in the last round is printed before the program stops" {
  io.make_folders("state")
  turn_file().save(Turn.begin(id(12), pool_at(0s, [])))
  run_until(0)
  expect times_said("resuming") == 1
}
