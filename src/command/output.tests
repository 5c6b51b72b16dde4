// Output that isn't read.
import ../pretend/machine
import ../pretend/reader { Mood, was_said }
import ../pretend/supervisor { supervising }

with machine

test "workers are retired in time when the output is full or closed" {
  mood: Mood = each(:stalled, :closed, :broken)
  var supervisor = supervising([20, 20, 20, 20])
  supervisor.play("--min-ready 3 --margin 8s", 50s, night => {
    if night.now == 5s { Stdout.mood = mood }
  })

  expect supervisor.asked().sorted() == [11, 12, 13, 14] and supervisor.overran.is_empty()
}

test "an overrun that was found while the output was full or closed is told afterward" {
  mood: Mood = each(:stalled, :closed)
  var supervisor = supervising([0, 0])
  supervisor.play("--min-ready 2", 20.3s, night => {
    Stdout.mood = if 5s <= night.now < 20s { mood } else { :reading }
    if night.now == 8s { night.children[0].leak = 20 }
  })

  (_, after_warning) = Stdout.out.utf8_lossy().cut_text("warning: lines were dropped")
  expect was_said("overrun: worker 11 will")
  expect (after_warning is none) == (mood is :stalled)
  if after_warning is some(text) {
    expect text.contains("overrun: worker 11 will") and text.contains("plan: 2 of 2 workers")
  }
}
