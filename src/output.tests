import sim
import ./pretend/reader { Mood, Reader }

with Stdout = Reader.new()

fn messages() -> List<Text> {
  Stdout.out.utf8_lossy().lines().map(line => Text(line.cut(' ').1 else line))
}

const warning = "warning: lines were dropped, because the output couldn't be written"

test "a reader that keeps up gets every line, however much is said at once" {
  var output = Output.new()
  lines = List.filled_by(3000, i => "{i} {"x".repeat(1000)}")
  for _ in 0..2 {
    for line in lines { output.say(line) }
    expect not output.write(0s)
  }

  expect messages() == lines + lines
}

test "lines don't pile up for a stalled reader, which is told so once it has had the others" {
  var output = Output.new()
  Stdout.mood = :stalled
  lines = List.filled_by(100, i => "{i} {"x".repeat(100_000)}")
  for line in lines {
    output.say(line)
    expect not output.write(1s) and output.waiting.size < 1_200_000
  }

  Stdout.mood = :reading
  expect output.write(1s)
  output.say("next")
  expect not output.write(1s)
  expect messages() == lines[..11] + [warning, "next"]
}

type Millis = Int where -100 <= it <= 3000

// What's said in a round, and what the reader does meanwhile.
data Round { lines: u8, is_long: Bool, mood: Mood, room: u8, time: Millis }

test "whatever the reader does, it gets lines in order, and a warning for those that it misses" (
  rounds: List<Round>,
) {
  sim.set_max_delay(0ms)
  var output = Output.new(), said = List<Text>(), warnings = 0
  last = Round { lines: 0, is_long: false, mood: :reading, room: 0, time: 0 }
  for round in rounds.first_items(12) + [last] {
    for i in 0..round.lines % 3 {
      said.push("{said.size} {"x".repeat(if round.is_long and i == 0 { 600_000 } else { 1 })}")
      output.say(said[said.size - 1])
    }

    Stdout.mood = round.mood
    Stdout.room = round.room
    began = Clock.monotonic()
    if output.write(round.time * 1ms) { warnings += 1 }
    expect Clock.monotonic() - began <= max(round.time * 1ms, 10ms) + 1ms
    expect output.waiting.size < 2_000_000
  }

  // Each line is the next, unless a warning has come since the last. Only a failed write can leave
  // part of a line.
  has_failed = rounds.any(round => round.mood is :closed | :broken)
  var next = 0, was_warned = false
  for message in messages() {
    if message == warning {
      was_warned = true
    } else if said.find(message) is some(number) {
      expect number == next or (number > next and was_warned)
      next = number + 1
      was_warned = false
    } else {
      expect has_failed
    }
  }

  expect next == said.size or was_warned
  expect (warnings > 0) == messages().has(warning)
}
