// Takes a reading every second, from 0 to `seconds`, with a window of 100 s.
fn measured(seconds: Int, memory_at: fn(Int) -> Int) -> History {
  var history = History.new(100s)
  for second in 0..=seconds { history.record(second * 1s, memory_at(second)) }
  history
}

fn is_about(time: Duration?, expected: Duration, within: Duration = 1ms) -> Bool {
  time is some(actual) and (actual - expected).abs() <= within
}

test "a steady leak is predicted exactly" (start: u32, rate: u16, seconds_left: u16) {
  history = measured(50, second => start + (Int(rate) + 1) * second)
  ceiling = start + (Int(rate) + 1) * (50 + Int(seconds_left))
  expect is_about(history.time_left(ceiling), Int(seconds_left) * 1s)
}

test "there's no prediction until a fifth of the window has been measured" {
  expect History.new(100s).time_left(1000) is none
  expect measured(19, second => second).time_left(1000) is none
  expect is_about(measured(20, second => second).time_left(1000), 980s)
}

test "a worker at the ceiling has no time left, even at the first reading" {
  expect measured(0, _ => 1000).time_left(1000) == 0s
}

test "a worker that's level or shrinking isn't heading for the ceiling" {
  expect measured(50, _ => 123_456_789).time_left(1 << 40) is none
  expect measured(50, second => 900 - second).time_left(1000) is none
}

test "a leak too slow to date gives no prediction" {
  expect measured(50, second => second / 50).time_left(1 << 55) is none
}

test "an old rate is forgotten after one window" {
  history = measured(400, second => if second < 300 { second } else { 300 + (second - 300) * 10 })
  expect is_about(history.time_left(2300), 100s) and history.readings.size == 101
}

test "a sawtooth is judged by its peaks" {
  // The last reading is a trough. The peaks are at 1,000 + 10 t, and reach 6,000 at 500 s.
  history = measured(300, second => second * 10 + if second % 2 == 1 { 1000 } else { 0 })
  expect is_about(history.time_left(6000), 200s, 1001ms)
}

test "a stall longer than the window doesn't lose the rate" {
  var history = measured(50, second => second)
  history.record(500s, 500)
  expect is_about(history.time_left(1000), 500s)
}

test "a leak keeps growing, and a single step doesn't" {
  step_at = each(0..10)
  var leaking = History.new(1m), stepped = History.new(1m)
  for second in 0..10 {
    leaking.record(second * 1s, second / 2)
    stepped.record(second * 1s, if second < step_at { 0 } else { 4096 })
  }

  expect leaking.keeps_growing() and not stepped.keeps_growing()
}
