// Measures how fast one worker's memory grows, and predicts when it will reach the ceiling.
import ./pool { Uptime }

// Its time leaves out the worker's suspensions so far, in which it couldn't grow.
data Reading { at: Duration, memory: Size }

// The readings from the last `window`. Older ones are dropped so that a change of rate shows.
pub type History { window: Duration, readings: Deque<Reading>, suspended_for: Duration = 0s }

pub fn History.new(window: Duration) -> History { History { window, readings: Deque() } }

// A shorter run of readings is mostly noise.
pub fn shortest_span(window: Duration) -> Duration { window / 5 }

pub fn History.record(edit self, now: Uptime, memory: Size) {
  at = now - @suspended_for
  @readings.push_back(Reading { at, memory })

  // After a long stall of this program, an old reading stays until the new ones give a rate.
  while @readings.size > 2
      and at - @readings[0].at > @window
      and at - @readings[1].at >= shortest_span(@window) {
    @readings.pop_front()
  }
}

// Takes the worker to have been suspended since its last reading.
pub fn History.record_suspension(edit self, now: Uptime) {
  if @readings.last() is some(last) { @suspended_for = now - last.at }
}

// Returns the least-squares slope, in bytes per second. Returns none until there are enough
// readings.
pub fn History.rate(self) -> F64? {
  first = try @readings.first()
  span = (try @readings.last()).at - first.at
  if span <= 0s or span < shortest_span(@window) { return none }

  var total_seconds = 0.0
  for reading in @readings { total_seconds += (reading.at - first.at).float_seconds() }
  mean_seconds = total_seconds / F64(@readings.size)

  var covariance = 0.0, variance = 0.0
  for reading in @readings {
    offset = (reading.at - first.at).float_seconds() - mean_seconds
    covariance += offset * F64(reading.memory - first.memory)
    variance += offset * offset
  }

  covariance / variance
}

// Returns how long after the last reading the worker will reach the ceiling, or none if it isn't
// known to be heading there. It counts from the highest reading, because a worker that collects
// garbage gets there at one of its peaks.
pub fn History.time_left(self, ceiling: Size) -> Duration? {
  peak = try @readings.map(reading => reading.memory).max()
  if peak >= ceiling { return 0s }
  rate = try @rate()
  if rate <= 0.0 { return none }
  Duration.from_float_seconds(F64(ceiling - peak) / rate)
}

// Whether memory has risen in both halves of the readings. A single step, even of one page, gives a
// slope too.
pub fn History.keeps_growing(self) -> Bool {
  memories = @readings.map(reading => reading.memory)
  half = memories.size.ceil_div(2)
  (some(early), some(late)) = (memories[..half].max(), memories[half..].max()) else return false
  memories[0] < early < late
}
