// Announced busy periods, and the room that they leave for retirements.
import time

// A period includes its start, but not its end.
pub data Period { start: Moment, end: Moment }

pub table Problem | message: LogLine {
  bad_time        | "expected two times, such as 2027-11-02T20:00:00-05:00"
  backward        | "the period has to end after it starts"
}

pub data BadLine { number: Int, problem: Problem }

BadLine is Shown {
  fn text(self) -> LogLine { "line {@number}: {@problem.message}" }
}

// Reads a period from each line: its start, its end, and perhaps a remark.
pub fn parse(text: Str) -> List<Period> {
  var periods = List<Period>()
  for index, line in text.lines() {
    if line.is_blank() or line.trim().starts_with("#") { continue }
    number = index + 1
    [some(start), some(end), ..] = line.words().map(word => time.parse(word))
      else fail BadLine { number, problem: :bad_time }
    if end <= start { fail BadLine { number, problem: :backward } }
    periods.push(Period { start, end })
  }

  periods
}

fn Period.overlaps(self, start: Moment, length: Duration) -> Bool {
  start < @end and @start - start < length
}

// Whether work that begins at `start` and takes `length` stays out of every period. The periods
// may be in any order, and may overlap.
pub fn is_clear(periods: [Period], start: Moment, length: Duration) -> Bool {
  claim result == every period in periods {
    period.end.micros() <= start.micros()
      or start.micros() + length.micros() <= period.start.micros()
  }

  not periods.any(period => period.overlaps(start, length))
}

// Returns the first clear start that isn't before `limit`.
pub fn earliest_clear(periods: [Period], limit: Moment, length: Duration) -> Moment {
  claim result >= limit and is_clear(periods, result, length)
  claim every other: Moment {
    if limit <= other < result { not is_clear(periods, other, length) }
  }

  var start = limit
  while periods.first_where(period => period.overlaps(start, length)) is some(in_the_way) {
    start = in_the_way.end
  }

  start
}

// Returns the last clear start that isn't after `limit`. If that would be before `floor`, it may
// return any time that's no later than `floor`.
pub fn latest_clear(periods: [Period], limit: Moment, length: Duration, floor: Moment) -> Moment {
  claim result <= limit and (result <= floor or is_clear(periods, result, length))

  var start = limit
  while start > floor {
    in_the_way = periods.first_where(period => period.overlaps(start, length)) else break
    start = in_the_way.start - length
  }

  start
}
