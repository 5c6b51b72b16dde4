fn at(seconds: Int) -> Moment { Moment.from_seconds(seconds) }

test "periods are read with their time zones, and remarks are skipped" {
  text = """
    # Election night
    1970-01-01T00:01:00Z  1970-01-01T01:02:00+01:00  polls close

    1970-01-01T00:00:10Z 1970-01-01T00:00:20Z
    """
  expect parse(text)
    == [Period { start: at(60), end: at(120) }, Period { start: at(10), end: at(20) }]
  expect parse("").is_empty()
}

test "a bad line is refused by its number" {
  expect parse("\n2027-11-02T20:00:00Z") fails BadLine { number: 2, problem: :bad_time }
  expect parse("20:00 21:00") fails BadLine { number: 1, problem: :bad_time }
  expect parse("2027-11-02T20:00:00Z 2027-11-02T20:00:00Z") fails BadLine {
    number: 1,
    problem: :backward,
  }
}

type Second = Int where 0 <= it <= 30
type Length = Int where 1 <= it <= 6

test "the searches agree with trying every second" (
  spans: List<(Second, Length)>,
  limit: Second,
  length: Length,
) {
  periods = spans.map(((start, size)) => Period { start: at(start), end: at(start + size) })
  var clear = List<Int>()
  for start in -10..50 {
    if spans.all(((first, size)) => start >= first + size or start + length <= first) {
      clear.push(start)
    }
  }

  expect earliest_clear(periods, at(limit), length * 1s)
    == clear.first_where(start => start >= limit).map(start => at(start))
  expect latest_clear(periods, at(limit), length * 1s, at(-100))
    == clear.last_where(start => start <= limit).map(start => at(start))
}
