fn at(seconds: Int) -> Moment { Moment.from_seconds(seconds) }

// The workers get the pids 1, 2, 3 and so on.
fn needs_at(deadlines: [Int], marked: [Int] = []) -> List<Need> {
  List.filled_by(deadlines.size, i => {
    Need {
      id: ProcessId { pid: i + 1, start_ticks: 0 },
      deadline: at(deadlines[i]),
      is_hurried: marked.has(i + 1),
    }
  })
}

fn calendar_of(spans: [(Int, Int)], turn: Int) -> Calendar {
  periods = spans.map(((start, end)) => Period { start: at(start), end: at(end) })
  Calendar { opens: at(0), periods, turn: turn * 1s }
}

// Plans turns of 10 s with a margin of 5 s, and shows each as PID@START, with a ! if it's late.
fn planned(deadlines: [Int], spans: [(Int, Int)] = [], marked: [Int] = []) -> Text {
  schedule_with_marks(needs_at(deadlines, marked), calendar_of(spans, 10), 5s)
    .map(slot => "{slot.need.id.pid}@{slot.start.seconds()}{if slot.is_late() { "!" } else { "" }}")
    .join(" ")
}

test "workers with the same deadline are staggered back from it" {
  expect planned([100, 100, 100]) == "1@75 2@85 3@95"
}

test "workers with room to spare go a margin before their own deadlines" {
  expect planned([500, 100, 4_000_000_000]) == "2@95 1@495 3@3999999995"
  expect planned([]) == ""
}

test "deadlines in a busy period are met before it, with a turn to spare" {
  expect planned([150, 160, 300], [(100, 200)]) == "1@70 2@80 3@295"
}

test "a spare turn may be a gap earlier, and a pause that has no room for a turn isn't a gap" {
  expect planned([150], [(100, 110), (119, 125), (140, 200)]) == "1@80"
}

test "a spare turn that's two gaps earlier is given up" {
  expect planned([150], [(100, 105), (115, 125), (140, 200)]) == "1@125"
}

test "a turn isn't left to a gap that it fills exactly" {
  expect planned([150], [(50, 60), (75, 80), (95, 130), (140, 200)]) == "1@80"
}

test "the margin and the spare turn are given up before a deadline is" {
  expect planned([0, 10]) == "1@0 2@10"
  expect planned([150, 150], [(20, 200)]) == "1@0 2@10"
}

test "a worker that's shut out by a busy period goes straight after it" {
  expect planned([150, 160], [(19, 200)]) == "1@0 2@200!"
}

test "a worker that's already late goes first, unless that would make another late" {
  expect planned([100, -1]) == "2@0! 1@95"
  expect planned([9, -1]) == "1@0 2@10!"
}

test "marked workers go at once, with the lowest pid first, and the rest as usual" {
  expect planned([900, 100, 500, -1], marked: [3, 1]) == "1@0 3@10 4@20! 2@95"
  expect planned([900, 900], [(5, 50), (65, 70)], marked: [1, 2]) == "1@50 2@70"
}

test "a marked worker takes others' margins, but not their deadlines" {
  expect planned([900, 10], marked: [1]) == "1@0 2@10"
  expect planned([900, 9], marked: [1]) == "2@0 1@10"
  expect planned([900, 150], [(19, 200)], marked: [1]) == "2@0 1@200"
  expect planned([900, 19, 15], marked: [1, 2, 3]) == "2@0 3@10 1@20"
}

test "a mark doesn't leave another worker to a gap that its turn fills exactly" {
  expect planned([900, 150], [(15, 50), (60, 200)], marked: [1]) == "2@0 1@50"
}

test "5,000 workers with one deadline all get a turn" {
  slots = schedule(needs_at(List.filled(5000, 60_000)), calendar_of([(900, 9000)], 10), 5s)
  expect slots.size == 5000 and not slots.any(slot => slot.is_late())
}

// Tries every order, with each worker going at the first second that it can.
fn most_in_time(deadlines: [Int], spans: [(Int, Int)], turn: Int, free: Int) -> Int {
  var start = free, most = 0
  while spans.any(((first, end)) => start < end and first < start + turn) { start += 1 }
  for i, deadline in deadlines {
    if start > deadline { continue }
    var others = copy deadlines
    _ = others.remove(i)
    most = max(most, 1 + most_in_time(others, spans, turn, start + turn))
  }

  most
}

type Second = Int where -2 <= it <= 30
type Length = Int where 1 <= it <= 8
type Deadlines = List<Second> where it.size <= 6

test "no other order would save more workers, and each gets one turn" (
  drawn: Deadlines,
  busy_times: List<(Second, Length)>,
  turn: Length,
  margin: u8,
) {
  deadlines = drawn.map(second => Int(second))
  spans = busy_times.map(((start, length)) => (Int(start), start + length))
  needs = needs_at(deadlines)
  slots = schedule(needs, calendar_of(spans, turn), Int(margin) * 100ms)
  expect slots.count(slot => slot.start <= slot.need.deadline)
    == most_in_time(deadlines, spans, turn, 0)
  expect slots.map(slot => slot.need).sorted_by(need => need.id.pid) == needs
}

// If it reaches its ceiling during another's turn, two workers are missing at once.
test "a worker that will overrun only waits for turns that can't be put off" (
  drawn: Deadlines,
  busy_times: List<(Second, Length)>,
  turn: Length,
  margin: u8,
) {
  spans = busy_times.map(((start, length)) => (Int(start), start + length))
  needs = needs_at(drawn.map(second => Int(second)))
  slots = schedule(needs, calendar_of(spans, turn), Int(margin) * 100ms)
  for i, slot in slots {
    if slot.is_late() or not slots[i..].any(later => later.is_late()) { continue }
    saved = slots[i..].filter(each => not each.is_late()).map(each => each.need.deadline.seconds())
    expect most_in_time(saved, spans, turn, slot.start.seconds() + turn) < saved.size
  }
}

type Pause = Int where 0 <= it <= 10
type Deadline = Int where 0 <= it <= 90

// A time between busy periods that has room for a turn.
data Gap { start: Int, end: Int }

// Turns take 4 s. Each drawn pair is a busy period, and the pause before the next.
test "a spare turn is kept if that moves the retirement back by one gap at most, and only then" (
  drawn: List<Deadline>,
  busy_times: List<(Length, Pause)>,
  opens: Deadline?,
) {
  var spans = List<(Int, Int)>(), gaps: List<Gap> = [Gap { start: -999, end: 0 }], second = 0
  for (length, pause) in busy_times {
    spans.insert(0, (second, second + length))
    second += length + pause
    if pause >= 4 { gaps.push(Gap { start: second - pause, end: second }) }
  }

  spans.push((second, second + 1))
  gaps.push(Gap { start: second + 1, end: 999 })
  calendar = Calendar { ..calendar_of(spans, 4), opens: at(opens else (-999)) }
  slots = schedule(needs_at(drawn.first_items(6).map(each => Int(each))), calendar, 2s)
  if slots.any(slot => slot.is_late()) { return }
  for i, slot in slots {
    start = slot.start.seconds()
    limit = min(slot.need.deadline.seconds() - 2, (slots.get(i + 1)?.start.seconds() else 999) - 4)

    // No look could begin a turn in a gap that it fills exactly.
    unspared = gaps.find_last_where(gap => gap.start <= limit and gap.end - gap.start > 4)
      else panic("the first gap is long")
    spared = gaps.find_last_where(gap => gap.start <= limit and gap.end - gap.start >= 8)
      else panic("the first gap is long")
    can_spare = unspared - spared <= 1
    expected = if can_spare { min(limit, gaps[spared].end - 8) } else { gaps[unspared].start }

    // It's only later if that time has passed, or is taken.
    expect if opens is none { start == expected } else { start >= expected }
  }
}

// A gap that a turn fills exactly can't be counted on.
fn Calendar.surely_after(self, start: Moment) -> Moment {
  busy.earliest_clear(@periods, start + @turn, @turn + 100ms)
}

test "marks cost no deadline, and each turn goes to the lowest marked pid that it can" (
  drawn: List<(Second, Bool)>,
  busy_times: List<(Second, Length)>,
  turn: Length,
  margin: u8,
) {
  deadlines = drawn.first_items(6).map(((second, _)) => Int(second))
  spans = busy_times.first_items(3).map(((start, length)) => (Int(start), start + length))
  needs = needs_at(deadlines).map(need => Need { ..need, is_hurried: drawn[need.id.pid - 1].1 })
  calendar = calendar_of(spans, turn)
  slots = schedule_with_marks(needs, calendar, Int(margin) * 100ms)
  expect slots.map(slot => slot.need).sorted_by(need => need.id.pid) == needs
  expect slots.count(slot => not slot.is_late()) == most_in_time(deadlines, spans, turn, 0)

  var free = at(0), sure_start = calendar.first_start(at(0))
  for i, slot in slots {
    expect slot.start >= free and busy.is_clear(calendar.periods, slot.start, calendar.turn)
    waiting = slots[i..].map(each => each.need).filter(need => need.is_hurried)
    if not waiting.is_empty() { expect slot.start == calendar.first_start(free) }
    free = slot.start + calendar.turn

    // A mark is only passed over for a deadline.
    for need in waiting {
      if slot.need.is_hurried and slot.need.id.pid <= need.id.pid { continue }
      var start = sure_start, is_costly = false
      for other in slots[i..]
          .filter(each => each.need != need and not each.is_late())
          .sorted_by(each => each.need.deadline) {
        start = calendar.surely_after(start)
        if start > other.need.deadline { is_costly = true }
      }

      expect is_costly
    }

    sure_start = calendar.surely_after(sure_start)
  }
}
