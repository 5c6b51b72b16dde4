import ./busy { Period }
import ./samples { id }

fn at(seconds: Int) -> Moment { Moment.from_seconds(seconds) }

fn leaking(pid: Int, deadline: Int) -> Failing {
  Failing { need: Need { id: id(pid), deadline: at(deadline) }, earliest: at(0) }
}

fn overdue(pid: Int, replace_at: Int, deadline: Int? = none) -> Failing {
  Failing {
    need: Need { id: id(pid), deadline: deadline.map(second => at(second)) else end_of_time },
    earliest: at(if deadline is none { replace_at } else { 0 }),
    replace_at: at(replace_at),
  }
}

// Turns take 10 s, and the margin is 5 s. The workers that aren't failing get the pids 1, 2 and so
// on.
fn rota_of(deadlines: [Int], failing: List<Failing>, shortfall: Size = 0) -> Rota {
  Rota {
    needs: List.filled_by(deadlines.size, i => Need { id: id(i + 1), deadline: at(deadlines[i]) }),
    failing,
    calendar: Calendar { opens: at(0), periods: [], turn: 10s },
    shortfall,
    spare_at: at(0),
    margin: 5s,
  }
}

// Shows each turn as PID@START, with a ! if it's late.
fn Rota.shown(self) -> Text {
  @slots()
    .map(slot => "{slot.need.id.pid}@{slot.start.seconds()}{if slot.is_late() { "!" } else { "" }}")
    .join(" ")
}

test "with a worker to spare, a failing one goes in order of deadline" {
  expect rota_of([100, 500], [leaking(11, 300)]).shown() == "1@95 11@295 2@495"
}

test "a failing worker goes even if no other can be spared" {
  expect rota_of([100], [leaking(11, 300)], shortfall: 2).shown() == "11@295"
}

test "a failing worker goes ahead of those that are waiting for its replacement" {
  expect rota_of([100, 100], [leaking(11, 900), leaking(12, 800)], shortfall: 1).shown()
    == "12@75 1@85 2@95 11@895"
}

test "a failing worker doesn't go early if it's too late to save the others" {
  expect rota_of([9], [leaking(11, 900)], shortfall: 1).shown() == "11@895 1@905!"
}

test "a failing worker doesn't wait for a spare to warm up" {
  expect Rota { ..rota_of([100], [leaking(11, 5)]), spare_at: at(8) }.shown() == "11@0 1@95"
  expect Rota { ..rota_of([15], [leaking(11, 15)]), spare_at: at(8) }.shown() == "11@0 1@10"
  expect Rota { ..rota_of([8], [leaking(11, 100)]), spare_at: at(8) }.shown() == "1@8 11@95"
}

test "a failing worker that's late doesn't wait for one that has time" {
  expect rota_of([500], [leaking(11, -1), leaking(12, 900)], shortfall: 1).shown()
    == "11@0! 1@495 12@895"
}

test "the longest failing goes first, and then the lowest pid" {
  failing: List<Failing> = [overdue(13, -5), overdue(11, -1), overdue(12, -5, 900), overdue(14, 55)]
  expect rota_of([500], failing, shortfall: each(0..=4)).shown() == "12@0 13@10 11@20 14@55 1@495"
}

test "a worker that has failed for too long takes others' margins, but not their deadlines" {
  expect rota_of([10], [overdue(11, 0)]).shown() == "11@0 1@10"
  expect rota_of([9], [overdue(11, 0)]).shown() == "1@4 11@14"
  expect rota_of([10], [overdue(11, 0, 10)]).shown() == "11@0 1@10"
  expect rota_of([-1], [overdue(11, 0)]).shown() == "11@0 1@10!"
}

test "those that wait for a failing worker's replacement overrun if that's too far off" {
  expect rota_of([100, 100], [overdue(11, 85)], shortfall: 1).shown() == "11@85 1@95 2@105!"
}

fn awaited(failing: Failing) -> Failing { Failing { ..failing, is_awaited: true } }

test "nobody goes before the replacement that a turn is waiting for" {
  expect rota_of([500, 45], [overdue(11, -9), awaited(overdue(12, 30))]).shown()
    == "12@30 2@40 11@50 1@495"
}

test "the others spend their margins before a failing replacement is retired for them" {
  rota = Rota { ..rota_of([100], [awaited(leaking(11, 900))]), margin: 95s }
  expect rota.shown() == "11@80 1@90"
}

fn Rota.marking(self, pids: [Int]) -> Rota {
  var rota = self
  for edit need in rota.needs { need.is_hurried = pids.has(need.id.pid) }
  for edit each in rota.failing { each.need.is_hurried = pids.has(each.need.id.pid) }
  rota
}

test "marked workers go in order of pid, ahead of those that have failed for too long" {
  rota = rota_of([900], [overdue(11, -9), overdue(12, 500), overdue(13, -20)])
  expect rota.marking([1]).shown() == "1@0 13@10 11@20 12@500"
  expect rota.marking([1, 12]).shown() == "1@0 12@10 13@20 11@30"
  expect rota.marking([12, 13]).shown() == "12@0 13@10 11@20 1@895"

  // While ready workers are waiting for a spare, only the next turn is planned that way.
  expect Rota { ..rota, shortfall: 2 }.marking([12, 13]).shown() == "12@0 11@10 13@20 1@895"
}

test "a marked failing worker makes a spare, so no other has to go early" {
  expect rota_of([100], [leaking(11, 900), overdue(12, 500)], shortfall: 1).marking([12]).shown()
    == "12@0 1@95 11@895"
}

type Second = Int where -2 <= it <= 30
type Length = Int where 1 <= it <= 8
type Few = Int where 0 <= it <= 3
type Sick = leaks(Second) | hangs(Second) | both(Second, Second)

data Drawn {
  deadlines: List<Second>,
  failing: List<(Sick, Bool)>,  // and whether the current turn is waiting for it
  shortfall: Few,
  warmup: Length,
  busy_times: List<(Second, Length)>,
  turn: Length,
  margin: u8,
}

fn Drawn.rota(self) -> Rota {
  sick = @failing.first_items(3)
  var failing = List.filled_by(sick.size, i => match sick[i].0 {
    :leaks(deadline) => leaking(11 + i, deadline)
    :hangs(replace_at) => overdue(11 + i, replace_at)
    :both(replace_at, deadline) => overdue(11 + i, replace_at, deadline)
  })

  for i, edit each in failing { each.is_awaited = sick[i].1 }
  periods = @busy_times.first_items(3)
    .map(((start, length)) => Period { start: at(start), end: at(start + length) })
  Rota {
    ..rota_of(@deadlines.first_items(3).map(second => Int(second)), failing, @shortfall),
    calendar: Calendar { opens: at(0), periods, turn: Int(@turn) * 1s },
    spare_at: at(if @shortfall == 0 { @warmup % @turn } else { 0 }),
    margin: Int(@margin) * 100ms,
  }
}

fn Rota.is_busy(self, start: Moment) -> Bool {
  @calendar.periods.any(period => start < period.end and period.start < start + @calendar.turn)
}

fn Rota.is_held_up(self, need: Need) -> Bool {
  @failing.any(each => each.is_awaited)
    and not @failing.any(each => each.is_awaited and each.need == need)
}

// The plan that's left once this worker has gone at the first second that it can.
fn Rota.after(self, need: Need, earliest: Moment) -> (Moment, Rota) {
  var start = max(@calendar.opens, earliest), left = self
  while @is_busy(start) { start += 1s }
  left.calendar.opens = start + @calendar.turn
  left.needs.retain(each => each != need)
  left.failing.retain(each => each.need != need)
  if left.failing.size < @failing.size { left.shortfall = max(@shortfall - 1, 0) }
  (start, left)
}

// A marked worker may go at any time.
fn not_before(failing: Failing) -> Moment {
  if failing.need.is_hurried { at(0) } else { failing.earliest }
}

// Tries every order.
fn Rota.most_in_time(self) -> Int {
  var choices = @failing.map(each => (each.need, not_before(each))), most = 0
  if @shortfall == 0 { choices.extend(@needs.map(need => (need, @spare_at))) }
  for (need, earliest) in choices {
    if @is_held_up(need) { continue }
    (start, left) = @after(need, earliest)
    most = max(most, left.most_in_time() + if start <= need.deadline { 1 } else { 0 })
  }

  most
}

test "no other order would save more workers" (drawn: Drawn) {
  rota = drawn.rota()
  expect rota.slots().count(slot => slot.start <= slot.need.deadline) == rota.most_in_time()
}

// A ready worker's mark only counts when there's a spare.
fn Drawn.rota_with(self, marks: [(Few, Bool)]) -> Rota {
  rota = @rota()
  pids = marks.map(((i, is_failing)) => if is_failing { 11 + i } else { 1 + i })
  rota.marking(pids.filter(pid => pid > 10 or rota.shortfall == 0))
}

test "no other order would save more workers, whoever is marked" (
  drawn: Drawn,
  marks: List<(Few, Bool)>,
) {
  rota = drawn.rota_with(marks)
  expect rota.slots().count(slot => slot.start <= slot.need.deadline) == rota.most_in_time()
  check_turns(rota)
}

test "the lowest marked pid that can go takes the first turn, unless that costs another its deadline" (
  drawn: Drawn,
  marks: List<(Few, Bool)>,
) {
  rota = Drawn { ..drawn, busy_times: [] }.rota_with(marks)
  var able = rota.failing.map(each => each.need)
  if rota.spare_at == at(0) { able.extend(rota.needs) }
  lowest = able
      .filter(need => need.is_hurried and not rota.is_held_up(need))
      .min_by(need => need.id.pid)
    else return
  if rota.slots()[0] == Slot { need: lowest, start: at(0) } { return }

  // Saving a late worker in place of another would still cost that one its deadline.
  saved = rota.by_deadline()
    .filter(slot => slot.need != lowest and not slot.is_late())
    .map(slot => slot.need)
  var left = rota.after(lowest, at(0)).1
  left.needs.retain(need => saved.has(need))
  for edit each in left.failing {
    if not saved.has(each.need) { each.need.deadline = at(-1) }
  }

  expect left.most_in_time() < saved.size
}

test "turns come one at a time, outside busy periods, and ready workers wait for a spare" (
  drawn: Drawn,
) {
  check_turns(drawn.rota())
}

fn check_turns(rota: Rota) {
  slots = rota.slots()
  var free = at(0), replaced = 0
  for slot in slots[..rota.failing.count(each => each.is_awaited)] {
    expect not rota.is_held_up(slot.need)
  }

  for slot in slots {
    expect slot.start >= free and not rota.is_busy(slot.start)
    free = slot.start + rota.calendar.turn
    if rota.failing.first_where(each => each.need == slot.need) is some(failing) {
      expect slot.start >= not_before(failing)
      replaced += 1
    } else {
      expect replaced >= rota.shortfall and slot.start >= rota.spare_at
    }
  }

  spared: List<Need> = if rota.shortfall <= rota.failing.size { rota.needs } else { [] }
  expect slots.map(slot => slot.need).sorted_by(need => need.id.pid)
    == spared + rota.failing.map(each => each.need)
}

test "the longest failing takes the first turn once it's due, unless fewer others would be saved" (
  drawn: Drawn,
) {
  rota = drawn.rota()
  longest = rota.failing
      .filter(each => not rota.is_held_up(each.need))
      .min_by(each => each.replace_at)
    else return
  (start, left) = rota.after(longest.need, at(0))
  slots = rota.slots()
  saved = slots.count(slot => slot.need != longest.need and slot.start <= slot.need.deadline)
  if longest.replace_at <= start and slots[0] != Slot { need: longest.need, start } {
    expect left.most_in_time() < saved
  }
}
