// Gives each worker a turn to retire, so that as many as possible go in time.
import ./busy { Period }
import ./policy { Wait }
import ./pool { ProcessId }

// A worker has to be asked to exit by `deadline`, or it will overrun.
pub data Need {
  id: ProcessId,
  deadline: Moment,
  is_hurried: Bool = false,  // by a mark, so that it goes as soon as it can
}

pub data Slot { need: Need, start: Moment }

pub fn Slot.is_late(self) -> Bool { @start > @need.deadline }

// When turns may be taken. A turn lasts from the request until the replacement is ready.
pub data Calendar { opens: Moment, periods: List<Period>, turn: Duration } where turn > 0s

pub fn Calendar.opening_at(self, opens: Moment) -> Calendar { Calendar { ..self, opens } }

pub fn Calendar.first_start(self, limit: Moment) -> Moment {
  busy.earliest_clear(@periods, limit, @turn)
}

// It takes a moment to look and to save, so a turn can't be begun in a gap that it fills exactly.
const time_to_begin = 100ms

fn Calendar.turn_to_count_on(self) -> Duration { @turn + min(time_to_begin, @turn) }

// Returns when to aim for a turn that has to begin by `limit`. With a spare turn before a busy
// period, one slow replacement doesn't shut a worker out. That's worth going back one gap, but no
// further. Failing that, the turn is first in its gap, to spare what it can.
fn Calendar.aim(self, limit: Moment) -> Moment {
  claim result <= limit and (result <= @opens or busy.is_clear(@periods, result, @turn))

  if busy.is_clear(@periods, limit, @turn * 2) { return limit }
  latest = busy.latest_clear(@periods, limit, @turn_to_count_on(), @opens)
  if latest <= @opens { return latest }

  earliest = @first_start(latest - @turn)
  if busy.is_clear(@periods, earliest, @turn * 2) {
    return busy.latest_clear(@periods, latest, @turn * 2, @opens)
  }

  gap_before = busy.latest_clear(@periods, earliest - @turn, @turn, @opens) - @turn
  if busy.is_clear(@periods, gap_before, @turn * 2) { gap_before } else { earliest }
}

spec fn Calendar.allows(self, slots: [Slot]) -> Bool {
  (every slot in slots {
    slot.start >= @opens and busy.is_clear(@periods, slot.start, @turn)
  }) and every i in 1..slots.size { slots[i].start >= slots[i - 1].start + @turn }
}

spec fn is_in_order(slots: [Slot]) -> Bool {
  every j in 0..slots.size {
    every i in 0..j { slots[i].start <= slots[j].start }
  }
}

// Whether these slots are a way to retire every one of the workers in time.
spec fn Calendar.saves_all(self, slots: [Slot], needs: [Need]) -> Bool {
  @allows(slots)
    and is_permutation(slots.map(slot => slot.need), needs)
    and every slot in slots { slot.start <= slot.need.deadline }
}

// Returns a slot for each need, in order of time. No worker is retired much sooner than it has to
// be, since its replacement would only need a turn sooner too. So each goes `margin` before its
// deadline if there's room, and otherwise earlier. The margin is given up before a deadline is.
//
// A worker that's late goes as soon as that makes no other late. If it reached its ceiling during
// another's turn, two would be missing at once.
pub fn schedule(needs: [Need], calendar: Calendar, margin: Wait) -> List<Slot> {
  claim calendar.allows(result)
  claim result.size == needs.size
  claim is_permutation(result.map(slot => slot.need), needs)

  // If any plan at all would save every worker, this one does.
  claim every other: List<Slot> {
    if calendar.saves_all(other, needs) { calendar.saves_all(result, needs) }
  }

  (in_time, late) = triage(needs, calendar)
  saved = in_time.map(slot => slot.need)
  last_chances = latest_starts(saved, calendar, 0s, with_spare: false)
  aims = latest_starts(saved, calendar, margin, with_spare: true)
  var slots = List<Slot>(), free = calendar.opens, in_time_done = 0, late_done = 0
  while in_time_done < in_time.size or late_done < late.size {
    invariant calendar.allows(slots) and free >= calendar.opens
    invariant if slots.last() is some(last) { free == last.start + calendar.turn }
    invariant slots.size == in_time_done + late_done
    invariant in_time_done <= in_time.size and late_done <= late.size
    invariant every need: Need {
      slots.map(slot => slot.need).count_of(need)
        == in_time.map(slot => slot.need)[..in_time_done].count_of(need)
          + late[..late_done].count_of(need)
    }

    invariant if late.is_empty() and in_time_done < in_time.size {
      free <= max(in_time[in_time_done].start, aims[in_time_done])
    }

    invariant if late.is_empty() {
      every slot in slots { slot.start <= slot.need.deadline }
    }

    soonest = calendar.first_start(free)
    is_late_waiting = late_done < late.size
    has_room = in_time_done == in_time.size
      or calendar.first_start(soonest + calendar.turn) <= last_chances[in_time_done]
    if is_late_waiting and has_room {
      slots.push(Slot { need: late[late_done], start: soonest })
      late_done += 1
    } else {
      // While a late worker is waiting, the others get out of its way as soon as they can.
      aim = if is_late_waiting { soonest } else { max(soonest, aims[in_time_done]) }

      // Its soonest start and its aim are both in time. The later is clear, so it goes no later.
      prove if late.is_empty() {
        calendar.first_start(aim) <= max(in_time[in_time_done].start, aims[in_time_done])
      }

      slots.push(Slot { need: in_time[in_time_done].need, start: calendar.first_start(aim) })
      in_time_done += 1
    }

    free = slots[slots.size - 1].start + calendar.turn
  }

  slots
}

// Returns a slot for each need, as `schedule` does, but with the marked workers first and the
// lowest pid first among them. A worker that would miss its deadline for that goes ahead of them,
// at once.
pub fn schedule_with_marks(needs: [Need], calendar: Calendar, margin: Wait) -> List<Slot> {
  claim calendar.allows(result)
  claim is_permutation(result.map(slot => slot.need), needs)

  // No mark costs a deadline, if any plan at all would save every worker.
  claim every other: List<Slot> {
    if calendar.saves_all(other, needs) { calendar.saves_all(result, needs) }
  }

  if not needs.any(need => need.is_hurried) { return schedule(needs, calendar, margin) }

  (in_time, late) = triage(needs, calendar)
  spec can_save_all = late.is_empty()
  starts = calendar.sure_starts(needs.size + 1)
  var left = in_time.map(slot => slot.need) + late, saved = in_time.size
  var slots = List<Slot>(), free = calendar.opens
  while left.any(need => need.is_hurried) {
    invariant calendar.allows(slots) and free >= calendar.opens
    invariant if slots.last() is some(last) { free == last.start + calendar.turn }
    invariant slots.size + left.size == needs.size and 0 <= saved <= left.size
    invariant every need: Need {
      slots.map(slot => slot.need).count_of(need) + left.count_of(need) == needs.count_of(need)
    }

    invariant if can_save_all {
      saved == left.size
        and (every slot in slots { slot.start <= slot.need.deadline })
        and (if saved > 0 { free <= nth_start(in_time, starts, slots.size) })
        and every i in 0..left.size {
          nth_start(in_time, starts, slots.size + i) <= left[i].deadline
        }
    }

    // Whoever goes next puts those that it passes back by a turn. If no mark can, the first goes.
    reach = count_that_can_wait(left[..saved], starts[slots.size + 1..])
    allowed = if reach < saved { left[..reach + 1] } else { left[..] }
    at = allowed.find_min_by(need => if need.is_hurried { (0, need.id.pid) } else { (1, 1) })
      else panic("some are left")
    start = calendar.first_start(free)
    prove if can_save_all { start <= nth_start(in_time, starts, slots.size) }

    // So whoever goes next is in time.
    prove if can_save_all { start <= left[at].deadline }
    if at < saved { saved -= 1 }
    slots.push(Slot { need: left.remove(at), start })
    free = start + calendar.turn
  }

  // There's still a way to save the rest, so `schedule` finds one.
  prove if can_save_all {
    calendar.opening_at(free).saves_all(packed(left, in_time, starts, slots.size), left)
  } by {
    packed_saves_all(calendar, free, left, in_time, starts, slots.size)
  }

  slots + schedule(left, calendar.opening_at(free), margin)
}

// A time by which the nth turn can begin, going by either of two series of turns.
spec fn nth_start(slots: [Slot], starts: [Moment], n: Int) -> Moment {
  min(slots[n].start, starts[n])
}

spec fn packed(needs: [Need], slots: [Slot], starts: [Moment], done: Int) -> [Slot] {
  require done >= 0, done + needs.size <= slots.size, slots.size <= starts.size
  claim result.size == needs.size
  claim every i in 0..needs.size {
    result[i].need == needs[i] and result[i].start == nth_start(slots, starts, done + i)
  }

  range_list(0, needs.size)
    .map(i => Slot { need: needs[i], start: nth_start(slots, starts, done + i) })
}

spec fn Calendar.allows_starts(self, starts: [Moment]) -> Bool {
  (every start in starts { start >= @opens and busy.is_clear(@periods, start, @turn) })
    and every j in 0..starts.size {
      every i in 0..j { starts[i] + @turn <= starts[j] }
    }
}

proof fn packed_saves_all(
  calendar: Calendar,
  free: Moment,
  needs: [Need],
  slots: [Slot],
  starts: [Moment],
  done: Int,
) {
  require done >= 0, done + needs.size == slots.size, slots.size <= starts.size
  require calendar.allows(slots), calendar.allows_starts(starts)
  require is_in_order(slots)
  require if needs.size > 0 { free <= nth_start(slots, starts, done) }
  require every i in 0..needs.size { nth_start(slots, starts, done + i) <= needs[i].deadline }
  claim calendar.opening_at(free).saves_all(packed(needs, slots, starts, done), needs)

  prove packed(needs, slots, starts, done).map(slot => slot.need) == needs
}

// Returns the soonest starts of this many turns. Only the first may fill a gap exactly.
fn Calendar.sure_starts(self, count: Int) -> List<Moment> {
  claim result.size >= count and @allows_starts(result)

  var starts: List<Moment> = [@first_start(@opens)]
  while starts.size < count {
    starts.push(busy.earliest_clear(@periods, starts[starts.size - 1] + @turn, @turn_to_count_on()))
  }

  starts
}

// Returns how many of the first needs are met by these starts.
fn count_that_can_wait(needs: [Need], starts: [Moment]) -> Size {
  claim result <= needs.size and every i in 0..result { starts[i] <= needs[i].deadline }

  for i, need in needs {
    if starts[i] > need.deadline { return i }
  }

  needs.size
}

// Splits the needs into those that can be met, with their soonest starts, and those that can't,
// each in order of deadline. Turns are all the same length, so giving the soonest turn to the
// soonest deadline that it can meet saves the most workers. One that's late anyway takes no turn,
// so it can't make others late.
pub fn triage(needs: [Need], calendar: Calendar) -> (List<Slot>, List<Need>) {
  claim result.0.size + result.1.size == needs.size
  claim is_permutation(result.0.map(slot => slot.need) + result.1, needs)
  claim is_in_order(result.0)
  claim calendar.allows(result.0) and every slot in result.0 { slot.start <= slot.need.deadline }
  claim every other: List<Slot> {
    if calendar.saves_all(other, needs) { result.1.is_empty() }
  }

  var in_time = List<Slot>(), late = List<Need>(), start = calendar.first_start(calendar.opens)
  by_deadline = needs.sorted_by(need => need.deadline)
  for at, need in by_deadline {
    invariant every each: Need {
      in_time.map(slot => slot.need).count_of(each) + late.count_of(each)
        == by_deadline[..at].count_of(each)
    }

    invariant start >= calendar.opens and busy.is_clear(calendar.periods, start, calendar.turn)
    invariant if in_time.last() is some(last) { start >= last.start + calendar.turn }

    // No plan that saves everyone is ever ahead of this one.
    invariant every other: List<Slot> {
      if calendar.saves_all(other, needs) {
        late.is_empty() and if at < other.size { start <= other[at].start }
      }
    }

    prove every other: List<Slot> {
      if calendar.saves_all(other, needs) { at < other.size and other[at].start <= need.deadline }
    } by {
      starts_by_nth_deadline(calendar, other, needs, by_deadline, at)
    }

    if start <= need.deadline {
      in_time.push(Slot { need, start })
      start = calendar.first_start(start + calendar.turn)
    } else {
      late.push(need)
    }
  }

  (in_time, late)
}

// By the nth soonest deadline, a plan that saves everyone has begun n turns, whatever their order.
proof fn starts_by_nth_deadline(
  calendar: Calendar,
  slots: [Slot],
  needs: [Need],
  sorted: [Need],
  n: Int,
) {
  require calendar.saves_all(slots, needs), is_permutation(sorted, needs), 0 <= n < sorted.size
  require every i in 0..=n { sorted[i].deadline <= sorted[n].deadline }
  claim n < slots.size and slots[n].start <= sorted[n].deadline

  deadline = sorted[n].deadline
  prove sorted[..n + 1].count(need => need.deadline <= deadline) == n + 1
  prove slots.map(slot => slot.need).count(need => need.deadline <= deadline) >= n + 1

  // That many turns begin by the deadline, and otherwise there would be too few slots for them.
  if slots[n].start > deadline {
    prove slots[n..].count(slot => slot.need.deadline <= deadline) == 0
  }
}

// Works back from the last deadline to the latest time that each turn can begin, if it's to be
// `margin` before its deadline, and perhaps to have a spare turn.
pub fn latest_starts(
  needs: [Need],
  calendar: Calendar,
  margin: Wait,
  with_spare: Bool,
) -> List<Moment> {
  claim result.size == needs.size
  claim every i in 0..needs.size { is_good_aim(result, i, needs, calendar) }

  var starts = needs.map(need => need.deadline - margin)
  for i in reverse 0..starts.size {
    invariant every j in 0..i { starts[j] <= needs[j].deadline }

    if i + 1 < starts.size { starts[i] = min(starts[i], starts[i + 1] - calendar.turn) }
    starts[i] = if with_spare {
      calendar.aim(starts[i])
    } else {
      busy.latest_clear(calendar.periods, starts[i], calendar.turn, calendar.opens)
    }
  }

  starts
}

// An aim is in time. Unless it has passed, it's clear and leaves room for the next.
spec fn is_good_aim(aims: [Moment], i: Int, needs: [Need], calendar: Calendar) -> Bool {
  0 <= i < aims.size
    and i < needs.size
    and aims[i] <= needs[i].deadline
    and if aims[i] > calendar.opens {
      busy.is_clear(calendar.periods, aims[i], calendar.turn)
        and if i + 1 < aims.size { aims[i] + calendar.turn <= aims[i + 1] }
    }
}
