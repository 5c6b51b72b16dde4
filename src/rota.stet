// Fits failing workers' turns in with the others'. A failing worker needs no ready one to spare,
// and its replacement may be the spare that the others are waiting for.
import ./plan { Calendar, Need, Slot }
import ./policy { Wait }
import ./pool { ProcessId }

// The deadline of a worker that isn't growing, and the time of a replacement that isn't called for.
pub const end_of_time = Moment.checked_from_micros(1 << 59) else panic("it's the last moment")

// A failing worker that has a reason to be retired.
pub data Failing {
  need: Need,
  earliest: Moment,  // It isn't retired sooner for another's sake.
  replace_at: Moment = end_of_time,  // when it will have been failing for too long
  is_awaited: Bool = false,  // The current turn is waiting for it, so it goes before any other.
}

// Returns how soon after `free` it may go. A marked one needn't wait.
fn Failing.allowed_at(self, free: Moment) -> Moment {
  if @need.is_hurried { free } else { max(free, @earliest) }
}

// Returns how soon after `free` it's to be replaced. A marked one is due at once.
fn Failing.due_at(self, free: Moment) -> Moment {
  if @need.is_hurried { free } else { max(free, @replace_at) }
}

pub data Rota {
  needs: List<Need>,  // of the workers that aren't failing
  failing: List<Failing>,
  calendar: Calendar,  // It opens when a failing worker could go.
  // Any other has to wait for this many failing ones to be replaced, and then for this time.
  shortfall: Size,
  spare_at: Moment,
  margin: Wait,
}

// Returns the turns in order of time. A worker that can never be spared has none.
pub fn Rota.slots(self) -> List<Slot> {
  usual = @by_deadline()
  @fill_pauses(@with_urgent_first(usual) else usual)
}

// Returns those that are to be replaced: the marked by pid, and then the longest failing first.
fn to_replace(failing: [Failing]) -> List<Failing> {
  marked = failing.filter(each => each.need.is_hurried).sorted_by(each => each.need.id.pid)
  others = failing
    .filter(each => not each.need.is_hurried and each.replace_at < end_of_time)
    .sorted_by(each => (each.replace_at, each.need.id.pid))
  marked + others
}

// Returns those that may go next.
fn next_in_line(failing: [Failing]) -> List<Failing> {
  awaited = failing.filter(each => each.is_awaited)
  if awaited.is_empty() { copy failing } else { awaited }
}

fn Rota.awaited_count(self) -> Size { @failing.count(each => each.is_awaited) }

fn saved_count(slots: [Slot], except: ProcessId? = none) -> Int {
  slots.count(slot => not slot.is_late() and slot.need.id != except)
}

// Gives the first turn to a failing worker whose time has come, unless that costs another its
// deadline, or a mark outranks it. The plan is made again at every look, so the next one gets its
// chance after that.
fn Rota.with_urgent_first(self, usual: [Slot]) -> List<Slot>? {
  start = @calendar.first_start(@calendar.opens)
  allowed = next_in_line(@failing)
  overdue = to_replace(allowed).filter(each => each.due_at(start) == start)
  pressed = allowed.filter(each => each.need.deadline - @margin <= start)
  urgent = try (overdue.first() else pressed.min_by(each => each.need.deadline))
  if usual.first() is some(first)
      and first.start == start
      and goes_before(first.need, urgent.need) {
    return none
  }

  later = Rota {
    ..self,
    failing: @failing.filter(each => each.need.id != urgent.need.id),
    calendar: @calendar.opening_at(start + @calendar.turn),
    shortfall: max(@shortfall - 1, 0),
  }.by_deadline()

  if saved_count(later) < saved_count(usual, except: urgent.need.id) { return none }
  [Slot { need: urgent.need, start }] + later
}

fn goes_before(a: Need, b: Need) -> Bool {
  a.is_hurried and (a.id.pid < b.id.pid or not b.is_hurried)
}

// Brings each that's to be replaced for failing forward to the first pause that has room for it.
fn Rota.fill_pauses(self, slots: [Slot]) -> List<Slot> {
  var waiting = to_replace(@failing), filled = List<Slot>(), placed = Set<ProcessId>()
  var free = @calendar.opens
  awaited = @awaited_count()
  for slot in slots {
    while not placed.has(slot.need.id) {
      var next = slot
      if filled.size >= awaited and waiting.first() is some(first) {
        start = @calendar.first_start(first.due_at(free))
        needed_until = if first.need == slot.need { start } else { start + @calendar.turn }
        if needed_until <= slot.start { next = Slot { need: first.need, start } }
      }

      filled.push(next)
      placed.add(next.need.id)
      waiting.retain(each => each.need != next.need)
      free = next.start + @calendar.turn
    }
  }

  filled
}

fn Rota.by_deadline(self) -> List<Slot> {
  if @needs.is_empty() or @shortfall > @failing.size {
    return Rota { ..self, needs: [], spare_at: @calendar.opens }.led_by(@awaited_count())
  }

  count = max(@shortfall, @awaited_count())
  usual = @led_by(count)
  if count > 0 or @failing.is_empty() or @spare_at <= @calendar.opens { return usual }

  // A failing worker could use the time in which the spare is warming up.
  other = @led_by(1)
  if saved_count(other) > saved_count(usual) { other } else { usual }
}

// Returns a plan that begins with this many failing workers, each as late as the rest can afford.
fn Rota.led_by(self, count: Size) -> List<Slot> {
  (lead, others) = @choose_lead(count)
  rest = @needs + others.map(each => each.need)
  var slots = List<Slot>(), free = @calendar.opens
  if lead.last() is some((_, last_start)) {
    (saved, _) = plan.triage(rest, @calendar.opening_at(last_start + @calendar.turn))

    // A failing replacement may just be slow to start, so the rest wait while they have a turn in
    // hand.
    given_up = if @awaited_count() > 0 { max(@margin - @calendar.turn, 0s) } else { 0s }
    needs = lead.map(((each, _)) => each.need)
      + saved.map(slot => Need { ..slot.need, deadline: slot.need.deadline + given_up })
    aims = plan.latest_starts(needs, @calendar, @margin, with_spare: true)
    for i, (each, soonest) in lead {
      start = @calendar.first_start(max(max(free, soonest), min(aims[i], each.due_at(free))))
      slots.push(Slot { need: each.need, start })
      free = start + @calendar.turn
    }
  }

  slots + plan.schedule_with_marks(rest, @calendar.opening_at(max(free, @spare_at)), @margin)
}

// Takes failing workers as soon as any may go, and among those the soonest deadline that can be
// met. Returns them with their soonest starts, and the failing workers that are left.
fn Rota.choose_lead(self, count: Size) -> (List<(Failing, Moment)>, List<Failing>) {
  var lead = List<(Failing, Moment)>(), others = copy @failing, free = @calendar.opens
  for _ in 0..count {
    allowed = next_in_line(others)
    earliest = allowed.map(each => each.allowed_at(free)).min() else panic("there are enough")
    start = @calendar.first_start(earliest)
    chosen = allowed.min_by(
      each => (each.allowed_at(free) > start, each.need.deadline < start, each.need.deadline)
    ) else panic("there are enough")
    lead.push((chosen, start))
    others.retain(each => each.need != chosen.need)
    free = start + @calendar.turn
  }

  (lead, others)
}
