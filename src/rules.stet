// The rules that Watch.round is proved to keep. None of this runs.
//
// Each is about the calls that one round has made so far, so a look here is always a real one.
// `before` is the turn that the round took up, and `later` is one that it leaves or records.
import ./announcements { Announcements }
import ./marks { Marks, Reading }
import ./policy { Policy }
import ./pool { Host, Pool, ProcessId, Uptime }
import ./turn { Turn }

// Nobody else is asked until the turn has ended, apart from its failing replacement.
pub spec fn may_go_next(id: ProcessId, before: Turn?, policy: Policy) -> Bool {
  if before is some(earlier) {
    earlier.worker == id or has_ended(earlier, policy) or is_bad_replacement(id, earlier, policy)
  }
}

// The turn's own rules confirm a replacement, and a look bears that out by the operator's policy.
spec fn has_ended(earlier: Turn, policy: Policy) -> Bool {
  (last Turn.stage(judged, _, _) returned :confirmed(_) and is_same_turn(judged, earlier))
    and any Host.look returned :seen(pool) { turn.shows_replaced(pool, earlier, policy) }
}

spec fn is_bad_replacement(id: ProcessId, earlier: Turn, policy: Policy) -> Bool {
  any Host.look returned :seen(pool) { turn.shows_bad_replacement(pool, earlier, id, policy) }
}

spec fn is_same_turn(a: Turn, b: Turn) -> Bool {
  a.worker == b.worker and a.began == b.began and a.stand_in == b.stand_in
}

// These are the only ways in which the turn changes.
pub spec fn may_follow(later: Turn?, before: Turn?, policy: Policy) -> Bool {
  is_taken_back(later, before)
    or ((if before is some(earlier) { keeps_until_ended(later, earlier, policy) })
      and if later is some(next) {
        dates_beginning_truly(next, before) and dates_request_truly(next, before)
      })
}

// A turn that hasn't ended only gives way to its failing replacement's.
spec fn keeps_until_ended(later: Turn?, earlier: Turn, policy: Policy) -> Bool {
  has_ended(earlier, policy)
    or (later is some(next)
      and (is_same_turn(earlier, next) or is_bad_replacement(next.worker, earlier, policy)))
}

// A step in the proof, which holds until the round acts on its plan.
pub spec fn is_kept_or_ended(later: Turn?, before: Turn?, policy: Policy) -> Bool {
  match (before, later) {
    (some(earlier), some(kept)) => is_same_turn(earlier, kept)
      and identical(earlier.also_awaited, kept.also_awaited)
      and dates_request_truly(kept, earlier)
      and if is_in_doubt(kept) { identical(earlier.request, kept.request) }
    (some(earlier), none) => has_ended(earlier, policy)
    (none, _) => later is none
  }
}

// A new turn dates from this round, so no older worker but an extra can pass for its replacement.
spec fn dates_beginning_truly(later: Turn, before: Turn?) -> Bool {
  (before is some(earlier) and is_same_turn(earlier, later))
    or any Host.look returned :seen(pool) { later.began == pool.now }
}

// A kill is timed from the request. So a turn only says that it was sent if it was, at the time
// that it returned or that the turn had before. If that time was unknown, a look since will do.
spec fn dates_request_truly(later: Turn, before: Turn?) -> Bool {
  kept = has_asked(before, later.worker)
  (if not is_in_doubt(later) { kept or was_just_asked(later.worker) })
    and if request_time(later) is some(time) {
      (before?.worker == later.worker and request_time(before) == time)
        or (kept and any Host.look returned :seen(pool) { pool.now == time })
        or any Host.ask_to_exit(id) returned :asked(sent) { id == later.worker and sent == time }
    }
}

spec fn has_asked(current: Turn?, id: ProcessId) -> Bool {
  current?.worker == id and not is_in_doubt(current)
}

spec fn was_just_asked(id: ProcessId) -> Bool {
  any Host.ask_to_exit(asked) returned :asked(_) { asked == id }
}

pub spec fn is_in_doubt(current: Turn?) -> Bool { current?.request is some(:recorded(_)) }

spec fn request_time(current: Turn?) -> Uptime? {
  if current?.request is some(:sent(time) | :killed(time)) { time } else { none }
}

spec fn turn_to_go_back_to(current: Turn?) -> Turn? {
  if current?.request is some(:recorded(passed_from)) { passed_from?.value } else { none }
}

// If the request may not have been sent and its worker is still there, the turn can go back to what
// was on record before it.
spec fn is_taken_back(later: Turn?, before: Turn?) -> Bool {
  before is some(earlier)
    and is_in_doubt(earlier)
    and identical(later, turn_to_go_back_to(earlier))
    and any Host.look returned :seen(pool) {
      pool.workers.any(worker => worker.id == earlier.worker)
    }
}

pub spec fn is_for_whoever_was_asked(later: Turn?) -> Bool {
  every Host.ask_to_exit(id) returned answer {
    if answer is :asked(_) { later?.worker == id }
  }
}

// The record is the turn that the next run takes up, and removing it leaves none.
pub spec fn may_record(later: Turn?, before: Turn?, policy: Policy) -> Bool {
  may_follow(later, before, policy) and is_for_whoever_was_asked(later)
}

// The busy periods in use are those that this round has read, or kept.
pub spec fn has_fresh_busy_periods() -> Bool {
  Announcements.reload called
    and last Announcements.periods(used) returned _
    and every Announcements.reload(reloaded) returned _ { identical(reloaded, used) }
}

// The worker was asked at least --kill-after before the last look.
pub spec fn has_had_its_time(id: ProcessId, before: Turn?, policy: Policy) -> Bool {
  has_asked(before, id)
    and request_time(before) is some(asked_by)
    and policy.kill_after is some(wait)
    and last Host.look returned :seen(pool)
    and asked_by.micros() + wait.micros() <= pool.now.micros()
}

// The pool is the last look's, and that came after the reading of the marks.
pub spec fn was_seen_after(pool: Pool, reading: Reading) -> Bool {
  last Host.look returned :seen(seen)
    and seen == pool
    and after Marks.read(_) returned found { found == reading and Host.look called }
}

// Marks are only removed by the look that they were matched with, or for a worker that's known to
// have been asked.
pub spec fn may_tidy_marks(pool: Pool, asked: ProcessId?, before: Turn?) -> Bool {
  (last Marks.follow(_, _, followed) returned _ and followed == pool)
    and if asked is some(id) {
      has_asked(before, id) or has_asked(turn_to_go_back_to(before), id) or was_just_asked(id)
    }
}
