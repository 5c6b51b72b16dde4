// Follows the cases in which a run can't be sure of a Newsroom's size, so that another worker's
// replacement may end a turn. NOTES.md excuses them from rule 3. Times are in seconds.

const margin = 120  // as in usual_policy
const longest_interval = 5

// A worker that starts less than this long after a death could be a prompt replacement.
const just_after = 20

pub type Excuses {
  has_looked: Bool = false,  // in this run of the program
  was_seen_whole: Bool = false,  // by this run, since it was last misled
  is_misled: Bool = false,  // The pool seems to have an extra worker, or to have shrunk.
  seems_prompt: Bool = true,  // Each of this run's replacements has come just after a death.
  last_upset: Int = 0,  // when the pool was last seen short or with an exit, or a worker started
  last_full: Int = 0,  // the last look that found no vacancy
  last_death: Int = 0,
}

pub fn Excuses.new() -> Excuses { Excuses {} }

pub fn Excuses.is_size_in_doubt(self) -> Bool { not @was_seen_whole }

pub fn Excuses.note_death(edit self, now: Int) { @last_death = now }

pub fn Excuses.note_start(edit self, now: Int) {
  @last_upset = now
  if now - @last_death >= just_after { @seems_prompt = false }
}

pub fn Excuses.note_look(edit self, now: Int, has_vacancy: Bool, has_exit: Bool) {
  // During an exit, one more worker looks like an early replacement, and not like a larger pool.
  is_whole = not has_vacancy and not has_exit
  if not is_whole { @last_upset = now }
  if not has_vacancy { @last_full = now }
  if not @has_looked { @seems_prompt = true }

  // To a run that begins with a vacancy, the worker that fills it is an extra one.
  begins_short = not @has_looked and has_vacancy

  // A pool that prompt replacements never fill looks like one that has been scaled down.
  seems_scaled_down = @seems_prompt and now - @last_full > 2 * margin

  // Either mistake lasts until the pool has been calm for a margin.
  is_calm = now - @last_upset > margin + longest_interval
  @is_misled = begins_short or seems_scaled_down or (@is_misled and not is_calm)
  @was_seen_whole = (@was_seen_whole or is_whole) and not @is_misled
  @has_looked = true
}

pub fn Excuses.note_end_of_run(edit self) {
  @has_looked = false
  @was_seen_whole = false
}
