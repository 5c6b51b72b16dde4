// What the operator has stated about the workers.

pub type Wait = Duration where it >= 0s
pub type Span = Duration where it > 0s, "has to be more than zero"

pub data Policy {
  minimum: Size,  // how many workers have to stay ready
  ceiling: Size,  // in bytes
  warmup: Wait,
  handover: Span,               // from asking a worker to exit until its replacement starts
  margin: Wait,                 // how long before a deadline to aim for
  window: Span,                 // how far back growth is measured
  interval: Span,               // between looks at the workers
  check_every: Span? = none,    // between a worker's checks, if it has any
  replace_after: Span? = none,  // how long a worker may keep failing
  kill_after: Span? = none,     // from asking a worker to exit until killing it
}

// How long a retirement takes, from the request to the look that finds the replacement ready.
pub fn Policy.turn_length(self) -> Span {
  claim result >= @handover + @warmup

  @handover + @warmup + @interval
}

// How long the supervisor is given to fill a vacancy, before the pool is taken to have shrunk for
// good. The margin is the time that the plan can spare.
pub fn Policy.longest_vacancy(self) -> Duration { max(@handover, @margin) }
