# Notes

## Rules that must always hold
1. Retiring a ready worker never takes the ready count below my minimum, even to save it from its
   ceiling.
2. A worker doesn't count toward my minimum or end a turn until its warmup is over, nor, with `--check`,
   without a current pass of its own.
3. Workers go one at a time. Nobody else is asked until the last one has gone and its replacement is
   ready, even if this program is restarted in between. Only that replacement may be, if it's failing,
   and the turn then waits for its replacement. Once a turn's worker has gone and the pool is full, another
   worker's crash neither ends that turn nor holds it up.
4. No retirement is begun that would run into a busy period that I've announced.
5. If every worker can be retired before its ceiling, the plan does that. If not, I'm told which
   will overrun.
6. Apart from its own checks, only my supervisor's workers are ever signaled, and never a process that
   has inherited one's pid. A process that this run has seen under another parent is never signaled, and
   never counts toward my minimum.
7. Nothing that the output's reader does stops retirements, or makes one more than five seconds late.
8. No worker is killed unless it was asked at least `--kill-after` earlier.
9. A mark retires only the worker that I marked, once.
10. Restarting the program at any moment loses no mark, and leaves no turn stuck.

README.md's limits say where these depend on what a run can't see.

## Other rules

### Workers
- This program isn't a worker, and nor is any process that it was started through.
- A look that sees a process under another parent rules it out, even if that look then fails. A later
  process with the same pid is judged afresh.
- A worker that has been asked stays a worker until it exits, even if it stops matching `--match`. A
  process that's dying is taken to have gone.
- Only workers that have warmed up and aren't suspended are measured or retired. Their swap and their
  children's memory don't count.
- Growth is the least-squares slope over the whole window, and not the latest rate. It's counted on from
  the window's highest reading, and there's no prediction until a fifth of the window has been measured.
  Time that a worker spends suspended is left out. A new run measures afresh.
- A worker that isn't growing is never retired, unless it's at the ceiling, is marked, or has been
  failing for `--replace-after`.

### The plan
- The plan covers the workers that exist. A replacement joins it once it has been measured. It expects
  replacements and unchecked workers to pass.
- It allows a handover, a warmup and an interval for a turn. Turns are as late as the margin allows, with
  one turn to spare before a busy period. The margin and the spare turn are given up before any deadline is.
- A worker that will overrun anyway is retired as soon as that costs no other worker its deadline,
  even if it uses up their margins.
- A gap is a time between busy periods, or before the first, that has room for a turn. Keeping its spare
  turn may move a retirement back by one gap at most. Otherwise the worker goes at the start of its gap, or
  as soon as it can if that has passed. Later retirements keep their own spare turns, so when many workers
  share a deadline, the first can be several gaps early.
- If a gap is too short to count on, the worker goes earlier. A turn that's waiting for a gap gets a look
  at its time, even between intervals.
- A busy period is withdrawn once two readings in a row lack it. The file can't be a pipe. Announcing
  a period doesn't stop a retirement that has begun.

### Checks and failing workers
- A worker is checked from the moment that it has warmed up, once a look has seen it, and until it's
  asked or suspended. A slow check delays no look, and no other worker's check.
- A new run, or a look that finds the worker suspended, forgets its result. A check that can't be started
  gives a warning, and leaves the last result.
- What a check leaves running when it exits by itself is left alone. If this program is stalled past the
  end of a check's period, and finds that it has exited, it goes by the exit code.
- If an unchecked worker's turn has come, those behind it wait for its result.
- A worker is failing from the end of its first failed check, until a pass or until it has no result.
  The next look tells of each such failure and pass, unless the worker has gone or is suspended.
- Once a worker has been failing for `--replace-after`, it takes the first turn that costs no other worker
  its deadline, ahead of any that will overrun anyway. The longest failing goes first, and then the lowest
  pid. Failing that, a failing worker that's within the margin of its own deadline takes such a turn. Only
  the next turn is planned that way, so a later one may come sooner than the plan showed.
- A failing worker that leaks may be retired long before its own ceiling, even before `--replace-after`
  or without it. That's only done if it saves ready workers that can't be saved until it has gone, and if
  its memory has risen in both halves of what's been measured.
- A failing replacement that a turn is waiting for may just be slow to start. So the others use up their
  margins, all but one turn, before it's retired for their sake.

### Marks
- A mark is for the process that had the pid when the file was made or last touched. That's taken to be
  the file's modification time, give or take 30 ms, or the run's last look that lacked the file if
  that's later. A worker that started after that isn't retired, and the file is removed with a warning.
- A waiting mark whose file is dated before its worker's start, as after `cp -p` or a change of the clock,
  is given the current date, so that the next run takes it too.
- Anything with a mark's name is a mark, even a link or a folder. One that can't be removed is warned of
  once, and tried again at every look. Nobody is asked for a mark while the marks can't be read.
- A marked worker goes ahead of unmarked workers that are failing or will overrun anyway. One that has to go
  before it goes at once, which is less than a turn early.
- A mark is told of at once. But its worker is planned as if it had none until the run's first predictions,
  and while it's warming up, suspended, unchecked or waiting for a spare. So it holds up no other mark, no
  failing worker is retired to make it a spare, and it may go sooner than the plan showed.

### Requests and kills
- A worker is asked once, unless a stop has left the request in doubt. A new run then asks it even if its
  mark has been withdrawn, and `--kill-after` counts from that request. For a request that an older version
  recorded, it counts from the first look that finds the record.
- A worker that's taken as never asked is planned as usual, keeps any mark that stands, and holds up nobody.
  If it was a failing replacement, the turn that was waiting for it goes on.
- A kill waits for neither the minimum nor a busy period.

### Whose replacement
Here *the wait* is `--margin`, or `--handover` if that's longer.

- A turn lasts until the pool is back to its size, and then until the workers that have started since the
  exit are all ready. If those that started during the exit had filled the pool, it waits for them instead.
- A worker that starts once the pool has been seen full neither holds the turn up nor ends it. Unless the
  turn began with extra workers, that holds even while the asked one is still exiting. If all that the
  turn was waiting for have gone, it waits for the first to start since.
- If a turn was waiting for several new workers when one of them was retired, it still waits for the
  rest. The line that ends the turn names the last worker that was asked.
- What a run has seen of a turn counts for the next run too, and so does the time that it has waited.
- The pool's size includes workers that a run has seen go and that haven't been replaced yet. If it's still
  short after the wait, it's taken to have shrunk. A turn then goes by the workers that have started since
  the exit, or else by one that started during it, even if that's really another's.
- If other workers keep dying meanwhile, that takes twice as long. If this run has ever seen the supervisor
  take more than a handover, or it starts replacements before the exit, every turn after a scale-down can
  take the wait for as long as workers keep dying.
- A worker that goes has been replaced already if an extra one joined the pool within the wait, or during
  the exit that a turn is still waiting for. Each extra worker makes up for just one, the oldest first. So
  after a real scale-up, or a start while the pool is filling, a crashed worker's successor is an extra in
  its turn, until no worker has started for the wait.
- A new run only knows of the extra workers that the turn on record shows. Any others can make its next
  turn take the wait.
- If the worker that's asked is made up for by one that joined before the request, the turn still gives
  the supervisor the wait to start another, since a reload looks just like a scale-up. If none comes, the
  newest worker is the replacement.
- The wait is limited, or a scale-down or a crashing worker would stop all retirements. So an extra worker
  that's added during a turn can pass for the replacement in rule 3. After another worker's death, that
  one's replacement can too, if:
  - the supervisor takes longer than the wait to replace a worker;
  - this run has never seen the pool at its full size, apart from during an exit;
  - the pool has an extra worker that's taken to make up for that death;
  - the true replacement dies during its warmup; or
  - deaths keep the pool short for twice the wait, and every replacement that this run has seen
    happened to start within a handover of one, so that it looks like a scale-down.

### Output
- An overrun is reported at once. A worker that's still there at the last look before its predicted ceiling
  is said to overrun, even if it has been asked and may just make it.
- The whole plan is printed when it has changed by enough to matter, and at most five times a window.
- The warning of a slow turn says what the others are waiting for.
- A retirement that can't be saved, a failed look and a spoiled busy file are warnings, and the program
  goes on. The last good busy periods stay in force.
- A file, or a reader that keeps up, gets every line in order. Lines wait for a slow reader until it's
  more than 1M behind, and later ones are dropped until it has caught up. If a write fails, as on a
  closed pipe or a full disk, the lines that were waiting are dropped too.
- The warning that lines were dropped has the time when that began, or when a write last failed. The
  first look after it has been written tells the plan, its overruns and any troubles afresh.
- When the program stops, the reader gets two seconds to take the last lines.
