# Notes

## Rules that must always hold
1. Retiring a ready worker never takes the ready count below my minimum, even to save it from its
   ceiling.
2. A replacement doesn't count as ready until its warmup is over.
3. Workers go one at a time. Nobody else is asked until the last one has gone and its replacement is
   ready, even if this program is restarted in between. Only that replacement may be, if it's failing,
   and the turn then waits for its replacement.
4. No retirement is begun that would run into a busy period that I've announced.
5. If every worker can be retired before its ceiling, the plan does that. If not, I'm told which
   will overrun.
6. Apart from its own checks, only my supervisor's workers are ever signaled, and never a process that
   has inherited one's pid.
7. A process that this run has seen under another parent never counts toward my minimum, and is never
   signaled.
8. Nothing that the output's reader does stops retirements, or makes one more than five seconds late.
9. With `--check`, a worker without a current pass of its own never counts toward my minimum or ends a
   turn.
10. No worker is killed unless it was asked at least `--kill-after` earlier.
11. A mark retires only the worker that I marked, once.
12. Stopping and starting the program loses no mark.
13. Once a turn's worker has gone and the pool is full, another worker's crash neither ends that turn nor
    holds it up.
14. Restarting the program at any moment leaves no turn stuck.

README.md's limits say where rules 1, 3 and 14 depend on what a run can't see.

## Other rules
- This program isn't a worker, and nor is any process that it was started through.
- Nor is a process that any look of this run has seen with a parent other than the supervisor, even a
  look that then failed. It isn't listed or taken for a replacement. A later process with the same pid
  is judged afresh.
- A worker that has been asked stays a worker until it exits, even if it stops matching `--match`.
- Ready means as old as `--warmup`, and not suspended. With `--check`, its latest result has to be a
  pass too.
- A worker is checked from the moment that it has warmed up, once a look has seen it, and until it's
  asked or suspended. A slow check delays no look, and no other worker's check.
- A result lapses three periods after its check began. A new run, or a look that finds the worker
  suspended, forgets it. A check that can't be started gives a warning, and leaves the last result.
- What a check leaves running when it exits by itself is left alone. If this program is stalled past the
  end of a check's period, and finds that it has exited, it goes by the exit code.
- A worker is failing from the end of its first failed check, until a pass or until it has no result.
  The next look tells of each such failure and pass, unless the worker has gone or is suspended.
- A worker with no result is never asked. If its turn has come, those behind it wait for its result.
- A worker that will overrun counts toward the minimum until it goes.
- Only workers that have warmed up and aren't suspended are measured or retired. A process that's
  dying, or whose main thread has exited, is taken to have gone.
- Memory is a worker's own resident size. Its swap and its children's memory don't count.
- Growth is the least-squares slope over the window. It's counted on from the window's highest
  reading, and there's no prediction until a fifth of the window has been measured. Time that a
  worker spends suspended is left out. A new run measures afresh.
- Only the window's rate counts, and not the latest, so that a garbage collector's ups and downs don't
  retire healthy workers.
- A worker that isn't growing is never retired, unless it's at the ceiling, is marked, or has been
  failing for `--replace-after`.
- A worker's deadline is one handover before its ceiling. A turn is a handover, a warmup and an
  interval. Turns are as late as the margin allows, with one turn to spare before a busy period. The
  margin and the spare turn are given up before any deadline is.
- Nobody is retired in a busy period, even to save them. They're said to overrun.
- A gap is a time between busy periods, or before the first, that has room for a turn. Keeping its
  spare turn may move a retirement back by one gap at most. Otherwise the spare turn is given up, and
  the worker goes at the start of its gap. One whose time has passed goes as soon as it can.
- That one gap is counted for each retirement by itself, while later ones keep their spare turns. So
  when many workers share a deadline, the first can be several gaps early.
- It takes a moment to begin a turn, so a gap with less than 0.1 s over a turn isn't counted on, and
  the worker goes earlier. A turn that's waiting for a gap gets a look at its time, even between
  intervals.
- The plan covers the workers that exist. A replacement joins it once it has been measured.
- A worker that will overrun anyway is retired as soon as that costs no other worker its deadline,
  even if it uses up their margins.
- The plan expects replacements and unchecked workers to pass, and failing workers not to recover.
- A failing worker needs no ready one to spare, but goes in turn and outside busy periods. Once it has
  been failing for `--replace-after`, it takes the first turn that costs no other worker its deadline,
  ahead of any that will overrun anyway. The longest failing goes first, and then the lowest pid.
  Failing that, one that's within the margin of its own deadline takes such a turn. Only the next turn
  is planned that way, so a later one may come sooner than the plan showed.
- A failing worker that leaks may be retired long before its own ceiling, even before `--replace-after`
  or without it. That's only done if ready workers can't be saved until it has gone, and if its memory
  has risen in both halves of what's been measured.
- A failing worker isn't retired early for others that can't be saved anyway.
- A failing replacement that a turn is waiting for may just be slow to start. So the others use up their
  margins, all but one turn, before it's retired for their sake.
- A marked worker takes the first turn that costs no other worker its deadline, even if that uses up
  their margins. It goes ahead of unmarked workers that are failing or will overrun anyway. One that has
  to go before it goes at once, which is less than a turn early.
- A new run asks nobody for a mark until a fifth of `--window` after its first look, when it has its
  first predictions. It tells of the mark at once, and plans the worker as if it had none.
- Of the marked workers that could take a turn, the lowest pid does. One that's warming up, suspended,
  unchecked or waiting for a spare is planned as usual meanwhile, and holds up no other mark. No failing
  worker is retired to make a spare for a mark. So a marked worker may go sooner than the plan showed.
- A mark is for the process that had the pid when the file was made or last touched. That's taken to be
  the file's modification time, give or take 30 ms, or the run's last look that lacked the file if
  that's later. A worker that started after that isn't retired, and the file is removed with a warning.
- A waiting mark whose file is dated before its worker's start, as after `cp -p` or a change of the clock,
  is given the current date, so that the next run takes it too.
- Anything with a mark's name is a mark, even a link or a folder. One that can't be removed is warned of
  once, and tried again at every look. Nobody is asked for a mark while the marks can't be read.
- If a retirement is on record but may not have been sent, a new run asks that worker as soon as it may,
  even if its mark has been withdrawn. If it still can't a handover after its first look, and the worker
  is still there, that's taken as never asked. It's planned as usual, keeps any mark that stands, and
  holds up nobody. If it was a failing replacement, the turn that was waiting for it goes on.
- If a turn was waiting for several new workers when one of them was retired, it still waits for the
  rest. The line that ends the turn names the last worker that was asked.
- A worker is asked once. It may be asked again if a run couldn't record that it had sent the signal,
  and `--kill-after` then counts from the second request. For a request that an older version recorded,
  it counts from the first look that finds the record.
- A worker that ignores the request is reported, and holds up the rest until it goes. It's only killed
  with `--kill-after`, which waits for neither the minimum nor a busy period.
- Linux doesn't say who replaces whom. So a turn waits until the pool is back to its size, and then
  until the workers that have started since the exit are all ready. If those that started during the
  exit had filled the pool, it waits for them instead.
- A worker that starts once the pool has been seen full neither holds the turn up nor ends it. Unless the
  turn began with extra workers, that holds even while the asked one is still exiting. If all that the
  turn was waiting for have gone, it waits for the first to start since.
- What a run has seen of a turn counts for the next run too, and so does the time that it has waited.
- The pool's size includes workers that a run has seen go and that haven't been replaced yet. If it's
  still short a margin later (or a handover, if that's longer), it's taken to have shrunk. A turn
  then goes by the workers that have started since the exit, or else by one that started during it. If
  other workers keep dying meanwhile, it takes twice as long, and if this run has ever seen the
  supervisor take more than a handover, it takes until they stop.
- A worker that goes has been replaced already if an extra one joined the pool within that same wait, or
  during the exit that a turn is still waiting for. Each extra worker makes up for just one, the oldest
  first. A new run only knows of those that the turn on record shows to be extra.
- If the worker that's asked is made up for by one that joined before the request, the turn still gives
  the supervisor that wait to start another, since a reload looks just like a scale-up. If none comes,
  the newest worker is the replacement.
- The wait for a short pool is limited, or a scale-down or a crashing worker would stop all retirements.
  So another worker's replacement can pass for the right one in rule 3, though the minimum holds. That
  takes another worker's death, and one of:
  - the supervisor takes longer than both `--margin` and `--handover` to replace a worker;
  - this run has never seen the pool at its full size, apart from during an exit;
  - the pool has an extra worker that's taken to make up for that death;
  - the true replacement dies during its warmup;
  - deaths keep the pool short for twice that wait, and every replacement that this run has seen
    happened to start within a handover of one, so that it looks like a scale-down.

  An extra worker that's added during a turn can pass for the replacement too.
- After a scale-down, that wait can cause overruns. If the supervisor has ever been slower than
  `--handover`, or starts replacements before the exit, every turn can take a margin for as long as
  workers keep dying. That gets a warning.
- A turn that takes longer than planned gets a warning, which says what the others are waiting for.
- If no replacement comes, nobody else is retired. To give up on it, stop the program and remove the
  `turn-` file from the state folder.
- Nobody is asked while the retirement can't be saved. That, a failed look and a spoiled busy file
  are warnings, and the program goes on. The last good busy periods stay in force.
- A busy period is withdrawn once two readings in a row lack it. The file can't be a pipe. Announcing
  a period doesn't stop a retirement that has begun.
- A worker that's still there at the last look before its predicted ceiling is said to overrun, even
  if it has been asked and may just make it.
- An overrun is reported at once. The whole plan is printed when it has changed by enough to matter,
  and at most five times a window.
- A file, or a reader that keeps up, gets every line in order. Lines wait for a slow reader until it's
  more than 1M behind, and later ones are dropped until it has caught up. If a write fails, as on a
  closed pipe or a full disk, the lines that were waiting are dropped too.
- The warning that lines were dropped has the time when that began, or when a write last failed. The
  first look after it has been written tells the plan, its overruns and any troubles afresh.
- When the program stops, the reader gets two seconds to take the last lines.
- Each pool needs its own state folder, whether or not the pools share a supervisor.
- If the state folder is removed during a run, the lock goes with it, and nobody is asked until it's made
  again.
