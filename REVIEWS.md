# Reviews

## 2027-01-07, at e1b7179

Three bugs, each seen at least twice with the built program and real processes.

The options below are the ticket's, unless a case changes them: `--ceiling 100M --min-ready 2 --warmup 1s
--handover 0.5s --margin 2s --window 5s --interval 100ms`. Workers start at about 10M, don't leak and exit
at once when asked, unless it says otherwise. The supervisor replaces one at once, and kills one that
reaches 100M. Times count from the workers' start.

### Bugs, worst first

**1. A worker that's paused for a moment loses its turn, and overruns.**
- Input: `--warmup 3s --margin 6s`, and a busy period until 7 s. Of four workers, A leaks 10M a second
  and B leaks 7M. A is suspended from 6.9 s to 7.1 s, as a profiler or a CPU limiter would do.
- Right: A is asked at about 7.1 s and B at about 10.2 s, and neither overruns. Both have been measured
  for seconds, and rule 5 says that the plan saves every worker if it can. Without the pause, it does.
- Seen: B is asked at 7.0 s. Only then is A said to overrun, and it reaches the ceiling at 8.9 s, during
  B's turn.
- A mark does the same. With `--margin 2s`, and B not leaking but marked at 4 s, B is asked at 7.0 s and A
  overruns. README.md says that a mark waits "for any worker that would otherwise overrun".

**2. After a restart, a turn waits for a worker that isn't its replacement, and can stop all retirements.**
- Input: `--warmup 3s --check ./check --check-every 300ms`. Of five workers, D leaks 5M a second. A is
  marked at 4 s, and is replaced at once by a good worker. At 5 s, B crashes, and its replacement never
  passes the check. At 6 s the program is killed and started again.
- Right: the turn ends at about 7 s, and D is asked at about 15 s. That's what happens without the restart.
  NOTES.md says that "workers that start once the pool has filled up don't hold the turn up", and the
  first run saw it full for a second. README.md says that the next run takes up where it left off.
- Seen: it says that A's replacement isn't ready, though it is, and that D is "held up by a failing
  replacement". Four workers are ready, but nobody else is asked. D reaches the ceiling at 17.8 s, and
  the turn is still open at 22 s.

**3. A retirement that was recorded but not sent can block every other for good.**
- Input: `--check ./check --check-every 300ms --replace-after 1s --kill-after 1s`. Of three workers, C leaks
  8M a second. A is marked at 3 s, and the program gets SIGTERM as soon as the `turn-` file appears, before
  A is signaled. That moment is short, but a loop that polled for the file hit it every time. B then
  fails its check from there on, and the program is started again at 4 s.
- Right: B is replaced, since a failing worker needs no spare. Then A and C go, and nobody overruns (rule
  5, and "a later run finishes it"). If the program is stopped just before the mark is made, they're asked
  at 5.0 s, 6.1 s and 8.6 s.
- Seen: nobody has been signaled by 25 s, and C reaches the ceiling at 11.1 s. The plan shows A as "asked
  to exit", and a warning says that it "hasn't exited", though it was never asked. B's turn is always a
  second or two away.
- Likewise, with four workers and no check: if A is suspended while the program is stopped, a second mark
  isn't carried out. The ticket says that a suspended worker holds up no other mark.

### For the owner to decide

README.md or NOTES.md names each of these gaps. I tried them, and each can hurt.

Marks:
- **A mark goes ahead of a worker that's about to reach its ceiling.** Of three workers, one is marked, and
  one leaks 10M a second. A busy period ends 0.3 s before that one's ceiling. The marked worker is asked,
  and the other is killed during its turn, which leaves one ready with a minimum of 2. With no mark, the
  leaking one is asked and exits in time. Should a mark wait for it?
- **A mark uses up the others' margins.** With `--margin 1.5s --kill-after 2s`, a marked worker that took
  1.5 s to exit made another overrun. With no mark, that one went in time. Should a mark leave some margin?
- **A mark doesn't wait for the others to be measured.** With `--warmup 3s`, a run that began 2.4 s before a
  worker's ceiling retired a marked one first, and that worker overran. With no mark, it went in time.
- **A mark can be lost,** with a warning, if `cp -p` made it while the program was stopped. So can one in a
  state folder that two supervisors' pools share, which is the open question in NOTES.md.
- **A withdrawn mark is carried out** if the program was stopped at the moment in bug 3, though the worker
  hadn't been asked.

The rest:
- **Removing the state folder** during a turn lets a second copy start. Two of three workers were then
  exiting at once, with a minimum of 2.
- **Rewriting the busy file in place** withdraws its periods if that takes two looks. It was empty for
  0.3 s, and a worker was retired in the middle of a period, with no warning.
- **A worker whose main thread has exited** is taken to have gone. One that went on leaking was never
  planned or said to overrun, and its mark was refused.
- **An adopted helper** counted toward the minimum, so one of just two real workers was retired.
- **A sudden leak** after a large free reached the ceiling with no warning, while shown as "not growing".
- **A replacement that never passes, or a worker that won't exit,** stops the rest until they overrun,
  unless `--replace-after` or `--kill-after` is given. There are warnings.
- **Another worker's replacement** ended a turn whose own never came. The minimum held.
- **Gaps with under 0.1 s over a turn** aren't used, so a worker with 18 s to live went at 2 s.
- **Hung checks under a low limit on open files** make looks fail, with warnings, so a mark waits.

### Tried, with nothing wrong

- The ticket's six cases.
- 120 random nights that mixed marks, withdrawals, failing checks, suspensions, crashes, kills, busy
  periods and restarts. Of 1,082 requests, none was repeated, ran into a busy period, came within a warmup
  of the last, or went to a worker with no reason to go. Every mark that stood was carried out.
- Marks that are folders, or dangling, looping or old links. Extreme dates, odd names, and marks for the
  supervisor, the program itself and pid 1.
- A state folder that's moved, made again or reached through a link that's swapped.
- A check that's replaced while in use, has a space in its name, can't be started or hangs. Its environment
  and descriptors, an ignored SIGCHLD, and the program being suspended during checks.
- Output to a full socket, a full device, a shared file and closed descriptors.
- A busy file with a byte-order mark and CR LF, and durations of thousands of years.
- 2,000 marked workers with checks and 10,000 busy periods. They went in order, at 0.4 s of CPU a look.

I didn't try a terminal that the program's user may not open, or setting the clock.

## 2027-01-07, second review, at f515d35

Four more bugs, each seen at least twice with the built program and real processes. The code hasn't
changed since the review above, so its three are still open. The options and workers are as there.

In bugs 1 and 2 the supervisor *replaces early*: it starts a replacement as soon as a worker begins to shut
down, as a Node cluster can. NOTES.md allows for that, since "one that started during the exit will do".
Those workers take 1 s to exit, and `--handover` is 1.5s.

### Bugs, worst first

**1. With early replacements, one restart or one signal by hand stops all retirements.**
- Input: four workers each leak 5M a second. The first is asked at 6.5 s. The program is killed 0.3 s later,
  while that worker is exiting, and started again 0.1 s after that.
- Right: the others are asked at about 9.0 s, 11.6 s and 14.3 s, and nobody overruns. That's what happens
  without the restart. README.md says that the next run takes up where it left off, and rule 5 applies.
- Seen: the first turn ends, and the second worker is asked at 9.1 s. At 10.6 s the program says that it
  "hasn't been replaced", though its replacement is ready and the pool is full. Nobody else is asked. The
  other two reach the ceiling together at 17.7 s, and only then does the turn end.
- It needs no restart. Three of the four leak, and the operator sends SIGTERM to the fourth at 7 s. It's
  replaced at once. The turn that begins at 9.0 s is stuck in the same way, and two workers overrun.
- NOTES.md warns of such a turn only after a scale-down. This pool never had fewer than four workers.

**2. With early replacements, a worker that starts later is taken for the replacement.**
- Input: `--warmup 3s`. Of five workers, E leaks 5M a second. A is marked at 4 s, its replacement starts at
  once, and A has gone by 5.1 s. At 6 s, B crashes, and from then on each of its replacements crashes after 1 s.
- Right: the turn ends at about 7.1 s, and E is asked at about 14.2 s. NOTES.md says that "workers that start
  once the pool has filled up don't hold the turn up", and that a crashing worker mustn't stop all
  retirements. With a supervisor that waits for the exit, the turn ends at 8.1 s and E is saved.
- Seen: it says that A's replacement isn't ready, though it is. E is never asked, and overruns at 17.7 s.
- With `--check ./check --check-every 300ms`, and a replacement for B that stays up but never passes, E is
  "held up by a failing replacement" and overruns too.
- The other way round, it breaks rule 3. If A's replacement never passes and B's does, then at 9.1 s B's is
  said to be "ready in place of" A, and E is later asked. The minimum holds, but this is none of the cases
  that NOTES.md excuses. With a supervisor that waits for the exit, the turn stays open.

**3. After a graceful reload, the next turn takes a whole margin.**
- Input: `--margin 6s`, and the usual supervisor, with four workers. It reloads as gunicorn or nginx does:
  it starts four new workers at 2 s, and ends the old four at 3 s. One new worker, D, leaks 12M a second.
  Another, A, is marked at 4 s.
- Right: A's turn ends at 5.2 s, and D is asked then. That's what happens if the old four were never there.
  NOTES.md has a turn wait only for workers "that haven't been replaced yet", and these all had been.
- Seen: A is replaced at 4.1 s, but at 4.6 s the program says that it "hasn't been replaced". D is never
  asked, and overruns at 9.4 s. By default, such a wait is five minutes.

**4. With `--check` and a warmup that's shorter than the interval, turns take longer than planned.**
- Input: `--warmup 0.2s --handover 0.2s --interval 1s --check ./check --check-every 1s`, where the check is
  `exit 0`. Twelve workers each leak 2.5M a second. The replacement and the check take about 30 ms together,
  so the handover allows for both, as README.md asks.
- Right: nobody overruns (rule 5). There's time for twelve turns of 2 s, and without `--check` all are saved.
- Seen: the first is asked at 18 s, as if turns took 1.4 s, but each takes 2 s. Three workers reach the
  ceiling together at 35.5 s. They're named from 26 s on, when it's too late. No turn gets the warning that
  NOTES.md promises for one "that takes longer than planned".
- With `--warmup 0s --margin 5s`, as when the check alone is to say who's ready, two overrun. With
  `--warmup 1s`, none does.

### For the owner to decide

These weren't in the first review. I tried each.

- **Healthy workers with a garbage collector can be retired for ever.** With `--window 10s --margin 10s`,
  workers went from 10M to 50M and back every 3 s, and leaked nothing. A fifth of the window sees only the
  rise, so each replacement was retired about 3 s after it started, 16 in 27 s. NOTES.md says that such ups
  and downs don't retire healthy workers. The defaults have the same proportions, for a collection every
  90 s. Should README.md say that a fifth of the window has to hold several collections?
- **A second `--busy` silently replaces the first.** A worker was retired in a period from the first file.
  A second `--match` replaces the first too. Should a repeated option be refused?
- **One remark that isn't UTF-8 spoils the busy file.** A period with "Québec" in Latin-1 was added during a
  run. There was a warning, and a worker was retired in that period. README.md allows "any remark".
- **Some overruns are named only half a second ahead,** which is one handover. That's so when the turn's
  replacement is suspended, when the check can no longer be started, and when the retirement can't be saved.
  Each had stopped all retirements seconds before, with a warning that named no overrun.
- **After a real scale-down,** a mark's turn took the whole margin, and another worker overran meanwhile.
- **A `--replace-after` that's too short** retired nine replacements in a row, while a leaking worker overran.
- **A kill can land in a busy period.** With `--kill-after 3s`, the replacement warmed up inside one.
- **A hung worker counts as ready** until its check times out. A mark was carried out meanwhile, which left
  one worker serving with a minimum of 2.
- **A worker that's started through `sh -c`** is measured as the shell. It was "not growing" at 1.5M while
  the real one leaked past the ceiling. Only NOTES.md says that children's memory doesn't count.
- **In the background on a terminal with `stty tostop`,** the program is suspended at its first line, and
  retires nobody.

### Tried, with nothing wrong

- 150 random nights that could be planned with room to spare, with tied deadlines, tight gaps between busy
  periods, margins above and below a turn, and failing workers. They had 512 requests and one overrun. In
  that one, three of seven workers were failing, no order had room, and the worker was named 7 s ahead.
- 20 minutes with the default margin, window and interval, a busy period, and checks that take 25 s.
- 20 minutes of looks every 20 ms, with checks that hang or leave children, and 194 requests. Memory stayed
  at 3.5M, and no descriptors or zombies piled up. Bad replacements caused eight overruns there.
- A busy file that's replaced by a rename, or reached through a link that's swapped. Times with no offset,
  dates alone and impossible dates are refused.
- About 50 odd sizes, durations, signal names and paths, and ceilings that are thousands of years away.
- `nohup`, a stop while checks are running, and a machine that forks without pause. A stop waits up to 2 s
  for the checks, and nobody is asked meanwhile.

I didn't try setting the clock, or a terminal that the program's user may not open, either.
