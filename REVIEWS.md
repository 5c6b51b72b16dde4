# Reviews

## 2027-01-07, at e1b7179

Three bugs, each seen at least twice with the built program and real processes.

The options below are the ticket's, unless a case changes them: `--ceiling 100M --min-ready 2 --warmup 1s
--handover 0.5s --margin 2s --window 5s --interval 100ms`. Workers start at about 10M, don't leak and exit
at once when asked, unless it says otherwise. The supervisor replaces one at once, and kills one that
reaches 100M. Times count from the workers' start.

### Bugs, worst first

**1. A worker that's paused for a moment loses its turn, and overruns.**
- Input: `--warmup 3s --margin 6s`, and a busy period until 7 s. Of four workers, A leaks 10M a second
  and B leaks 7M. A is suspended from 6.9 s to 7.1 s, as a profiler or a CPU limiter would do.
- Right: A is asked at about 7.1 s and B at about 10.2 s, and neither overruns. Both have been measured
  for seconds, and rule 5 says that the plan saves every worker if it can. Without the pause, it does.
- Seen: B is asked at 7.0 s. Only then is A said to overrun, and it reaches the ceiling at 8.9 s, during
  B's turn.
- A mark does the same. With `--margin 2s`, and B not leaking but marked at 4 s, B is asked at 7.0 s and A
  overruns. README.md says that a mark waits "for any worker that would otherwise overrun".

**2. After a restart, a turn waits for a worker that isn't its replacement, and can stop all retirements.**
- Input: `--warmup 3s --check ./check --check-every 300ms`. Of five workers, D leaks 5M a second. A is
  marked at 4 s, and is replaced at once by a good worker. At 5 s, B crashes, and its replacement never
  passes the check. At 6 s the program is killed and started again.
- Right: the turn ends at about 7 s, and D is asked at about 15 s. That's what happens without the restart.
  NOTES.md says that "workers that start once the pool has filled up don't hold the turn up", and the
  first run saw it full for a second. README.md says that the next run takes up where it left off.
- Seen: it says that A's replacement isn't ready, though it is, and that D is "held up by a failing
  replacement". Four workers are ready, but nobody else is asked. D reaches the ceiling at 17.8 s, and
  the turn is still open at 22 s.

**3. A retirement that was recorded but not sent can block every other for good.**
- Input: `--check ./check --check-every 300ms --replace-after 1s --kill-after 1s`. Of three workers, C leaks
  8M a second. A is marked at 3 s, and the program gets SIGTERM as soon as the `turn-` file appears, before
  A is signaled. That moment is short, but a loop that polled for the file hit it every time. B then
  fails its check from there on, and the program is started again at 4 s.
- Right: B is replaced, since a failing worker needs no spare. Then A and C go, and nobody overruns (rule
  5, and "a later run finishes it"). If the program is stopped just before the mark is made, they're asked
  at 5.0 s, 6.1 s and 8.6 s.
- Seen: nobody has been signaled by 25 s, and C reaches the ceiling at 11.1 s. The plan shows A as "asked
  to exit", and a warning says that it "hasn't exited", though it was never asked. B's turn is always a
  second or two away.
- Likewise, with four workers and no check: if A is suspended while the program is stopped, a second mark
  isn't carried out. The ticket says that a suspended worker holds up no other mark.

### For the owner to decide

README.md or NOTES.md names each of these gaps. I tried them, and each can hurt.

Marks:
- **A mark goes ahead of a worker that's about to reach its ceiling.** Of three workers, one is marked, and
  one leaks 10M a second. A busy period ends 0.3 s before that one's ceiling. The marked worker is asked,
  and the other is killed during its turn, which leaves one ready with a minimum of 2. With no mark, the
  leaking one is asked and exits in time. Should a mark wait for it?
- **A mark uses up the others' margins.** With `--margin 1.5s --kill-after 2s`, a marked worker that took
  1.5 s to exit made another overrun. With no mark, that one went in time. Should a mark leave some margin?
- **A mark doesn't wait for the others to be measured.** With `--warmup 3s`, a run that began 2.4 s before a
  worker's ceiling retired a marked one first, and that worker overran. With no mark, it went in time.
- **A mark can be lost,** with a warning, if `cp -p` made it while the program was stopped. So can one in a
  state folder that two supervisors' pools share, which is the open question in NOTES.md.
- **A withdrawn mark is carried out** if the program was stopped at the moment in bug 3, though the worker
  hadn't been asked.

The rest:
- **Removing the state folder** during a turn lets a second copy start. Two of three workers were then
  exiting at once, with a minimum of 2.
- **Rewriting the busy file in place** withdraws its periods if that takes two looks. It was empty for
  0.3 s, and a worker was retired in the middle of a period, with no warning.
- **A worker whose main thread has exited** is taken to have gone. One that went on leaking was never
  planned or said to overrun, and its mark was refused.
- **An adopted helper** counted toward the minimum, so one of just two real workers was retired.
- **A sudden leak** after a large free reached the ceiling with no warning, while shown as "not growing".
- **A replacement that never passes, or a worker that won't exit,** stops the rest until they overrun,
  unless `--replace-after` or `--kill-after` is given. There are warnings.
- **Another worker's replacement** ended a turn whose own never came. The minimum held.
- **Gaps with under 0.1 s over a turn** aren't used, so a worker with 18 s to live went at 2 s.
- **Hung checks under a low limit on open files** make looks fail, with warnings, so a mark waits.

### Tried, with nothing wrong

- The ticket's six cases.
- 120 random nights that mixed marks, withdrawals, failing checks, suspensions, crashes, kills, busy
  periods and restarts. Of 1,082 requests, none was repeated, ran into a busy period, came within a warmup
  of the last, or went to a worker with no reason to go. Every mark that stood was carried out.
- Marks that are folders, or dangling, looping or old links. Extreme dates, odd names, and marks for the
  supervisor, the program itself and pid 1.
- A state folder that's moved, made again or reached through a link that's swapped.
- A check that's replaced while in use, has a space in its name, can't be started or hangs. Its environment
  and descriptors, an ignored SIGCHLD, and the program being suspended during checks.
- Output to a full socket, a full device, a shared file and closed descriptors.
- A busy file with a byte-order mark and CR LF, and durations of thousands of years.
- 2,000 marked workers with checks and 10,000 busy periods. They went in order, at 0.4 s of CPU a look.

I didn't try a terminal that the program's user may not open, or setting the clock.
