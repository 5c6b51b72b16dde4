# Notes

## Open questions
- **May a worker be retired during a busy period, to keep it from overrunning?** The spec says to
  plan "around" them, so it never is. The program says that the worker will overrun, and the
  operator can open a gap by editing the file of busy periods. If a busy period is longer than a
  worker's life, every worker overruns unless someone does.
- **Should a worker that ignores the request be killed?** The spec only says "asks", so it isn't.
  It's reported and asked again, and it holds up all other retirements until it goes.

## Rules that must always hold
1. A retirement never takes the ready count below my minimum, even to save a worker from its ceiling.
2. A replacement doesn't count as ready until its warmup is over.
3. Workers go one at a time. Nobody else is asked until the last one has gone and its replacement is
   ready, even if this program is restarted in between.
4. No retirement is begun that would run into a busy period that I've announced.
5. If every worker can be retired before its ceiling, the plan does that. If not, I'm told which
   will overrun.
6. Only my supervisor's workers are ever signaled, and never a process that has inherited one's pid.
