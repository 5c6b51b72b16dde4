#!/bin/sh
# Checks that the built program keeps the minimum in a pool of 1,000 real processes, that it refuses
# a pipe for --busy, and that it stops with its supervisor.
set -e

sh -c 'for _ in $(seq 1000); do sleep 120 & echo $! >> pids; done; touch started; wait' &
supervisor=$!
trap 'kill -KILL $supervisor $(cat pids) 2> /dev/null || true' EXIT

wait_until() {
  for _ in $(seq 600); do
    if "$@" 2> /dev/null; then return; fi
    sleep 0.1
  done
  echo "gave up waiting for: $*"
  exit 1
}

wait_until test -e started
suspended=$(head -n 1 pids)
kill -STOP "$suspended"
sleep 0.5

# Busy periods are read again at every look, so they can't come from a pipe.
mkfifo pipe
code=0
timeout 10 "$PROGRAM" --supervisor $supervisor --ceiling 1G --min-ready 1 --warmup 0s \
  --state state --busy pipe 2> err || code=$?
test $code = 2
grep -q -- "--busy" err

# Every worker is over this ceiling, but with one suspended there's none to spare.
"$PROGRAM" --supervisor $supervisor --ceiling 1K --min-ready 999 --warmup 0s --state state \
  > out 2> err &
program=$!
wait_until grep -q "plan: 999 of 1000 workers are ready" out
test "$(grep -c 'overrun: worker .* has reached its ceiling' out)" = 1000
sleep 2
test "$(grep -c 'asked worker' out)" = 0

# Now there's one to spare, but this supervisor replaces nobody.
kill -CONT "$suspended"
wait_until grep -q "hasn't been replaced" out
test "$(grep -c 'asked worker' out)" = 1

kill $supervisor
code=0
wait $program || code=$?
test $code = 1
grep -q "the supervisor has exited" err
