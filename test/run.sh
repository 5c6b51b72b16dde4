#!/bin/sh
# Checks that the built program finds a real child process.
set -e

sleep 30 &
worker=$!
trap 'kill $worker' EXIT
sleep 0.2

"$PROGRAM" --supervisor $$ --match "sleep 30" --warmup 1h > out
grep -q "^$worker [0-9]* not ready" out
