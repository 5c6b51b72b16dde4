#!/bin/sh
# Checks that the built program finds a real child process.
set -e

sleep 30 &
worker=$!
trap 'kill $worker' EXIT
sleep 0.2

timeout 1 "$PROGRAM" --supervisor $$ --match "sleep 30" --warmup 1h --ceiling 1G --min-ready 1 \
  --state state > out || test $? = 124
grep -q "^ *$worker .*warming up" out
