#!/usr/bin/env python3
"""Adopts a real worker's helper, and checks that the built program doesn't take it for a worker."""
import ctypes
import os
import signal
import subprocess
import sys
import time

from harness import kill, log, run_cases, spawn, start_program, wait_for

PR_SET_CHILD_SUBREAPER = 36
assert ctypes.CDLL(None).prctl(PR_SET_CHILD_SUBREAPER, 1, 0, 0, 0) == 0

# Prints its helper's pid. The helper has the same command line.
WORKER = """
import os, time
if helper := os.fork():
    print(helper, flush=True)
time.sleep(60)
"""

helpers = []


def start_worker():
    worker = spawn([sys.executable, "-c", WORKER], stdout=subprocess.PIPE)
    helpers.append(int(worker.stdout.readline()))
    return worker


def adopted_helper_is_not_a_worker():
    crashing, other = start_worker(), start_worker()

    # Every process is over this ceiling, so one is asked as soon as there seems to be one to spare.
    start_program("--ceiling 1K --min-ready 2 --warmup 0s --window 1s --interval 100ms")
    wait_for("plan: 2 of 2 workers are ready")
    kill(crashing)
    wait_for(f"overrun: worker {start_worker().pid} ")
    time.sleep(1)

    assert "asked" not in log() and other.poll() is None
    assert str(helpers[0]) not in log().split() and os.waitpid(helpers[0], os.WNOHANG) == (0, 0)


try:
    run_cases(adopted_helper_is_not_a_worker)
finally:
    for helper in helpers:
        os.kill(helper, signal.SIGKILL)
