#!/usr/bin/env python3
"""Adopts a real worker's helper, and checks that the built program doesn't take it for a worker."""
import ctypes
import os
import signal
import subprocess
import sys
import time

PR_SET_CHILD_SUBREAPER = 36
assert ctypes.CDLL(None).prctl(PR_SET_CHILD_SUBREAPER, 1, 0, 0, 0) == 0

# Prints its helper's pid. The helper has the same command line.
WORKER = """
import os, time
if helper := os.fork():
    print(helper, flush=True)
time.sleep(60)
"""

children, helpers = [], []


def spawn(command, **options):
    children.append(subprocess.Popen(command, **options))
    return children[-1]


def start_worker():
    worker = spawn([sys.executable, "-c", WORKER], stdout=subprocess.PIPE)
    helpers.append(int(worker.stdout.readline()))
    return worker


def wait_for(words):
    deadline = time.time() + 30
    while words not in open("log").read():
        assert time.time() < deadline, f"gave up waiting for: {words}"
        time.sleep(0.05)


try:
    crashing, other = start_worker(), start_worker()

    # Every process is over this ceiling, so one is asked as soon as there seems to be one to spare.
    arguments = f"""--supervisor {os.getpid()} --ceiling 1K --min-ready 2 --warmup 0s --window 1s
        --interval 100ms --state state"""
    spawn([os.environ["PROGRAM"], *arguments.split()], stdout=open("log", "w"))
    wait_for("plan: 2 of 2 workers are ready")
    crashing.kill()
    crashing.wait()
    wait_for(f"overrun: worker {start_worker().pid} ")
    time.sleep(1)

    log = open("log").read()
    assert "asked" not in log and other.poll() is None
    assert str(helpers[0]) not in log.split() and os.waitpid(helpers[0], os.WNOHANG) == (0, 0)
finally:
    for helper in helpers:
        os.kill(helper, signal.SIGKILL)
    for child in children:
        child.kill()
        child.wait()
    print(open("log").read())
