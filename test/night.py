#!/usr/bin/env python3
"""Supervises four real leaking workers, and checks what the built program does to them."""
import os
import subprocess
import sys
import time

from harness import date, kill, log, megabytes, read, run_cases, spawn, start_program, touch, write

WORKERS, MINIMUM, WARMUP, CEILING_MB, NIGHT = 4, 3, 0.6, 100, 24
OPTIONS = f"""--match results-worker --ceiling {CEILING_MB}M --min-ready {MINIMUM} --warmup {WARMUP}s
    --handover 1s --margin 2s --window 5s --interval 100ms --signal usr1 --busy busy"""

# Leaks 4 MB a second, so it reaches the ceiling in about 22 s. It takes 0.3 s to exit when asked.
WORKER = """
import os, signal, sys, time
def leave(*_):
    with open("requests", "a") as file:
        file.write(f"{os.getpid()} {time.time()}\\n")
    time.sleep(0.3)
    sys.exit()
signal.signal(signal.SIGUSR1, leave)
began, leaked = time.time(), []
while time.time() < began + 60:
    while len(leaked) < (time.time() - began) * 40:
        leaked.append(b"x" * 104858)
    time.sleep(0.02)
"""

started = {}


def start_worker():
    now = time.time()
    worker = spawn([sys.executable, "-c", WORKER, "results-worker"])
    started[worker.pid] = now
    return worker


def requests():
    return [(int(pid), float(at)) for pid, at in map(str.split, read("requests").splitlines())]


def night_with_a_busy_period_and_a_restart():
    began = time.time()
    busy_from, busy_until = began + 17, began + NIGHT
    write("busy", f"{date(busy_from)} {date(busy_until)} polls close\n")
    touch("requests")
    workers = [start_worker() for _ in range(WORKERS)]
    originals = {worker.pid for worker in workers}
    bystander = spawn(["sleep", "60"])
    program = start_program(OPTIONS)

    was_restarted = False
    while time.time() < busy_until:
        time.sleep(0.02)
        for i, worker in enumerate(workers):
            if worker.poll() is not None:
                workers[i] = start_worker()
            else:
                assert megabytes(worker) < CEILING_MB, f"worker {worker.pid} overran"

        # Kill the program in the middle of the first retirement.
        if not was_restarted and "asked worker" in log():
            kill(program)
            program = start_program(OPTIONS)
            was_restarted = True

    second = start_program(OPTIONS, stderr=subprocess.PIPE)
    assert b"another copy" in second.communicate(timeout=10)[1] and second.returncode == 1
    assert program.poll() is None and bystander.poll() is None

    asked = requests()
    assert originals <= {pid for pid, _ in asked}, asked
    for turn, (pid, at) in enumerate(asked):
        gone = {each for each, _ in asked[: turn + 1]}
        ready = [each for each in started if each not in gone and started[each] + WARMUP <= at]
        assert len(ready) >= MINIMUM, f"only {ready} were ready when {pid} was asked"
        assert not busy_from <= at < busy_until, f"{pid} was asked in the busy period"

    assert all(f"is ready in place of {pid}\n" in log() for pid in originals)
    assert log().count("resuming") == 1


run_cases(night_with_a_busy_period_and_a_restart)
