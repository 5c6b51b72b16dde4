#!/usr/bin/env python3
"""Checks what the built program does with real checks, and real workers that fail or won't exit."""
import contextlib
import os
import signal
import time

from harness import (
    kill, log, read, run_cases, spawn, touch, wait_for, wait_until, watch_sleepers, write_check
)

# Logs each start. A file that's named for the worker makes its check hang or fail.
CHECK = """#!/bin/sh
echo "$*" >> started
echo noise; echo noise >&2
if [ -e "hangs-$1" ]; then sleep 60 & echo $$ $! >> hung; wait; fi
[ ! -e "fails-$1" ]
"""


def start_worker(command="exec sleep 120"):
    return spawn(["sh", "-c", command])


def is_running(pid):
    with contextlib.suppress(FileNotFoundError, ProcessLookupError):
        return read(f"/proc/{pid}/stat").rpartition(") ")[2][0] != "Z"
    return False


def hung_check_is_killed_with_its_child():
    hanging, good = start_worker(), start_worker()
    touch(f"hangs-{hanging.pid}")
    program = watch_sleepers("--min-ready 1 --check ./check --check-every 1s")
    wait_for(f"warning: worker {hanging.pid} is failing its check: it didn't finish within 1s")
    wait_until(lambda: read("started").split().count(str(good.pid)) >= 4)
    os.remove(f"hangs-{hanging.pid}")
    wait_for(f"worker {hanging.pid} is passing its check again")
    wait_until(lambda: not any(map(is_running, read("hung").split())))
    assert set(read("started").splitlines()) == {str(hanging.pid), str(good.pid)}
    assert "noise" not in log() and "asked" not in log() and program.poll() is None


def bad_replacement_is_replaced_first():
    options = "--min-ready 2 --check ./check --check-every 0.5s --replace-after 1s"
    first, second, good = start_worker(), start_worker(), start_worker()
    touch(f"fails-{first.pid}")
    program = watch_sleepers(options)
    assert first.wait(30) == -signal.SIGTERM
    touch(f"fails-{second.pid}")
    bad = start_worker('touch "fails-$$"; exec sleep 120')
    wait_for(f"asked worker {bad.pid} ")
    bad.wait(30)
    kill(program)
    watch_sleepers(options)
    time.sleep(2.5)
    assert second.poll() is None
    wait_for(f"worker {start_worker().pid} is ready in place of {bad.pid}")
    assert second.wait(30) == -signal.SIGTERM and good.poll() is None


def stubborn_worker_is_killed_across_a_restart():
    # Every worker is over this ceiling, so one is asked at once.
    options = "--min-ready 0 --ceiling 1K --kill-after 3s"
    stubborn = start_worker("trap '' TERM; exec sleep 120")
    before_request = time.time()
    program = watch_sleepers(options)
    wait_for(f"asked worker {stubborn.pid} ")
    program.terminate()
    program.wait()
    watch_sleepers(options)
    assert stubborn.wait(30) == -signal.SIGKILL and time.time() - before_request >= 3
    wait_for(f"killed worker {stubborn.pid}\n")


def check_that_goes_missing():
    options = "--min-ready 0 --check ./check --check-every 0.5s --replace-after 2s"
    worker = start_worker()
    program = watch_sleepers(options)
    wait_for("plan: 1 of 1")
    os.remove("check")
    wait_for("warning: can't start the check")
    wait_until(lambda: log().endswith("UNCHECKED\n"))
    assert program.poll() is None and worker.poll() is None
    assert watch_sleepers(options).wait(30) == 2
    touch("check")
    assert watch_sleepers(options).wait(30) == 2


def thousand_workers_with_checks_that_hang():
    pool = [start_worker() for _ in range(1000)]
    for worker in pool[:100]:
        touch(f"hangs-{worker.pid}")
    watch_sleepers("--min-ready 900 --check ./check --interval 200ms")
    wait_until(lambda: log().count("didn't finish within 5s") == 100)
    for worker in pool[:100]:
        os.remove(f"hangs-{worker.pid}")
    wait_for("plan: 1000 of 1000")
    wait_until(lambda: not any(map(is_running, read("hung").split())))
    assert log().count("warning") == 100


run_cases(
    hung_check_is_killed_with_its_child,
    bad_replacement_is_replaced_first,
    stubborn_worker_is_killed_across_a_restart,
    check_that_goes_missing,
    thousand_workers_with_checks_that_hang,
    prepare=lambda: write_check(CHECK),
)
