#!/usr/bin/env python3
"""Checks what the built program does with real marks, on real workers."""
import os
import signal
import time

from harness import kill, log, run_cases, spawn, touch, wait_for, wait_until, watch_sleepers


def start_worker():
    return spawn(["sleep", "120"])


def mark_of(worker):
    return f"state/retire-{worker.pid}"


def expect_retirement(worker):
    assert worker.wait(30) == -signal.SIGTERM
    wait_for(f"worker {start_worker().pid} is ready in place of {worker.pid}\n")


def marks_made_before_the_start():
    stale = start_worker()
    touch(mark_of(stale), age=60)  # It was for an earlier process with this pid.
    marked = []
    for _ in range(2):
        marked.append(start_worker())
        touch(mark_of(marked[-1]))
    time.sleep(0.6)
    watch_sleepers("--min-ready 1")
    for worker in sorted(marked, key=lambda worker: worker.pid):
        expect_retirement(worker)
    assert f"warning: {stale.pid} isn't a worker" in log() and stale.poll() is None
    assert not any(name.startswith("retire-") for name in os.listdir("state"))


def old_file_waits_across_a_restart():
    worker = start_worker()
    worker.send_signal(signal.SIGSTOP)
    program = watch_sleepers("--min-ready 0")
    wait_for("suspended\n")
    touch("old", age=3600)
    os.rename("old", mark_of(worker))
    wait_for("suspended, MARKED\n")
    kill(program)
    watch_sleepers("--min-ready 0")
    wait_until(lambda: log().count(f"worker {worker.pid} is marked for retirement\n") == 2)
    worker.send_signal(signal.SIGCONT)
    expect_retirement(worker)


def odd_files():
    linked, piped, stuck, other = [start_worker() for _ in range(4)]
    touch("target")
    touch(b"state/retire-\xff")
    touch(f"state/retire-0{other.pid}")
    program = watch_sleepers("--min-ready 1")
    os.symlink("../target", mark_of(linked))
    expect_retirement(linked)
    os.mkfifo(mark_of(piped))
    expect_retirement(piped)
    os.makedirs("folder/inside")
    os.rename("folder", mark_of(stuck))
    expect_retirement(stuck)
    assert log().count("warning") == 1 and f"can't remove the mark for {stuck.pid}" in log()
    assert not os.path.lexists(mark_of(linked)) and not os.path.lexists(mark_of(piped))
    assert os.path.exists("target") and other.poll() is None and program.poll() is None


def thousand_marked_workers():
    pool = sorted((start_worker() for _ in range(1000)), key=lambda worker: worker.pid)
    for worker in pool:
        touch(mark_of(worker))
    time.sleep(0.6)
    watch_sleepers("--min-ready 999 --interval 200ms")
    for worker in pool[:3]:
        expect_retirement(worker)
    assert log().count("is marked for retirement") == 1000
    assert all(worker.poll() is None for worker in pool[4:])


run_cases(
    marks_made_before_the_start,
    old_file_waits_across_a_restart,
    odd_files,
    thousand_marked_workers,
    prepare=lambda: os.mkdir("state"),
)
