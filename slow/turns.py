#!/usr/bin/env python3
"""Plays restarts, reloads and early replacements with real workers, and checks the times.

It takes three minutes and needs a quiet machine. Run it with the built program's path in PROGRAM.
"""
import glob
import os
import sys
import time

sys.path.insert(0, os.path.join(os.path.dirname(os.path.abspath(__file__)), "..", "test"))
from harness import (
    date, kill, log, megabytes, run_cases, spawn, start_program, touch, write, write_check
)

# Starts at 10M, and leaks so many megabytes a second. When asked, it says so and may take a while
# to exit.
WORKER = """
import os, signal, sys, time
leak, exit_time = map(float, sys.argv[1:3])
def leave(*_):
    open(f"leaving-{os.getpid()}", "w").close()
    time.sleep(exit_time)
    os._exit(0)
signal.signal(signal.SIGTERM, leave)
def megabytes():
    return int(open("/proc/self/statm").read().split()[1]) * os.sysconf("SC_PAGE_SIZE") / 2**20
began, leaked = time.time(), []
while time.time() < began + 60:
    while megabytes() < 10 + (time.time() - began) * leak:
        leaked.append(b"x" * 104858)
    time.sleep(0.02)
"""

USUAL = """--match results-worker --ceiling 100M --min-ready 2 --warmup 1s --handover 0.5s
    --margin 2s --window 5s --interval 100ms"""
CHECKS = "--check ./check --check-every 300ms"


class Night:
    """The workers are named A, B and so on, and A's successors are A1, A2 and so on."""

    def __init__(self, leaks, options="", early=False):
        self.options = options + (" --handover 1.5s" if early else "")
        self.early = early
        self.began = time.time()
        self.workers, self.asked = {}, {}
        self.replaced, self.overran, self.failing = set(), set(), set()
        self.program = None
        os.mkdir("state")
        for name, leak in zip("ABCDE", leaks):
            self.start(name, leak)

    def __enter__(self):
        return self

    def __exit__(self, *_):
        print({name: round(at, 1) for name, at in self.asked.items()}, flush=True)

    def now(self):
        return time.time() - self.began

    def start(self, name, leak=0):
        command = [sys.executable, "-Sc", WORKER, str(leak), str(int(self.early)), "results-worker"]
        self.workers[name] = spawn(command)
        if name in self.failing:
            self.fail(name)

    def replace(self, name, leak=0):
        if name not in self.replaced:
            self.replaced.add(name)
            self.start(f"{name[0]}{int(name[1:] or 0) + 1}", leak)

    def restart(self):
        self.program = start_program(f"{USUAL} {self.options}")

    def stop(self):
        kill(self.program)

    def pid(self, name):
        return self.workers[name].pid

    def mark(self, name):
        touch(f"state/retire-{self.pid(name)}")

    def fail(self, name):
        touch(f"fails-{self.pid(name)}")

    def until(self, end):
        while self.now() < end:
            for name, worker in list(self.workers.items()):
                if os.path.exists(f"leaving-{worker.pid}"):
                    self.asked.setdefault(name, self.now())
                if worker.poll() is not None or (self.early and name in self.asked):
                    self.replace(name)
                elif megabytes(worker) >= 100:
                    self.overran.add(name)
                    worker.kill()
            time.sleep(0.01)

    def said(self, words):
        return words in log()

    def has_ended(self, name):
        return self.said(f"worker {self.pid(name + '1')} is ready in place of {self.pid(name)}\n")


def expect_staggered(times):
    assert all(2.3 < later - earlier < 2.9 for earlier, later in zip(times, times[1:]))
    assert len(times) == 3 and times[-1] <= 15.5


def restart_during_an_early_replacement():
    with Night([5, 5, 5, 5], early=True) as night:
        night.restart()
        while not night.asked and night.now() < 10:
            night.until(night.now() + 0.01)
        night.until(night.now() + 0.3)
        night.stop()
        night.until(night.now() + 0.1)
        night.restart()
        night.until(19)
        expect_staggered(list(night.asked.values())[1:])
        assert not night.overran and not night.said("hasn't been replaced")


def signal_by_hand():
    with Night([5, 5, 5, 0], early=True) as night:
        night.restart()
        night.until(7)
        night.workers["D"].terminate()
        night.until(19)
        expect_staggered(list(night.asked.values())[1:])
        assert not night.overran and not night.said("hasn't been replaced")


def mark_and_crash(night, crash):
    night.restart()
    night.until(4)
    night.mark("A")
    night.until(crash)
    night.workers["B"].kill()


def successors_that_keep_crashing():
    with Night([0, 0, 0, 0, 5], "--warmup 3s", early=True) as night:
        mark_and_crash(night, 6)
        for successor in range(1, 13):
            night.until(6.1 + successor)
            night.workers[f"B{successor}"].kill()
            assert successor < 2 or night.has_ended("A")
        assert 14 <= night.asked["E"] <= 15 and not night.overran


def successor_that_never_passes():
    with Night([0, 0, 0, 0, 5], f"--warmup 3s {CHECKS}", early=True) as night:
        night.failing.add("B1")
        mark_and_crash(night, 6)
        night.until(7.5)
        assert night.has_ended("A")
        night.until(19)
        assert 14 <= night.asked["E"] <= 15 and not night.overran


def replacement_that_never_passes():
    with Night([0, 0, 0, 0, 5], f"--warmup 3s {CHECKS}", early=True) as night:
        night.failing.add("A1")
        mark_and_crash(night, 6)
        night.until(17)
        assert list(night.asked) == ["A"] and not night.said("in place of")
        assert night.said(f"overrun: worker {night.pid('E')} ")


def restart_after_a_crash():
    with Night([0, 0, 0, 5, 0], f"--warmup 3s {CHECKS}") as night:
        night.failing.add("B1")
        mark_and_crash(night, 5)
        night.until(6)
        night.stop()
        night.restart()
        night.until(7.5)
        assert night.has_ended("A")
        night.until(19)
        assert 15 <= night.asked["D"] <= 16 and not night.overran


def request_that_was_never_sent():
    with Night([0, 0, 8], f"{CHECKS} --replace-after 1s --kill-after 1s") as night:
        night.restart()
        night.until(3)
        night.mark("A")
        while not glob.glob("state/turn-*.json") and night.now() < 5:
            pass
        night.stop()
        night.until(3.2)
        night.fail("B")
        night.until(4)
        assert not night.asked, "the program wasn't stopped in time"
        night.restart()
        night.until(12)
        assert all(abs(night.asked[name] - at) < 0.6 for name, at in zip("BAC", [5, 6, 9]))
        assert not night.overran and not night.said("killed")


def graceful_reload():
    with Night([0, 0, 0, 0], "--margin 6s") as night:
        night.restart()
        night.until(2)
        for name in "ABCD":
            night.replace(name, leak=12 if name == "D" else 0)
        night.until(3)
        for name in "ABCD":
            night.workers[name].kill()
        night.until(3.5)
        night.mark("A1")
        night.until(11)
        assert night.asked["A1"] <= 4 and night.asked["D1"] <= 5.5
        assert not night.overran and not night.said("hasn't been replaced")


def mark_just_after_a_start():
    with Night([0, 0, 0, 4], "--warmup 2s --busy busy") as night:
        write("busy", f"{date(night.began + 12)} {date(night.began + 30)}\n")
        night.until(5)
        night.mark("A")
        night.until(8)
        night.restart()
        night.until(31.5)
        assert abs(night.asked["D"] - 9) < 0.5 and abs(night.asked["A"] - 30) < 0.5
        assert not night.overran


run_cases(
    restart_during_an_early_replacement,
    signal_by_hand,
    successors_that_keep_crashing,
    successor_that_never_passes,
    replacement_that_never_passes,
    restart_after_a_crash,
    request_that_was_never_sent,
    graceful_reload,
    mark_just_after_a_start,
    prepare=lambda: write_check('#!/bin/sh\n[ ! -e "fails-$1" ]\n'),
)
