#!/usr/bin/env python3
"""Checks that a real worker gets the signal that --signal names."""
import os
import signal
import subprocess
import sys

from harness import kill, run_cases, spawn, start_program

SIGNALS = {
    "term": signal.SIGTERM,
    "int": signal.SIGINT,
    "quit": signal.SIGQUIT,
    "hup": signal.SIGHUP,
    "usr1": signal.SIGUSR1,
    "usr2": signal.SIGUSR2,
}

# Exits with the number of the first signal that it gets.
WORKER = """
import signal, sys
signal.pthread_sigmask(signal.SIG_BLOCK, signal.valid_signals())
print(flush=True)
sys.exit(signal.sigwait(signal.valid_signals()))
"""


def each_signal_arrives():
    for name, expected in SIGNALS.items():
        worker = spawn([sys.executable, "-c", WORKER], stdout=subprocess.PIPE)
        worker.stdout.readline()

        # The worker is over this ceiling, so it's asked at once.
        options = "--ceiling 1K --min-ready 0 --warmup 0s --interval 100ms"
        program = start_program(f"{options} --state {name} --signal {name}")
        received = worker.wait(timeout=30)
        assert received == expected, f"--signal {name} sent {received}"
        kill(program)


run_cases(each_signal_arrives)
