#!/usr/bin/env python3
"""Checks that a real worker gets the signal that --signal names."""
import os
import signal
import subprocess
import sys

SIGNALS = {
    "term": signal.SIGTERM,
    "int": signal.SIGINT,
    "quit": signal.SIGQUIT,
    "hup": signal.SIGHUP,
    "usr1": signal.SIGUSR1,
    "usr2": signal.SIGUSR2,
}

# Exits with the number of the first signal that it gets.
WORKER = """
import signal, sys
signal.pthread_sigmask(signal.SIG_BLOCK, signal.valid_signals())
print(flush=True)
sys.exit(signal.sigwait(signal.valid_signals()))
"""

for name, expected in SIGNALS.items():
    worker = subprocess.Popen([sys.executable, "-c", WORKER], stdout=subprocess.PIPE)
    worker.stdout.readline()

    # The worker is over this ceiling, so it's asked at once.
    arguments = f"""--supervisor {os.getpid()} --ceiling 1K --min-ready 0 --warmup 0s
        --interval 100ms --state {name} --signal {name}"""
    program = subprocess.Popen([os.environ["PROGRAM"], *arguments.split()])
    try:
        received = worker.wait(timeout=30)
        assert received == expected, f"--signal {name} sent {received}"
    finally:
        for child in (program, worker):
            child.kill()
            child.wait()
