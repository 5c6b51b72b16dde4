"""A supervisor for README.md's example. It keeps three workers running for 25 s, and one leaks."""
import subprocess
import sys
import time

# Leaks 5M a second.
LEAK = """
import time
leaked = []
for _ in range(300):
    leaked.append(b"x" * 2**19)
    time.sleep(0.1)
"""

LEAKING = [sys.executable, "-c", LEAK]
STEADY = ["sleep", "30"]

workers = [subprocess.Popen(command) for command in [LEAKING, STEADY, STEADY]]
end = time.monotonic() + 25
try:
    while time.monotonic() < end:
        for i, worker in enumerate(workers):
            if worker.poll() is not None:
                workers[i] = subprocess.Popen(STEADY)
        time.sleep(0.05)
finally:
    for worker in workers:
        worker.kill()
        worker.wait()
