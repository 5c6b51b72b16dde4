#!/usr/bin/env python3
"""Checks what the built program does with real marks, on real workers."""
import os
import signal
import subprocess
import time

workers, programs = [], []


def start_worker():
    workers.append(subprocess.Popen(["sleep", "120"]))
    return workers[-1]


def start_program(options):
    arguments = f"""--supervisor {os.getpid()} --match 120 --ceiling 1G --warmup 0.5s --window 1s
        --interval 50ms --state state {options}"""
    with open("log", "a") as log:
        command = [os.environ["PROGRAM"], *arguments.split()]
        programs.append(subprocess.Popen(command, stdout=log, stderr=log))
    return programs[-1]


def log():
    with open("log") as file:
        return file.read()


def mark_of(worker):
    return f"state/retire-{worker.pid}"


def touch(name, age=None):
    open(name, "w").close()
    if age:
        os.utime(name, (time.time() - age, time.time() - age))


def wait_until(condition):
    deadline = time.time() + 30
    while not condition():
        assert time.time() < deadline, "gave up waiting"
        time.sleep(0.02)


def wait_for(words):
    wait_until(lambda: words in log())


def expect_retirement(worker):
    assert worker.wait(30) == -signal.SIGTERM
    wait_for(f"worker {start_worker().pid} is ready in place of {worker.pid}\n")


def marks_made_before_the_start():
    stale = start_worker()
    touch(mark_of(stale), age=60)  # It was for an earlier process with this pid.
    marked = []
    for _ in range(2):
        marked.append(start_worker())
        touch(mark_of(marked[-1]))
    time.sleep(0.6)
    start_program("--min-ready 1")
    for worker in sorted(marked, key=lambda worker: worker.pid):
        expect_retirement(worker)
    assert f"warning: {stale.pid} isn't a worker" in log() and stale.poll() is None
    assert not any(name.startswith("retire-") for name in os.listdir("state"))


def old_file_waits_across_a_restart():
    worker = start_worker()
    worker.send_signal(signal.SIGSTOP)
    program = start_program("--min-ready 0")
    wait_for("suspended\n")
    touch("old", age=3600)
    os.rename("old", mark_of(worker))
    wait_for("suspended, MARKED\n")
    program.kill()
    program.wait()
    start_program("--min-ready 0")
    wait_until(lambda: log().count(f"worker {worker.pid} is marked for retirement\n") == 2)
    worker.send_signal(signal.SIGCONT)
    expect_retirement(worker)


def odd_files():
    linked, piped, stuck, other = [start_worker() for _ in range(4)]
    touch("target")
    touch(b"state/retire-\xff")
    touch(f"state/retire-0{other.pid}")
    program = start_program("--min-ready 1")
    os.symlink("../target", mark_of(linked))
    expect_retirement(linked)
    os.mkfifo(mark_of(piped))
    expect_retirement(piped)
    os.makedirs("folder/inside")
    os.rename("folder", mark_of(stuck))
    expect_retirement(stuck)
    assert log().count("warning") == 1 and f"can't remove the mark for {stuck.pid}" in log()
    assert not os.path.lexists(mark_of(linked)) and not os.path.lexists(mark_of(piped))
    assert os.path.exists("target") and other.poll() is None and program.poll() is None


def thousand_marked_workers():
    pool = sorted((start_worker() for _ in range(1000)), key=lambda worker: worker.pid)
    for worker in pool:
        touch(mark_of(worker))
    time.sleep(0.6)
    start_program("--min-ready 999 --interval 200ms")
    for worker in pool[:3]:
        expect_retirement(worker)
    assert log().count("is marked for retirement") == 1000
    assert all(worker.poll() is None for worker in pool[4:])


top = os.getcwd()
for case in [
    marks_made_before_the_start,
    old_file_waits_across_a_restart,
    odd_files,
    thousand_marked_workers,
]:
    print(case.__name__, flush=True)
    os.makedirs(f"{top}/{case.__name__}/state")
    os.chdir(f"{top}/{case.__name__}")
    try:
        case()
    finally:
        for child in programs + workers:
            child.kill()
            child.wait()
        print(log()[-5000:])
