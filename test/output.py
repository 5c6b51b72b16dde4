#!/usr/bin/env python3
"""Checks that the built program goes on retiring real workers when nobody reads its output."""
import contextlib
import os
import pty
import termios
import time

from harness import run_cases, spawn, start_program

workers = []


@contextlib.contextmanager
def running(output):
    # Every worker is over this ceiling, so they're retired one after another.
    options = "--match sleep --ceiling 1K --min-ready 1 --warmup 0s --handover 5s --interval 50ms"
    workers[:] = [spawn(["sleep", "120"]) for _ in range(2)]
    program = start_program(options, stdout=output)
    yield
    assert program.poll() is None, f"the program exited with {program.returncode}"


def supervise(retirements):
    for _ in range(retirements):
        deadline = time.time() + 5
        while not (gone := [worker for worker in workers if worker.poll() is not None]):
            assert time.time() < deadline, "retirements have stopped"
            time.sleep(0.02)
        workers[workers.index(gone[0])] = spawn(["sleep", "120"])


def fill(pipe):
    with open(f"/proc/self/fd/{pipe}", "wb", buffering=0) as file:
        os.set_blocking(file.fileno(), False)
        while file.write(b"\n"):
            pass


def full_pipe():
    reader, writer = os.pipe()
    with running(writer):
        supervise(1)
        fill(writer)
        supervise(5)
        text = os.read(reader, 1 << 20).decode()
        supervise(3)
        text += os.read(reader, 1 << 20).decode()
        assert text.count("asked worker") >= 8 and "dropped" not in text, text.strip()


def closed_pipe_that_is_opened_again():
    os.mkfifo("pipe")
    reader = os.open("pipe", os.O_RDONLY | os.O_NONBLOCK)
    with running(os.open("pipe", os.O_WRONLY)):
        supervise(1)
        os.close(reader)
        supervise(5)
        reader = os.open("pipe", os.O_RDONLY | os.O_NONBLOCK)
        supervise(4)
        text = os.read(reader, 1 << 20).decode()
        after = text.partition("warning: lines were dropped")[2]
        assert " plan: " in after and "OVERRUNS" in after, text


def paused_terminal():
    _, terminal = pty.openpty()
    with running(terminal):
        supervise(1)
        termios.tcflow(terminal, termios.TCOOFF)
        supervise(5)


def exit_with_both_streams_full():
    _, writer = os.pipe()
    fill(writer)
    supervisor = spawn(["sleep", "3"])
    options = f"--supervisor {supervisor.pid} --ceiling 1G --min-ready 1 --warmup 0s"
    assert start_program(options, stdout=writer, stderr=writer).wait(40) == 1


run_cases(
    full_pipe,
    closed_pipe_that_is_opened_again,
    paused_terminal,
    exit_with_both_streams_full,
)
