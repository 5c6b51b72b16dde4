"""What the scripts share. Each is the supervisor, and has the built program's path in PROGRAM."""
import datetime
import os
import subprocess
import tempfile
import time

PROGRAM = os.path.abspath(os.environ["PROGRAM"])

children = []


def spawn(command, **options):
    """Starts a process that's killed at the end of the case."""
    children.append(subprocess.Popen(command, **options))
    return children[-1]


def kill(child):
    child.kill()
    child.wait()


def start_program(options, **streams):
    """Its output is added to the log, unless stdout or stderr is given."""
    arguments = f"--supervisor {os.getpid()} --state state {options}".split()
    with open("log", "a") as file:
        return spawn([PROGRAM, *arguments], **{"stdout": file, "stderr": file, **streams})


def watch_sleepers(options):
    """Starts the program for workers that run `sleep 120`."""
    usual = "--match 120 --ceiling 1G --warmup 0.5s --window 1s --interval 50ms"
    return start_program(f"{usual} {options}")


def read(name):
    with open(name) as file:
        return file.read()


def write(name, text):
    with open(name, "w") as file:
        file.write(text)


def touch(name, age=None):
    write(name, "")
    if age:
        os.utime(name, (time.time() - age, time.time() - age))


def write_check(script):
    write("check", script)
    os.chmod("check", 0o755)


def log():
    return read("log")


def wait_until(condition):
    deadline = time.time() + 30
    while not condition():
        assert time.time() < deadline, "gave up waiting"
        time.sleep(0.02)


def wait_for(words):
    wait_until(lambda: words in log())


def megabytes(child):
    return int(read(f"/proc/{child.pid}/statm").split()[1]) * os.sysconf("SC_PAGE_SIZE") / 2**20


def date(seconds):
    return datetime.datetime.fromtimestamp(seconds, datetime.timezone.utc).isoformat()


def run_cases(*cases, prepare=lambda: None):
    """Runs each in a new folder, after `prepare`. A failure prints the log."""
    for case in cases:
        print(case.__name__, flush=True)
        with tempfile.TemporaryDirectory() as folder:
            os.chdir(folder)
            touch("log")
            prepare()
            try:
                case()
            except BaseException:
                print(log()[-20000:])
                raise
            finally:
                for child in children:
                    kill(child)
                children.clear()
