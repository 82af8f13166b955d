# What the scripts share for running the built program, and catching it in the middle of its work.
# Each script runs in an empty folder, and keeps its file there under the name "records".
import contextlib
import os
import signal
import sys
import time

PROGRAM = os.environ["PROGRAM"]


def skip_unless(is_met, need):
    if not is_met:
        with open(os.environ["SKIP_FILE"], "w") as skip:
            skip.write(f"needs {need}")
        sys.exit(0)


def skip_without_proc(file):
    skip_unless(os.path.exists(f"/proc/self/{file}"), f"Linux's /proc/PID/{file}")


def write_records(lines):
    with open("records", "wb") as file:
        file.writelines(lines)


def records():
    with open("records", "rb") as file:
        return file.readlines()


def counter(process, file, name):
    with open(f"/proc/{process.pid}/{file}") as lines:
        return next(int(line.split()[1]) for line in lines if line.startswith(name))


def bytes_read(process):
    """Loading the program counts as reading too."""
    return counter(process, "io", "rchar")


def bytes_written(process):
    """Its messages count as writes too."""
    return counter(process, "io", "wchar")


def pauses(process):
    """Pauses it again and again until it ends. If the loop is left early, it stays paused."""
    while True:
        os.kill(process.pid, signal.SIGSTOP)
        state = os.waitid(os.P_PID, process.pid, os.WSTOPPED | os.WEXITED | os.WNOWAIT)
        if state.si_code != os.CLD_STOPPED:
            return
        yield
        os.kill(process.pid, signal.SIGCONT)
        time.sleep(0.001)


def resume(process):
    process.send_signal(signal.SIGCONT)


def attempts(doing, count=20):
    """On a busy machine, it can run a long way between two pauses. Leave the loop on success."""
    yield from range(count)
    sys.exit(f"never caught it {doing}")


@contextlib.contextmanager
def killed_afterward(process):
    try:
        yield process
    finally:
        process.kill()
        process.wait()


@contextlib.contextmanager
def caught(start, measure, low, high):
    """Gives a process from `start` that's paused while `measure` of it is between these."""
    for _ in attempts(f"between {low} and {high}", 50):
        with killed_afterward(start()) as process:
            readings = (measure(process) for _ in pauses(process))
            if next((reading for reading in readings if reading > low), high) < high:
                yield process
                return
