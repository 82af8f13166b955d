#!/usr/bin/env python3
# Runs the built program, $PROGRAM, while nothing takes its progress. It runs in an empty folder.
import contextlib
import os
import pty
import signal
import subprocess
import sys
import termios
import time

if not os.path.exists("/proc/self/io"):
    with open(os.environ["SKIP_FILE"], "w") as skip:
        skip.write("needs Linux's /proc/PID/io")
    sys.exit(0)

COUNT = 600_011
SIZE = COUNT * 16
COMMAND = [os.environ["PROGRAM"], "records", "-r", "16", "-m", "100K"]
in_order = [b"%015d\n" % n for n in range(COUNT)]
shuffled = [in_order[n * 123_457 % COUNT] for n in range(COUNT)]
STOPPED = b"stopped as asked. The file isn't sorted yet, but it has every record exactly once"


class Terminal:
    def __init__(self):
        self.reader, self.writer = pty.openpty()

    def stall(self):
        termios.tcflow(self.writer, termios.TCOOFF)  # as Ctrl-S does

    def resume(self):
        termios.tcflow(self.writer, termios.TCOON)


def records():
    with open("records", "rb") as file:
        return file.readlines()


def wait_until(what, test):
    deadline = time.monotonic() + 30
    while not test():
        assert time.monotonic() < deadline, f"gave up waiting until {what}"
        time.sleep(0.005)


def counter(process, name):
    with open(f"/proc/{process.pid}/io") as lines:
        return next(int(line.split()[1]) for line in lines if line.startswith(name))


def has_file_open(process):
    with contextlib.suppress(FileNotFoundError):
        folder = f"/proc/{process.pid}/fd"
        return any(os.readlink(f"{folder}/{n}").endswith("/records") for n in os.listdir(folder))
    return True  # A descriptor closed meanwhile, so look again.


def is_done_with_file(process):
    return process.poll() is not None or not has_file_open(process)


@contextlib.contextmanager
def started(contents, *options, **streams):
    with open("records", "wb") as file:
        file.writelines(contents)
    streams.setdefault("stdout", subprocess.DEVNULL)
    environment = {**os.environ, "TERM": "xterm"}
    process = subprocess.Popen([*COMMAND, *options], env=environment, process_group=0, **streams)
    try:
        yield process
    finally:
        process.kill()
        process.wait()


def pause_after(process, size):
    """Leaves it paused once it has read this much. On a busy machine, it may end first."""
    while True:
        os.kill(process.pid, signal.SIGSTOP)
        state = os.waitid(os.P_PID, process.pid, os.WSTOPPED | os.WEXITED | os.WNOWAIT)
        if state.si_code != os.CLD_STOPPED or counter(process, "rchar") > size:
            return state.si_code == os.CLD_STOPPED and counter(process, "rchar") < size + SIZE / 2
        os.kill(process.pid, signal.SIGCONT)
        time.sleep(0.001)


def last_line(outlet, process):
    """Takes all that it prints from now on."""
    outlet.resume()
    os.close(outlet.writer)
    process.send_signal(signal.SIGCONT)
    shown = b""
    with contextlib.suppress(OSError):  # A terminal ends with an error.
        while more := os.read(outlet.reader, 1 << 16):
            shown += more
    os.close(outlet.reader)

    # On a terminal, the last line takes the place of the bar.
    return shown.splitlines()[-1].split(b"\x1b[J")[-1]


def stall_a_sort(kind, stage, is_stopped):
    """Each stage reads about the file's size."""
    for _ in range(20):
        outlet = kind()
        with started(shuffled, stderr=outlet.writer) as process:
            if not pause_after(process, (stage + 0.2) * SIZE):
                continue
            outlet.stall()
            if is_stopped:
                process.terminate()
            time.sleep(0.1)  # So the bar is due.
            process.send_signal(signal.SIGCONT)
            wait_until("it has closed the file", lambda: is_done_with_file(process))
            assert (sorted(records()) if is_stopped else records()) == in_order
            line = last_line(outlet, process)
            ending = (3, STOPPED) if is_stopped else (0, b"sorted 600,011 records")
            assert (process.wait(), line) == (ending[0], b"tightsort: " + ending[1]), line
            return
    sys.exit(f"never caught it in stage {stage}")


stall_a_sort(Terminal, 1, True)
