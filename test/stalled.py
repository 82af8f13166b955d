#!/usr/bin/env python3
# Runs the built program, $PROGRAM, while nothing takes its progress. It runs in an empty folder.
import contextlib
import fcntl
import os
import pty
import re
import resource
import select
import signal
import socket
import subprocess
import sys
import termios
import time

from harness import PROGRAM, bytes_read, caught, killed_afterward, records, resume
from harness import skip_without_proc, write_records

skip_without_proc("io")

# Only a session's leader can have a terminal of its own, and a group's leader can't become one.
if os.fork():
    sys.exit(os.waitstatus_to_exitcode(os.wait()[1]))
os.setsid()
signal.signal(signal.SIGHUP, lambda *_: None)  # It comes when that terminal is closed.

COUNT = 600_011
SIZE = COUNT * 16
COMMAND = [PROGRAM, "records", "-r", "16"]
in_order = [b"%015d\n" % n for n in range(COUNT)]
shuffled = [in_order[n * 123_457 % COUNT] for n in range(COUNT)]
STOPPED = b"stopped as asked. The file isn't sorted yet, but it has every record exactly once"
CHECK_STOPPED = b"stopped as asked, before the check was done. Nothing was changed"


class Terminal:
    def __init__(self):
        self.reader, self.writer = pty.openpty()

    def stall(self):
        termios.tcflow(self.writer, termios.TCOOFF)  # as Ctrl-S does

    def resume(self):
        termios.tcflow(self.writer, termios.TCOON)


class Background(Terminal):
    """Under `stty tostop`, a job that isn't in the foreground is suspended if it prints."""

    def __init__(self):
        super().__init__()
        fcntl.ioctl(self.writer, termios.TIOCSCTTY, 0)
        self.toggle_tostop()

    def toggle_tostop(self):
        modes = termios.tcgetattr(self.writer)
        modes[3] ^= termios.TOSTOP
        termios.tcsetattr(self.writer, termios.TCSANOW, modes)

    def stall(self):
        pass

    def resume(self):
        self.toggle_tostop()


class Pipe:
    def __init__(self):
        self.reader, self.writer = os.pipe()

    def stall(self):
        os.set_blocking(self.writer, False)
        with contextlib.suppress(BlockingIOError):
            while True:
                os.write(self.writer, b"\n")
        os.set_blocking(self.writer, True)

    def resume(self):
        pass


class Socket(Pipe):
    def __init__(self):
        self.reader, self.writer = (end.detach() for end in socket.socketpair())


def wait_until(what, test):
    deadline = time.monotonic() + 30
    while not test():
        assert time.monotonic() < deadline, f"gave up waiting until {what}"
        time.sleep(0.005)


def has_file_open(process):
    with contextlib.suppress(FileNotFoundError):
        folder = f"/proc/{process.pid}/fd"
        return any(os.readlink(f"{folder}/{n}").endswith("/records") for n in os.listdir(folder))
    return True  # A descriptor closed meanwhile, so look again.


def is_done_with_file(process):
    return process.poll() is not None or not has_file_open(process)


def start(contents, *options, stdout=subprocess.DEVNULL, stderr):
    write_records(contents)
    environment = {**os.environ, "TERM": "xterm"}
    return subprocess.Popen(
        [*COMMAND, *options], env=environment, process_group=0, stdout=stdout, stderr=stderr
    )


def paused(outlet, size, contents, *options):
    """Pauses it soon after it has read this much."""
    return caught(
        lambda: start(contents, *options, stderr=outlet.writer), bytes_read, size, size + SIZE / 2
    )


def last_line(outlet, process):
    """Takes all that it prints from now on."""
    outlet.resume()
    os.close(outlet.writer)
    resume(process)
    shown = b""
    with contextlib.suppress(OSError):  # A terminal ends with an error.
        while more := os.read(outlet.reader, 1 << 16):
            shown += more
    os.close(outlet.reader)

    # On a terminal, the last line takes the place of the bar, which has to be erased first.
    row = re.split(rb"\n|\x1b\[[JK]", shown.rstrip())[-1]
    return re.sub(rb"\x1b\[[?\d;]*[A-Za-z]", b"", row)


def expect_stop(outlet, process, message):
    # A job that was asked to stop doesn't stay suspended for the sake of its last line.
    is_silent = isinstance(outlet, Background)
    if is_silent:
        process.wait(30)
    line = last_line(outlet, process)
    assert (process.wait(), line) == (3, b"" if is_silent else b"tightsort: " + message), line


def stall_a_sort(kind, stage, is_stopped):
    """Each stage reads about the file's size."""
    outlet = kind()
    with paused(outlet, (stage + 0.2) * SIZE, shuffled, "-m", "100K") as process:
        outlet.stall()
        if is_stopped:
            process.terminate()
        time.sleep(0.1)  # So the bar is due.
        resume(process)
        wait_until("it has closed the file", lambda: is_done_with_file(process))
        assert (sorted(records()) if is_stopped else records()) == in_order
        if is_stopped:
            expect_stop(outlet, process, STOPPED)
        else:
            assert last_line(outlet, process) == b"tightsort: sorted 600,011 records"
            assert process.wait() == 0


for kind in [Terminal, Background, Pipe, Socket]:
    # These are the pieces, the first and last passes of the merge, and the move home.
    for stage in [0, 1, 5, 6]:
        stall_a_sort(kind, stage, is_stopped=True)
    stall_a_sort(kind, 0, is_stopped=False)

    # A check that reads one record at a time is slow enough to be caught on its way.
    outlet = kind()
    with paused(outlet, 200_000, in_order, "--check", "-m", "32") as process:
        outlet.stall()
        process.terminate()
        resume(process)
        wait_until("the check has closed the file", lambda: is_done_with_file(process))
        expect_stop(outlet, process, CHECK_STOPPED)

# A sort waits for its preview to be taken, but it can be called off meanwhile.
for kind in [Terminal, Pipe, Socket]:
    outlet = kind()
    outlet.stall()
    process = start(shuffled, "-m", "100K", stdout=outlet.writer, stderr=subprocess.PIPE)
    with killed_afterward(process):
        wait_until("it has looked at the file", lambda: bytes_read(process) > 65_536)
        time.sleep(0.1)
        process.terminate()
        said = process.communicate(timeout=30)[1]
        assert said == b"tightsort: stopped as asked. Nothing was changed\n", said
        assert process.returncode == 3 and records() == shuffled

# A warning that couldn't be shown at once is shown while the sort waits for its write to work.
outlet = Terminal()
with paused(outlet, 1.2 * SIZE, shuffled, "-m", "100K") as process:
    outlet.stall()
    limit = resource.prlimit(process.pid, resource.RLIMIT_FSIZE)
    resource.prlimit(process.pid, resource.RLIMIT_FSIZE, (0, limit[1]))
    resume(process)
    time.sleep(1.5)
    outlet.resume()
    shown = b""
    while b"killing it would lose records" not in shown:
        assert select.select([outlet.reader], [], [], 30)[0], shown
        shown += os.read(outlet.reader, 1 << 16)
    resource.prlimit(process.pid, resource.RLIMIT_FSIZE, limit)
    assert last_line(outlet, process) == b"tightsort: sorted 600,011 records"
    assert process.wait() == 0 and records() == in_order
