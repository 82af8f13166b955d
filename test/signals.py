#!/usr/bin/env python3
# Sends every signal that there is to the built program, $PROGRAM, in the middle of a sort. It runs
# in an empty folder.
import contextlib
import signal
import subprocess
import time

from harness import PROGRAM, bytes_written, caught, records, resume, skip_without_proc
from harness import write_records

skip_without_proc("io")


def numbers(names):
    return {int(getattr(signal, f"SIG{name}")) for name in names.split()}


# No Stet program can catch these. 16 is SIGSTKFLT.
FATAL = numbers("KILL ABRT TRAP ILL BUS FPE SEGV SYS") | {16}

# These don't end a program, though some suspend it until SIGCONT.
SUSPENDING = numbers("STOP TSTP TTIN TTOU")
HARMLESS = numbers("WINCH CHLD CONT URG PIPE XFSZ") | SUSPENDING

COUNT = 100_000
SIZE = COUNT * 8
COMMAND = [PROGRAM, "records", "-r", "8", "-m", "24K"]
in_order = [b"%07d\n" % n for n in range(COUNT)]
backward = in_order[::-1]


def start():
    write_records(backward)
    return subprocess.Popen(COMMAND, stdout=subprocess.DEVNULL, stderr=subprocess.DEVNULL)


def exit_code_after(process, number):
    if number in SUSPENDING:
        resume(process)  # If this came second, it would cancel the signal.
    process.send_signal(number)

    # After SIGTSTP, the runtime suspends the program a moment later, so one SIGCONT can be early.
    while True:
        if number in SUSPENDING:
            time.sleep(0.1)
        resume(process)
        with contextlib.suppress(subprocess.TimeoutExpired):
            return process.wait(0.1)


signal.signal(signal.SIGHUP, signal.SIG_DFL)  # In case this runs under nohup.
for number in sorted(signal.valid_signals() - FATAL):
    # Each stage writes about the file's size, so this is in the merge.
    with caught(start, bytes_written, SIZE, 3 * SIZE) as process:
        code = exit_code_after(process, number)
    assert code == (0 if number in HARMLESS else 3), (signal.strsignal(number), code)
    assert sorted(records()) == in_order, signal.strsignal(number)
