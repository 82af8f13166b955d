#!/usr/bin/env python3
# Sends every signal that there is to the built program, $PROGRAM, in the middle of a sort. It runs
# in an empty folder.
import contextlib
import os
import select
import signal
import subprocess
import sys
import time

if sys.platform != "linux":
    with open(os.environ["SKIP_FILE"], "w") as skip:
        skip.write("needs Linux's signals")
    sys.exit(0)


def numbers(names):
    return {int(getattr(signal, f"SIG{name}")) for name in names.split()}


# No Stet program can catch these. 16 is SIGSTKFLT.
FATAL = numbers("KILL ABRT TRAP ILL BUS FPE SEGV SYS") | {16}

# These don't end a program, though some suspend it until SIGCONT.
HARMLESS = numbers("WINCH CHLD CONT URG STOP TSTP TTIN TTOU PIPE XFSZ")

COMMAND = [os.environ["PROGRAM"], "records", "-r", "8", "-m", "4K"]
in_order = [b"%07d\n" % n for n in range(1000)]
backward = in_order[::-1]


def records():
    with open("records", "rb") as file:
        return file.readlines()


def full_pipe():
    reader, writer = os.pipe()
    os.set_blocking(writer, False)
    with contextlib.suppress(BlockingIOError):
        while True:
            os.write(writer, b".")
    os.set_blocking(writer, True)
    return reader, writer


def exit_code_after(number):
    with open("records", "wb") as file:
        file.writelines(backward)

    # It can't get past its first line of progress, and so can't merge, until the pipe is read.
    reader, writer = full_pipe()
    process = subprocess.Popen(COMMAND, stdout=subprocess.DEVNULL, stderr=writer)
    os.close(writer)
    while records() == backward:
        assert process.poll() is None
        time.sleep(0.001)

    process.send_signal(number)

    # After SIGTSTP, the runtime suspends the program a moment later, so one SIGCONT can be early.
    while True:
        process.send_signal(signal.SIGCONT)
        if select.select([reader], [], [], 0.1)[0] and not os.read(reader, 1 << 16):
            break
    os.close(reader)
    return process.wait()


signal.signal(signal.SIGHUP, signal.SIG_DFL)  # In case this runs under nohup.
for number in sorted(signal.valid_signals() - FATAL):
    code = exit_code_after(number)
    assert code == (0 if number in HARMLESS else 3), (signal.strsignal(number), code)
    assert sorted(records()) == in_order, signal.strsignal(number)
