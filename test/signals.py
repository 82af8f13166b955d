#!/usr/bin/env python3
# Sends every signal that there is to the built program, $PROGRAM, in the middle of a sort. It runs
# in an empty folder.
import contextlib
import os
import signal
import subprocess
import sys
import time

if sys.platform != "linux":
    with open(os.environ["SKIP_FILE"], "w") as skip:
        skip.write("needs Linux's signals")
    sys.exit(0)


def numbers(names):
    return {int(getattr(signal, f"SIG{name}")) for name in names.split()}


# No Stet program can catch these. 16 is SIGSTKFLT.
FATAL = numbers("KILL ABRT TRAP ILL BUS FPE SEGV SYS") | {16}

# These don't end a program, though some suspend it until SIGCONT.
SUSPENDING = numbers("STOP TSTP TTIN TTOU")
HARMLESS = numbers("WINCH CHLD CONT URG PIPE XFSZ") | SUSPENDING

COUNT = 100_000
COMMAND = [os.environ["PROGRAM"], "records", "-r", "8", "-m", "24K"]
in_order = [b"%07d\n" % n for n in range(COUNT)]
backward = in_order[::-1]


def records():
    with open("records", "rb") as file:
        return file.readlines()


def written(process):
    with open(f"/proc/{process.pid}/io") as lines:
        return next(int(line.split()[1]) for line in lines if line.startswith("wchar"))


def paused_in_merge():
    """Each stage writes about the file's size. On a busy machine, a step can run past them all."""
    for _ in range(50):
        with open("records", "wb") as file:
            file.writelines(backward)
        process = subprocess.Popen(COMMAND, stdout=subprocess.DEVNULL, stderr=subprocess.DEVNULL)
        while True:
            os.kill(process.pid, signal.SIGSTOP)
            state = os.waitid(os.P_PID, process.pid, os.WSTOPPED | os.WEXITED | os.WNOWAIT)
            if state.si_code != os.CLD_STOPPED:
                break
            if 1 < written(process) / (8 * COUNT) < 3:
                return process
            os.kill(process.pid, signal.SIGCONT)
            time.sleep(0.001)
        process.wait()
    sys.exit("never caught it merging")


def exit_code_after(number):
    process = paused_in_merge()
    if number in SUSPENDING:
        process.send_signal(signal.SIGCONT)  # If this came second, it would cancel the signal.
    process.send_signal(number)

    # After SIGTSTP, the runtime suspends the program a moment later, so one SIGCONT can be early.
    while True:
        if number in SUSPENDING:
            time.sleep(0.1)
        process.send_signal(signal.SIGCONT)
        with contextlib.suppress(subprocess.TimeoutExpired):
            return process.wait(0.1)


signal.signal(signal.SIGHUP, signal.SIG_DFL)  # In case this runs under nohup.
for number in sorted(signal.valid_signals() - FATAL):
    code = exit_code_after(number)
    assert code == (0 if number in HARMLESS else 3), (signal.strsignal(number), code)
    assert sorted(records()) == in_order, signal.strsignal(number)
