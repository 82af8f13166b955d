#!/usr/bin/env python3
# Watches the built program, $PROGRAM, sort a file of 15 times its memory, and stops it by real
# signals in the middle of each stage. It runs in an empty folder.
import os
import re
import signal
import subprocess
import sys
import time

COUNT, RECORD_SIZE, MEMORY = 2_000_003, 64, 8 << 20
SIZE = COUNT * RECORD_SIZE
LONG_AGO = 1_000_000_000
COMMAND = [os.environ["PROGRAM"], "records", "-r", str(RECORD_SIZE), "-m", str(MEMORY)]

if not os.path.exists("/proc/self/io"):
    with open(os.environ["SKIP_FILE"], "w") as skip:
        skip.write("needs Linux's /proc/PID/io")
    sys.exit(0)

in_order = [b"%012d%51d\n" % (n, n * n) for n in range(COUNT)]
shuffled = b"".join(in_order[n * 1_234_567 % COUNT] for n in range(COUNT))


def records():
    with open("records", "rb") as file:
        return file.readlines()


def start(contents, *options):
    with open("records", "wb") as file:
        file.writelines(contents)
    os.utime("records", (LONG_AGO, LONG_AGO))
    command = [*COMMAND, *options]
    return subprocess.Popen(command, stdout=subprocess.PIPE, stderr=subprocess.PIPE, text=True)


def counter(process, file, name):
    with open(f"/proc/{process.pid}/{file}") as lines:
        return next(int(line.split()[1]) for line in lines if line.startswith(name))


def step(process):
    """Lets it run for a moment, and pauses it. Returns false if it has ended."""
    os.kill(process.pid, signal.SIGCONT)
    time.sleep(0.001)
    os.kill(process.pid, signal.SIGSTOP)
    state = os.waitid(os.P_PID, process.pid, os.WSTOPPED | os.WEXITED | os.WNOWAIT)
    assert os.listdir(".") == ["records"] and os.path.getsize("records") == SIZE
    return state.si_code == os.CLD_STOPPED


def paused_in_stage(stage, *options):
    """Each stage writes about the file's size. On a busy machine, a step can run right past one."""
    for _ in range(20):
        process = start([shuffled], *options)
        while step(process):
            done = counter(process, "io", "wchar") / SIZE - stage
            if 0.2 < done < 0.8:
                return process
        process.communicate()
    sys.exit(f"never caught it in stage {stage}")


process = start([shuffled])
peak = written = 0
while step(process):
    peak = counter(process, "status", "VmHWM") * 1024
    written = counter(process, "io", "wchar")
preview = process.communicate()[0]
assert process.returncode == 0 and records() == in_order
assert peak <= MEMORY + (4 << 20), peak  # The program's own code and stack come on top.
assert "Merge in 2 passes" in preview and preview.endswith(f"{4 * SIZE / (1 << 20):.1f} MiB\n")
assert written <= 4 * SIZE + 4096, written  # Its messages count as writes too.

# A check reads the file once, and 64 KiB for the look. Loading the program counts as reading too.
process = start(in_order, "--check")
peak = read = 0
while step(process):
    peak = counter(process, "status", "VmHWM") * 1024
    read = counter(process, "io", "rchar")
assert process.communicate()[0] == "In order: 2,000,003 records\n" and process.returncode == 0
assert peak <= MEMORY and read <= SIZE + (1 << 20), (peak, read)

# A sort reads a file that's in order just once, and its modification time stays as it was.
process = start(in_order)
while step(process):
    read = counter(process, "io", "rchar")
messages = process.communicate()[1]
assert messages.endswith("tightsort: already sorted, 2,000,003 records. Nothing was changed\n")
assert process.returncode == 0 and read <= SIZE + (1 << 20), read
assert os.path.getmtime("records") == LONG_AGO and records() == in_order

# That time also stays if the sort is stopped. On a busy machine, it may finish before the signal.
for _ in range(20):
    process = start(in_order)
    while step(process) and counter(process, "io", "rchar") < 2 * MEMORY:
        pass
    process.send_signal(signal.SIGINT)
    process.send_signal(signal.SIGCONT)
    messages = process.communicate()[1]
    assert os.path.getmtime("records") == LONG_AGO
    if process.returncode != 0:
        break
assert process.returncode == 3 and "already sorted" not in messages, messages

# If only the last record is out of place, finding that out adds nothing to the previewed reads.
process = start(in_order[1:] + in_order[:1])
while step(process):
    read = counter(process, "io", "rchar")
assert process.communicate()[1].endswith("tightsort: sorted 2,000,003 records\n")
assert process.returncode == 0 and read <= 4 * SIZE + (1 << 20) and records() == in_order, read

# The process's own memory limit caps the plan, whatever is free and whatever --memory says. This is
# the limit that the runtime gives it under `ulimit -v 102400`, and it takes no real ulimit to set.
for memory in [[], ["-m", "1G"]]:
    with open("records", "wb") as file:
        file.write(shuffled)
    limited = {**os.environ, "STET_MEMORY": "16M"}
    result = subprocess.run(COMMAND[:4] + memory, env=limited, capture_output=True, text=True)
    assert result.returncode == 0 and records() == in_order, result.stderr
    assert 4 < float(re.search(r"Memory +([\d.]+) MiB", result.stdout)[1]) <= 8, result.stdout

STAGES = ["Sorting pieces", "Merging, pass 1 of 2", "Merging, pass 2 of 2", "Moving blocks home"]

# Each of the usual signals is sent once, and the stages take turns.
for turn, name in enumerate("TERM INT QUIT HUP XCPU PWR ALRM USR1 USR2".split()):
    stage = turn % len(STAGES)
    process = paused_in_stage(stage)
    process.send_signal(getattr(signal, f"SIG{name}"))
    process.send_signal(signal.SIGCONT)
    messages = process.communicate()[1]
    assert process.returncode == 3 and f"{STAGES[stage]}: stopped" in messages, (name, messages)
    assert sorted(records()) == in_order, name

# Keys that are worked out leave no trace in the records of a sort that's stopped.
process = paused_in_stage(1, "-k", "43:20:number:desc", "-k", "0:12:nocase")
process.send_signal(signal.SIGINT)
process.send_signal(signal.SIGCONT)
process.communicate()
assert process.returncode == 3 and sorted(records()) == in_order

# A check that reads one record at a time is slow enough to be caught on its way.
process = start(in_order, "--check", "-m", str(2 * RECORD_SIZE))
while step(process) and counter(process, "io", "rchar") < 1 << 20:
    pass
process.send_signal(signal.SIGINT)
process.send_signal(signal.SIGCONT)
assert process.communicate()[0] == "" and process.returncode == 3 and records() == in_order

# It goes on if whatever was showing its progress has gone.
process = paused_in_stage(1)
process.stderr.close()
process.send_signal(signal.SIGCONT)
assert process.wait() == 0 and records() == in_order
