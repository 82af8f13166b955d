#!/usr/bin/env python3
# Measures the memory that the built program, $PROGRAM, really uses, to the page, and compares it
# with what its preview says. It runs in an empty folder.
import ctypes
import os
import re
import subprocess

from harness import PROGRAM, attempts, bytes_written, counter, pauses, skip_without_proc

# Each of the sort's lists may be rounded up to a whole page, and its stack may be a little deeper.
SLACK = 8 * os.sysconf("SC_PAGE_SIZE")

# Huge pages would round the lists up further, by an amount that depends on the machine.
PR_SET_THP_DISABLE = 41

skip_without_proc("smaps_rollup")
ctypes.CDLL(None).prctl(PR_SET_THP_DISABLE, 1, 0, 0, 0)


def command(record_size, memory):
    return [PROGRAM, "records", "-r", str(record_size), "-m", str(memory)]


def least_memory(record_size):
    refusal = subprocess.run(command(record_size, 1), capture_output=True, text=True).stderr
    return int(re.search(r"need (\d+) bytes", refusal)[1])


def bytes_held(process):
    return counter(process, "smaps_rollup", "Anonymous") * 1024


def extra_memory(record_size, count, memory=None, keys=()):
    """Sorts a file, and returns how much more it held than its preview said, and that preview."""
    size = record_size * count
    for _ in attempts("merging"):
        with open("records", "wb") as file:
            file.write(os.urandom(size))

            # Noise has no numbers, so by a number's key it would all tie, and be left alone.
            file.seek(record_size)
            file.write(b"0" * record_size)
        arguments = command(record_size, memory or least_memory(record_size)) + list(keys)
        process = subprocess.Popen(arguments, stdout=subprocess.PIPE, stderr=subprocess.DEVNULL)
        taken = [(bytes_written(process), bytes_held(process)) for _ in pauses(process)]
        preview = process.communicate()[0].decode()
        assert process.returncode == 0
        if any(1.5 * size < written < 3 * size for written, _ in taken):
            stated = float(re.search(r"Memory +([\d.]+) KiB", preview)[1]) * 1024
            return max(held for _, held in taken) - stated, preview


# What the program needs for itself is found from a sort whose lists are tiny.
own, _ = extra_memory(1, 400_000)
assert own <= 1 << 20, own

for record_size, count, memory in [
    (1, 4_000_003, 1 << 20),  # The index is most of it.
    (8, 2_000_003, 1 << 20),
    (100, 300_003, 1 << 20),
    (1 << 18, 100, 1 << 20),  # Each block is one record.
    (4096, 50_000, None),  # With the least memory that works, the block map is half of it.
]:
    extra, preview = extra_memory(record_size, count, memory)
    assert abs(extra - own) <= SLACK, (record_size, extra - own, preview)

assert "6,250 blocks" in preview and "Memory  193.9 KiB" in preview, preview

# A key that's worked out takes no memory for each record.
for key in ["0:32:number", "0:100:nocase:desc"]:
    extra, preview = extra_memory(100, 100_003, 1 << 20, ["-k", key])
    assert abs(extra - own) <= SLACK, (key, extra - own, preview)

# A long command line takes some pages to read, but the sizes of its keys make no difference.
short, _ = extra_memory(100, 100_003, 1 << 20, ["-k", "0:1:nocase"] * 16)
long, _ = extra_memory(100, 100_003, 1 << 20, ["-k", "0:100:nocase"] * 16)
assert abs(long - short) <= SLACK, (short, long)

# A check keeps within --memory, beside what the program needs for itself.
with open("records", "wb") as file:
    file.truncate(200 << 20)
for record_size, memory in [(8, 1 << 16), (1 << 18, 1 << 19)]:
    for _ in attempts("checking"):
        arguments = command(record_size, memory) + ["--check"]
        process = subprocess.Popen(arguments, stdout=subprocess.DEVNULL, stderr=subprocess.DEVNULL)
        taken = [bytes_held(process) for _ in pauses(process)]
        assert process.wait() == 0
        if len(taken) >= 5:
            break
    assert max(taken) <= own + memory + SLACK, (record_size, max(taken) - own)
