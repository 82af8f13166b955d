#!/usr/bin/env python3
# Watches the built program, $PROGRAM, sort a file of 15 times its memory, and stops it by real
# signals in the middle of each stage. It runs in an empty folder.
import os
import re
import signal
import subprocess

from harness import PROGRAM, attempts, bytes_read, bytes_written, caught, counter, pauses
from harness import records, resume, skip_without_proc, write_records

skip_without_proc("io")

COUNT, RECORD_SIZE, MEMORY = 2_000_003, 64, 8 << 20
SIZE = COUNT * RECORD_SIZE
LONG_AGO = 1_000_000_000
COMMAND = [PROGRAM, "records", "-r", str(RECORD_SIZE)]
STAGES = ["Sorting pieces", "Merging, pass 1 of 2", "Merging, pass 2 of 2", "Moving blocks home"]

# This covers loading the program, and the look at the file's first 64 KiB.
OTHER_READS = 1 << 20

in_order = [b"%012d%51d\n" % (n, n * n) for n in range(COUNT)]
shuffled = [b"".join(in_order[n * 1_234_567 % COUNT] for n in range(COUNT))]


def start(contents, *options, memory=MEMORY):
    write_records(contents)
    os.utime("records", (LONG_AGO, LONG_AGO))
    command = [*COMMAND, "-m", str(memory), *options]
    return subprocess.Popen(command, stdout=subprocess.PIPE, stderr=subprocess.PIPE, text=True)


def expect_no_more_disk():
    assert os.listdir(".") == ["records"] and os.path.getsize("records") == SIZE


class Usage:
    """What a process has used so far. Each time it's measured, the disk is looked at too."""

    def __init__(self, process):
        expect_no_more_disk()
        self.read, self.written = bytes_read(process), bytes_written(process)
        self.peak_memory = counter(process, "status", "VmHWM") * 1024


def watch_to_end(process):
    """Returns its usage at the last pause, and what it printed to each stream."""
    usages = [Usage(process) for _ in pauses(process)]
    expect_no_more_disk()
    return usages[-1], *process.communicate()


def paused_in_stage(stage, *options):
    """Each stage writes about the file's size."""
    return caught(
        lambda: start(shuffled, *options),
        lambda process: Usage(process).written / SIZE,
        stage + 0.2,
        stage + 0.8,
    )


def stop(process, number=signal.SIGINT):
    """Sends the signal to a paused process, and returns what it printed to each stream."""
    process.send_signal(number)
    resume(process)
    return process.communicate()


def a_sort_keeps_within_its_preview():
    process = start(shuffled)
    usage, preview, _ = watch_to_end(process)
    assert process.returncode == 0 and records() == in_order
    assert "Merge in 2 passes" in preview and preview.endswith(f"{4 * SIZE / (1 << 20):.1f} MiB\n")

    # The program's own code and stack come on top, and so do its messages.
    assert usage.peak_memory <= MEMORY + (4 << 20), usage.peak_memory
    assert usage.written <= 4 * SIZE + 4096, usage.written


def a_check_reads_the_file_once():
    process = start(in_order, "--check")
    usage, answer, _ = watch_to_end(process)
    assert answer == "In order: 2,000,003 records\n" and process.returncode == 0
    assert usage.peak_memory <= MEMORY and usage.read <= SIZE + OTHER_READS, vars(usage)


def a_file_in_order_is_read_once_and_keeps_its_time():
    process = start(in_order)
    usage, _, messages = watch_to_end(process)
    assert messages.endswith("tightsort: already sorted, 2,000,003 records. Nothing was changed\n")
    assert process.returncode == 0 and usage.read <= SIZE + OTHER_READS, usage.read
    assert os.path.getmtime("records") == LONG_AGO and records() == in_order


def a_file_in_order_keeps_its_time_after_a_stop():
    for _ in attempts("before it finished"):
        process = start(in_order)
        for _ in pauses(process):
            if Usage(process).read >= 2 * MEMORY:
                break
        _, messages = stop(process)
        assert os.path.getmtime("records") == LONG_AGO
        if process.returncode != 0:
            break
    assert process.returncode == 3 and "already sorted" not in messages, messages


def finding_the_last_record_misplaced_adds_no_reads():
    process = start(in_order[1:] + in_order[:1])
    usage, _, messages = watch_to_end(process)
    assert messages.endswith("tightsort: sorted 2,000,003 records\n")
    assert process.returncode == 0 and records() == in_order
    assert usage.read <= 4 * SIZE + OTHER_READS, usage.read


def the_process_memory_limit_caps_the_plan():
    # The runtime gives it this limit under `ulimit -v 102400`, and it takes no real ulimit to set.
    limited = {**os.environ, "STET_MEMORY": "16M"}
    for memory in [[], ["-m", "1G"]]:
        write_records(shuffled)
        result = subprocess.run(COMMAND + memory, env=limited, capture_output=True, text=True)
        assert result.returncode == 0 and records() == in_order, result.stderr
        assert 4 < float(re.search(r"Memory +([\d.]+) MiB", result.stdout)[1]) <= 8, result.stdout


def a_stop_in_any_stage_keeps_every_record():
    # Each of the usual signals is sent once, and the stages take turns.
    for turn, name in enumerate("TERM INT QUIT HUP XCPU PWR ALRM USR1 USR2".split()):
        stage = turn % len(STAGES)
        with paused_in_stage(stage) as process:
            _, messages = stop(process, getattr(signal, f"SIG{name}"))
        assert process.returncode == 3 and f"{STAGES[stage]}: stopped" in messages, (name, messages)
        assert sorted(records()) == in_order, name


def keys_leave_no_trace_in_a_stopped_sort():
    with paused_in_stage(1, "-k", "43:20:number:desc", "-k", "0:12:nocase") as process:
        stop(process)
    assert process.returncode == 3 and sorted(records()) == in_order


def a_stopped_check_gives_no_answer():
    # A check that reads one record at a time is slow enough to be caught on its way.
    with caught(
        lambda: start(in_order, "--check", memory=2 * RECORD_SIZE),
        lambda process: Usage(process).read,
        OTHER_READS,
        SIZE,
    ) as process:
        answer, _ = stop(process)
    assert answer == "" and process.returncode == 3 and records() == in_order


def a_sort_goes_on_if_its_progress_is_closed():
    with paused_in_stage(1) as process:
        process.stderr.close()
        resume(process)
        assert process.wait() == 0 and records() == in_order


a_sort_keeps_within_its_preview()
a_check_reads_the_file_once()
a_file_in_order_is_read_once_and_keeps_its_time()
a_file_in_order_keeps_its_time_after_a_stop()
finding_the_last_record_misplaced_adds_no_reads()
the_process_memory_limit_caps_the_plan()
a_stop_in_any_stage_keeps_every_record()
keys_leave_no_trace_in_a_stopped_sort()
a_stopped_check_gives_no_answer()
a_sort_goes_on_if_its_progress_is_closed()
