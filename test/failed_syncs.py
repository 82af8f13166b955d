#!/usr/bin/env python3
# Has strace make the sync of the built program, $PROGRAM, fail, or hold it while the file is
# removed. The sort has to say so, and the runtime mustn't add a line of its own, which only a real
# disk would show. It runs in an empty folder.
import os
import subprocess
import time

from harness import PROGRAM, skip_unless, write_records

probe = subprocess.run("strace -o /dev/null true", shell=True, capture_output=True)
skip_unless(probe.returncode == 0, "strace")

in_order = [b"%07d\n" % n for n in range(1000)]
UNCHANGED = "Nothing was changed"
DAMAGED = "THE FILE MAY BE DAMAGED: some records may be missing, and others repeated"


def run(contents, fault, meanwhile=None):
    """Returns the exit code, and the lines after the progress. `meanwhile` runs during the sync."""
    write_records(contents)
    with open("trace", "w+") as trace:
        command = ["strace", "-o", "trace", "-e", f"inject={fault}", PROGRAM, "records", "-r", "8"]
        process = subprocess.Popen(command, stdout=subprocess.DEVNULL, stderr=subprocess.PIPE)
        if meanwhile:
            seen = ""
            while "fsync(" not in seen:
                assert process.poll() is None
                time.sleep(0.001)
                seen += trace.read()
            meanwhile()
        lines = process.communicate()[1].decode().splitlines()
    assert lines[:2] == ["Sorting pieces: done", "Waiting for the disk to save it all"], lines
    return process.returncode, lines[2:]


def remove():
    os.remove("records")


def replace():
    open("other", "w").close()
    os.rename("other", "records")


for contents, code, ending in [(in_order, 1, UNCHANGED), (in_order[::-1], 5, DAMAGED)]:
    failure = 'tightsort: can\'t write "records": {}. ' + ending
    result = run(contents, "fsync:error=EIO")
    assert result == (code, [failure.format("the system reported an error")]), result

    for meanwhile in [remove, replace]:
        result = run(contents, "fsync:delay_enter=2s", meanwhile)
        assert result == (code, [failure.format("no such file or folder")]), result
