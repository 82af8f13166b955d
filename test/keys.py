#!/usr/bin/env python3
# Compares the built program, $PROGRAM, with Python's own sort and exact fractions, on a register
# that takes several merge passes. It runs in an empty folder.
import os
import random
import re
import subprocess
from fractions import Fraction

COUNT = 30_003
rng = random.Random(1)


def surname():
    stem = rng.choice(["de Souza", "Obi", "Okafor", "Okafor-Montgomery-Smith", "_spare", "Émile"])
    return rng.choice([stem, stem.upper(), stem.lower()]).encode().ljust(80)


def amount():
    digits = "".join(rng.choices("0019", k=rng.choice([0, 1, 2, 3, 3, 20, 30])))
    point = rng.randint(0, len(digits))
    sign, mark = rng.choice(["", "-", "+"]), rng.choice(["", ".", ".", ","])
    text = sign + digits[:point] + mark + digits[point:]
    return text.rjust(rng.randint(0, 32)).ljust(32).encode()


original = [surname() + amount() + b"%02d%06d\n" % (rng.randrange(30), n) for n in range(COUNT)]


def number(field):
    if re.fullmatch(rb" *[-+]?([0-9]+\.?[0-9]*|\.[0-9]+) *", field):
        return Fraction(field.decode())


def in_order_of(keys):
    """Returns the sorted records, and the lines about missing numbers."""
    records, lines = list(original), []
    for position, key in reversed(list(enumerate(keys, 1))):
        start, size, *words = key.split(":")
        field = slice(int(start), int(start) + int(size))
        value = number if "number" in words else bytes.upper if "nocase" in words else bytes
        pairs = [(value(record[field]), record) for record in records]
        missing = [record for found, record in pairs if found is None]
        pairs = [pair for pair in pairs if pair[0] is not None]
        pairs.sort(key=lambda pair: pair[0], reverse="desc" in words)
        records = [record for _, record in pairs] + missing
        if missing:
            lines.insert(0, f"{len(missing):,} records have no number in key {position}")
    return records, lines


def run(*arguments):
    command = [os.environ["PROGRAM"], "records", "-r", str(len(original[0])), *arguments]
    result = subprocess.run(command, capture_output=True, text=True)
    lines = [line for line in result.stderr.splitlines() if "no number" in line]
    with open("records", "rb") as file:
        return result.returncode, result.stdout, lines, file.readlines()


for keys in [
    ["0:80:nocase", "112:2:desc"],
    ["80:32:number"],
    ["80:32:desc:number", "0:80:desc:nocase"],
    ["0:121:desc"],
    ["0:80:nocase", "0:80", "112:2:number:desc", "80:32:number"],
    [f"{80 + 2 * n}:3:number" + ":desc" * (n % 2) for n in range(16)],
]:
    options = [f"--key={key}" for key in keys]
    expected, missing = in_order_of(keys)
    for memory in ["64K", "64M"]:
        with open("records", "wb") as file:
            file.writelines(original)
        code, _, lines, records = run(*options, "--check", "-m", memory)
        assert (code, lines, records) == (6, [], original), keys

        code, _, lines, records = run(*options, "-m", memory)
        assert (code, lines) == (0, missing) and records == expected, (keys, memory)

        result = run(*options, "--check", "-m", memory)
        assert result == (0, f"In order: {COUNT:,} records\n", missing, expected), (keys, memory)

        # A second sort leaves the file alone, and still counts the missing numbers.
        os.utime("records", (0, 0))
        code, _, lines, records = run(*options, "-m", memory)
        assert (code, lines, os.path.getmtime("records")) == (0, missing, 0), (keys, memory)
        assert records == expected, (keys, memory)
