#!/usr/bin/env python3
"""Measures the memory that a report takes, when many suspects share one long record."""
import filecmp
import os
import shutil
import subprocess
import sys

sys.dont_write_bytecode = True
from helpers import PROGRAM, make_up_samples, new_folder

HEADER = b"site,level,flag\n"
ROWS = b"school,55.0,dry\n" * 1024
SIZE = 16 << 20


def write(start, filler, end=b""):
    """Writes in.csv a piece at a time, since a child's peak memory starts at this script's."""
    with open("in.csv", "wb") as file:
        file.write(start)
        for _ in range(SIZE // len(filler)):
            file.write(filler)
        file.write(end)


def write_samples(stall_count):
    """Makes up a run that spends a tick on each 32 KiB, and stalls at even steps."""
    stalls = {512 * (stall + 1) // (stall_count + 1) for stall in range(stall_count)}
    make_up_samples(
        (step << 15, spent)
        for step in range(513)
        for spent in ([1, 20] if step in stalls else [1]))


def report(*options):
    """Returns a report's folder, and the most bytes that the tool had resident."""
    out = new_folder()
    command = [PROGRAM, "report", "in.csv", "samples.json", "-o", out, "-b", "8K", "--top", "2", "--combine"]
    with subprocess.Popen([*command, *options], stdout=subprocess.DEVNULL) as tool:
        _, status, usage = os.wait4(tool.pid, 0)
    assert status == 0, status
    return out, usage.ru_maxrss * 1024


# Line 2 opens a quote that's never closed, so each extract is the whole input.
write(HEADER + b'church,52.5,"dry\n', ROWS)
write_samples(98)
_, usual = report("--no-quotes")
out, peak = report()
assert peak - usual < 4 * SIZE, (peak, usual)
with open(f"{out}/report.txt") as file:
    assert "  and 96 more, " in file.read()
for name in ["1", "2", "all"]:
    assert filecmp.cmp(f"{out}/extract-{name}.csv", "in.csv", shallow=False), name

# The same goes for a long record of any kind, whether no suspect has it, or one, or many.
LONG_RECORDS = {
    "a quote that's never closed": (HEADER + b'church,52.5,"dry\n', ROWS),
    "a quote that's closed far on": (HEADER + b'church,52.5,"dry\n', ROWS, b'"\n' + ROWS),
    "a quote in the header": (b'site,level,"flag\n', ROWS),
    "a line that never ends": (HEADER, b"x" * 16384),
    "a long number": (HEADER, b"7" * 16384, b"\n" + ROWS),
    "many long fields": (HEADER, b"x" * 16383 + b",", b"\n" + ROWS),
}
failures = []
for kind, pieces in LONG_RECORDS.items():
    write(*pieces)
    for stall_count in [0, 1, 50]:
        write_samples(stall_count)
        out, peak = report("--separator", ",")
        shutil.rmtree(out)
        if peak - usual >= 4 * SIZE:
            failures.append(f"{kind}, {stall_count} suspects: {peak >> 20} MiB")
assert not failures, "\n".join(failures)
