#!/usr/bin/env python3
"""Combines the extracts of real importers' runs, and of a run with a great many suspects."""
import csv
import os
import subprocess
import sys

sys.dont_write_bytecode = True
from helpers import make_up_samples, new_folder, python, slowpart, suspects


def rows(path):
    with open(path, encoding="latin-1", newline="") as file:
        return list(csv.reader(file))


def check(out, report):
    """Python's own reader finds each record of the numbered extracts once, and in their order."""
    header, *combined = rows(f"{out}/extract-all.csv")
    expected = {}
    for rank in range(1, len(suspects(report)) + 1):
        own_header, *records = rows(f"{out}/extract-{rank}.csv")
        assert own_header == header
        expected.update((record[0], record) for record in records)
    if "last" in expected:
        expected["last"] = expected.pop("last")
    assert combined == list(expected.values()), report
    with open(f"{out}/extract-all.csv", "rb") as file:
        assert f"  extract-all.csv  {len(file.readlines()):,} lines " in report, report


# The slowest record is near the end, and the last has no line ending.
SECONDS = {20_000: 0.4, 60_000: 0.8, 99_990: 1.6}
with open("in.csv", "w", newline="") as file:
    file.write("id,seconds,note\r\n")
    file.writelines(f'{row},{SECONDS.get(row, 0)},"two\nlines"\r\n' for row in range(100_000))
    file.write("last,0,")

IMPORTER = python("""
import csv
time.sleep(0.5)
for row in csv.DictReader(open(sys.argv[1], newline='', buffering=8192)):
    if float(row['seconds']):
        burn(float(row['seconds']))
        print(row['id'], flush=True)
""")

OPTIONS = ["-b", "8K", "--top", "3", "--combine"]
out = new_folder()
check(out, slowpart("run", "in.csv", "-o", out, *OPTIONS, "--", *IMPORTER, "in.csv"))

# One start reproduces every stall, the longest first.
stalls = subprocess.check_output([*IMPORTER, f"{out}/extract-all.csv"]).split()
assert list(map(int, stalls)) == [99_990, 60_000, 20_000], stalls

attached = new_folder()
with subprocess.Popen([*IMPORTER, "in.csv"], stdout=subprocess.DEVNULL) as importer:
    check(attached, slowpart("attach", "in.csv", str(importer.pid), "-o", attached, *OPTIONS))

# A made-up run that spends ten ticks on every 1,000 bytes, and then stalls.
make_up_samples(
    (offset, spent)
    for offset in range(1000, os.path.getsize("in.csv"), 1000)
    for spent in [10, 50 + offset * 7 % 997])

many = new_folder()
report = slowpart("report", "in.csv", "samples.json", "-o", many, "-b", "100", "--top", "500", "--combine")
assert len(suspects(report)) == 500, report
check(many, report)
