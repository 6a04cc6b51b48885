#!/usr/bin/env python3
"""Plants slow records for real importers, and checks the report and the extracts."""
import csv
import io
import os
import re
import subprocess
import sys
import xml.etree.ElementTree

sys.dont_write_bytecode = True
from helpers import PYTHON, new_folder, python, slowpart, suspects

# Records of one line or two, with CR LF endings and bytes that aren't UTF-8. Three have long notes.
SLOW_ROWS = [17_000, 61_234, 140_001]
header = b"id,monitor,note\r\n"
records, slow_lines, line = [], [], 2
for row in range(200_000):
    note = [b"ok", b'"two\nlines, ""quoted"""', b"caf\xe9"][row % 3]
    if row in SLOW_ROWS:
        note = b"x" * (1500 + row % 100)
        slow_lines.append(line)
    records.append(b"%d,m%d,%s\r\n" % (row, row % 7, note))
    line += records[-1].count(b"\n")
with open("in.csv", "wb") as file:
    file.write(header + b"".join(records))

IMPORTER = python("""
import csv, io
raw = open(sys.argv[1], 'rb', buffering=8192)
for row in csv.DictReader(io.TextIOWrapper(raw, encoding='latin-1', newline='')):
    if len(row['note']) > 1000:
        burn(0.6)
        print('slow', row['id'], flush=True)
""")

out = new_folder()
report = slowpart("run", "in.csv", "-o", out, "-b", "8K", "--top", "3", "--", *IMPORTER, "in.csv")
found = sorted(suspects(report))
assert len(found) == 3, report
for (first, last), slow_line in zip(found, slow_lines):
    assert first <= slow_line <= last, report
xml.etree.ElementTree.parse(f"{out}/plot.svg")

# Python's own reader says which records each extract has, and each extract reproduces one stall.
reproduced = []
for rank in [1, 2, 3]:
    path = f"{out}/extract-{rank}.csv"
    extract = open(path, "rb").read()
    ids = [int(row["id"]) for row in csv.DictReader(io.StringIO(extract.decode("latin-1"), newline=""))]
    assert extract == header + b"".join(records[ids[0]:ids[-1] + 1]), path
    reproduced += map(int, subprocess.check_output([*IMPORTER, path]).split()[1::2])
assert sorted(reproduced) == SLOW_ROWS, reproduced

# The saved samples give the same report.
again = slowpart("report", "in.csv", f"{out}/samples.json", "-o", new_folder(), "-b", "8K", "--top", "3")
assert again == open(f"{out}/report.txt").read()

# The demo's three storms are found, and so is their cause.
demo = os.path.join(os.path.dirname(os.path.abspath(__file__)), "..", "demo")
with open("readings.csv", "w") as file:
    subprocess.run([PYTHON, f"{demo}/readings.py"], stdout=file, check=True)
report = slowpart(
    "run", "readings.csv", "-o", new_folder(), "-b", "128K",
    "--", PYTHON, f"{demo}/importer.py", "readings.csv")
for storm in [122_000, 474_000, 816_500]:
    assert any(first <= storm <= last for first, last in suspects(report)[:3]), report
assert re.search(r'stretches\n  flag is "wind"', report), report
