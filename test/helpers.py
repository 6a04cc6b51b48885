"""What the scripts share. Each starts in an empty folder, with the built tool in $PROGRAM."""
import json
import os
import re
import subprocess
import sys
import tempfile

PROGRAM = os.environ["PROGRAM"]
PYTHON = sys.executable

# The row of a report's accounts for cost whose position was unclear.
UNCLEAR = "several readers were moving, or the offset was hidden"

# Python source that defines burn(seconds), which uses that much processor time however busy the
# machine is.
BURN = """
import os, sys, time
def burn(seconds):
    end = time.process_time() + seconds
    while time.process_time() < end: pass
"""


def python(source):
    return [PYTHON, "-c", BURN + source]


def slowpart(*arguments, code=0):
    done = subprocess.run([PROGRAM, *arguments], capture_output=True, text=True, timeout=600)
    assert done.returncode == code, (done.returncode, done.stdout, done.stderr)
    return done.stdout + done.stderr


def new_folder():
    return tempfile.mkdtemp(dir=".")


def write_numbered_lines():
    """Writes in.csv, whose 400,000 lines each hold their number. Line N starts at offset 10 * (N - 1)."""
    with open("in.csv", "w") as file:
        file.write("".join(f"{line:09}\n" for line in range(1, 400_001)))


def make_up_samples(steps):
    """Writes samples.json for a run on in.csv. Each step is an offset, and the ticks since the step before."""
    # A real run supplies the input's hash.
    out = new_folder()
    slowpart("run", "in.csv", "-o", out, "--", "true")
    with open(f"{out}/samples.json") as file:
        recording = json.load(file)
    samples, ticks = [], 0
    for offset, spent in steps:
        ticks += spent
        samples.append({"elapsed_ms": ticks * 10, "ticks": ticks, "memory": 0, "position": {"at": offset}})
    recording["trace"]["samples"] = samples
    with open("samples.json", "w") as file:
        json.dump(recording, file)


def number(text):
    return int(text.replace(",", ""))


def amount(report, label):
    """The amount in a row of the report's accounts, which leave out a reason that has none."""
    found = re.search(rf"^ +{re.escape(label)} +([\d,]+) ", report, re.M)
    return number(found[1]) if found else 0


def suspects(report):
    """The first and last line of each suspect, costliest first."""
    rows = re.findall(r"^ +\d+  ([\d,]+)-([\d,]+) +\d+-\d+ ", report, re.M)
    return [(number(first), number(last)) for first, last in rows]


def check_first_suspect(report, line):
    """Checks that the costliest suspect has this line."""
    assert any(first <= line <= last for first, last in suspects(report)[:1]), report
