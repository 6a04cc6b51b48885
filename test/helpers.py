"""What the scripts share. Each starts in an empty folder, with the built tool in $PROGRAM."""
import os
import re
import subprocess
import sys
import tempfile

PROGRAM = os.environ["PROGRAM"]
PYTHON = sys.executable

# Python source that defines burn(seconds), which uses that much processor time however busy the
# machine is.
BURN = """
import os, sys, time
def burn(seconds):
    end = time.process_time() + seconds
    while time.process_time() < end: pass
"""


def python(source):
    return [PYTHON, "-c", BURN + source]


def slowpart(*arguments, code=0):
    done = subprocess.run([PROGRAM, *arguments], capture_output=True, text=True, timeout=600)
    assert done.returncode == code, (done.returncode, done.stdout, done.stderr)
    return done.stdout + done.stderr


def new_folder():
    return tempfile.mkdtemp(dir=".")


def number(text):
    return int(text.replace(",", ""))


def amount(report, label):
    """The amount in a row of the report's accounts, which leave out a reason that has none."""
    found = re.search(rf"^ +{re.escape(label)} +([\d,]+) ", report, re.M)
    return number(found[1]) if found else 0


def suspects(report):
    """The first and last line of each suspect, costliest first."""
    rows = re.findall(r"^ +\d+  ([\d,]+)-([\d,]+) +\d+-\d+ ", report, re.M)
    return [(number(first), number(last)) for first, last in rows]
