#!/usr/bin/env python3
"""Watches real programs that wait or grow, and reports on each run under every measure."""
import re
import subprocess
import sys

sys.dont_write_bytecode = True
from helpers import UNCLEAR, amount, check_first_suspect, new_folder, python, slowpart, suspects, write_numbered_lines

MEASURES = ["cpu", "clock", "memory"]

write_numbered_lines()


def watch(command, measure, source):
    """Returns a function that reports on the run again, having checked that it gives the same."""
    out = new_folder()
    options = ["-o", out, "-b", "4000", "--by", measure]
    if command == "run":
        watched = slowpart("run", "in.csv", *options, "--", *python(source))
    else:
        with subprocess.Popen(python(source)) as program:
            watched = slowpart("attach", "in.csv", str(program.pid), *options)

    def again(*options):
        return slowpart("report", "in.csv", f"{out}/samples.json", "-o", new_folder(), "-b", "4000", *options)

    assert watched.startswith(again("--by", measure)), watched
    return again


# It works on one line, waits on another, and grows on a third.
IMPORTER = """
time.sleep(0.5)
file = os.open('in.csv', os.O_RDONLY)
while chunk := os.read(file, 4000):
    burn(0.4 if b'000100000' in chunk else 0.0004)
    if b'000200000' in chunk: time.sleep(3)
    if b'000300000' in chunk:
        time.sleep(0.2)
        held = b'x' * (45 << 20)
        time.sleep(0.2)
"""
for command, measure in [("run", "cpu"), ("run", "clock"), ("attach", "memory")]:
    again = watch(command, measure, IMPORTER)
    reports = {by: again("--by", by) for by in MEASURES}
    for by, line in zip(MEASURES, [100_000, 200_000, 300_000]):
        report = reports[by]
        check_first_suspect(report, line)
        assert amount(report, "measured") == amount(report, "placed in byte ranges") + amount(report, "unplaced"), report
    assert re.search(r"--by clock to see .*\nNote: .*--by memory to see .*\n\Z", reports["cpu"]), reports["cpu"]
    elapsed = float(re.search(r"after ([\d.]+) s", reports["clock"])[1])
    assert abs(amount(reports["clock"], "measured") - 1000 * elapsed) < 6, reports["clock"]

# A child waits on line 50,000, while its parent reads on and then waits for it. Neither is busy.
again = watch("run", "cpu", """
if os.fork() == 0:
    os.read(os.open('in.csv', os.O_RDONLY), 500_000)
    time.sleep(2.5)
    os._exit(0)
time.sleep(0.5)
file = os.open('in.csv', os.O_RDONLY)
for _ in range(750):
    os.read(file, 4000)
    burn(0.0004)
os.wait()
""")
report = again("--by", "clock")
assert amount(report, UNCLEAR) >= 1500 and "--one-reader" in report, report
assert not any(first <= 300_000 <= last for first, last in suspects(report)), report
assert amount(again(), "placed in byte ranges") >= 15, again()

# A wait beside an old descriptor is unplaced until that's closed, unless there's one reader.
again = watch("run", "clock", """
old, file = (os.open('in.csv', os.O_RDONLY) for _ in range(2))
os.read(old, 10)
for _ in range(3):
    time.sleep(0.1)
    os.read(file, 4000)
time.sleep(1)
os.close(old)
time.sleep(2)
""")
report = again("--by", "clock")
assert amount(report, UNCLEAR) >= 900 and amount(report, "placed in byte ranges") >= 1500, report
check_first_suspect(report, 1200)
trusting = again("--by", "clock", "--one-reader")
assert amount(trusting, "placed in byte ranges") >= amount(report, "placed in byte ranges") + 900, trusting
