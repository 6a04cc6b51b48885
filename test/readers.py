#!/usr/bin/env python3
"""Watches real programs whose reading is spread over several processes or threads."""
import re
import subprocess
import sys

sys.dont_write_bytecode = True
from helpers import UNCLEAR, amount, check_first_suspect, new_folder, python, slowpart, suspects, write_numbered_lines

write_numbered_lines()

# Python source that defines work(start, end), which imports those bytes and stalls on line 50,000.
WORK = """
def work(start, end):
    file = os.open('in.csv', os.O_RDONLY)
    os.lseek(file, start, os.SEEK_SET)
    for _ in range(start, end, 4000):
        burn(1 if b'000050000' in os.read(file, 4000) else 0.0004)
"""


def run(source):
    return slowpart("run", "in.csv", "-o", new_folder(), "-b", "4000", "--", *python(WORK + source))


# A quick reader's idle workers have inherited its descriptor, as those of a pool do.
report = run("""
file = os.open('in.csv', os.O_RDONLY)
reading, writing = os.pipe()
for _ in range(3):
    if os.fork() == 0:
        os.close(writing)
        os.read(reading, 1)
        os._exit(0)
while os.read(file, 10): burn(0.000001)
""")
assert amount(report, UNCLEAR) <= amount(report, "measured") / 10, report

# Two workers have half of the file each. One stalls, while the other reads on and then waits for it.
report = run("""
if os.fork() == 0:
    work(0, 2_000_000)
    os._exit(0)
work(2_000_000, 4_000_000)
os.wait()
""")
check_first_suspect(report, 50_000)

# One thread stalls, while another reads the end and leaves its descriptor open.
report = run("""
import threading
first = threading.Thread(target=work, args=[496_000, 500_000])
first.start()
time.sleep(0.2)
work(3_900_000, 4_000_000)
first.join()
""")
assert all(first <= 50_000 <= last for first, last in suspects(report)), report
assert amount(report, UNCLEAR) >= 60, report

# A program that leaves an old descriptor open gives either answer, however it was watched.
LEAVER = python(WORK + """
os.read(os.open('in.csv', os.O_RDONLY), 10)
time.sleep(0.5)
work(0, 4_000_000)
""")
for command, options in [("run", []), ("run", ["--one-reader"]), ("attach", ["--one-reader"])]:
    out = new_folder()
    if command == "run":
        watched = slowpart("run", "in.csv", "-o", out, "-b", "4000", *options, "--", *LEAVER)
    else:
        with subprocess.Popen(LEAVER) as program:
            watched = slowpart("attach", "in.csv", str(program.pid), "-o", out, "-b", "4000", *options)
    again = ["report", "in.csv", f"{out}/samples.json", "-b", "4000"]
    strict = slowpart(*again, "-o", new_folder())
    trusting = slowpart(*again, "-o", new_folder(), "--one-reader")
    assert watched.startswith(trusting if options else strict), watched
    assert amount(strict, UNCLEAR) >= 90 and "--one-reader" in strict, strict
    check_first_suspect(trusting, 50_000)

# Whichever thread does the work, and whatever the first one does, the stall and the memory are seen.
START = "threading.Thread(target=job).start()"
for threads in [
    "threading.Thread(target=time.sleep, args=[600]).start(); job()",
    f"{START}; time.sleep(600)",
    f"{START}; exit_thread(0)",
    f"threading.Thread(target=lambda: (time.sleep(0.1), {START})).start(); exit_thread(0)",
    f"os.fork() and (os.wait(), os._exit(0)); {START}; exit_thread(0)",
]:
    report = run(f"""
import ctypes, threading
exit_thread = ctypes.CDLL(None).pthread_exit
def job():
    time.sleep(0.1)
    held = b'x' * (100 << 20)
    work(0, 4_000_000)
    os._exit(0)
{threads}
""")
    check_first_suspect(report, 50_000)
    assert float(re.search(r"^  1  .*x +([\d.]+) MiB", report, re.M)[1]) >= 100, report
