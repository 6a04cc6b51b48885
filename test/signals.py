#!/usr/bin/env python3
"""Attaches to real programs, and interrupts a watch."""
import os
import re
import signal
import subprocess
import sys
import time

sys.dont_write_bytecode = True
from helpers import PROGRAM, amount, new_folder, python, slowpart, suspects

with open("in.csv", "w") as file:
    file.write("n\n" + "".join(f"{n}\n" for n in range(2, 100_000)))

# It gets stuck on line 60,000 for as long as the file "stuck" is there, and then exits. It gets to
# the end of that line's buffer in one read, since a sample that caught it on the way would rightly
# make the suspect start earlier.
STUCK_AT = (open("in.csv").read().index("\n60000\n") // 4096 + 1) * 4096
IMPORTER = python(f"""
burn(1)
os.read(os.open('in.csv', os.O_RDONLY), {STUCK_AT})
open('stuck', 'w').write(str(os.getpid()))
print('stuck', flush=True)
while os.path.exists('stuck') and time.process_time() < 60: pass
os._exit(0)
""")


def used_seconds(pid):
    fields = open(f"/proc/{pid}/stat").read().rsplit(")")[-1].split()
    return (int(fields[11]) + int(fields[12])) / 100


def let_work(pid, seconds):
    end = used_seconds(pid) + seconds
    while used_seconds(pid) < end:
        time.sleep(0.02)


def start(*arguments):
    return subprocess.Popen(
        [PROGRAM, "-o", new_folder(), "-b", "4K", *arguments],
        stdout=subprocess.PIPE, stderr=subprocess.PIPE, text=True)


def check_found(report):
    [(first, last)] = suspects(report)
    assert first <= 60_000 <= last and last - first < 1500, report


importer = subprocess.Popen(IMPORTER, stdout=subprocess.PIPE)
try:
    importer.stdout.readline()

    # Ctrl-C ends the watch, and not the program. Its time from before isn't counted.
    before = used_seconds(importer.pid)
    watcher = start("attach", "in.csv", str(importer.pid))
    assert "watching process" in watcher.stderr.readline()
    let_work(importer.pid, 0.5)
    watcher.send_signal(signal.SIGINT)
    report = watcher.communicate()[0]
    assert watcher.returncode == 0 and "interrupted" in report, report
    assert 20 <= amount(report, "measured") <= (used_seconds(importer.pid) - before) * 100 + 1, report
    check_found(report)
    assert importer.poll() is None

    # Otherwise the watch ends with the program.
    watcher = start("attach", "in.csv", str(importer.pid))
    watcher.stderr.readline()
    let_work(importer.pid, 0.5)
    os.remove("stuck")
    assert importer.wait() == 0
    report = watcher.communicate()[0]
    assert watcher.returncode == 0 and "The program ended" in report, report
    check_found(report)
finally:
    importer.kill()

assert "no process" in slowpart("attach", "in.csv", str(importer.pid), "-o", new_folder(), code=2)

# A program that the tool started is stopped with it, and there's still a report.
watcher = start("run", "in.csv", "--", *IMPORTER)
watcher.stdout.readline()
pid = int(open("stuck").read())
let_work(pid, 0.5)
watcher.send_signal(signal.SIGTERM)
report = watcher.communicate()[0]
assert watcher.returncode == 1 and "interrupted" in report, report
assert not os.path.exists(f"/proc/{pid}")
check_found(report)

# However a watch ends, that's noticed without waiting for the next sample.
for ending in ["started", "reaped", "not reaped", "interrupted"]:
    if ending == "started":
        watcher = start("run", "in.csv", "--interval", "30s", "--", "sleep", "0.2")
        report = watcher.communicate()[0]
    else:
        with subprocess.Popen(["cat"], stdin=subprocess.PIPE) as program:
            watcher = start("attach", "in.csv", str(program.pid), "--interval", "30s")
            watcher.stderr.readline()
            time.sleep(0.2)
            if ending == "interrupted":
                watcher.send_signal(signal.SIGINT)
            else:
                program.stdin.close()
            if ending == "reaped":
                program.wait()
            report = watcher.communicate()[0]
    assert float(re.search(r"after ([\d.]+) s", report)[1]) < 15, (ending, report)
