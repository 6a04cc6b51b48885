#!/usr/bin/env python3
"""Watches real programs, and compares the tool's accounts with the time that they really used."""
import shlex
import sys

sys.dont_write_bytecode = True
from helpers import amount, new_folder, python, slowpart

with open("in.csv", "w") as file:
    file.write("n\n" + "".join(f"{n}\n" for n in range(50_000)))


def run(command, *options, code=0):
    report = slowpart("run", "in.csv", "-o", new_folder(), *options, "--", *command, code=code)
    assert amount(report, "measured") == amount(report, "placed in byte ranges") + amount(report, "unplaced"), report
    return report


# Half a second in each of three phases.
report = run(python("""
burn(0.5)
file = open('in.csv', 'rb')
burn(0.5)
file.readline()
burn(0.5)
print('used', int(time.process_time() * 100), flush=True)
os._exit(0)
"""))
assert abs(amount(report, "measured") - int(report.split()[1])) <= 3, report
assert 35 <= amount(report, "placed in byte ranges") <= 60, report
assert 35 <= amount(report, "the input was open, but its offset was still 0") <= 60, report
assert amount(report, "the input wasn't open") >= 40, report

# Several processes at once, and others that come and go, are each counted once. The shell's `times`
# prints its own and its children's.
worker = shlex.join(python("burn(0.3)"))
brief = "for n in $(seq 200); do cat /dev/null; done"
report = run(["sh", "-c", f"{worker} & {worker} & {brief}; wait; {worker}; times"])
used = sum(float(word[2:-1]) for word in report.split()[:4])
assert abs(amount(report, "measured") - used * 100) <= 5, report

# A child that nobody waits for doesn't hide the children after it that are too brief to be seen.
report = run(python("""
import signal
signal.signal(signal.SIGCHLD, signal.SIG_IGN)
reading, writing = os.pipe()
if os.fork() == 0:
    burn(0.5)
    time.sleep(0.3)
    os._exit(0)
os.close(writing)
os.read(reading, 1)
time.sleep(0.3)
signal.signal(signal.SIGCHLD, signal.SIG_DFL)
for _ in range(200):
    if os.fork() == 0:
        burn(0.002)
        os._exit(0)
    os.wait()
print('used', int((0.5 + sum(os.times()[:4])) * 100), flush=True)
os._exit(0)
"""))
assert abs(amount(report, "measured") - int(report.split()[1])) <= 5, report

# The input is found as a grandchild's standard input, and under another name.
reader = shlex.join(python("sys.stdin.readline(); burn(0.4)"))
report = run(["sh", "-c", f"{reader}; true"], "--stdin")
assert amount(report, "placed in byte ranges") >= 25, report
report = run(["sh", "-c", f"ln in.csv other.csv && {reader} < other.csv"])
assert amount(report, "placed in byte ranges") >= 25, report

# Another file isn't mistaken for it.
report = run(["sh", "-c", f"cp in.csv copy.csv && {reader} < copy.csv"], "--interval", "100ms")
assert amount(report, "placed in byte ranges") == 0, report

assert "exited with code 7" in run(["sh", "-c", "exit 7"], code=1)
assert "killed by signal 9" in run(["sh", "-c", "kill -9 $$"], code=1)
assert "can't start no-such-program" in run(["no-such-program"], code=2)

# The input may be moved away by the program, but not changed.
assert "exited with code 0" in run(["sh", "-c", "mv in.csv done.csv; cp done.csv in.csv; rm done.csv"])
assert "has changed" in run(["sh", "-c", "echo 1 >> in.csv"], code=2)
