#!/usr/bin/env python3
"""Watches real programs whose reading is spread over several processes or threads."""
import sys

sys.dont_write_bytecode = True
from helpers import new_folder, python, slowpart, ticks

UNCLEAR = "several readers were moving, or the offset was hidden"

# Each line has ten bytes, so line N starts at offset 10 * (N - 1).
with open("in.csv", "w") as file:
    file.write("".join(f"{line:09}\n" for line in range(1, 400_001)))


def run(source):
    return slowpart("run", "in.csv", "-o", new_folder(), "-b", "4000", "--", *python(source))


# A quick reader's idle workers have inherited its descriptor, as those of a pool do.
report = run("""
file = os.open('in.csv', os.O_RDONLY)
reading, writing = os.pipe()
for _ in range(3):
    if os.fork() == 0:
        os.close(writing)
        os.read(reading, 1)
        os._exit(0)
while os.read(file, 10): burn(0.000001)
""")
assert ticks(report, UNCLEAR) <= ticks(report, "measured") / 10, report
