#!/usr/bin/env python3
"""Prints a year of an airport's sound readings, from eight monitors. Usage: readings.py [ROWS]"""
import datetime
import random
import sys

rows = int(sys.argv[1]) if len(sys.argv) > 1 else 1_000_000
monitors = ["north", "south", "east", "west", "school", "church", "marsh", "depot"]
sources = ["ambient"] * 7 + ["arrival", "departure", "road"]
storms = [(0.120, 0.124), (0.470, 0.478), (0.815, 0.818)]  # as fractions of the year
random.seed(1)

print("time,monitor,level_db,source,flag")
for row in range(rows):
    if row % 8 == 0:
        when = row / rows
        time = datetime.datetime(2026, 1, 1) + datetime.timedelta(seconds=int(when * 365 * 86400))
        stamp = time.isoformat()
        gusts = 0.4 if any(start <= when < end for start, end in storms) else 0.0002
    flag = "wind" if random.random() < gusts else "ok"
    level = random.gauss(58, 9)
    sys.stdout.write(f"{stamp},{monitors[row % 8]},{level:.1f},{random.choice(sources)},{flag}\n")
