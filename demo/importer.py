#!/usr/bin/env python3
"""An importer with a slow path: it refits a model for each reading that's flagged for wind."""
import csv
import math
import sys

energy = {}
models = []
with open(sys.argv[1], newline="") as file:
    for row in csv.DictReader(file):
        level = float(row["level_db"])
        if row["flag"] == "wind":
            model = [math.log10(1 + level * band) for band in range(3000)]
            models.append(model[::20])
            level -= sum(model) / len(model)
        energy[row["monitor"]] = energy.get(row["monitor"], 0) + 10 ** (level / 10)
