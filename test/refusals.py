#!/usr/bin/env python3
"""Gives the tool a table as real encoders and packers write it."""
import bz2
import gzip
import io
import lzma
import os
import subprocess
import sys
import zipfile

sys.dont_write_bytecode = True
from helpers import PROGRAM

TABLE = "time,level\n" + "06:00,41.5\n" * 100_000

archive = io.BytesIO()
with zipfile.ZipFile(archive, "w") as file:
    file.writestr("in.csv", TABLE)

for word, contents in [
    ("UTF-16", ("\ufeff" + TABLE).encode("utf-16-le")),
    ("UTF-16", ("\ufeff" + TABLE).encode("utf-16-be")),
    ("compressed", gzip.compress(TABLE.encode())),
    ("compressed", archive.getvalue()),
    ("compressed", lzma.compress(TABLE.encode())),
    ("compressed", bz2.compress(TABLE.encode())),
    ("CR", TABLE.replace("\n", "\r").encode()),
]:
    with open("in.csv", "wb") as file:
        file.write(contents)
    done = subprocess.run(
        [PROGRAM, "run", "in.csv", "-o", "out", "--", "touch", "started"], capture_output=True, text=True)
    assert (done.returncode, done.stdout) == (2, "") and f'"{word}"' in done.stderr, done
    assert not os.path.exists("out") and not os.path.exists("started")
