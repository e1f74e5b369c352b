#!/usr/bin/env python3
"""Surveys a large grid of known ground with one bad reading, and checks the built program's report.

The book is packed here from the format's description, so this also checks the C module.
An argument sets the number of markers on each side of the grid.
"""
import datetime
import os
import random
import struct
import subprocess
import sys
import zlib
from pathlib import Path

SIDE = int(sys.argv[1]) if len(sys.argv) > 1 else 70
SETUPS_PER_STRETCH = 10
rng = random.Random(8848)


class Book:
    def __init__(self):
        self.packed = bytearray(b"LVB1")
        self.checksum = 0
        self.last_number = 0

    def add(self, kind, layout="", *fields, name=None):
        record = kind + struct.pack("<" + layout, *fields)
        if name:
            record += bytes([len(name)]) + name.encode()
        self.checksum = zlib.crc32(record, self.checksum)
        self.packed += record + struct.pack("<I", self.checksum)

    def sight(self, is_fore, marker, reading):
        self.last_number += 1
        flags = is_fore + 2 * marker.startswith("~")
        self.add(b"S", "IBiH", self.last_number, flags, reading, 2000, name=marker.lstrip("~"))

    def level(self, start, end, rise):
        markers = [start] + [f"~T{i % 2}" for i in range(SETUPS_PER_STRETCH - 1)] + [end]
        rises = [rng.randint(-100_000, 100_000) for _ in range(SETUPS_PER_STRETCH - 1)]
        rises.append(rise - sum(rises))
        for back, fore, leg_rise in zip(markers, markers[1:], rises):
            self.add(b"U")
            self.sight(False, back, 150_000 + leg_rise)
            self.sight(True, fore, 150_000)
            if rng.random() < 0.1:
                self.sight(True, fore, rng.randint(0, 400_000))
                self.add(b"X", "I", self.last_number)


def run(*arguments):
    return subprocess.run([os.environ["PROGRAM"], *arguments], stdout=subprocess.PIPE, text=True)


cells = [(x, y) for x in range(SIDE) for y in range(SIDE)]
ground = {f"M{x}-{y}": 286_000_000 + rng.randint(0, 1_000_000) for x, y in cells}
walks = [(f"M{x}-{y}", end) for x, y in cells for end in (f"M{x + 1}-{y}", f"M{x}-{y + 1}") if end in ground]
bad = len(walks) // 2

book = Book()
book.add(b"K", "i", ground["M0-0"], name="M0-0")
for index, walk in enumerate(walks):
    day = datetime.date(2026, 1, 1) + datetime.timedelta(days=index // 10)
    book.add(b"D", "HBB", day.year, day.month, day.day)
    start, end = rng.sample(walk, 2)
    book.level(start, end, ground[end] - ground[start] + (10_000 if index == bad else 0))
book.add(b"E")
Path("book").write_bytes(book.packed)

report = run("report", "book")
assert report.returncode == 1
heights, stretches, loops, remeasure = [part.splitlines() for part in report.stdout.split("\n\n")]
assert {row.split()[0]: int(row.split()[1].replace(".", "")) for row in heights[2:]} == ground
assert len(stretches[2:]) == len(walks)
assert len(loops[2:]) == (SIDE - 1) ** 2
assert len(remeasure) == 3 and remeasure[1].startswith(f"  stretch {bad + 1},"), remeasure

Path("text").write_text(run("dump", "book").stdout)
assert run("pack", "text", "--out", "again").returncode == 0
assert Path("again").read_bytes() == book.packed
