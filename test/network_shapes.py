#!/usr/bin/env python3
"""Checks that a large network is reported quickly, whatever its shape.

Each takes under a second, and a search that grows with the square of the size takes minutes.
"""
import os
import subprocess
from pathlib import Path

SIZE = 50_000
SECONDS_ALLOWED = 20


def check(shape, stretches, known=(0,)):
    """Surveys level ground. Each stretch is two markers' numbers, and takes one setup."""
    lines = ["day 2026-10-12"] + [f"known M{marker} 2860" for marker in known]
    for i, (start, end) in enumerate(stretches):
        lines += ["setup", f"back {2 * i} M{start} 1 20", f"fore {2 * i + 1} M{end} 1 20"]
    Path("text").write_text("\n".join(lines))

    program = os.environ["PROGRAM"]
    subprocess.run([program, "pack", "text", "--out", shape], check=True)
    report = subprocess.run([program, "report", shape], stdout=subprocess.PIPE, timeout=SECONDS_ALLOWED)
    assert report.returncode == 0, shape


line = [(i, i + 1) for i in range(SIZE)]
spokes = [(0, i) for i in range(2, SIZE + 1)]

check("wheel", spokes + line)
