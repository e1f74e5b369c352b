#!/usr/bin/env python3
"""Adjusts large surveys whose least-squares heights are known, and checks the heights and the time.

The grid and the line have a million setups each, which have to take under 30 seconds.
"""
import random
import subprocess
from pathlib import Path

from books import PROGRAM, pack

SECONDS_ALLOWED = 30
BASE = 286_000_000
rng = random.Random(8848)


def meters(units):
    return f"{units / 100_000:.5f}"


def setups_of(start, end, rise, setup_count, distance):
    for i in range(setup_count):
        back = f"M{start} {meters(rise)}" if i == 0 else "~T 0"
        fore = f"M{end}" if i == setup_count - 1 else "~T"
        yield f"{back} {distance}", f"{fore} 0 {distance}"


def check(shape, stretches, heights, *options):
    """A stretch is its ends' numbers, its rise, its setups and the meters of each sight."""
    pack(shape, [f"M0 {meters(heights[0])}"], (setup for each in stretches for setup in setups_of(*each)))
    output = subprocess.run(
        [PROGRAM, "adjust", shape, "--csv", "heights.csv", *options],
        stdout=subprocess.PIPE,
        text=True,
        timeout=SECONDS_ALLOWED,
        check=True,
    ).stdout
    rows = [row.split() for row in output.split("\n\n")[0].splitlines()[2:]]
    assert len(rows) == len(heights), shape
    for name, height, status in rows:
        assert int(height.replace(".", "")) == heights[int(name[1:])], (shape, name)
        assert status == ("held" if name == "M0" else "adjusted"), (shape, name)

    lines = ["marker,height_m,status\n"] + [",".join(row) + "\n" for row in rows]
    assert Path("heights.csv").read_bytes() == "".join(lines).encode(), shape


def check_network(shape, marker_count, loops, setups):
    """Around each loop, errors are in proportion to the lengths, so least squares removes them all."""
    ground = [BASE + rng.randint(0, 1_000_000) for _ in range(marker_count)]
    flows = {}
    for loop in loops:
        flow = rng.randint(-1, 1)
        for start, end in zip(loop, loop[1:] + loop[:1]):
            ends = (min(start, end), max(start, end))
            flows[ends] = flows.get(ends, 0) + (flow if start < end else -flow)

    stretches = []
    for (start, end), flow in flows.items():
        distance = rng.choice([1, 2, 30, 600])
        stretches.append((start, end, ground[end] - ground[start] + flow * distance, setups, distance))
    check(shape, stretches, ground, "--loop-tolerance", "1000")


def check_line(shape, stretch_count):
    """Each rise is the weighted mean of its two runs, and a height that's halfway goes up."""
    out, home, sixths = [], [], [6 * BASE]
    for i in range(stretch_count):
        rise, miss, ratio = rng.randint(-90_000, 100_000), rng.randint(-9, 9), rng.choice([1, 2, 5])
        distance = rng.choice([1, 20, 100])
        out.append((i, i + 1, rise, 1, distance))
        home.append((i + 1, i, -rise - miss, 1, distance * ratio))
        sixths.append(sixths[-1] + 6 * rise + 6 * miss // (1 + ratio))
    check(shape, out + home[::-1], [(height + 3) // 6 for height in sixths])


SIDE = 224
corners = [x * SIDE + y for x in range(SIDE - 1) for y in range(SIDE - 1)]
check_network("grid", SIDE * SIDE, [[at, at + 1, at + SIDE + 1, at + SIDE] for at in corners], setups=10)
check_line("line", 500_000)

# Exact elimination would join nearly every pair of these markers.
SIZE = 20_000
triangles = [[i, i + 1, (i + rng.randrange(2, SIZE)) % SIZE] for i in range(SIZE - 1)]
check_network("tangle", SIZE, triangles, setups=1)
