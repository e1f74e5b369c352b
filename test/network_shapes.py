#!/usr/bin/env python3
"""Checks that a large network of each shape is reported quickly.

Each takes about a second or less, and a search that grows with the square of the size takes minutes.
"""
import random
import subprocess

from books import PROGRAM, pack

SIZE = 50_000
SECONDS_ALLOWED = 20
rng = random.Random(8848)


def check(shape, stretches, known=(0,), groups=0, bad=(), error=10):
    """Surveys level ground. Each stretch is two markers' numbers, and takes one setup.

    The stretches whose indexes are in `bad` read `error` meters too high. Remeasure should list
    `groups` groups that have no route to a known height.
    """
    setups = (
        (f"M{start} {1 + error if i in bad else 1:.5f} 20", f"M{end} 1 20")
        for i, (start, end) in enumerate(stretches)
    )
    pack(shape, [f"M{marker} 2860" for marker in known], setups)
    report = subprocess.run([PROGRAM, "report", shape], stdout=subprocess.PIPE, timeout=SECONDS_ALLOWED)
    assert report.returncode == (1 if groups or bad else 0), shape
    assert report.stdout.count(b"and those joined to it") == groups, shape
    return report.stdout


def shuffled(items):
    return rng.sample(items, len(items))


chain = [(i, i + 1) for i in range(SIZE)]
ring = chain + [(SIZE, 0)]
spokes = [(0, i) for i in range(2, SIZE + 1)]
shapes = {
    "ring": ring,
    "partly-repeated-ring": ring + chain[::2],
    "out-and-back": chain + [(end, start) for start, end in reversed(chain)],
    "one-stretch-repeated": [(0, 1)] * SIZE,
    "ladder": ring + [(i, SIZE - i) for i in range(1, SIZE // 2)],
    "star": spokes + spokes,
    "wheel": spokes + chain,
    # This one does grow with the square, since a search can't stay clear of both hubs.
    "two-hubs": [(hub, i) for hub in (0, 1) for i in range(2, 2000)],
}

for shape, stretches in shapes.items():
    check(shape, stretches)
    check(f"shuffled-{shape}", shuffled(stretches))
    check(f"blundered-{shape}", stretches, bad=[len(stretches) // 2])

# Each test of the rest uncovers just one more triangle, so this grows with the square too.
triangles = check("triangles", [(0, 1), (1, 2), (2, 0)] * 1000, bad=range(0, 3000, 3))
assert triangles.count(b"MISSES") == 1000

# Each section closes, and the whole line doesn't.
for shape, out in {"line": chain, "ring": ring}.items():
    drifted = check(f"drifting-{shape}", out + shuffled(out), bad=range(len(out), 2 * len(out)), error=0.001)
    assert drifted.count(b"rest of its line") == 1 and b"misses by %d.00 mm" % len(out) in drifted

# Every known marker is a neighbor of the datum.
check("benchmarks", chain, known=shuffled(range(0, SIZE + 1, 2)))

# The known marker is one that no stretch reaches.
check("heightless-ring", shuffled(ring), known=[-1], groups=1)
check("heightless-ring-from-its-end", ring[::-1], known=[-1], groups=1)
check("heightless-pairs", chain[::2] * 2, known=[-1], groups=SIZE // 2)
