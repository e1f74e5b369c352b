#!/usr/bin/env python3
"""Checks that output which can't be written is reported in the same way, however large it is."""
import os
import subprocess
from pathlib import Path


def run(*arguments, **streams):
    result = subprocess.run([os.environ["PROGRAM"], *arguments], stderr=subprocess.PIPE, text=True, **streams)
    return result.returncode, result.stderr


def pack(setup_count):
    """Makes a book of one run, in which every marker is permanent."""
    with Path("text").open("w") as text:
        text.write("day 2026-10-12\nknown M0 100\n")
        for i in range(setup_count):
            text.write(f"setup\nback {2 * i} M{i} 1.5 20\nfore {2 * i + 1} M{i + 1} 1.5 20\n")
    book = f"{setup_count}.lvb"
    assert run("pack", "text", "--out", book) == (0, "")
    return book


book = pack(1_000_000)
for command in ["dump", "report", "adjust"]:
    with open("/dev/full", "w") as full:
        ending = run(command, book, stdout=full)
    assert ending == (3, 'levelbook: the output is incomplete: "standard output": the disk is full\n'), (command, ending)
