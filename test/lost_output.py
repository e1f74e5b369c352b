#!/usr/bin/env python3
"""Checks that output which can't be written is reported in the same way, however large it is."""
import os
import signal
import subprocess
from pathlib import Path

from books import PROGRAM, pack


def run(*arguments, **streams):
    result = subprocess.run([PROGRAM, *arguments], stderr=subprocess.PIPE, text=True, **streams)
    return result.returncode, result.stderr


def incomplete(reason):
    return 3, f'levelbook: the output is incomplete: "standard output": {reason}\n'


full = os.open("/dev/full", os.O_WRONLY)
read_only = os.open("/dev/null", os.O_RDONLY)
reader, unread_pipe = os.pipe()
os.close(reader)
endings = {
    full: incomplete("the disk is full"),
    read_only: incomplete("the system reported an error"),
    unread_pipe: (-signal.SIGPIPE, ""),
}

for setup_count in [1, 1000, 30_000, 1_000_000]:
    # Every marker is permanent, so each setup has a row in the tables.
    book = f"{setup_count}.lvb"
    pack(book, ["M0 100"], ((f"M{i} 1.5 20", f"M{i + 1} 1.5 20") for i in range(setup_count)))
    Path("cut").write_bytes(Path(book).read_bytes()[:-1])
    for command in [("dump", book), ("dump", "cut"), ("report", book), ("adjust", book)]:
        for output, expected in endings.items():
            ending = run(*command, stdout=output)
            assert ending == expected, (command, ending, expected)
