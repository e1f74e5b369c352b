"""Makes books for the scripts beside it, and isn't a test itself."""
import os
import subprocess
from pathlib import Path

PROGRAM = os.environ["PROGRAM"]


def pack(book, known, setups):
    """Packs one day's work as the file `book`, by way of its text.

    Each known height is "NAME HEIGHT". Each setup is a backsight and a foresight, and each of those
    is "MARKER READING DISTANCE".
    """
    with Path("text").open("w") as text:
        text.write("day 2026-10-12\n")
        text.writelines(f"known {height}\n" for height in known)
        for i, (back, fore) in enumerate(setups):
            text.write(f"setup\nback {2 * i} {back}\nfore {2 * i + 1} {fore}\n")

    result = subprocess.run([PROGRAM, "pack", "text", "--out", book], stderr=subprocess.PIPE, text=True)
    assert (result.returncode, result.stderr) == (0, ""), (book, result)
