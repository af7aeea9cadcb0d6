#!/usr/bin/env python3
"""Presses b in a very large school, and checks its choice against a printout for each period."""
import os
import subprocess
from pathlib import Path

from terminal import open_board

PROGRAM = os.environ["PROGRAM"]
TIMETABLE = Path("best/timetable.csv")


def served(rows):
    TIMETABLE.write_text("\n".join(rows))
    printed = subprocess.run([PROGRAM, "print", "best"], check=True, capture_output=True, text=True)
    return int(printed.stdout.split()[0].replace(",", ""))


# The sample has no clashes, so one course is taken off the board. The cursor starts on its EN9-1.
subprocess.run([PROGRAM, "sample", "best", "--students", "8000"], check=True)
before = [row for row in TIMETABLE.read_text().splitlines() if not row.startswith("EN9-")]
best = max((before + [f"EN9-1,{period}"] for period in range(1, 8)), key=served)
gain = served(best) - served(before)
assert gain > 100, gain

TIMETABLE.write_text("\n".join(before))
with open_board("best") as press:
    press(b"", b"quit")
    press(b"b", f"(+{gain}). Saved.".encode())

assert sorted(TIMETABLE.read_text().splitlines()) == sorted(best)
