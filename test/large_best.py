#!/usr/bin/env python3
"""Presses b in a very large school, and checks its choice against a printout for each period."""
from pathlib import Path

from program import make_large_sample, open_board, run_print

TIMETABLE = Path("best/timetable.csv")


def served(rows):
    TIMETABLE.write_text("\n".join(rows))
    return int(run_print("best").stdout.split()[0].replace(",", ""))


# The sample has no clashes, so one course is taken off the board. The cursor starts on its EN9-1.
make_large_sample("best")
before = [row for row in TIMETABLE.read_text().splitlines() if not row.startswith("EN9-")]
best = max((before + [f"EN9-1,{period}"] for period in range(1, 8)), key=served)
gain = served(best) - served(before)
assert gain > 100, gain

TIMETABLE.write_text("\n".join(before))
with open_board("best") as press:
    press(b"", b"quit")
    press(b"b", f"(+{gain}). Saved.".encode())

assert sorted(TIMETABLE.read_text().splitlines()) == sorted(best)
