#!/usr/bin/env python3
"""Holds Alt keys down in a large school. Here, unlike in a simulation, each key takes some time."""
from pathlib import Path

from program import make_large_sample, open_board

TIMETABLE = Path("alt/timetable.csv")

# With EN9-1 off the board, b and f both have a move to make. Each Alt key follows a slow pick-up.
make_large_sample("alt")
before = "\n".join(row for row in TIMETABLE.read_text().splitlines() if not row.startswith("EN9-"))
TIMETABLE.write_text(before)
with open_board("alt") as press:
    press(b"", b"quit")
    press(b"\r\x1bb\r\x1bf" * 10 + b"\x1bb\x1bf\x1bu\x1bx" * 50 + b"\t", b"Students")
    assert TIMETABLE.read_text() == before
    press(b"\x1b", b"Abbott")
    press(b"b", b"Saved.")
