#!/usr/bin/env python3
"""Fills in a very large school that has closed periods and pins, and checks what's saved."""
import csv
import random

from program import make_large_sample, open_board, rows

DAY = ["1", "2", "3", "4", "Lunch", "5", "6", "7"]
KINDS = ["teacher", "room", "course"]


def write(name, lines):
    with open(f"closed/{name}.csv", "w", newline="") as file:
        csv.writer(file).writerows(lines)


make_large_sample("closed")
sections = {row["section"]: row for row in rows("closed", "sections")}

# Every teacher, room and course loses a period.
random.seed(1)
names = sorted({(kind, section[kind]) for section in sections.values() for kind in KINDS})
closed = {(kind, name, random.choice(DAY)) for kind, name in names}
write("periods", [["period"], *([period] for period in DAY)])
write("unavailable", [("kind", "name", "period"), ("school", "", "Lunch"), *sorted(closed)])


def is_open(row):
    section = sections[row["section"]]
    periods = DAY[DAY.index(row["period"]) :][: int(section["length"])]
    return "Lunch" not in periods and not any(
        (kind, section[kind], period) in closed for kind in KINDS for period in periods
    )


before = [
    {**row, "pinned": "yes" if is_open(row) and random.random() < 0.3 else ""}
    for row in rows("closed", "timetable")
]
write("timetable", [before[0].keys(), *(row.values() for row in before)])

with open_board("closed") as press:
    press(b"", b"unavailable")
    press(b"\rf", b"Saved.")

after = rows("closed", "timetable")
assert all(map(is_open, after))
assert len(after) > sum(map(is_open, before)) + 100
assert [row for row in after if row["pinned"]] == [row for row in before if row["pinned"]]
