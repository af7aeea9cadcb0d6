#!/usr/bin/env python3
"""Prints a very large school with a random timetable, and checks the report by brute force."""
import random
import re
from collections import defaultdict

from program import STUDENTS, make_large_sample, rows, run_print

make_large_sample("large")
sections = {row["section"]: row for row in rows("large", "sections")}

# Squeezing each course into three periods asks for many double bookings, and causes many clashes.
random.seed(1)
starts = defaultdict(lambda: random.sample(range(1, 8), 3))
with open("large/timetable.csv", "w") as file:
    file.write("section,period\n")
    for name, section in sections.items():
        file.write(f"{name},{random.choice(starts[section['course']])}\n")

report = run_print("large").stdout
timetable, clashes = report.split("\nCLASHES\n")

periods_of = defaultdict(set)
for period, table in re.findall(r"^Period (\d)\n((?:  .*\n)+)", timetable, re.MULTILINE):
    names = [line.split()[0] for line in table.splitlines()]
    for resource in ("teacher", "room"):
        assert len({sections[name][resource] for name in names}) == len(names), (period, resource)
    for name in names:
        periods_of[name].add(int(period))

options = defaultdict(set)
for name, periods in periods_of.items():
    assert len(periods) == max(periods) - min(periods) + 1 == int(sections[name]["length"]), name
    options[sections[name]["course"]].add(frozenset(periods))


def fits(courses, busy):
    return not courses or any(
        fits(courses[1:], busy | periods) for periods in options[courses[0]] if not busy & periods
    )


requests = defaultdict(list)
for row in rows("large", "requests"):
    requests[row["student"]].append(row["course"])
expected = sorted(student for student, courses in requests.items() if not fits(courses, set()))

assert 100 < len(expected) < STUDENTS - 100, len(expected)
assert sorted(re.findall(r"\bS\d+\b", clashes)) == expected
assert report.startswith(f"{STUDENTS - len(expected):,} of {STUDENTS:,} students")
