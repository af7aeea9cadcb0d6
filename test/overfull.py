#!/usr/bin/env python3
"""Times the board in very large schools whose students ask for more than the day holds."""
import contextlib
import random
import shutil
import time
from collections import defaultdict

from program import STUDENTS, make_large_sample, open_board, rows, run_print

STUDENT_IDS = [f"S{number:03}" for number in range(1, STUDENTS + 1)]
MAX_SECONDS = 2


@contextlib.contextmanager
def timed(school, step):
    start = time.monotonic()
    yield
    seconds = time.monotonic() - start
    print(f"{school}: {step} took {seconds:.2f} s")
    assert seconds <= MAX_SECONDS, (school, step, seconds)


def make_school(school, requests=(), closed=()):
    """Copies the sample, with more rows in requests.csv and unavailable.csv."""
    shutil.copytree("sample", school)
    for name, lines in [("requests", requests), ("unavailable", closed)]:
        with open(f"{school}/{name}.csv", "a") as file:
            file.writelines(f"{line}\n" for line in lines)


def time_each_step(school):
    """Returns the printout from before the drop."""
    with timed(school, "print"):
        printed = run_print(school)

    with open_board(school) as press:
        with timed(school, "opening"):
            press(b"", b"quit")
        if printed.stderr:
            press(b"\r", b"Abbott")  # This dismisses the warnings.
        with timed(school, "a pick-up"):
            press(b"\r", b"choose a lane")
        with timed(school, "a drop"):
            press(b"l\r", b"EN9-1: now period")
        with timed(school, "a pin"):
            press(b"x", b"Pinned")

    return printed.stdout


def count_served(school):
    """Tries every set of periods that each student's courses can fill."""
    sections = {row["section"]: row for row in rows(school, "sections")}
    closed = {(row["name"], int(row["period"])) for row in rows(school, "unavailable")}
    times, requests = defaultdict(set), defaultdict(set)
    for row in rows(school, "timetable"):
        section, first = sections[row["section"]], int(row["period"])
        periods = range(first, first + int(section["length"]))
        names = ("", section["course"])
        if not any((name, period) in closed for name in names for period in periods):
            times[section["course"]].add(sum(1 << period for period in periods))
    for row in rows(school, "requests"):
        requests[row["student"]].add(row["course"])

    def fits(courses):
        days = {0}
        for course in courses:
            days = {busy | bits for busy in days for bits in times[course] if not busy & bits}
        return bool(days)

    return sum(map(fits, requests.values()))


make_large_sample("sample")
drawing = [f"{student},Drawing" for student in STUDENT_IDS]
woodwork = [f"{student},Woodwork" for student in STUDENT_IDS]
for school, requests, closed, served in [
    ("drawing", drawing, [], "5,193"),
    ("woodwork", drawing + woodwork, [], "1,702"),
    ("six-periods", [], ["school,,4"], "2,678"),
]:
    make_school(school, requests, closed)
    assert time_each_step(school).startswith(f"{served} of 8,000 students"), school

# Here each student has alternates of their own, and periods are closed to the school and to some
# courses. Periods 1 and 5 stay open to EN9-1, which is dropped in one of them.
courses = sorted({row["course"] for row in rows("sample", "sections")} - {"English 9"})
for seed, max_alternates, closed_to_all, hemmed_in in [(1, 4, 0, 0), (2, 1, 2, 0), (3, 1, 0, 20)]:
    random.seed(seed)
    requests = [
        f"{student},{course}"
        for student in STUDENT_IDS
        for course in random.sample(courses, random.randint(0, max_alternates))
    ]
    closed = [f"school,,{period}" for period in random.sample([2, 3, 4, 6, 7], closed_to_all)]
    closed += [
        f"course,{course},{period}"
        for course in random.sample(courses, hemmed_in)
        for period in (5, 6, 7)
    ]
    school = f"drawn-{seed}"
    make_school(school, requests, closed)
    served = count_served(school)
    assert time_each_step(school).startswith(f"{served:,} of 8,000 students"), school
