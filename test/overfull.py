#!/usr/bin/env python3
"""Times the board in very large schools whose students ask for more than the day holds."""
import contextlib
import os
import shutil
import subprocess
import time

from terminal import open_board

PROGRAM = os.environ["PROGRAM"]
STUDENTS = [f"S{number:03}" for number in range(1, 8001)]
MAX_SECONDS = 2


@contextlib.contextmanager
def timed(school, step):
    start = time.monotonic()
    yield
    seconds = time.monotonic() - start
    print(f"{school}: {step} took {seconds:.2f} s")
    assert seconds <= MAX_SECONDS, (school, step, seconds)


def make_school(school, requests=(), closed=()):
    """Copies the sample, with more rows in requests.csv and unavailable.csv."""
    shutil.copytree("sample", school)
    for name, rows in [("requests", requests), ("unavailable", closed)]:
        with open(f"{school}/{name}.csv", "a") as file:
            file.writelines(f"{row}\n" for row in rows)


def time_each_step(school):
    """Returns the printout from before the drop."""
    with timed(school, "print"):
        printed = subprocess.run(
            [PROGRAM, "print", school], check=True, capture_output=True, text=True, timeout=60
        )

    with open_board(school) as press:
        with timed(school, "opening"):
            press(b"", b"every class")
        if printed.stderr:
            press(b"\r", b"EN9-1")  # This dismisses the warnings.
        with timed(school, "a pick-up"):
            press(b"\r", b"Moving EN9-1")
        with timed(school, "a drop"):
            press(b"l\r", b"EN9-1: now period")
        with timed(school, "a pin"):
            press(b"x", b"Pinned")

    return printed.stdout


subprocess.run([PROGRAM, "sample", "sample", "--students", str(len(STUDENTS))], check=True)
drawing = [f"{student},Drawing" for student in STUDENTS]
woodwork = [f"{student},Woodwork" for student in STUDENTS]
for school, requests, closed, served in [
    ("drawing", drawing, [], "5,193"),
    ("woodwork", drawing + woodwork, [], "1,702"),
    ("six-periods", [], ["school,,4"], "2,678"),
]:
    make_school(school, requests, closed)
    assert time_each_step(school).startswith(f"{served} of 8,000 students"), school
