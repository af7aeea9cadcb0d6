"""Runs the built program, and reads a school's files, for the scripts in this folder."""
import contextlib
import csv
import os
import pty
import select
import subprocess
import termios

PROGRAM = os.environ["PROGRAM"]
STUDENTS = 8000


def make_large_sample(folder):
    subprocess.run([PROGRAM, "sample", folder, "--students", str(STUDENTS)], check=True)


def rows(folder, name):
    with open(f"{folder}/{name}.csv", newline="") as file:
        return list(csv.DictReader(file))


def run_print(folder):
    """Returns the finished process, with the report in stdout and any warnings in stderr."""
    return subprocess.run(
        [PROGRAM, "print", folder], check=True, capture_output=True, text=True, timeout=60
    )


@contextlib.contextmanager
def open_board(folder):
    """Gives a function that types some keys, and waits until the expected bytes are drawn."""
    terminal, inner = pty.openpty()
    termios.tcsetwinsize(inner, (24, 80))
    board = subprocess.Popen([PROGRAM, "open", folder], stdin=inner, stdout=inner)

    def press(keys, expected):
        os.write(terminal, keys)
        shown = b""
        while expected not in shown:
            assert select.select([terminal], [], [], 60)[0], shown
            shown += os.read(terminal, 1 << 16)

    try:
        yield press
    finally:
        board.kill()
        board.wait()
