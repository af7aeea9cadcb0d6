"""Opens a board in the built program, for the scripts that type at it."""
import contextlib
import os
import pty
import select
import subprocess
import termios


@contextlib.contextmanager
def open_board(folder):
    """Gives a function that types some keys, and waits until the expected bytes are drawn."""
    terminal, inner = pty.openpty()
    termios.tcsetwinsize(inner, (24, 80))
    board = subprocess.Popen([os.environ["PROGRAM"], "open", folder], stdin=inner, stdout=inner)

    def press(keys, expected):
        os.write(terminal, keys)
        shown = b""
        while expected not in shown:
            assert select.select([terminal], [], [], 60)[0], shown
            shown += os.read(terminal, 1 << 16)

    try:
        yield press
    finally:
        board.kill()
        board.wait()
