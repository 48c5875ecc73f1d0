"""Runs the built program, $PROGRAM, on a terminal of its own."""
import fcntl
import os
import pty
import re
import select
import signal
import struct
import subprocess
import termios
import time

from comparisons import awards_in

ENTER, ESCAPE, DOWN, DELETE = "\r", "\x1b", "\x1b[B", "\x1b[3~"
LEAVE_FULL_SCREEN = "\x1b[?1049l"
ROWS, COLUMNS = 24, 80


def act_as_a_shell():
    """Closing the terminal then sends a hangup, and no signal is ignored because this script's is."""
    os.setsid()
    fcntl.ioctl(0, termios.TIOCSCTTY, 0)
    for each in (signal.SIGTERM, signal.SIGINT, signal.SIGHUP):
        signal.signal(each, signal.SIG_DFL)


class Window:
    """Use it in a `with`, which waits for the first screen, and kills the program if it's left running."""

    def __init__(self, folder):
        self.folder, self.page, self.output = folder, f"{folder}/comparison.html", b""
        self.keyboard, terminal = pty.openpty()
        fcntl.ioctl(terminal, termios.TIOCSWINSZ, struct.pack("4H", ROWS, COLUMNS, 0, 0))
        self.program = subprocess.Popen(
            [os.environ["PROGRAM"], folder],
            stdin=terminal, stdout=terminal, stderr=terminal, preexec_fn=act_as_a_shell,
        )
        os.close(terminal)

    def __enter__(self):
        try:
            self.wait_for("quit")
        except BaseException:
            self.program.kill()
            raise
        return self

    def __exit__(self, *_):
        self.program.kill()

    def read(self, seconds):
        """Returns false once the program has ended."""
        if not select.select([self.keyboard], [], [], seconds)[0]:
            return True
        try:
            chunk = os.read(self.keyboard, 65536)
        except OSError:
            return False
        self.output += chunk
        return chunk != b""

    def screen(self):
        """Follows just the codes that move the cursor and erase."""
        rows, row, column = [[" "] * COLUMNS for _ in range(ROWS)], 0, 0
        drawn = self.output.decode(errors="ignore").split(LEAVE_FULL_SCREEN)[0]
        for numbers, code, text in re.findall(r"\x1b\[([\d;?]*)([a-zA-Z])|([^\x1b]+)", drawn):
            if code == "H":
                row, column = (int(number) - 1 for number in numbers.split(";"))
            elif code == "J":
                rows = [[" "] * COLUMNS for _ in range(ROWS)]
            elif code == "K":
                rows[row][column:] = " " * (COLUMNS - column)
            rows[row][column:column + len(text)] = text
            column += len(text)
        return "\n".join("".join(each) for each in rows)

    def wait_until(self, is_done):
        deadline = time.monotonic() + 60
        while not is_done():
            assert self.read(0.05) and time.monotonic() < deadline, f"it's stuck at:\n{self.screen()}"

    def wait_for(self, text):
        self.wait_until(lambda: text in self.screen())

    def press(self, *keys, apart=0.15):
        for key in keys:
            os.write(self.keyboard, key.encode())
            time.sleep(apart)

    def time_keys(self, keys, wanted):
        """Presses the keys together, and waits until `wanted` is drawn, however briefly. Returns all
        that was drawn meanwhile, and how many seconds it took."""
        start, earlier = time.monotonic(), len(self.output)
        self.press(keys, apart=0)
        self.wait_until(lambda: wanted.encode() in self.output[earlier:])
        seconds = time.monotonic() - start
        print(f"{self.folder}, {keys!r}: {seconds:.3f} s")
        return self.output[earlier:].decode(errors="replace"), seconds

    def saved(self):
        with open(f"{self.folder}/bids.json") as file:
            return file.read()

    def exported(self):
        with open(self.page) as file:
            return file.read()

    def awards(self):
        return awards_in(self.saved())

    def end(self):
        """Waits for the exit. Returns its code, and what was printed after the screen closed."""
        deadline = time.monotonic() + 60
        while self.read(0.05):
            assert time.monotonic() < deadline, f"it didn't end:\n{self.screen()}"
        return self.program.wait(30), self.output.decode().partition(LEAVE_FULL_SCREEN)[2]
