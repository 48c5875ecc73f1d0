"""Runs the built program, $PROGRAM, on a slow comparison and a terminal of its own."""
import concurrent.futures
import fcntl
import json
import os
import pty
import random
import re
import select
import shutil
import signal
import struct
import subprocess
import termios
import time

from comparisons import write_slow

ENTER, ESCAPE, DOWN, DELETE = "\r", "\x1b", "\x1b[B", "\x1b[3~"
LEAVE_FULL_SCREEN = "\x1b[?1049l"
ROWS, COLUMNS = 24, 80


def awards_in(contents):
    """The packs of each award that isn't zero, by its item and supplier."""
    return {
        (item, supplier): offer["awarded"]
        for supplier, each in enumerate(json.loads(contents)["suppliers"])
        for item, offer in enumerate(each["offers"])
        if offer["awarded"]
    }


def act_as_a_shell():
    """Closing the terminal then sends a hangup, and no signal is ignored because this script's is."""
    os.setsid()
    fcntl.ioctl(0, termios.TIOCSCTTY, 0)
    for each in (signal.SIGTERM, signal.SIGINT, signal.SIGHUP):
        signal.signal(each, signal.SIG_DFL)


class Window:
    def __init__(self, folder):
        self.folder, self.page, self.output = folder, f"{folder}/comparison.html", b""
        self.keyboard, terminal = pty.openpty()
        fcntl.ioctl(terminal, termios.TIOCSWINSZ, struct.pack("4H", ROWS, COLUMNS, 0, 0))
        self.program = subprocess.Popen(
            [os.environ["PROGRAM"], folder],
            stdin=terminal, stdout=terminal, stderr=terminal, preexec_fn=act_as_a_shell,
        )
        os.close(terminal)

    def read(self, seconds):
        """Returns false once the program has ended."""
        if not select.select([self.keyboard], [], [], seconds)[0]:
            return True
        try:
            chunk = os.read(self.keyboard, 65536)
        except OSError:
            return False
        self.output += chunk
        return chunk != b""

    def screen(self):
        """Follows just the codes that move the cursor and erase."""
        rows, row, column = [[" "] * COLUMNS for _ in range(ROWS)], 0, 0
        drawn = self.output.decode(errors="ignore").split(LEAVE_FULL_SCREEN)[0]
        for numbers, code, text in re.findall(r"\x1b\[([\d;?]*)([a-zA-Z])|([^\x1b]+)", drawn):
            if code == "H":
                row, column = (int(number) - 1 for number in numbers.split(";"))
            elif code == "J":
                rows = [[" "] * COLUMNS for _ in range(ROWS)]
            elif code == "K":
                rows[row][column:] = " " * (COLUMNS - column)
            rows[row][column:column + len(text)] = text
            column += len(text)
        return "\n".join("".join(each) for each in rows)

    def wait_until(self, is_done):
        deadline = time.monotonic() + 60
        while not is_done():
            assert self.read(0.05) and time.monotonic() < deadline, f"it's stuck at:\n{self.screen()}"

    def wait_for(self, text):
        self.wait_until(lambda: text in self.screen())

    def press(self, *keys, apart=0.15):
        for key in keys:
            os.write(self.keyboard, key.encode())
            time.sleep(apart)

    def awards(self):
        with open(f"{self.folder}/bids.json") as file:
            return awards_in(file.read())

    def end(self):
        """Waits for the exit. Returns its code, and what was printed after the screen closed."""
        deadline = time.monotonic() + 60
        while self.read(0.05):
            assert time.monotonic() < deadline, f"it didn't end:\n{self.screen()}"
        return self.program.wait(30), self.output.decode().partition(LEAVE_FULL_SCREEN)[2]


def run_case(number, case, arguments):
    folder = f"case-{number}"
    shutil.copytree("slow", folder)
    window = Window(folder)
    try:
        window.wait_for("quit")
        case(window, *arguments)
    finally:
        window.program.kill()


def run_cases(*cases):
    """Each case is a function and its other arguments, and gets a window of its own."""
    random.seed(1)
    write_slow("slow")
    with concurrent.futures.ProcessPoolExecutor(2) as pool:
        runs = [pool.submit(run_case, number, case, rest) for number, (case, *rest) in enumerate(cases)]
    failed = [f"{case[0].__name__}{case[1:]}: {run.exception()!r}" for case, run in zip(cases, runs) if run.exception()]
    assert not failed, "\n".join(failed)
