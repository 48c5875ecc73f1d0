#!/usr/bin/env python3
"""Stops the built program during a search, and checks that no work is lost."""
import os
import signal

from window import ENTER, Window, awards_in, run_cases

MINE = {(0, 0): 50}


def search_with_unsaved_work(window, key):
    os.rename(window.folder, f"{window.folder}-moved")
    window.press("50", ENTER, "r")
    window.wait_for("Why Supplier 1")
    window.press("Closer", ENTER)
    window.wait_for("NOT SAVED")
    window.press(key, apart=0.5)


def prints_at_a_signal(window, key):
    search_with_unsaved_work(window, key)
    window.program.terminate()
    code, printed = window.end()
    assert code == -signal.SIGTERM and "grace" not in printed, printed[-500:]
    assert awards_in(printed.splitlines()[0]) == MINE


def saves_when_the_terminal_closes(window, key):
    search_with_unsaved_work(window, key)
    os.rename(f"{window.folder}-moved", window.folder)
    os.close(window.keyboard)
    window.program.wait(30)
    again = Window(window.folder)
    try:
        again.wait_for(" 50 of ")
    finally:
        again.program.kill()


if __name__ == "__main__":
    run_cases(*((case, key) for case in (prints_at_a_signal, saves_when_the_terminal_closes) for key in "cx"))
