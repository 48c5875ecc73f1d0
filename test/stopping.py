#!/usr/bin/env python3
"""Stops the built program during a search, and checks that no work is lost."""
import os
import random
import signal
import time

from cases import run_cases
from comparisons import awards_in
from window import ENTER, Window

MINE = {(0, 0): 50}


def search_with_unsaved_work(window, keys, seconds=0.5):
    os.rename(window.folder, f"{window.folder}-moved")
    window.press("50", ENTER, "r")
    window.wait_for("Why Supplier 1")
    window.press("Closer", ENTER)
    window.wait_for("Reason   Closer")
    assert "NOT SAVED" in window.screen()
    window.press(keys, apart=0)
    if keys.startswith("x"):
        window.wait_for("Exporting")
    time.sleep(seconds)


def prints_at_a_signal(window, key):
    search_with_unsaved_work(window, key)
    window.program.terminate()
    code, printed = window.end()
    assert code == -signal.SIGTERM and "grace" not in printed, printed[-500:]
    assert awards_in(printed.splitlines()[0]) == MINE


def saves_when_the_terminal_closes(window, key):
    search_with_unsaved_work(window, key)
    os.rename(f"{window.folder}-moved", window.folder)
    os.close(window.keyboard)
    window.program.wait(30)
    with Window(window.folder) as again:
        again.wait_for(" 50 of ")


def loses_nothing(window, keys, seconds, stop, is_folder_back):
    """The search is cut short, so there's no proposal for an Enter to take, and no page to write."""
    with open(window.page, "w") as page:
        page.write("the old page")

    search_with_unsaved_work(window, keys, seconds)
    if is_folder_back:
        os.rename(f"{window.folder}-moved", window.folder)

    window.program.send_signal(stop)
    code, printed = window.end()
    assert code == -stop and "grace" not in printed, (code, printed[-500:])
    assert ("Not exported" in printed) == keys.startswith("x"), printed[-500:]
    if is_folder_back:
        assert window.awards() == MINE and window.exported() == "the old page"
    else:
        assert awards_in(printed.splitlines()[0]) == MINE


def drawn_cases():
    """The keys of each arrive together, so the later ones are waiting when the signal comes."""
    draw = random.Random(1)
    for keys in ["c", "x", f"c{ENTER}", f"xc{ENTER}", "x" * 60, "c" * 60]:
        for is_folder_back in (False, True):
            stop = draw.choice([signal.SIGTERM, signal.SIGINT, signal.SIGHUP])
            yield loses_nothing, keys, draw.uniform(0.2, 1.5), stop, is_folder_back


if __name__ == "__main__":
    run_cases(
        (prints_at_a_signal, "c"),
        (prints_at_a_signal, "x"),
        (saves_when_the_terminal_closes, "c"),
        (saves_when_the_terminal_closes, "x"),
        *drawn_cases(),
    )
