#!/usr/bin/env python3
"""Presses keys while the built program searches, and checks that they act as if I'd waited."""
import os

from window import ENTER, ESCAPE, run_cases


def awards_in_first_cell(window, keys, packs):
    window.press(*keys, "q")
    assert window.end()[0] == 0 and window.awards() == {(0, 0): packs}, window.awards()
    assert os.path.exists(window.page) == (keys[0] == "x")


def opens_a_new_item(window):
    window.press("x", "d", ESCAPE, "i", "R", "i")
    window.wait_until(lambda: os.path.exists(window.page))
    window.wait_for(" Ri ")
    assert "New item" in window.screen() and "of 200" in window.screen()


def takes_the_proposal(window):
    window.press("x", "c", ENTER, "x", apart=1)
    window.wait_for("Searching")
    os.remove(window.page)
    window.wait_until(lambda: os.path.exists(window.page) or "needs a reason first" in window.screen())
    assert "Enter: take it" not in window.screen() and len(window.awards()) >= 200
    if os.path.exists(window.page):
        with open(window.page) as page:
            assert "Need met by day 5" in page.read()


if __name__ == "__main__":
    run_cases(
        (takes_the_proposal,),
        (awards_in_first_cell, ["x", "50", ESCAPE, "60", ENTER], 60),
        (awards_in_first_cell, ["x", ESCAPE, "12", ENTER], 12),
        (awards_in_first_cell, ["c", ESCAPE, "12", ENTER], 12),
        (opens_a_new_item,),
    )
