#!/usr/bin/env python3
"""Presses keys while the built program searches, and checks that they act as if I'd waited."""
import json
import os

from cases import run_cases
from window import DELETE, DOWN, ENTER, ESCAPE


def awards_in_first_cell(window, keys, packs):
    window.press(*keys, "q")
    assert window.end()[0] == 0 and window.awards() == {(0, 0): packs}, window.awards()
    assert os.path.exists(window.page) == (keys[0] == "x")


def opens_a_new_item(window):
    window.press("x", "d", ESCAPE, "i", "R", "i")
    window.wait_until(lambda: os.path.exists(window.page))
    window.wait_for(" Ri ")
    assert "New item" in window.screen() and "of 200" in window.screen()


def takes_the_proposal(window):
    window.press("x", "c", ENTER, "x", apart=1)
    window.wait_for("Searching")
    os.remove(window.page)
    window.wait_until(lambda: os.path.exists(window.page) or "needs a reason first" in window.screen())
    assert "Enter: take it" not in window.screen() and len(window.awards()) >= 200
    if os.path.exists(window.page):
        assert "Need met by day 5" in window.exported()


def keeps_a_failed_export_in_sight(window):
    os.mkdir(window.page)
    window.press("x", apart=1)
    window.wait_for("Exporting")
    window.press(DOWN)
    window.wait_until(lambda: "Exporting" not in window.screen())
    window.press(DOWN, DOWN, "l")
    window.wait_for("[0 of")
    assert "Not exported" in window.screen()
    assert json.loads(window.saved())["suppliers"][0]["offers"][3]["is_locked"]

    os.rmdir(window.page)
    window.press("x")
    window.wait_for("Exported to")
    assert "Not exported" not in window.screen()
    window.press("q")
    assert window.end() == (0, "")


def prints_a_failed_export(window):
    os.mkdir(window.page)
    window.press("x", "q", apart=1)
    code, printed = window.end()
    assert code == 1 and "Not exported" in printed and "folder" in printed, (code, printed)


if __name__ == "__main__":
    run_cases(
        (takes_the_proposal,),
        (keeps_a_failed_export_in_sight,),
        (prints_a_failed_export,),
        (awards_in_first_cell, ["x", "50", ESCAPE, "60", ENTER], 60),
        (awards_in_first_cell, ["x", ESCAPE, "12", ENTER], 12),
        (awards_in_first_cell, ["x", "1", DELETE, "5", ENTER], 5),
        (awards_in_first_cell, ["c", ESCAPE, "12", ENTER], 12),
        (opens_a_new_item,),
    )
