#!/usr/bin/env python3
"""Times the proposals and exports of the built program, $PROGRAM, at the largest sizes that README.md
promises, and checks the awards that Enter saves against exact fractions."""
import json
import random
import re
from fractions import Fraction

from comparisons import MAX_PACKS, MAX_UNITS, quote, write_slow, write_unawarded
from window import ENTER, LEAVE_FULL_SCREEN, Window

random.seed(1)


def saved_cost(window):
    """The full cost of the saved awards in cents, which have to meet every need."""
    bids = json.loads(window.saved(), parse_float=Fraction)
    total, units = 0, [0] * len(bids["items"])
    for supplier in bids["suppliers"]:
        terms, amounts = supplier["terms"], []
        for item, offer in enumerate(supplier["offers"]):
            packs, quoted = offer["awarded"], offer["quote"]
            deals = [each["deal"]["pack_price"] for each in quoted["discounts"] if each["from_packs"] <= packs]
            units[item] += packs * quoted["pack_size"]
            if packs > 0:
                amounts.append(packs * min([quoted["pack_price"], *deals]))

        rate = Fraction(terms["rate"]["home"]) / terms["rate"]["foreign"]
        for amount in amounts + [terms["delivery"]] * bool(amounts):
            total += int(amount * rate * 100 + Fraction(1, 2))

    assert all(got >= item["need"] for got, item in zip(units, bids["items"]))
    return total


def export(folder):
    """Presses x, and meanwhile locks, unlocks and quits. Returns the line under the full cost."""
    with Window(folder) as window:
        _, until_told = window.time_keys("xl", "Exporting")
        _, rest = window.time_keys("lq", LEAVE_FULL_SCREEN)
        assert window.end()[0] == 0

    assert until_told < 1 and until_told + rest < 10

    # The file is written without locks, so this shows that both of those keys acted.
    assert not json.loads(window.saved())["suppliers"][0]["offers"][0]["is_locked"]

    line = re.search(r"Full cost .*\n<p>(.*)</p>", window.exported())[1]
    assert ("cheapest" in line) != line.endswith("A cheaper split may exist.")
    return line


def propose(folder):
    """Presses c and then Enter. Returns what c drew, and the cost that it showed."""
    with Window(folder) as window:
        screen, seconds = window.time_keys("c", "Enter: take it")
        window.time_keys(ENTER, "taken")
        window.press("q", apart=0)
        assert window.end()[0] == 0

    shown = int(re.sub(r"\D", "", re.search(r"With the proposal +([\d,.]+) USD", screen)[1]))
    assert seconds < 10 and shown == saved_cost(window)
    assert ("is the cheapest" in screen) != ("A cheaper split may exist" in screen)
    assert "is the cheapest" in screen or "Searching" in screen
    return screen, shown


def tied(i, j):
    size, k = i + 3 * j, i * j % 11
    return quote(size, size * (100 + k) * 10, 1000, [(600, size * (95 + k) * 10)])


write_unawarded("tied", [5000 * i - 7 for i in range(1, 11)], ["USD"] * 8, lambda j: 400_000 * j, tied)
assert export("tied").startswith("The cheapest split would cost 276,177.42 USD")
screen, cost = propose("tied")
assert "is the cheapest" in screen and cost == 276_177_42
assert export("tied") == "These awards are the cheapest split."


def hard(i, j):
    """Only the dear supplier's packs can make an odd need, and the rest all but tie."""
    size, each = (3, 1_500_000) if j == 8 else (2 * random.randrange(1, 20), 1_000_000)
    stock = 20_000 // size
    return quote(size, size * each + j, stock, [(stock * n // 4, size * each + j - n) for n in (1, 2, 3)])


write_unawarded("hard", [49_999] * 10, ["KES"] * 8, lambda j: j, hard)
assert export("hard").startswith("The cheapest split")
assert "is the cheapest" in propose("hard")[0]


write_slow("close")
assert "It meets the need" in export("close")
propose("close")


def dearest(i, j):
    each = 9_999_999_999_999 - random.randrange(10**9)
    return quote(1, each, MAX_PACKS, [(MAX_PACKS - n, each - 10**6 // n) for n in (1, 2, 3)])


write_unawarded("dearest", [MAX_UNITS] * 200, ["XXX"] * 40, lambda j: 9_999_999_999_999, dearest)
assert "It meets the need" in export("dearest")
propose("dearest")


def stepped(i, j):
    """Looking for a move between two of these takes far longer than an export may."""
    stock = MAX_PACKS // 3
    return quote(7 + j, 10**7 + j, stock, [(stock * n // 1001, 10**7 - n) for n in range(1, 1001)])


write_unawarded("stepped", [MAX_UNITS] * 5, ["KES"] * 9, lambda j: j, stepped)
assert "It meets the need" in export("stepped")
