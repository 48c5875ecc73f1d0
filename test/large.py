#!/usr/bin/env python3
"""Runs the built program, $PROGRAM, on a comparison far larger than anyone would type, with the
largest numbers that it takes, and checks the exported full cost against exact fractions."""
import random
from fractions import Fraction

from comparisons import MAX_PACKS, MAX_UNITS, RATES, number, supplier, write
from window import ENTER, LEAVE_FULL_SCREEN, Window

ITEMS, SUPPLIERS = 100, 30
random.seed(1)
names = [f"Supplier {n}" for n in range(SUPPLIERS)]


def cents(amount, currency):
    foreign, home = map(Fraction, RATES[currency])
    return int(amount * home / foreign * 100 + Fraction(1, 2))


suppliers, expected = [], 0
for n, name in enumerate(names):
    currency, offers = list(RATES)[n % 3], []
    for item in range(ITEMS):
        price = random.choice(["9999999999.999", f"{random.randrange(1000)}.125"])
        awarded = random.choice([1, 49, 50, MAX_PACKS])
        if n == item == 0:
            awarded = 7  # The keys below raise this to 50.
        quote = {
            "pack_size": random.choice([1, 48, MAX_UNITS]),
            "pack_price": number(price),
            "stock": MAX_PACKS,
            "discounts": [{"from_packs": 50, "deal": {"percent_off": number("2.55")}}],
        }
        offers.append({"quote": quote, "awarded": awarded, "reason": {"text": "Tested", "rivals": names}})
        packs = 50 if awarded == 7 else awarded
        expected += cents(Fraction(price) * packs * (Fraction("0.9745") if packs >= 50 else 1), currency)

    suppliers.append(supplier(name, currency, 250_000, n % 7, offers))
    expected += cents(Fraction(250), currency)

write("large", [MAX_UNITS] * ITEMS, suppliers)
with Window("large") as window:
    assert "Large" in window.screen()
    for keys, wanted in [("50", "_"), (ENTER, "2.55%"), ("x", "comparison.html"), ("q", LEAVE_FULL_SCREEN)]:
        _, seconds = window.time_keys(keys, wanted)
        assert seconds < 30

    assert window.end()[0] == 0
    assert f"Full cost {expected // 100:,}.{expected % 100:02} USD" in window.exported()
