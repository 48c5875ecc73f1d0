#!/usr/bin/env python3
"""Runs the built program, $PROGRAM, on a comparison far larger than anyone would type, with the
largest numbers that it takes, and checks the exported full cost against exact fractions."""
import fcntl
import json
import os
import pty
import random
import re
import select
import struct
import subprocess
import termios
import time
from fractions import Fraction

ITEMS, SUPPLIERS, MAX_PACKS = 100, 30, 99_999_999
RATES = {"USD": ("1", "1"), "KES": ("129.537", "1"), "XXX": ("0.000001", "10000000")}
random.seed(1)
names = [f"Supplier {n}" for n in range(SUPPLIERS)]


def number(text):
    """Marks a decimal to be written as it is, without becoming a float."""
    return f"<{text}>"


def cents(amount, currency):
    foreign, home = map(Fraction, RATES[currency])
    return int(amount * home / foreign * 100 + Fraction(1, 2))


suppliers, expected = [], 0
for n, name in enumerate(names):
    currency, offers = list(RATES)[n % 3], []
    for item in range(ITEMS):
        price = random.choice(["9999999999.999", f"{random.randrange(1000)}.125"])
        awarded = random.choice([1, 49, 50, MAX_PACKS])
        if n == item == 0:
            awarded = 7  # The keys below raise this to 50.
        quote = {
            "pack_size": random.choice([1, 48, 999_999_999]),
            "pack_price": number(price),
            "stock": MAX_PACKS,
            "discounts": [{"from_packs": 50, "deal": {"percent_off": number("2.55")}}],
        }
        offers.append({"quote": quote, "awarded": awarded, "reason": {"text": "Tested", "rivals": names}})
        packs = 50 if awarded == 7 else awarded
        expected += cents(Fraction(price) * packs * (Fraction("0.9745") if packs >= 50 else 1), currency)

    foreign, home = map(number, RATES[currency])
    terms = {"name": name, "currency": currency, "rate": {"foreign": foreign, "home": home}}
    suppliers.append({"terms": {**terms, "delivery": 250, "arrival_day": n % 7}, "offers": offers})
    expected += cents(Fraction(250), currency)

os.mkdir("large")
with open("large/bids.json", "w") as file:
    saved = json.dumps({
        "heading": {"title": "Large", "currency": "USD", "deadline": 5},
        "items": [{"name": f"Item {n}", "unit": "units", "need": 999_999_999} for n in range(ITEMS)],
        "suppliers": suppliers,
    })
    file.write(re.sub(r'"<(.*?)>"', r"\1", saved))

keyboard, terminal = pty.openpty()
fcntl.ioctl(terminal, termios.TIOCSWINSZ, struct.pack("4H", 24, 80, 0, 0))
program = subprocess.Popen([os.environ["PROGRAM"], "large"], stdin=terminal, stdout=terminal)
os.close(terminal)


def press(keys, wanted):
    start, screen = time.monotonic(), b""
    os.write(keyboard, keys)
    while wanted not in screen:
        assert select.select([keyboard], [], [], 30)[0], f"it didn't show {wanted}: {screen}"
        screen += os.read(keyboard, 65536)
    print(f"{keys}: {time.monotonic() - start:.3f} s")


try:
    press(b"", b"Large")
    press(b"50", b"_")
    press(b"\r", b"2.55%")
    press(b"x", b"comparison.html")
    press(b"q", b"\x1b[?1049l")
    assert program.wait(30) == 0
finally:
    program.kill()

with open("large/comparison.html") as file:
    assert f"Full cost {expected // 100:,}.{expected % 100:02} USD" in file.read()
