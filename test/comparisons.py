"""Writes the comparisons that the scripts open, and reads their awards back."""
import json
import os
import random
import re

MAX_PACKS, MAX_UNITS = 99_999_999, 999_999_999
RATES = {"USD": ("1", "1"), "KES": ("129.537", "1"), "XXX": ("0.000001", "10000000")}


def number(text):
    """Marks a decimal to be written as it is, without becoming a float."""
    return f"<{text}>"


def price(thousandths):
    return number(f"{thousandths // 1000}.{thousandths % 1000:03}")


def quote(size, thousandths, stock, discounts):
    deals = [{"from_packs": packs, "deal": {"pack_price": price(lower)}} for packs, lower in discounts]
    return {"pack_size": size, "pack_price": price(thousandths), "stock": stock, "discounts": deals}


def supplier(name, currency, delivery, arrival_day, offers):
    """`delivery` is in thousandths."""
    foreign, home = map(number, RATES[currency])
    terms = {"name": name, "currency": currency, "rate": {"foreign": foreign, "home": home}}
    return {"terms": {**terms, "delivery": price(delivery), "arrival_day": arrival_day}, "offers": offers}


def write(folder, needs, suppliers):
    os.mkdir(folder)
    with open(f"{folder}/bids.json", "w") as file:
        saved = json.dumps({
            "heading": {"title": "Large", "currency": "USD", "deadline": 5},
            "items": [{"name": f"Item {i}", "unit": "units", "need": need} for i, need in enumerate(needs, 1)],
            "suppliers": suppliers,
        })
        file.write(re.sub(r'"<(.*?)>"', r"\1", saved))


def write_unawarded(folder, needs, currencies, delivery, quote_for):
    """Every supplier is in time, and quotes for everything. Items and suppliers are counted from 1."""
    suppliers = []
    for j, currency in enumerate(currencies, 1):
        charge = delivery(j)
        offers = [{"quote": quote_for(i, j), "awarded": 0} for i in range(1, len(needs) + 1)]
        suppliers.append(supplier(f"Supplier {j}", currency, charge, 3, offers))

    write(folder, needs, suppliers)


def write_slow(folder):
    """200 items by 40 suppliers whose prices are close, so that a search takes all of its time."""

    def close(i, j):
        size = random.randrange(10, 100_000)
        each, stock = size * 1000 + random.randrange(size), MAX_UNITS // size // 3
        return quote(size, each, stock, [(stock * n // 4, each * (100 - n) // 100) for n in (1, 2, 3)])

    needs = [MAX_UNITS - random.randrange(1000) for _ in range(200)]
    write_unawarded(folder, needs, ["KES"] * 40, lambda j: random.randrange(10**12), close)


def awards_in(contents):
    """The packs of each award that isn't zero, by its item and supplier."""
    return {
        (item, supplier): offer["awarded"]
        for supplier, each in enumerate(json.loads(contents)["suppliers"])
        for item, offer in enumerate(each["offers"])
        if offer["awarded"]
    }
