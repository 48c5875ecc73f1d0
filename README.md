# Emergency bid comparison

A full-screen terminal program for comparing suppliers' quotes. It converts unlike packs and
currencies to delivered costs, and shows whether a split award meets the need in time.

```
 Flood relief                                     Costs in USD, needed by day 5
                                    Coast              Delta               Euro
                               KES, day 3         USD, day 5    LATE EUR, day 6
────────────────────────────────────────────────────────────────────────────────
Tarpaulins (sheets)        60 of 60 packs    80 of 400 packs     0 of 100 packs
need of 1,000 met             9.3333 each       12.1500 each        8.2500 each
Soap (bars)                0 of 200 packs      0 of 80 packs           no quote
short 5,000 of 5,000          0.4397 each        0.3300 each
────────────────────────────────────────────────────────────────────────────────
Delivery                           200.00             150.00           (550.00)
Order total                      5,600.00           4,950.00               0.00
```

## Running it

    stet build
    tmp/main flood

`flood` is a folder, which is made if it's missing. Your work is saved in `flood/bids.json` as you
go, and the export is `flood/comparison.html`, to mail or print. The screen needs about 80 by 24.

| Key | What it does |
|-|-|
| `i`, `s` | Add an item or a supplier. `I` and `S` change the selected one. |
| Enter | Add or change the quote in this cell. |
| Digits | Type the packs to award, and then Enter or an arrow. Delete clears them. |
| `r` | Write why you passed over a cheaper offer. `!` marks an award that needs this, and `*` one that has it. |
| `x` | Export, once every reason is written. |
| `t`, `d`, `u` | Change the title or the deadline, remove something, undo. |
| `?`, `q` | Help, quit. |

- Type a rate either way round, as `129.5 KES = 1 USD` or `1 USD = 129.5 KES`.
- Type discounts as `50=5%; 100=11.50`: 5% off from 50 packs, and 11.50 a pack from 100.
- "Each" is a unit's delivered cost if that offer were the only order from its supplier, for the
  whole need or as much as it has in stock. A delivery charge in brackets isn't being paid.

## When a reason is needed
An offer qualifies if it arrives by the deadline and has stock left. It's cheaper if any move of
whole packs from one supplier to that one rival lowers the full cost without adding to a shortfall.
That includes mixing pack sizes to waste fewer units. The saving that's shown is the greatest that
the rival offers. **A saving that takes three suppliers needs no reason.**

The search is exact for every award and stock that can be entered, up to 99,999,999 packs, except
that it may miss a cent on each award that comes only from rounding.

## What's proved
- An award is whole packs within the stock, however it or its quote is changed.
- A supplier's order costs its goods plus one delivery charge, or nothing if there's no award.
  Adding the orders up to the full cost is only tested.
- An item's shortfall is its need less the units that arrive by the deadline, or else zero.
- A number of packs is priced by the best discount that it reaches, and never by one that it
  doesn't. The price of one pack under a discount is only tested.
- A conversion gives the nearest cent, and suppliers who share a currency share its rate.
- A move of one award stays within the rival's stock, supplies the units that it's asked to replace,
  and saves what it says on the goods. Working out those units, adding up moves and delivery
  charges, and that no move saves more are only tested.
- No export is made while a cheaper offer that was found has no reason. Finding those offers, and
  printing the reasons, are only tested.

## What's only tested or checked
Costs and shortfalls are compared with a plain model, and the search for cheaper offers with making
every possible move in small comparisons. The forms, the screen, undo, saving and the export are
tested, as is a comparison of 100 items and 30 suppliers with the largest numbers allowed. A saved
file is checked when it's opened, and refused if it's damaged or awards more than a stock.

NOTES.md has the open questions, and the smaller rules.
