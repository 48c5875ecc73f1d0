# Emergency bid comparison

This is a full-screen terminal program for a procurement officer who has to buy relief goods in a
hurry. You enter the suppliers' quotes, in whatever packs and currencies they use, and type how many
packs to award to each. It shows the full cost with delivery, and whether the goods meet the need by
the deadline. It then exports the comparison as a page to mail or print, with your reason wherever
you passed over a cheaper offer.

The full cost, the shortfalls and the savings that it works out are proved to follow their rules.
That it finds every cheaper offer and the cheapest split is only tested, as are the keys, the screen
and the figures on the page. [What's proved](#whats-proved) has the details.

## A first comparison
You need 100 tarpaulins by day 5, and have quotes from Delta and Coast. In a terminal of at least 80
by 24, build the program and start it on a new folder, which it makes for you:

    stet build
    tmp/main flood

It opens with a form for the title, the currency and the deadline. In a form, Enter goes to the next
field, or saves at the last, and Ctrl-U clears a field. Press these keys, and type what's in `code`.

| Step | Keys |
|-|-|
| Give a title, keep USD, and make the deadline day 5. | Ctrl-U, `Flood relief`, Enter, Enter, Ctrl-U, `5`, Enter |
| Add the item, its unit and the need. | `i`, `Tarpaulins`, Enter, `sheets`, Enter, `100`, Enter |
| Add Delta, who needs no exchange rate, charges 200 USD for delivery and arrives on day 3. | `s`, `Delta`, Enter, `USD`, Enter, Enter, `200`, Enter, `3`, Enter |
| Enter Delta's quote of 10 sheets for 100 USD, with 20 packs in stock and no discount. | Enter, `10`, Enter, `100`, Enter, `20`, Enter, Enter |
| Add Coast, who quotes in shillings. | `s`, `Coast`, Enter, `KES`, Enter, `125 KES = 1 USD`, Enter, `2500`, Enter, `4`, Enter |
| Enter Coast's quote of 5 sheets for 5,000 KES, with 12 packs in stock and 5% off from 10. | Enter, `5`, Enter, `5000`, Enter, `12`, Enter, `10=5%`, Enter |
| Award 8 packs to Coast and 6 to Delta. A `!` marks Delta's award, since Coast has cheaper packs left. | `8`, Left, `6`, Enter |
| Write why you passed them over. | `r`, `Coast's truck holds only 8 packs.`, Enter |
| Export the comparison. | `x` |

The screen now shows this:

```
 Flood relief                                     Costs in USD, needed by day 5
                                    Delta              Coast
                               USD, day 3         KES, day 4
────────────────────────────────────────────────────────────────────────────────
Tarpaulins (sheets)         6 of 20 packs      8 of 12 packs
need of 100 met            * 12.0000 each        7.9333 each
────────────────────────────────────────────────────────────────────────────────
Delivery                           200.00              20.00
Order total                        800.00             340.00






────────────────────────────────────────────────────────────────────────────────
Quote    10 sheets for 100.00 USD
Alone    10 packs (100 sheets) would cost 1,200.00 USD delivered
Award    6 packs (60 sheets) for 600.00 USD
Cheaper  Coast saves 64.00 USD: add 4 packs there and keep 4 here.
Reason   Coast's truck holds only 8 packs.
Full cost 1,140.00 USD   Need met by day 5
Exported to flood/comparison.html
i item  s supplier  enter quote  r reason  x export  u undo  ? help  q quit
```

Press `q` to quit, and open `flood/comparison.html` in a browser. It has the quotes, the awards and
your reason, and says that the cheapest split would cost 1,076.00 USD. Your work was saved in
`flood/bids.json` as you went, so `tmp/main flood` takes you back to it.

## Keys
| Key | What it does |
|-|-|
| Arrows | Move around the grid. |
| `i`, `s` | Add an item or a supplier. `I` and `S` change the selected one. |
| Enter | Add or change the quote in this cell. |
| Digits | Type the packs to award, and then Enter or an arrow. |
| Delete | Drop all that you've typed in this cell, as Escape and Ctrl-U do. With nothing typed, clear the award. |
| Backspace, Ctrl-H | Erase the last character that you've typed in this cell. |
| Tab, Shift-Tab | Move right or left in the grid, as those arrows do. |
| `l` | Lock or unlock this award. A locked one is shown in square brackets, as `[60 of 60 packs]`. |
| `c` | Propose the cheapest split around the locked awards. Enter takes it, and Escape leaves it. |
| `r` | Write why you passed over a cheaper offer. `!` marks an award that needs this, and `*` one that has it. If the rivals don't all fit in the box, Page Down and Page Up show the rest. |
| `x` | Export, once every reason is written. The page says what the cheapest split costs. |
| `t`, `d`, `u` | `t` changes the title or the deadline, `d` removes something, and `u` undoes the last change. |
| `?`, `q` | `?` shows the help, and `q` quits. |

- Type a rate either way round, as `129.5 KES = 1 USD` or `1 USD = 129.5 KES`. Suppliers who quote
  in one currency share its rate, so changing it for one changes it for them all.
- Type discounts as `50=5%; 100=11.50`: 5% off from 50 packs, and 11.50 a pack from 100. A discount
  covers every pack of that item from that supplier, and discounts don't stack.
- "Each" is a unit's delivered cost if that offer were the only order from its supplier, for the
  whole need or as much as it has in stock. A delivery charge in round brackets isn't being paid.

## Limits
- A reason stands however much its rival's saving grows.
- A new supplier's rate reprices everyone who quotes in that currency.
- The grid cuts long names short, though the export has them whole.
- Costs have two places in every currency, so a pack at 1.125 JOD costs 1.13 JOD.
- An Enter that's pressed while `c` searches takes the proposal unseen. `u` takes it back.
- Ctrl-W erases only in forms, and does nothing in the grid.
- `c` can fail beyond 200 items with the largest numbers allowed, and very many discounts a quote
  make a large comparison slow.

## Saving
Each change is saved before it's shown. A folder can be open in one window at a time.

A window saves or exports only if no other window has the folder of that name open, and the
bids.json there is missing or holds just what this window last read or saved. Otherwise it leaves
the folder alone, and "NOT SAVED" or "Not exported" says why. Nothing is merged. A failed save is
tried again, so putting the folder or the file back mends it. Work that still can't be saved at the
end is printed, with exit code 1, and can be kept as the bids.json of another folder. If your last
change was saved, and another program then replaces or deletes bids.json, quitting neither saves nor
prints.

"Not exported" and its cause stay on the screen until an export succeeds. If the program ends first,
they're printed, and `q` gives exit code 1. A missing reason isn't such a failure.

Quitting, Ctrl-C, a signal and a closed terminal all lead to that last save and printing, though a
closed terminal can't show it. A signal cuts short the search of `c` or `x`, and an export that's
stopped leaves the old page or the whole new one. It doesn't cut short the look for cheaper offers
after a change. In a large comparison with very many discounts a quote, that can outlast the five
seconds that the program has to stop, and **unsaved work can then be lost.**

The folder is checked just before each write, so **a change that another program makes at the very
moment of a save or an export can be missed,** and its file overwritten.

## The cheapest split
`c` finds the lowest full cost over all items together. Locked awards stay as they are, so one
that's locked at zero is kept out, and every other award may change. Each need is met by the
deadline, or else all of the unlocked stock that's in time is ordered. A late supplier gets nothing
that isn't locked. Extra packs are ordered only for a discount, so dropping any unlocked pack would
raise the full cost, as it's shown, or add to a shortfall. If your awards follow these rules and cost
no more, they're kept. Taking a proposal treats reasons as if you had typed those awards.

- **"The cheapest"** means that no split which follows these rules costs less, except that rounding
  may hide a cent for each award in either split.
- **It's always sure** with up to 10 items, 8 suppliers, needs of 50,000 units and three discounts a
  quote. Ordinary ones take a few hundredths of a second, and the hardest about two seconds. It's
  often sure of much larger comparisons too.
- **It answers within 10 seconds** with up to 200 items and 40 suppliers, and any numbers allowed.
  If it isn't sure, it offers the best that it found, or keeps your awards, and says "A cheaper
  split may exist." How far it gets depends on the machine, so another try may give another split.

### In the export
Just under the full cost, one line says what `c` would propose if nothing were locked. It doesn't
list that split's awards or ask for a reason, and it's left out if there are no quotes.

> The cheapest split would cost 1,350.00 USD, which is 90.00 USD less. It meets the need by day 5.

- It says "more" or "which is the same" where that's so, as it may be if your awards leave something
  short. If the split does too, it ends with, say, "It leaves 2 items short on day 5."
- If your awards would be kept, it reads "These awards are the cheapest split."
- If the search isn't sure, it says "best split found" for "cheapest split", and adds "A cheaper
  split may exist." If the search fails, as it can beyond 200 items with the largest numbers allowed,
  it reads "The cheapest split couldn't be worked out."

The page is written within 10 seconds with up to 200 items and 40 suppliers, and ordinarily at once.
The screen says "Exporting" until then.

### Keys during a search
Keys that you press while `c` or `x` searches act afterwards, once each and in order. So that Escape
does too, Alt with a key counts as Escape and then that key, at any time. Alt-Enter therefore
cancels a form, so use Ctrl-J for a new line in a reason.

**There is one exception.** A terminal's codes, such as those for the arrows, begin with Escape and
then `[`, `O`, `P`, `]` or `_`. If you type one of those five straight after Escape during a search,
the Escape may be lost with the next few keys, or they may act as a special key.

## When a reason is needed
An offer qualifies if it arrives by the deadline and has stock left. It's cheaper if any move of
whole packs from one supplier to that one rival lowers the full cost, both as it's shown and before
any rounding, without adding to a shortfall. That includes mixing pack sizes to waste fewer units.
The saving that's shown is the greatest that the rival offers, and is what the full cost on the
screen would fall by. **A saving that takes three suppliers needs no reason.**

An award belongs in a move only if, before rounding, the move would save less without it. So one whose
goods would cost just the same there is marked only where moving it saves a delivery charge.

The rival has to replace the units that are moved, even late ones, apart from spare ones in the
award's last pack. A surplus of a whole pack or more counts as ordered on purpose, so all of it has
to be replaced, and a saving that depends on ordering less of it needs no reason.

The search is exact for every award and stock that can be entered, up to 99,999,999 packs, except
that rounding may hide a cent for each award in a move.

## What's proved
The proofs are about the figures that the program works out, by the arithmetic in src/rules.stet.
They don't rule out a crash or a long wait. **Reading your keys and forms, and showing those figures
on the screen and the page, are only tested,** except where a rule below says otherwise.

- **Awards.** An award is whole packs within the stock, and any such award is accepted. Changing an
  award, a quote or a reason touches no other cell, and changing an item or a supplier keeps every
  award. A removal leaves the other offers with their own items and suppliers.
- **Other changes.** The title, the deadline, an item and a supplier's terms are stored as they're
  given. Changing one item leaves the other items alone. So it is with suppliers, apart from a rate
  that they share. A reason survives a new quote, or a new award that isn't zero.
- **Prices.** An award costs the packs that it has now, each at the lowest price that this many
  packs earn, converted to the nearest cent. Suppliers who share a currency share its rate.
- **The full cost** is the sum of the orders. An order is its goods plus one delivery charge, or
  nothing if there's no award. What an offer would cost as the only order is proved too, but
  dividing that into "each" is only tested.
- **The need.** Units count as in time only if they arrive by the deadline, and otherwise as late.
  A shortfall is the need less those in time, or else zero.
- **Cheaper offers.** An award is marked just when a move to a cheaper rival was found for it. That
  rival is in time and has the stock. Making the move lowers the full cost by exactly what it says,
  delivery included, and adds to no shortfall. It saves before rounding too, and would save less
  without any one of its awards. That no cheaper offer is missed, that no move saves more, and which
  spare units are replaced, are only tested.
- **Reasons.** The export is refused just when a marked award lacks a reason that answers all of its
  rivals. Adding or renaming a supplier never makes an old reason answer them. The page has a row
  for every offer, and a marked award's row is followed by the reason that was written for it.
- **Locks.** Locking or unlocking changes nothing else. No other entry makes a lock, or loses one
  unless it removes the quote.
- **Proposals.** A proposal changes only unlocked awards, and drops the reasons of just those that
  it clears. Its list of changes has every award that differs, with the right packs, and no other.
  Taking it gives exactly those awards, as one step to undo. That it leaves nothing short which
  unlocked stock could supply in time is checked on every call. **That it's the cheapest is only
  tested,** both for `c` and in the export.
- **Exporting** changes no award, lock or reason, and adds nothing to undo. Unless a reason is
  missing, the program tries to write the page. A failure is recorded, and only writing the page
  clears it. Showing it, printing it at the end and the exit code are only tested.
- **The export's cheapest split** is looked for in the same comparison, with just the locks taken
  off. If one is found that differs from your awards, the line gives its full cost, and exactly how
  much less or more that is than your awards' full cost. That a split is found at all, that the full
  cost printed above the line is that same figure, how amounts are written, and the rest of the
  line, including "These awards are the cheapest split", are only tested.
- **Names.** No change gives two items or two suppliers one name, and no saved file opens with that.
- **Saving.** A change counts as unsaved until a save of it succeeds, and a failed save is recorded.
  A file that can't be read isn't taken for a missing one. However the screen closes, a last
  step follows, which saves or prints any unsaved work that it's given. That it's given your latest
  work, that a signal closes the screen in time, that a change is saved before it's shown, that
  you're told of a failure, and the later tries are only tested.
- **Other comparisons.** Nothing is saved or exported unless bids.json was found to be missing, or
  among the versions that this window counts as its own. Which versions those are, and that no other
  window has the folder, are only tested.

## What's only tested or checked
- The export's tables and the grid are read back cell by cell, and compared with a plain model on
  small generated comparisons.
- The search for cheaper offers is compared with making every possible move in small comparisons,
  including ones whose prices all but tie.
- Proposals are compared with a plain model that finds the lowest cost of every split, in small
  comparisons with locks, discounts and prices that all but tie, and with the time running out at
  any point. There are two searches, which are compared with each other at up to 10 items by 8
  suppliers. The built program's proposals and exports are timed at that size and at 200 by 40.
- The export's line on the cheapest split is read back, and compared with that same model.
- Each proposal is checked for unlocked packs that are late, or could be dropped for nothing.
- Reading what's typed, the keys, the forms, the wording, undo and the saved file are tested, as is
  a comparison of 100 items and 30 suppliers with the largest numbers allowed.
- What the reason box keeps in sight is tested with up to 30 rivals, on screens of 76 by 18 and up.
- Typing and erasing in a cell are compared with a plain model, on generated keys. What's erased is
  never awarded, and erasing it changes no award, lock or reason, and adds nothing to undo.
- Generated keys are sent all together and one at a time, and have to give the same result. The
  built program is also given keys and signals during real searches.
- Saves and exports are compared with a plain model while the folder is moved, replaced and opened
  in other windows, in generated orders.
- The example above is typed as it's written, and has to give the screen that's shown.
- A saved file is checked when it's opened, and refused if it's damaged or awards more than a stock.

NOTES.md has the rules that must always hold, and the smaller ones that aren't given here.
