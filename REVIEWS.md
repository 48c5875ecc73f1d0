# Reviews

## 2027-01-07, of 043eafa
No wrong cost, move or split was found. The bugs are all in what happens while x or c is searching.

### What I tried
All of it was on the built program, in a terminal of 80 by 24.
- About 13,000 generated comparisons of up to 4 items by 5 suppliers, with locks, discounts, three
  currencies, late and free goods, and ties, against a separate model in exact fractions. The full
  cost, the export's line, the rivals' savings and the split that c saves all agreed, within the
  cents that rounding may hide.
- Exports with everyday prices, from 3 by 4 to 200 by 40. Up to 50 by 20 they took under 0.05 s, and
  the slowest took 6.1 s. With 300 discounts a quote it was 8.6 s.
- Markup and wide characters in names, a pasted reason with control characters, prices with three
  places, a rate typed backwards, discounts of 100%, and taking a proposal and undoing it.
- A saved file that's empty, cut short, doubled or edited to break a rule, and a second window, also
  through a link. Each is refused. If the folder is moved while it's open, the screen says "NOT
  SAVED", and the work is printed at the end.

### Bugs, worst first
`hard` (10 by 8, a wait of about 1.3 s) and `close` (200 by 40, about 6 s) are the comparisons that
test/proposal.py writes. Everyday prices can give the same waits: 1.9 s at 100 by 30, and 6.1 s at
200 by 40.

1. **Escape during a wait is lost with the next key, and the keys after those make a change that I
   didn't ask for.** The ticket and NOTES.md say that keys pressed meanwhile act afterwards, so they
   should do what they do with no wait. README.md says that two keys may not act, but not that the
   wrong thing is then saved, without a warning, nor that c does it too. On `hard` or `close`, with
   0.15 or 0.4 s between keys:

   | Keys | Right | What it saved |
   |-|-|-|
   | x, 50, Escape, 60, Enter | 60 packs, as without the x | **500 packs** |
   | x, Escape, 12, Enter | 12 packs | **2 packs** |
   | x, d, Escape, i, and the start of "Rice" | a new item's form | **Item 1 removed**, with its quotes |
   | c, Escape, 12, Enter | the proposal left, and 12 packs | **the proposal taken**: 64 or 800 awards |

2. **An export that fails goes unnoticed if q is pressed during the wait.** On `close`, make
   comparison.html a folder, so that it can't be written, and press x and then q a second later. I
   should be told, or I'll think that the page is up to date. "Not exported" is drawn just as the
   screen is taken down, nothing is printed, and the exit code is 0.
3. **An Enter that's waiting behind c is dropped.** On `close`, press x, c, Enter and x, a second
   apart. By NOTES.md, the proposal should be taken and then exported. Its box stays open, nothing is
   awarded, and the page still has "Full cost 0.00 USD". Enter is also lost if it arrives together
   with c. Pressed 0.15 s after a c that isn't waiting, it works.
4. **c doesn't say that it's searching on a hard small comparison.** On `hard`, the screen doesn't
   change for 1.3 s. NOTES.md says "A search that takes more than a moment says so."

### For the owner to decide
- **A surplus that earns a discount hides a cheaper offer.** I need 100. Delta sells 10 for 100.00,
  with 10% off from 11 packs, and is awarded 11, for 990.00. Coast has one pack of 100 for 950.00.
  Moving the whole award there meets the need for 40.00 less, but x asks for no reason. It does ask
  if Delta is awarded 10. README.md allows this, though rule 5 in NOTES.md makes no exception. The
  page now gives the 950.00, with no reason to explain it.
- **A reason stands however much the saving grows.** One that answers "Coast saves 1.00 USD" is
  exported beside "Coast saves 500.00 USD" once Coast's quote is lowered, and I'm not asked again.
- **A bids.json that's replaced while it's open is saved over** at the next entry, without a
  warning. That would lose a colleague's changes in a synced folder.
- **Hundreds of discounts a quote freeze the screen.** At 200 by 40 with 300 each (`stepped` in
  test/proposal.py, at that size), c answers in 8.4 s, but Enter took about 12 minutes to take the
  proposal. With 30 each it took 1.8 s. No real quote is likely to have so many, but none is refused.
- **c fails at 300 items with the largest numbers allowed.** It says "A bug stopped the last change",
  and the program goes on. x writes the page, as README.md says.

## 2027-01-07, second review, of ccdf8f6
The code is the same as in the review above, so its bugs still stand. This one looked at larger
comparisons, the forms, signals and the folder. Again no wrong cost, move or split was found.

### What I tried
All of it was on the built program.
- About 5,400 proposals, of up to 12 items by 6 to 11 suppliers, with locks and up to six discounts
  a quote, against a separate knapsack over every set of suppliers. All were sure, and within 2 cents
  of its lowest cost. With no locks, taking one left nothing marked.
- 1,200 exports with awards of up to 2,000 packs in unlike sizes, against trying every count of
  packs. The rivals and their savings agreed, within the cents that rounding may hide.
- About 17,000 comparisons of up to 4 items by 10 suppliers, with every number drawn from the ends
  of its range or anywhere between. None panicked or was unsure, and the page's full cost was exact.
- 300 sessions of 300 random keys. Undoing everything always brought back the first comparison.
- Exports with equal prices, equal deliveries and tight stocks, up to 25 by 15. The slowest took
  0.6 s. At 200 by 40, an entry took under 0.03 s, or 0.34 s with every quote awarded.
- A whole comparison typed in one burst, odd numbers and pastes, Arabic and invisible characters in
  names, screens from 40 by 10 to 200 by 24, a resize during an export, and odd folder names.

### Bugs, worst first
`close` is the comparison of that name that test/proposal.py writes.

1. **A window whose folder was renamed saves over another comparison that takes the old name.** Open
   `flood` in window A, and rename the folder to `flood-old`. Run `tmp/main flood` in window B, which
   starts a new comparison, and enter a title and an item. Type an award in A, and quit B. B's work
   should be kept, or I should be told: NOTES.md has rule 6, and "A folder can be open in one window
   at a time." Instead `flood/bids.json` holds A's comparison, and **all of B's is gone**. Neither
   window warns, and B exits with code 0.

   It can also happen with one window. While A says "NOT SAVED" after the rename, move another
   comparison's folder to `flood`. Within a second, and with no key pressed, it's overwritten and the
   warning goes. The first review left a replaced file to the owner, but here the program itself lets
   two windows save to one file.
2. **Stopping the program during a long search skips the last save, and doesn't print the work.** On
   `close`, rename the folder, and type 50 and Enter, so that it says "NOT SAVED". Press c, and wait
   for "Searching". By NOTES.md a failed save is tried again, and work that still can't be saved at
   the end is printed. Each of these happened in three runs out of three:

   | Then | Without the c | With it |
   |-|-|-|
   | Put the folder back, and close the terminal | the 50 packs are saved | **they're lost** |
   | Send SIGTERM, as a shutdown does | the work is printed | **it isn't** |

   With the c, the program dies 5.3 s later, and after SIGTERM it prints a message about a "grace
   period". Only work that was already shown as not saved is at risk.
3. **An arrow pressed during the wait hides a failed export.** This widens bug 2 above, which names
   only q. On `close`, make comparison.html a folder, and press x and then Down a second later. "Not
   exported" should stay long enough to read. It's wiped at once, and the bottom line goes from
   "Exporting" to "Type the packs to award."

### For the owner to decide
- **Long names can't be told apart in the grid or the quote's form,** even at 200 columns. "East
  Africa Relief Supplies (Mombasa)" and "… (Kampala)" are both "East Africa Reli…". For the item
  "Tarpaulin, reinforced plastic, 4 x 6 m, with eyelets", the form's title ends at "from Ea…", so it
  names neither the supplier nor the currency that the price is to be typed in.
- **Tab doesn't leave a cell, and is ignored.** 12, Tab, 5, Enter awards 125 packs to the one cell,
  if it has the stock. Someone who's used to a spreadsheet means 12 here and 5 in the next.
- **A new supplier's rate reprices the others' awards, with no notice.** In the ticket's comparison,
  with Coast awarded 20 packs too, adding a supplier at 152 KES = 1 USD instead of 125 takes the full
  cost from 2,500.00 to 2,311.71. NOTES.md and the field's hint give this rule, but the form doesn't
  show the rate that it replaces.
- **A reason outlasts what it was about.** Typing Omega over Delta's name exports "Reason for
  choosing Omega: Delta has trucks". "Coast too slow" stands after the deadline moves from day 5 to
  day 30. A reason also stands after the rival's quote is removed and entered anew at a tenth of the
  price.
- **Pressing x twice begins the reason with "x",** and Enter then accepts that as the whole reason.
- **Undo doesn't say or show what it undid,** if that cell is on another page of the grid.
- **A comparison in dinars loses the third place.** One pack at 1.125 JOD has a full cost of 1.13 JOD,
  though nothing is converted. NOTES.md says that costs are rounded to two places.
- **Memory grows by about 1.2 MB an entry at 200 by 40,** to 374 MB after 300 entries.
