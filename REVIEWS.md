# Reviews

## 2027-01-07, of 043eafa
No wrong cost, move or split was found. The bugs are all in what happens while x or c is searching.

### What I tried
All of it was on the built program, in a terminal of 80 by 24.
- About 13,000 generated comparisons of up to 4 items by 5 suppliers, with locks, discounts, three
  currencies, late and free goods, and ties, against a separate model in exact fractions. The full
  cost, the export's line, the rivals' savings and the split that c saves all agreed, within the
  cents that rounding may hide.
- Exports with everyday prices, from 3 by 4 to 200 by 40. Up to 50 by 20 they took under 0.05 s, and
  the slowest took 6.1 s. With 300 discounts a quote it was 8.6 s.
- Markup and wide characters in names, a pasted reason with control characters, prices with three
  places, a rate typed backwards, discounts of 100%, and taking a proposal and undoing it.
- A saved file that's empty, cut short, doubled or edited to break a rule, and a second window, also
  through a link. Each is refused. If the folder is moved while it's open, the screen says "NOT
  SAVED", and the work is printed at the end.

### Bugs, worst first
`hard` (10 by 8, a wait of about 1.3 s) and `close` (200 by 40, about 6 s) are the comparisons that
test/proposal.py writes. Everyday prices can give the same waits: 1.9 s at 100 by 30, and 6.1 s at
200 by 40.

1. **Escape during a wait is lost with the next key, and the keys after those make a change that I
   didn't ask for.** The ticket and NOTES.md say that keys pressed meanwhile act afterwards, so they
   should do what they do with no wait. README.md says that two keys may not act, but not that the
   wrong thing is then saved, without a warning, nor that c does it too. On `hard` or `close`, with
   0.15 or 0.4 s between keys:

   | Keys | Right | What it saved |
   |-|-|-|
   | x, 50, Escape, 60, Enter | 60 packs, as without the x | **500 packs** |
   | x, Escape, 12, Enter | 12 packs | **2 packs** |
   | x, d, Escape, i, and the start of "Rice" | a new item's form | **Item 1 removed**, with its quotes |
   | c, Escape, 12, Enter | the proposal left, and 12 packs | **the proposal taken**: 64 or 800 awards |

2. **An export that fails goes unnoticed if q is pressed during the wait.** On `close`, make
   comparison.html a folder, so that it can't be written, and press x and then q a second later. I
   should be told, or I'll think that the page is up to date. "Not exported" is drawn just as the
   screen is taken down, nothing is printed, and the exit code is 0.
3. **An Enter that's waiting behind c is dropped.** On `close`, press x, c, Enter and x, a second
   apart. By NOTES.md, the proposal should be taken and then exported. Its box stays open, nothing is
   awarded, and the page still has "Full cost 0.00 USD". Enter is also lost if it arrives together
   with c. Pressed 0.15 s after a c that isn't waiting, it works.
4. **c doesn't say that it's searching on a hard small comparison.** On `hard`, the screen doesn't
   change for 1.3 s. NOTES.md says "A search that takes more than a moment says so."

### For the owner to decide
- **A surplus that earns a discount hides a cheaper offer.** I need 100. Delta sells 10 for 100.00,
  with 10% off from 11 packs, and is awarded 11, for 990.00. Coast has one pack of 100 for 950.00.
  Moving the whole award there meets the need for 40.00 less, but x asks for no reason. It does ask
  if Delta is awarded 10. README.md allows this, though rule 5 in NOTES.md makes no exception. The
  page now gives the 950.00, with no reason to explain it.
- **A reason stands however much the saving grows.** One that answers "Coast saves 1.00 USD" is
  exported beside "Coast saves 500.00 USD" once Coast's quote is lowered, and I'm not asked again.
- **A bids.json that's replaced while it's open is saved over** at the next entry, without a
  warning. That would lose a colleague's changes in a synced folder.
- **Hundreds of discounts a quote freeze the screen.** At 200 by 40 with 300 each (`stepped` in
  test/proposal.py, at that size), c answers in 8.4 s, but Enter took about 12 minutes to take the
  proposal. With 30 each it took 1.8 s. No real quote is likely to have so many, but none is refused.
- **c fails at 300 items with the largest numbers allowed.** It says "A bug stopped the last change",
  and the program goes on. x writes the page, as README.md says.
