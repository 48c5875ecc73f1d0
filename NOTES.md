# Notes

## Open questions
None.

## Rules that must always hold
1. I can only award whole packs, and never more than the supplier has in stock.
2. I pay a supplier's delivery charge once if I order anything from them, and otherwise not at all.
3. Goods that arrive after the deadline never count as meeting the need.
4. An award is priced by the packs that it has now. If I split or reduce it, it loses any discount
   that it no longer earns.
5. Wherever moving packs to one qualifying rival would really lower the full cost, the export has my
   reason, and I'm never asked for one over a saving that's only rounding. Rounding may hide a cent
   for each award in a move. A surplus of a whole pack or more counts as ordered on purpose, so a
   saving that depends on ordering less of it needs no reason.
6. Every move that's shown can be made, saves exactly what it says, and adds to no shortfall.
7. A proposal never changes a locked award, and leaves nothing short that unlocked stock could
   supply in time. Taking it gives exactly the awards, full cost and shortfalls that it showed.
8. No split is called the cheapest if another that follows the proposal's rules costs less.
   Rounding may hide a cent for each award in either split.
9. Exporting changes no award, lock or reason, and adds nothing to undo.
10. The difference in the export's line on the cheapest split is exactly that between the line's cost
    and the full cost on the same page.
11. What I've entered is saved, or I'm told that it isn't. However the program is asked to stop, my
    work is saved or printed, and I'm told if the last export failed. The exception is that a signal
    needn't cut short the look for cheaper offers after a change. If that outlasts the five seconds
    that the program has to stop, unsaved work can be lost, and a failed export isn't printed.
12. A window never overwrites a comparison that it hasn't read or saved itself.
13. Keys that I press during a search give the same result as if I'd waited for it.
14. What I've typed and then erased is never part of an award, and erasing it changes nothing in the
    comparison.

## Other rules
### Entries and costs
- Days count from the order. Goods that arrive on the deadline's day are in time. Late goods can be
  awarded, and are paid for.
- Each award and each delivery charge is converted and rounded by itself, with halves going up, so
  the figures that are shown add up to the full cost.
- A stock can't be lowered below its award: the award has to be reduced first.
- Changing a supplier's currency keeps the numbers in their quotes. The comparison's own currency is
  fixed once there's a supplier.
- Names that differ only in their capitals count as the same name.
- Numbers are typed without commas. So that costs stay exact, packs are under 100 million, units
  under a billion, prices under ten billion with 3 places, and a rate's sides at most ten million
  with 6 places.
- Undo goes back as far as the start of this run.

### Reasons
- The awards that are marked are those in a rival's best move, which may take part of an award, or
  several together. Between equal moves, either may be shown. An award whose goods save too little
  to show is marked only if its move needs it: to save a delivery charge, or to cover the rival's
  before rounding.
- A reason answers the rivals that were cheaper when it was written. If another becomes cheaper, or
  one is renamed or entered anew, it has to be confirmed again, even under a name that it answered
  before. Clearing the award drops it, and it's left out of the export while nothing is cheaper.
- The reason box opens at the greatest saving. Its field, its keys and any complaint stay in sight
  while the rivals scroll, and it says how many there are if they don't all fit.
- A lock excuses no reason, a locked offer is still a rival, and the export doesn't show locks.

### Proposals
- The proposal's box lists the shortfalls and then the changes. The costs, the number of short items
  and the keys stay in sight while those scroll. With nothing to list, the bottom line says that my
  awards are kept, and no box opens.
- With nothing locked, taking the cheapest split leaves no award marked.
- c says "Searching" only if its first, quick search isn't sure, which ordinarily takes under half a
  second. A small comparison is always settled by that first search, so on a hard one the screen
  doesn't change for up to about two seconds.

### Exports and stopping
- A missing reason stops an export before any search. A shortfall doesn't stop it, and the page shows
  the shortfall. Each export replaces the last.
- A failed export isn't tried again by itself, and Ctrl-C or a signal then keeps its usual exit code.
- A signal during a search drops the keys that were waiting for it. An export that it stops counts
  as failed.

### The folder
- A window that saves or exports in another folder of the same name has that one open from then on,
  and lets go of the one that it had.
- A change to bids.json is only noticed at my next change or export. It's compared byte for byte,
  and what this window wrote in a save that then failed counts as its own.
