# Notes

## Open questions
None.

## Rules that must always hold
1. I can only award whole packs, and never more than the supplier has in stock.
2. I pay a supplier's delivery charge once if I order anything from them, and otherwise not at all.
3. Goods that arrive after the deadline never count as meeting the need.
4. An award is priced by the packs that it has now. If I split or reduce it, it loses any discount
   that it no longer earns.
5. Wherever moving packs to one qualifying rival would really lower the full cost, the export has my
   reason. Rounding may hide a cent for each award in a move. A surplus of a whole pack or more
   counts as ordered on purpose, so a saving that depends on ordering less of it needs no reason.
6. What I've entered is saved, or I'm told that it isn't.
7. Every move that's shown can be made, saves exactly what it says, and adds to no shortfall.
8. I'm never asked for a reason over a saving that's only rounding.
9. A proposal never changes a locked award, and leaves nothing short that unlocked stock could
   supply in time.
10. Taking a proposal gives exactly the awards, full cost and shortfalls that it showed.
11. No split is called the cheapest if another that follows the proposal's rules costs less.
    Rounding may hide a cent for each award in either split.
12. Exporting changes no award, lock or reason, and adds nothing to undo.
13. The difference in the export's line on the cheapest split is exactly that between the line's cost
    and the full cost on the same page.
14. A window never overwrites a comparison that it hasn't read or saved itself.
15. Keys that I press during a search give the same result as if I'd waited for it.
16. However the program is asked to stop, my work is saved or printed, and I'm told if the last
    export failed. The exception is that a signal needn't cut short the look for cheaper offers
    after a change. If that outlasts the five seconds that the program has to stop, unsaved work can
    be lost, and a failed export isn't printed.
17. What I've typed and then erased is never part of an award.
18. Erasing what I've typed changes nothing in the comparison.

## Other rules
- Days count from the order. Goods that arrive on the deadline's day are in time. Late goods can be
  awarded, and are paid for.
- A discount covers every pack of that item from that supplier, and doesn't stack.
- Each award and each delivery charge is converted and rounded by itself, to two places with halves
  going up, so the figures that are shown add up to the full cost.
- A rival may take just part of an award, or several of one supplier's awards together. The awards
  that are marked are those in its best move. Between equal moves, either may be shown.
- An award whose goods save too little to show is marked only if its move needs it: to save a
  delivery charge, or to cover the rival's before rounding.
- A reason answers the rivals that were cheaper when it was written. If another becomes cheaper, or
  one is renamed or entered anew, it has to be confirmed again, even under a name that it answered
  before. Clearing the award drops it, and it's left out of the export while nothing is cheaper.
- The reason box opens at the greatest saving. Its field, its keys and any complaint stay in sight
  while the rivals scroll, and it says how many there are if they don't all fit.
- A lock stays when I type an award, clear it or change its quote, and goes when the quote is
  removed. It excuses no reason, a locked offer is still a rival, and the export doesn't show it.
- A proposal gives a late supplier nothing that isn't locked, and has no unlocked pack that could be
  dropped without raising the full cost, as it's shown, or adding to a shortfall.
- My awards are kept if they follow the proposal's rules and cost no more. That's said on the bottom
  line, or in a box if there are shortfalls to list.
- Taking a proposal is one change, and treats reasons as if I'd typed those awards. With nothing
  locked, taking the cheapest split leaves no award marked.
- The proposal's box lists the shortfalls and then the changes. The costs, the number of short items
  and the keys stay in sight while those scroll.
- A search that takes more than a moment says so.
- The export's line is about what c would propose if nothing were locked. It asks for no reason and
  never stops an export: if the search fails, the line says so.
- A missing reason stops an export before any search. Otherwise the screen says that it's exporting
  until the page is written.
- A shortfall doesn't stop the export, which shows it. Each export replaces the last.
- A failed export stands through an x that only asks for a reason. It isn't tried again by itself,
  and Ctrl-C or a signal keeps its usual exit code.
- A signal during a search drops the keys that were waiting for it. An export that it stops counts
  as failed.
- A stock can't be lowered below its award: the award has to be reduced first.
- Changing a rate changes it for every supplier in that currency. Changing a supplier's currency
  keeps the numbers in their quotes. The comparison's own is fixed once there's a supplier.
- Two items, or two suppliers, can't be given the same name, whatever its capitals.
- Numbers are typed without commas. So that costs stay exact, packs are under 100 million, units
  under a billion, prices under ten billion with 3 places, and a rate's sides at most ten million
  with 6 places.
- Undo goes back as far as the start of this run.
- A folder can be open in one window at a time. A change is saved before it's shown. A failed save is
  shown and tried again, and work that still can't be saved at the end is printed, with exit code 1.
- A window that saves or exports in another folder of the same name has that one open from then on,
  and lets go of the one that it had.
- A change to bids.json is only noticed at my next change or export. It's compared byte for byte,
  and what this window wrote in a save that then failed counts as its own.
