# Notes

## Open questions
- **What is a "cheaper qualifying offer"?** SPEC.md doesn't say. Here an offer qualifies if it
  arrives by the deadline and has stock left, and is cheaper if moving packs to it lowers the full
  cost without adding to any shortfall. Quality isn't judged: that's what her reason is for. One
  supplier is set against one rival at a time, so a saving that takes three isn't found, and nor is
  every saving that comes only from mixing pack sizes to waste fewer units.
- **Does a discount cover every pack, or only those past its threshold?** Here it covers every pack
  of that item from that supplier. Discounts don't stack, and none spans items.
- **Is an arrival day a date?** Here it's a count of days from the order, as is the deadline.

## Rules that must always hold
1. I can only award whole packs, and never more than the supplier has in stock.
2. I pay a supplier's delivery charge once if I order anything from them, and otherwise not at all.
3. Goods that arrive after the deadline never count as meeting the need.
4. An award is priced by the packs that it has now. If I split or reduce it, it loses any discount
   that it no longer earns.
5. The export has my reason wherever I passed over a cheaper qualifying offer.
6. What I've entered is saved, or I'm told that it isn't.

## Other rules
- Goods that arrive on the deadline's day are in time. Late goods can be awarded, and are paid for.
- Each award and each delivery charge is converted and rounded by itself, to two places with halves
  going up, so the figures that are shown add up to the full cost.
- A rival has to replace an award's units, apart from spare ones in its last pack. It may take just
  part of an award, or several of one supplier's awards together.
- A reason answers the rivals that were cheaper when it was written. If another becomes cheaper, or
  one is renamed, it has to be confirmed again. Clearing the award drops it, and it's left out of
  the export while nothing is cheaper.
- A shortfall doesn't stop the export, which shows it. Each export replaces the last.
- A stock can't be lowered below its award: the award has to be reduced first.
- Changing a rate changes it for every supplier in that currency. Changing a supplier's currency
  keeps the numbers in their quotes. The comparison's own is fixed once there's a supplier.
- Two items, or two suppliers, can't be given the same name, whatever its capitals.
- Numbers are typed without commas. So that costs stay exact, packs are under 100 million, units
  under a billion, prices under ten billion with 3 places, and a rate's sides at most ten million
  with 6 places.
- Undo goes back as far as the start of this run.
- A folder can be open in one window at a time. A failed save is shown and tried again, and work
  that still can't be saved at the end is printed, with exit code 1.
