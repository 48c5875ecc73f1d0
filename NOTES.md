# Notes

## Open questions
- **What is a "cheaper qualifying offer"?** SPEC.md doesn't say. Here an offer qualifies if it
  arrives by the deadline and has stock left, and is cheaper if moving packs to it lowers the full
  cost without adding to any shortfall. Quality isn't judged: that's what her reason is for. One
  supplier is set against one rival at a time, so a saving that takes three isn't found.
- **Does a discount cover every pack, or only those past its threshold?** Here it covers every pack
  of that item from that supplier. Discounts don't stack, and none spans items.
- **Is an arrival day a date?** Here it's a count of days from the order, as is the deadline.

## Rules that must always hold
1. I can only award whole packs, and never more than the supplier has in stock.
2. I pay a supplier's delivery charge once if I order anything from them, and otherwise not at all.
3. Goods that arrive after the deadline never count as meeting the need.
4. An award is priced by the packs that it has now. If I split or reduce it, it loses any discount
   that it no longer earns.
5. The export has my reason wherever I passed over a cheaper qualifying offer.
6. What I've entered is saved, or I'm told that it isn't.
