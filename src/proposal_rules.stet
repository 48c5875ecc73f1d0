// The rules that a proposed split follows.
import ./comparison { Cell, Comparison }
import ./quote { Packs }
import ./rules

// Whether nothing is short that unlocked stock could supply in time.
pub fn is_supplied(bids: Comparison) -> Bool {
  claim result == every item in 0..bids.items.size { rules.is_supplied(bids, item) }

  for item in 0..bids.items.size {
    has_stock_left = bids.suppliers.any(from => {
      from.terms.is_on_time(bids.heading.deadline)
        and from.offers[item] is some(offer)
        and not offer.is_locked
        and offer.awarded < offer.quote.stock
    })

    if has_stock_left and bids.shortfall(item) > 0 { return false }
  }

  true
}

// The split is supplied, and has no unlocked pack that's late, or that could be dropped for
// nothing.
pub fn follows_rules(bids: Comparison) -> Bool {
  is_supplied(bids) and bids.quoted_cells().all(cell => {
    (terms, offer) = (bids.suppliers[cell.supplier].terms, bids.quoted_offer(cell))
    if fewest_needed(bids, cell) == offer.awarded { return true }
    terms.is_on_time(bids.heading.deadline)
      and terms.goods_cost(offer.quote, offer.awarded - 1) > terms.award_cost(offer)
  })
}

// How far an award could fall without breaking its lock or adding to a shortfall.
pub fn fewest_needed(bids: Comparison, cell: Cell) -> Packs {
  offer = bids.quoted_offer(cell)
  if offer.is_locked or offer.awarded == 0 { return offer.awarded }
  if not bids.suppliers[cell.supplier].terms.is_on_time(bids.heading.deadline) { return 0 }
  surplus = max(bids.units_on_time(cell.item) - bids.items[cell.item].need, 0)
  offer.quote.packs_toward(max(offer.awarded_units() - surplus, 0))
}
