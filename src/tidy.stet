// The rules that a proposed split follows, and the last touches that bring one into line with them.
import ./comparison { Cell, Comparison }
import ./offer { Offer }
import ./quote { Packs }
import ./rules
import ./stopping
import ./swaps { Swap }

// Whether nothing is short that unlocked stock could supply in time.
pub fn is_supplied(bids: Comparison) -> Bool {
  claim result == every item in 0..bids.items.size { rules.is_supplied(bids, item) }

  for item in 0..bids.items.size {
    has_stock_left = bids.suppliers.any(from => {
      from.terms.is_on_time(bids.heading.deadline)
        and from.offers[item] is some(offer)
        and not offer.is_locked
        and offer.awarded < offer.quote.stock
    })

    if has_stock_left and bids.shortfall(item) > 0 { return false }
  }

  true
}

// The split is supplied, and has no unlocked pack that's late, or that could be dropped for
// nothing.
pub fn follows_rules(bids: Comparison) -> Bool {
  is_supplied(bids) and bids.quoted_cells().all(cell => {
    (terms, offer) = (bids.suppliers[cell.supplier].terms, offer_at(bids, cell))
    if fewest_needed(bids, cell) == offer.awarded { return true }
    terms.is_on_time(bids.heading.deadline)
      and terms.goods_cost(offer.quote, offer.awarded - 1) > terms.award_cost(offer)
  })
}

fn offer_at(bids: Comparison, cell: Cell) -> read Offer {
  bids.offer(cell) else panic("the cell has a quote")
}

// How far an award could fall without breaking its lock or adding to a shortfall.
fn fewest_needed(bids: Comparison, cell: Cell) -> Packs {
  offer = offer_at(bids, cell)
  if offer.is_locked or offer.awarded == 0 { return offer.awarded }
  if not bids.suppliers[cell.supplier].terms.is_on_time(bids.heading.deadline) { return 0 }
  surplus = max(bids.units_on_time(cell.item) - bids.items[cell.item].need, 0)
  offer.quote.packs_toward(max(offer.awarded_units() - surplus, 0))
}

// Sets an award that's known to be within its stock.
pub fn put_award(edit bids: Comparison, cell: Cell, packs: Packs) {
  bids.award(cell, packs) catch _ { panic("a split keeps within the stocks") }
}

// Drops the packs that aren't needed, unless they earn a discount that makes the award cheaper.
pub fn trim(edit bids: Comparison) {
  for cell in bids.quoted_cells() {
    (terms, offer) = (bids.suppliers[cell.supplier].terms, offer_at(bids, cell))
    fewest = fewest_needed(bids, cell)
    if fewest == offer.awarded { continue }
    var best = fewest
    for (packs, _) in offer.quote.price_breaks() {
      if fewest < packs <= offer.awarded
          and terms.goods_cost(offer.quote, packs) < terms.goods_cost(offer.quote, best) {
        best = packs
      }
    }

    put_award(edit bids, cell, best)
  }
}

// Makes each move that the grid would mark, unless it touches a lock. Each lowers the full cost, so
// they come to an end. Returns false if the deadline came first.
pub fn take_swaps(edit bids: Comparison, deadline: MonotonicTime) -> Bool {
  loop {
    var has_moved = false
    for chosen in 0..bids.suppliers.size {
      for rival in 0..bids.suppliers.size {
        found = swaps.between(bids, chosen, rival, () => stopping.is_time_up(deadline))
        if stopping.is_time_up(deadline) { return false }
        if found is some(swap) and not touches_lock(swap, bids) {
          make(edit bids, swap)
          trim(edit bids)
          has_moved = true
        }
      }
    }

    if not has_moved { return true }
  }
}

fn touches_lock(swap: Swap, bids: Comparison) -> Bool {
  swap.transfers.any(
    transfer => [swap.chosen, swap.rival].any(
      supplier => offer_at(bids, Cell { item: transfer.item, supplier }).is_locked
    )
  )
}

fn make(edit bids: Comparison, swap: Swap) {
  for transfer in swap.transfers {
    to = Cell { item: transfer.item, supplier: swap.rival }
    put_award(edit bids, to, offer_at(bids, to).awarded + transfer.added)
    put_award(edit bids, Cell { item: transfer.item, supplier: swap.chosen }, transfer.kept)
  }
}
