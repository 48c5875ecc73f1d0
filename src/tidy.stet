// The last touches to a split: dropping needless packs, and making the moves that are left.
import ./comparison { Cell, Comparison }
import ./proposal_rules { fewest_needed }
import ./quote { Packs }
import ./stopping
import ./swaps { Swap }

// Sets an award that's known to be within its stock.
pub fn put_award(edit bids: Comparison, cell: Cell, packs: Packs) {
  bids.award(cell, packs) catch _ { panic("a split keeps within the stocks") }
}

// Drops the packs that aren't needed, unless they earn a discount that makes the award cheaper.
pub fn trim(edit bids: Comparison) {
  for cell in bids.quoted_cells() {
    (terms, offer) = (bids.suppliers[cell.supplier].terms, bids.quoted_offer(cell))
    fewest = fewest_needed(bids, cell)
    if fewest == offer.awarded { continue }
    var best = fewest
    for (packs, _) in offer.quote.price_breaks() {
      if fewest < packs <= offer.awarded
          and terms.goods_cost(offer.quote, packs) < terms.goods_cost(offer.quote, best) {
        best = packs
      }
    }

    put_award(edit bids, cell, best)
  }
}

// Makes each move that the grid would mark, unless it touches a lock. Each lowers the full cost, so
// they come to an end. Returns false if the deadline came first.
pub fn take_swaps(edit bids: Comparison, deadline: MonotonicTime) -> Bool {
  loop {
    var has_moved = false
    for chosen in 0..bids.suppliers.size {
      for rival in 0..bids.suppliers.size {
        found = swaps.between(bids, chosen, rival, () => stopping.is_time_up(deadline))
        if stopping.is_time_up(deadline) { return false }
        if found is some(swap) and not touches_lock(swap, bids) {
          make(edit bids, swap)
          trim(edit bids)
          has_moved = true
        }
      }
    }

    if not has_moved { return true }
  }
}

fn touches_lock(swap: Swap, bids: Comparison) -> Bool {
  swap.transfers.any(
    transfer => [swap.chosen, swap.rival].any(
      supplier => bids.quoted_offer(Cell { item: transfer.item, supplier }).is_locked
    )
  )
}

fn make(edit bids: Comparison, swap: Swap) {
  for transfer in swap.transfers {
    to = Cell { item: transfer.item, supplier: swap.rival }
    put_award(edit bids, to, bids.quoted_offer(to).awarded + transfer.added)
    put_award(edit bids, Cell { item: transfer.item, supplier: swap.chosen }, transfer.kept)
  }
}
