// A comparison together with the offers that it passes over, and whether each has its reason.
import ./comparison { Cell, Comparison }
import ./money { Cents }
import ./offer { Words }
import ./quote { Packs }
import ./rules
import ./swaps { Swap, Transfer }

// A swap as one award sees it. `saving` takes moving `other_awards` more of the same supplier's.
pub data Alternative { rival: Text, kept: Packs, added: Packs, other_awards: Size, saving: Cents }

// Nothing changes a Review, so what was found always belongs to its comparison.
pub type Review { pub readonly bids: Comparison, passed_over: Map<Cell, List<Alternative>> }
  // Each award in a swap that's found is marked with that swap.
  claim every swap in swaps.find(@bids) {
    every transfer in swap.transfers { is_marked(@passed_over, @bids, swap, transfer) }
  }

  // Nothing else is marked, so all that's shown is true of some move.
  claim every cell, listed in @passed_over {
    every alternative in listed { is_found(alternative, cell, @bids, swaps.find(@bids)) }
  }

spec fn tells_of(
  alternative: Alternative,
  bids: Comparison,
  swap: Swap,
  transfer: Transfer,
) -> Bool {
  alternative.rival == bids.suppliers.get(swap.rival)?.terms.name
    and alternative.kept == transfer.kept
    and alternative.added == transfer.added
    and alternative.other_awards + 1 == swap.transfers.size
    and alternative.saving == swap.saving
}

spec fn is_marked(
  marks: Map<Cell, List<Alternative>>,
  bids: Comparison,
  swap: Swap,
  transfer: Transfer,
) -> Bool {
  marks.get(Cell { item: transfer.item, supplier: swap.chosen }) is some(listed)
    and any alternative in listed { tells_of(alternative, bids, swap, transfer) }
}

spec fn is_found(alternative: Alternative, cell: Cell, bids: Comparison, found: [Swap]) -> Bool {
  any swap in found {
    swap.chosen == cell.supplier and any transfer in swap.transfers {
      transfer.item == cell.item and tells_of(alternative, bids, swap, transfer)
    }
  }
}

pub fn Review.new(take bids: Comparison) -> Review {
  claim result.bids == old bids

  var passed_over = Map<Cell, List<Alternative>>()
  spec found = swaps.find(bids)
  best_first = swaps.find(bids).sorted_by(swap => -swap.saving)
  for at, swap in best_first {
    invariant every done in best_first[..at] {
      every transfer in done.transfers { is_marked(passed_over, bids, done, transfer) }
    }

    invariant every cell, listed in passed_over {
      every alternative in listed { is_found(alternative, cell, bids, found) }
    }

    for step, transfer in swap.transfers {
      invariant every done in best_first[..at] {
        every each in done.transfers { is_marked(passed_over, bids, done, each) }
      }

      invariant every each in swap.transfers[..step] { is_marked(passed_over, bids, swap, each) }
      invariant every marked, listed in passed_over {
        every alternative in listed { is_found(alternative, marked, bids, found) }
      }

      cell = Cell { item: transfer.item, supplier: swap.chosen }
      passed_over.get_or_insert(cell, []).push(Alternative {
        rival: bids.suppliers[swap.rival].terms.name,
        kept: transfer.kept,
        added: transfer.added,
        other_awards: swap.transfers.size - 1,
        saving: swap.saving,
      })
    }
  }

  Review { bids, passed_over }
}

// The greatest saving comes first.
pub fn Review.alternatives(self, cell: Cell) -> [Alternative] {
  claim result == (@passed_over.get(cell) else [])

  if @passed_over.get(cell) is some(found) { found } else { [] }
}

// The reason for an award, provided that it was written with all of its cheaper rivals in view.
pub fn Review.current_reason(self, cell: Cell) -> Words? {
  claim if result is some(text) { rules.offer_in(@bids, cell)?.reason?.text == text }

  reason = try @bids.offer(cell)?.reason
  if @alternatives(cell).all(each => reason.rivals.has(each.rival)) { reason.text } else { none }
}

pub fn Review.needs_reason(self, cell: Cell) -> Bool {
  claim result == any alternative in @alternatives(cell) {
    not (@bids.offer(cell)?.reason is some(reason) and reason.rivals.has(alternative.rival))
  }

  not @alternatives(cell).is_empty() and @current_reason(cell) is none
}

// The awards that still need a reason, in reading order.
pub fn Review.unexplained(self) -> List<Cell> {
  claim every cell: Cell { result.has(cell) == @needs_reason(cell) }

  @passed_over.keys()
    .filter(cell => @needs_reason(cell))
    .sorted_by(cell => (cell.item, cell.supplier))
}

// The comparison with this as the reason for passing over an award's present rivals.
pub fn Review.with_reason(self, cell: Cell, text: Words) -> Comparison {
  claim rules.offer_in(result, cell)?.reason is some(reason)
    and reason.text == text
    and reason.rivals == @alternatives(cell).map(each => each.rival)
  claim rules.differs_only_in(cell, @bids, result)

  var bids = copy @bids
  bids.give_reason(cell, offer.Reason { text, rivals: @alternatives(cell).map(each => each.rival) })
  bids
}

// For example, "Coast saves 1,600.00 USD: add 60 packs there and keep 80 here."
pub fn Alternative.describe(self, currency: Str) -> Text {
  added = @added.with_noun("pack", "packs")
  kept = if @kept == 0 { "none" } else { @kept.with_commas() }
  others = @other_awards.with_noun("other award", "other awards")
  together = if @other_awards == 0 { "" } else { ", moving {others} too" }
  saving = money.cents_text(@saving)
  "{@rival} saves {saving} {currency}: add {added} there and keep {kept} here{together}."
}
