part of swaps

// Why a swap that's worked out item by item changes the whole comparison as it says.

// Each award is listed once, and may leave out only units that no shortfall depends on.
spec fn are_awards(bids: Comparison, from: Supplier, awards: [Award]) -> Bool {
  (every i, earlier in awards {
    every j, later in awards {
      if i < j { earlier.item < later.item }
    }
  }) and (every award in awards { is_award(bids, from, award) })
}

spec fn is_award(bids: Comparison, from: Supplier, award: Award) -> Bool {
  award.packs > 0
    and award.packs == rules.packs_sent(from, award.item)
    and is_enough(bids, from, award.item, award.wanted)
}

// This many units can replace an award without adding to the item's shortfall.
spec fn is_enough(bids: Comparison, from: Supplier, item: Int, units: Int) -> Bool {
  surplus = rules.units_in_time(bids, item) - (bids.items.get(item)?.need else 0)
  from.terms.arrival_day > bids.heading.deadline
    or rules.units_sent(from, item) - units <= max(surplus, 0)
}

spec fn is_sound(bids: Comparison, from: Supplier, to: Supplier, transfer: Transfer) -> Bool {
  own = rules.offer_for(from, transfer.item) else return false
  other = rules.offer_for(to, transfer.item) else return false
  units = transfer.kept * own.quote.pack_size + transfer.added * other.quote.pack_size
  fits(from, to, transfer)
    and is_enough(bids, from, transfer.item, units)
    and transfer.saving
      == rules.goods(from.terms, own.quote, own.awarded)
        - rules.goods(from.terms, own.quote, transfer.kept)
        + rules.goods(to.terms, other.quote, other.awarded)
        - rules.goods(to.terms, other.quote, other.awarded + transfer.added)
}

spec fn are_sound(bids: Comparison, from: Supplier, to: Supplier, moves: [Transfer]) -> Bool {
  are_in_order(moves) and every transfer in moves { is_sound(bids, from, to, transfer) }
}

spec fn clears(moves: [Transfer], item: Int) -> Bool {
  any transfer in moves { transfer.item == item and transfer.kept == 0 }
}

spec fn clears_order(from: Supplier, moves: [Transfer]) -> Bool {
  every item in 0..from.offers.size { rules.packs_sent(from, item) == 0 or clears(moves, item) }
}

// The saving is that on the goods, plus a delivery that's no longer paid, less one that now is.
spec fn adds_up(bids: Comparison, swap: Swap) -> Bool {
  from = bids.suppliers.get(swap.chosen) else return false
  to = bids.suppliers.get(swap.rival) else return false
  saved_delivery = if clears_order(from, swap.transfers) { rules.delivery_paid(from) } else { 0 }
  new_delivery = rules.delivery_charge(to.terms) - rules.delivery_paid(to)
  are_sound(bids, from, to, swap.transfers)
    and swap.saving == swap.transfers.sum(each => each.saving) + saved_delivery - new_delivery
}

proof fn differ_at_two(xs: [Int], ys: [Int], one: Int, other: Int) {
  require xs.size == ys.size, 0 <= one < xs.size, 0 <= other < xs.size, one != other
  require every at in 0..xs.size { at == one or at == other or xs[at] == ys[at] }
  claim xs.sum() - ys.sum() == xs[one] - ys[one] + xs[other] - ys[other]
}

proof fn differ_at_items(xs: [Int], ys: [Int], moves: [Transfer]) {
  require xs.size == ys.size, are_in_order(moves)
  require every move in moves {
    move.item < xs.size and xs[move.item] - ys[move.item] == move.saving
  }

  require every at in 0..xs.size {
    xs[at] == ys[at] or any move in moves { move.item == at }
  }

  claim xs.sum() - ys.sum() == moves.sum(move => move.saving)
  decreases moves.size

  if moves.last() is some(last) {
    differ_at_items(xs, ys.with_item_at(last.item, xs[last.item]), moves[..moves.size - 1])
  }
}

// What each item costs from two suppliers together.
spec fn item_costs(one: Supplier, other: Supplier) -> [Int] {
  range_list(0, one.offers.size).map(item => {
    rules.award_cost(one.terms, rules.offer_for(one, item))
      + rules.award_cost(other.terms, rules.offer_for(other, item))
  })
}

proof fn item_costs_add_up(one: Supplier, other: Supplier) {
  require one.offers.size == other.offers.size
  claim item_costs(one, other).sum() == rules.all_goods(one) + rules.all_goods(other)
}

proof fn saves_on_goods(swap: Swap, before: Comparison, after: Comparison) {
  require can_be_made(swap, before), adds_up(before, swap), is_made(swap, before, after)

  spec from = before.suppliers[swap.chosen]
  spec to = before.suppliers[swap.rival]
  spec new_from = after.suppliers[swap.chosen]
  spec new_to = after.suppliers[swap.rival]
  claim rules.all_goods(from)
      + rules.all_goods(to)
      - rules.all_goods(new_from)
      - rules.all_goods(new_to)
    == swap.transfers.sum(each => each.saving)

  item_costs_add_up(from, to)
  item_costs_add_up(new_from, new_to)
  differ_at_items(item_costs(from, to), item_costs(new_from, new_to), swap.transfers)
}

proof fn changes_deliveries(swap: Swap, before: Comparison, after: Comparison) {
  require can_be_made(swap, before), is_made(swap, before, after)

  spec from = before.suppliers[swap.chosen]
  claim rules.delivery_paid(after.suppliers[swap.chosen])
    == if clears_order(from, swap.transfers) { 0 } else { rules.delivery_paid(from) }
  claim rules.delivery_paid(after.suppliers[swap.rival])
    == rules.delivery_charge(before.suppliers[swap.rival].terms)
}

proof fn same_order(was: Supplier, now: Supplier) {
  require was.terms == now.terms, was.offers.size == now.offers.size
  require every item in 0..was.offers.size {
    rules.offer_for(now, item)?.quote == rules.offer_for(was, item)?.quote
      and rules.packs_sent(now, item) == rules.packs_sent(was, item)
  }

  claim rules.order_total(now) == rules.order_total(was)
}

proof fn saves_what_it_says(swap: Swap, before: Comparison, after: Comparison) {
  require can_be_made(swap, before), adds_up(before, swap), is_made(swap, before, after)
  claim rules.full_cost(before) - rules.full_cost(after) == swap.saving

  saves_on_goods(swap, before, after)
  changes_deliveries(swap, before, after)
  prove every at, was in before.suppliers {
    if at != swap.chosen and at != swap.rival {
      rules.order_total(after.suppliers[at]) == rules.order_total(was)
    }
  } by {
    if at != swap.chosen and at != swap.rival { same_order(was, after.suppliers[at]) }
  }

  // So the full cost changes only by those two orders.
  differ_at_two(
    before.suppliers.map(from => rules.order_total(from)),
    after.suppliers.map(from => rules.order_total(from)),
    swap.chosen,
    swap.rival,
  )
}

proof fn adds_to_no_shortfall(swap: Swap, before: Comparison, after: Comparison, item: Int) {
  require can_be_made(swap, before), adds_up(before, swap), is_made(swap, before, after)
  require 0 <= item < before.items.size
  claim rules.shortfall(after, item) <= rules.shortfall(before, item)

  differ_at_two(
    before.suppliers.map(from => rules.arriving(from, item, before.heading.deadline)),
    after.suppliers.map(from => rules.arriving(from, item, after.heading.deadline)),
    swap.chosen,
    swap.rival,
  )

  spec deadline = before.heading.deadline
  spec from = before.suppliers[swap.chosen]
  spec to = before.suppliers[swap.rival]
  spec new_from = after.suppliers[swap.chosen]
  spec new_to = after.suppliers[swap.rival]
  prove rules.units_in_time(after, item) - rules.units_in_time(before, item)
    == rules.arriving(new_from, item, deadline)
      - rules.arriving(from, item, deadline)
      + rules.units_sent(new_to, item)
      - rules.units_sent(to, item)
  if swap.transfers.first_where(each => each.item == item) is some(transfer) {
    prove is_sound(before, from, to, transfer)
    spec own_size = rules.offer_for(from, item)?.quote.pack_size else 0
    spec other_size = rules.offer_for(to, item)?.quote.pack_size else 0
    prove rules.units_sent(new_from, item) == transfer.kept * own_size
    prove rules.units_sent(new_to, item) == rules.units_sent(to, item) + transfer.added * other_size
    prove transfer.added * other_size >= 0
  } else {
    prove rules.units_sent(new_from, item) == rules.units_sent(from, item)
    prove rules.units_sent(new_to, item) == rules.units_sent(to, item)
  }
}

proof fn is_true_if_it_adds_up(swap: Swap, bids: Comparison) {
  require can_be_made(swap, bids), adds_up(bids, swap), swap.saving > 0
  claim is_true(swap, bids)

  prove every after: Comparison {
    if is_made(swap, bids, after) {
      rules.full_cost(bids) - rules.full_cost(after) == swap.saving
        and every item in 0..bids.items.size {
          rules.shortfall(after, item) <= rules.shortfall(bids, item)
        }
    }
  } by {
    saves_what_it_says(swap, bids, after)
    prove every item in 0..bids.items.size {
      rules.shortfall(after, item) <= rules.shortfall(bids, item)
    } by {
      adds_to_no_shortfall(swap, bids, after, item)
    }
  }
}

// The program never calls this. It shows that entering a swap's awards isn't refused, and gives a
// comparison that `is_true` speaks of, so that claim can't hold for lack of one.
pub fn entered(swap: Swap, bids: Comparison) -> Comparison {
  proved require can_be_made(swap, bids)
  claim succeeds and is_made(swap, bids, result)

  var after = copy bids
  for at, transfer in swap.transfers {
    invariant is_made(Swap { ..swap, transfers: swap.transfers[..at] }, bids, after)

    rival_cell = comparison.Cell { item: transfer.item, supplier: swap.rival }
    had = bids.offer(rival_cell)?.awarded else 0
    after.award(comparison.Cell { item: transfer.item, supplier: swap.chosen }, transfer.kept)
    after.award(rival_cell, had + transfer.added)
  }

  after
}
