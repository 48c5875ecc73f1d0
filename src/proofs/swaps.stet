part of swaps

// Why a swap that's worked out item by item changes the whole comparison as it says.

// Each award is listed once, and may leave out only units that no shortfall depends on.
spec fn are_awards(bids: Comparison, from: Supplier, awards: [Award]) -> Bool {
  (every i, earlier in awards {
    every j, later in awards {
      if i < j { earlier.item < later.item }
    }
  }) and (every award in awards { is_award(bids, from, award) })
}

spec fn is_award(bids: Comparison, from: Supplier, award: Award) -> Bool {
  award.packs > 0
    and award.packs == rules.packs_sent(from, award.item)
    and is_enough(bids, from, award.item, award.wanted)
}

// This many units can replace an award without adding to the item's shortfall.
spec fn is_enough(bids: Comparison, from: Supplier, item: Int, units: Int) -> Bool {
  surplus = rules.units_in_time(bids, item) - (bids.items.get(item)?.need else 0)
  from.terms.arrival_day > bids.heading.deadline
    or rules.units_sent(from, item) - units <= max(surplus, 0)
}

spec fn is_sound(bids: Comparison, from: Supplier, to: Supplier, transfer: Transfer) -> Bool {
  own = rules.offer_for(from, transfer.item) else return false
  other = rules.offer_for(to, transfer.item) else return false
  units = transfer.kept * own.quote.pack_size + transfer.added * other.quote.pack_size
  fits(from, to, transfer)
    and is_enough(bids, from, transfer.item, units)
    and is_priced(from, to, transfer)
}

// The transfer's saving is right, both as it's shown and before rounding.
spec fn is_priced(from: Supplier, to: Supplier, transfer: Transfer) -> Bool {
  own = rules.offer_for(from, transfer.item) else return false
  other = rules.offer_for(to, transfer.item) else return false
  transfer.saving.shown
      == rules.goods(from.terms, own.quote, own.awarded)
        - rules.goods(from.terms, own.quote, transfer.kept)
        + rules.goods(to.terms, other.quote, other.awarded)
        - rules.goods(to.terms, other.quote, other.awarded + transfer.added)
    and transfer.saving.exact(parts_for(from, to)) == exact_saving(from, to, transfer)
}

// How much less a supplier is paid for an item, in their own currency, if they send these packs.
spec fn paid_less(from: Supplier, item: Int, packs: Int) -> Int {
  own = rules.offer_for(from, item) else return 0
  rules.exact_goods(own.quote, own.awarded) - rules.exact_goods(own.quote, packs)
}

spec fn own_part(from: Supplier, move: Transfer) -> Int { paid_less(from, move.item, move.kept) }

spec fn rival_part(to: Supplier, move: Transfer) -> Int {
  paid_less(to, move.item, rules.packs_sent(to, move.item) + move.added)
}

spec fn worth(amount: Int, from: Supplier, other: Supplier) -> Int {
  rules.worth(amount, from.terms.rate, other.terms.rate)
}

spec fn exact_saving(from: Supplier, to: Supplier, move: Transfer) -> Int {
  worth(own_part(from, move), from, to) + worth(rival_part(to, move), to, from)
}

spec fn are_before(moves: [Transfer], awards: [Award], at: Int) -> Bool {
  every move in moves { 0 < at <= awards.size and move.item <= awards[at - 1].item }
}

spec fn are_sound(bids: Comparison, from: Supplier, to: Supplier, moves: [Transfer]) -> Bool {
  are_in_order(moves) and every transfer in moves { is_sound(bids, from, to, transfer) }
}

spec fn clears(moves: [Transfer], item: Int) -> Bool {
  any transfer in moves { transfer.item == item and transfer.kept == 0 }
}

spec fn clears_order(from: Supplier, moves: [Transfer]) -> Bool {
  every item in 0..from.offers.size { rules.packs_sent(from, item) == 0 or clears(moves, item) }
}

// The saving is that on the goods, plus a delivery that's no longer paid, less one that now is.
spec fn shown_total(from: Supplier, to: Supplier, moves: [Transfer]) -> Int {
  saved_delivery = if clears_order(from, moves) { rules.delivery_paid(from) } else { 0 }
  added_delivery = rules.delivery_charge(to.terms) - rules.delivery_paid(to)
  moves.sum(each => each.saving.shown) + saved_delivery - added_delivery
}

spec fn adds_up(bids: Comparison, swap: Swap) -> Bool {
  from = bids.suppliers.get(swap.chosen) else return false
  to = bids.suppliers.get(swap.rival) else return false
  are_sound(bids, from, to, swap.transfers) and swap.saving == shown_total(from, to, swap.transfers)
}

spec fn exact_saved_delivery(from: Supplier, to: Supplier, moves: [Transfer]) -> Int {
  if clears_order(from, moves) { worth(rules.exact(from.terms.delivery), from, to) } else { 0 }
}

// What the moves save together before rounding, if there are any.
spec fn exact_total(from: Supplier, to: Supplier, moves: [Transfer]) -> Int {
  moves.sum(move => exact_saving(from, to, move))
    + exact_saved_delivery(from, to, moves)
    - if rules.is_used(to) { 0 } else { worth(rules.exact(to.terms.delivery), to, from) }
}

// Before rounding, the moves save something, and none costs as much as it helps to save.
spec fn each_helps(from: Supplier, to: Supplier, moves: [Transfer]) -> Bool {
  exact_total(from, to, moves) > 0 and every move in moves {
    exact_saving(from, to, move) + exact_saved_delivery(from, to, moves) > 0
  }
}

spec fn is_cheaper(bids: Comparison, swap: Swap) -> Bool {
  can_be_made(swap, bids)
    and adds_up(bids, swap)
    and swap.saving > 0
    and each_helps(bids.suppliers[swap.chosen], bids.suppliers[swap.rival], swap.transfers)
}

proof fn clears_if_whole(
  bids: Comparison,
  from: Supplier,
  to: Supplier,
  awards: [Award],
  moves: [Transfer],
) {
  require are_awards(bids, from, awards), are_sound(bids, from, to, moves)
  require every item in 0..from.offers.size {
    rules.packs_sent(from, item) == 0 or any award in awards { award.item == item }
  }

  claim clears_order(from, moves)
    == (moves.size == awards.size and every move in moves { move.kept == 0 })

  pigeonhole(moves, move => Int(move.item), awards.map(award => Int(award.item)))
  if clears_order(from, moves) {
    pigeonhole(awards, award => Int(award.item), moves.map(move => Int(move.item)))
  }
}

proof fn total_is_exact(from: Supplier, to: Supplier, moves: [Transfer]) {
  spec parts = parts_for(from, to)

  require every move in moves { move.saving.exact(parts) == exact_saving(from, to, move) }

  claim moves.sum(move => move.saving.shown) * parts - moves.sum(move => move.saving.rounding)
    == moves.sum(move => exact_saving(from, to, move))

  decreases moves.size

  if moves.size > 0 { total_is_exact(from, to, moves[..moves.size - 1]) }
}

proof fn differ_at_two(xs: [Int], ys: [Int], one: Int, other: Int) {
  require xs.size == ys.size, 0 <= one < xs.size, 0 <= other < xs.size, one != other
  require every at in 0..xs.size { at == one or at == other or xs[at] == ys[at] }
  claim xs.sum() - ys.sum() == xs[one] - ys[one] + xs[other] - ys[other]
}

proof fn differ_at_items(xs: [Int], ys: [Int], moves: [Transfer], change: fn(Transfer) -> Int) {
  require xs.size == ys.size, are_in_order(moves)
  require every move in moves {
    move.item < xs.size and xs[move.item] - ys[move.item] == change(move)
  }

  require every at in 0..xs.size {
    xs[at] == ys[at] or any move in moves { move.item == at }
  }

  claim xs.sum() - ys.sum() == moves.sum(change)
  decreases moves.size

  if moves.last() is some(last) {
    differ_at_items(xs, ys.with_item_at(last.item, xs[last.item]), moves[..moves.size - 1], change)
  }
}

// What each item costs from two suppliers together.
spec fn item_costs(one: Supplier, other: Supplier) -> [Int] {
  range_list(0, one.offers.size).map(item => {
    rules.award_cost(one.terms, rules.offer_for(one, item))
      + rules.award_cost(other.terms, rules.offer_for(other, item))
  })
}

proof fn item_costs_add_up(one: Supplier, other: Supplier) {
  require one.offers.size == other.offers.size
  claim item_costs(one, other).sum() == rules.all_goods(one) + rules.all_goods(other)
}

proof fn saves_on_goods(swap: Swap, before: Comparison, after: Comparison) {
  require can_be_made(swap, before), adds_up(before, swap), is_made(swap, before, after)

  spec from = before.suppliers[swap.chosen]
  spec to = before.suppliers[swap.rival]
  spec new_from = after.suppliers[swap.chosen]
  spec new_to = after.suppliers[swap.rival]
  claim rules.all_goods(from)
      + rules.all_goods(to)
      - rules.all_goods(new_from)
      - rules.all_goods(new_to)
    == swap.transfers.sum(each => each.saving.shown)

  item_costs_add_up(from, to)
  item_costs_add_up(new_from, new_to)
  differ_at_items(
    item_costs(from, to),
    item_costs(new_from, new_to),
    swap.transfers,
    each => each.saving.shown,
  )
}

proof fn changes_deliveries(swap: Swap, before: Comparison, after: Comparison) {
  require can_be_made(swap, before), is_made(swap, before, after)

  spec from = before.suppliers[swap.chosen]
  claim rules.is_used(from) and rules.is_used(after.suppliers[swap.rival])
  claim rules.is_used(after.suppliers[swap.chosen]) == not clears_order(from, swap.transfers)
}

proof fn same_order(was: Supplier, now: Supplier) {
  require was.terms == now.terms, was.offers.size == now.offers.size
  require every item in 0..was.offers.size {
    rules.offer_for(now, item)?.quote == rules.offer_for(was, item)?.quote
      and rules.packs_sent(now, item) == rules.packs_sent(was, item)
  }

  claim rules.order_total(now) == rules.order_total(was)
  claim rules.exact_order(now) == rules.exact_order(was)
}

proof fn saves_what_it_says(swap: Swap, before: Comparison, after: Comparison) {
  require can_be_made(swap, before), adds_up(before, swap), is_made(swap, before, after)
  claim rules.full_cost(before) - rules.full_cost(after) == swap.saving

  saves_on_goods(swap, before, after)
  changes_deliveries(swap, before, after)
  prove every at, was in before.suppliers {
    if at != swap.chosen and at != swap.rival {
      rules.order_total(after.suppliers[at]) == rules.order_total(was)
    }
  } by {
    if at != swap.chosen and at != swap.rival { same_order(was, after.suppliers[at]) }
  }

  // So the full cost changes only by those two orders.
  differ_at_two(
    before.suppliers.map(from => rules.order_total(from)),
    after.suppliers.map(from => rules.order_total(from)),
    swap.chosen,
    swap.rival,
  )
}

proof fn adds_to_no_shortfall(swap: Swap, before: Comparison, after: Comparison, item: Int) {
  require can_be_made(swap, before), adds_up(before, swap), is_made(swap, before, after)
  require 0 <= item < before.items.size
  claim rules.shortfall(after, item) <= rules.shortfall(before, item)

  differ_at_two(
    before.suppliers.map(from => rules.arriving(from, item, before.heading.deadline)),
    after.suppliers.map(from => rules.arriving(from, item, after.heading.deadline)),
    swap.chosen,
    swap.rival,
  )

  spec deadline = before.heading.deadline
  spec from = before.suppliers[swap.chosen]
  spec to = before.suppliers[swap.rival]
  spec new_from = after.suppliers[swap.chosen]
  spec new_to = after.suppliers[swap.rival]
  prove rules.units_in_time(after, item) - rules.units_in_time(before, item)
    == rules.arriving(new_from, item, deadline)
      - rules.arriving(from, item, deadline)
      + rules.units_sent(new_to, item)
      - rules.units_sent(to, item)
  if swap.transfers.first_where(each => each.item == item) is some(transfer) {
    prove is_sound(before, from, to, transfer)
    spec own_size = rules.offer_for(from, item)?.quote.pack_size else 0
    spec other_size = rules.offer_for(to, item)?.quote.pack_size else 0
    prove rules.units_sent(new_from, item) == transfer.kept * own_size
    prove rules.units_sent(new_to, item) == rules.units_sent(to, item) + transfer.added * other_size
    prove transfer.added * other_size >= 0
  } else {
    prove rules.units_sent(new_from, item) == rules.units_sent(from, item)
    prove rules.units_sent(new_to, item) == rules.units_sent(to, item)
  }
}

proof fn is_true_if_it_adds_up(swap: Swap, bids: Comparison) {
  require can_be_made(swap, bids), adds_up(bids, swap), swap.saving > 0
  claim is_true(swap, bids)

  prove every after: Comparison {
    if is_made(swap, bids, after) {
      rules.full_cost(bids) - rules.full_cost(after) == swap.saving
        and every item in 0..bids.items.size {
          rules.shortfall(after, item) <= rules.shortfall(bids, item)
        }
    }
  } by {
    saves_what_it_says(swap, bids, after)
    prove every item in 0..bids.items.size {
      rules.shortfall(after, item) <= rules.shortfall(bids, item)
    } by {
      adds_to_no_shortfall(swap, bids, after, item)
    }
  }
}

spec fn exact_awards(from: Supplier) -> [Int] { from.offers.map(place => rules.exact_award(place)) }

proof fn worth_adds_up(from: Supplier, to: Supplier, moves: [Transfer]) {
  claim moves.sum(move => exact_saving(from, to, move))
    == worth(moves.sum(move => own_part(from, move)), from, to)
      + worth(moves.sum(move => rival_part(to, move)), to, from)
  decreases moves.size

  if moves.size > 0 { worth_adds_up(from, to, moves[..moves.size - 1]) }
}

proof fn changes_own_order(swap: Swap, before: Comparison, after: Comparison, from: Supplier) {
  require can_be_made(swap, before), is_made(swap, before, after)
  require from == before.suppliers[swap.chosen]

  spec new_from = after.suppliers[swap.chosen]
  claim rules.exact_order(from) - rules.exact_order(new_from)
    == swap.transfers.sum(move => own_part(from, move))
      + if clears_order(from, swap.transfers) { rules.exact(from.terms.delivery) } else { 0 }

  changes_deliveries(swap, before, after)
  differ_at_items(
    exact_awards(from),
    exact_awards(new_from),
    swap.transfers,
    move => own_part(from, move),
  )
}

proof fn changes_rival_order(swap: Swap, before: Comparison, after: Comparison, to: Supplier) {
  require can_be_made(swap, before), is_made(swap, before, after)
  require to == before.suppliers[swap.rival]

  spec new_to = after.suppliers[swap.rival]
  claim rules.exact_order(to) - rules.exact_order(new_to)
    == swap.transfers.sum(move => rival_part(to, move))
      - if rules.is_used(to) { 0 } else { rules.exact(to.terms.delivery) }

  changes_deliveries(swap, before, after)
  differ_at_items(
    exact_awards(to),
    exact_awards(new_to),
    swap.transfers,
    move => rival_part(to, move),
  )
}

proof fn saves_exactly(swap: Swap, before: Comparison, after: Comparison) {
  require can_be_made(swap, before), is_made(swap, before, after)

  spec from = before.suppliers[swap.chosen]
  spec to = before.suppliers[swap.rival]
  claim exact_cost(swap, before) - exact_cost(swap, after) == exact_total(from, to, swap.transfers)

  changes_own_order(swap, before, after, from)
  changes_rival_order(swap, before, after, to)
  worth_adds_up(from, to, swap.transfers)
}

proof fn saves_less_without(swap: Swap, at: Int, before: Comparison, partly: Comparison) {
  spec rest = Swap { ..swap, transfers: swap.transfers.without(at) }

  require is_cheaper(before, swap), 0 <= at < swap.transfers.size
  require is_made(rest, before, partly)

  spec from = before.suppliers[swap.chosen]
  spec to = before.suppliers[swap.rival]
  claim exact_cost(swap, before) - exact_cost(swap, partly) < exact_total(from, to, swap.transfers)

  if swap.transfers.size == 1 {
    same_order(from, partly.suppliers[swap.chosen])
    same_order(to, partly.suppliers[swap.rival])
  } else {
    saves_exactly(rest, before, partly)
    sum_without(swap.transfers, at, move => exact_saving(from, to, move))
    prove not clears(rest.transfers, swap.transfers[at].item)
    prove not clears_order(from, rest.transfers)
  }
}

proof fn is_real_if_each_helps(swap: Swap, bids: Comparison) {
  require is_cheaper(bids, swap)
  claim is_real(swap, bids)

  spec saved = exact_total(bids.suppliers[swap.chosen], bids.suppliers[swap.rival], swap.transfers)
  prove every after: Comparison {
    if is_made(swap, bids, after) { exact_cost(swap, bids) - exact_cost(swap, after) == saved }
  } by {
    saves_exactly(swap, bids, after)
  }

  prove every at in 0..swap.transfers.size {
    every partly: Comparison {
      if is_made(Swap { ..swap, transfers: swap.transfers.without(at) }, bids, partly) {
        exact_cost(swap, bids) - exact_cost(swap, partly) < saved
      }
    }
  } by {
    saves_less_without(swap, at, bids, partly)
  }
}

// The program never calls this. It shows that entering a swap's awards isn't refused, and gives a
// comparison that `is_true` speaks of, so that claim can't hold for lack of one.
pub fn entered(swap: Swap, bids: Comparison) -> Comparison {
  proved require can_be_made(swap, bids)
  claim succeeds and is_made(swap, bids, result)

  var after = copy bids
  for at, transfer in swap.transfers {
    invariant is_made(Swap { ..swap, transfers: swap.transfers[..at] }, bids, after)

    rival_cell = comparison.Cell { item: transfer.item, supplier: swap.rival }
    had = bids.offer(rival_cell)?.awarded else 0
    after.award(comparison.Cell { item: transfer.item, supplier: swap.chosen }, transfer.kept)
    after.award(rival_cell, had + transfer.added)
  }

  after
}
