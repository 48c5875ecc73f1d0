// Finds the cheaper qualifying offers that were passed over.
//
// A rival's offer qualifies if it arrives by the deadline and has stock left. It's cheaper if
// moving packs to it lowers the full cost, with both suppliers' discounts and delivery charges
// worked out again, and leaves no more of the need unmet.
part proofs/swaps

import ./comparison { Comparison }
import ./mixes { Span }
import ./money { Cents }
import ./quote { Packs, Quote }
import ./rules
import ./supplier { Supplier }

// One item's part in a swap: the chosen supplier keeps `kept` packs, and the rival gets `added`
// more. `saving` is on the goods alone, and may be negative.
pub data Transfer { item: Size, kept: Packs, added: Packs, saving: Cents }

// A way to lower the full cost by `saving`, by moving packs from one supplier to another.
pub data Swap { chosen: Size, rival: Size, transfers: List<Transfer>, saving: Cents }

// An award, and how many of its units a rival would have to replace.
data Award { item: Size, packs: Packs, wanted: i128 }

// A transfer takes packs from an award, and adds some within the rival's stock.
spec fn fits(from: Supplier, to: Supplier, transfer: Transfer) -> Bool {
  transfer.kept < rules.packs_sent(from, transfer.item)
    and rules.offer_for(to, transfer.item) is some(other)
    and other.awarded < other.awarded + transfer.added <= other.quote.stock
}

spec fn are_in_order(moves: [Transfer]) -> Bool {
  every i, earlier in moves {
    every j, later in moves {
      if i < j { earlier.item < later.item }
    }
  }
}

// The rival is another supplier, who is in time, and no item is moved twice.
pub spec fn can_be_made(swap: Swap, bids: Comparison) -> Bool {
  from = bids.suppliers.get(swap.chosen) else return false
  to = bids.suppliers.get(swap.rival) else return false
  swap.chosen != swap.rival
    and to.terms.arrival_day <= bids.heading.deadline
    and swap.transfers.size > 0
    and are_in_order(swap.transfers)
    and every transfer in swap.transfers { fits(from, to, transfer) }
}

// `after` is `before` with the swap's packs moved. Only the reasons may differ otherwise.
pub spec fn is_made(swap: Swap, before: Comparison, after: Comparison) -> Bool {
  after.heading == before.heading
    and after.items == before.items
    and after.suppliers.size == before.suppliers.size
    and every at, was in before.suppliers {
      after.suppliers[at].terms == was.terms and every item in 0..before.items.size {
        rules.offer_for(after.suppliers[at], item)?.quote == rules.offer_for(was, item)?.quote
          and rules.packs_sent(after.suppliers[at], item)
            == packs_after(swap, at, item, rules.packs_sent(was, item))
      }
    }
}

spec fn packs_after(swap: Swap, supplier: Int, item: Int, had: Int) -> Int {
  transfer = swap.transfers.first_where(each => each.item == item) else return had
  if supplier == swap.chosen { return transfer.kept }
  if supplier == swap.rival { had + transfer.added } else { had }
}

// Making the swap lowers the full cost by just what it says, and adds to no shortfall.
pub spec fn is_true(swap: Swap, bids: Comparison) -> Bool {
  opaque

  can_be_made(swap, bids) and swap.saving > 0 and every after: Comparison {
    if is_made(swap, bids, after) {
      rules.full_cost(bids) - rules.full_cost(after) == swap.saving
        and every item in 0..bids.items.size {
          rules.shortfall(after, item) <= rules.shortfall(bids, item)
        }
    }
  }
}

// What the two orders that a swap changes cost in this comparison, before any rounding.
spec fn exact_cost(swap: Swap, bids: Comparison) -> Int {
  from = bids.suppliers.get(swap.chosen) else return 0
  to = bids.suppliers.get(swap.rival) else return 0
  rules.exact_cost(from, to)
}

// Before any rounding, making the swap lowers the cost, and by more than if any one of its awards
// were left where it is.
pub spec fn is_real(swap: Swap, bids: Comparison) -> Bool {
  opaque

  every after: Comparison {
    if is_made(swap, bids, after) {
      exact_cost(swap, after) < exact_cost(swap, bids) and every at in 0..swap.transfers.size {
        every partly: Comparison {
          if is_made(Swap { ..swap, transfers: swap.transfers.without(at) }, bids, partly) {
            exact_cost(swap, after) < exact_cost(swap, partly)
          }
        }
      }
    }
  }
}

// The best swap for each pair of suppliers that has one.
pub fn find(bids: Comparison) -> List<Swap> {
  claim every swap in result { is_true(swap, bids) }

  // No award is marked over a saving that's only rounding.
  claim every swap in result { is_real(swap, bids) }

  var found = List<Swap>()
  for chosen in 0..bids.suppliers.size {
    awards = awards_to(bids, bids.suppliers[chosen])
    for rival, supplier in bids.suppliers {
      if rival == chosen or not supplier.terms.is_on_time(bids.heading.deadline) { continue }
      if best_swap(bids, chosen, rival, awards) is some(swap) {
        proof is_true_if_it_adds_up(swap, bids)
        found.push(swap)
      }
    }
  }

  found
}

// Spare units that only came from rounding up to a whole pack needn't be replaced. A larger surplus
// was ordered on purpose, so a rival has to match it.
fn awards_to(bids: Comparison, chosen: Supplier) -> List<Award> {
  claim are_awards(bids, chosen, result)
  claim every item in 0..chosen.offers.size {
    rules.packs_sent(chosen, item) == 0 or any award in result { award.item == item }
  }

  var awards = List<Award>()
  for item, place in chosen.offers {
    invariant are_awards(bids, chosen, awards) and awards.all(award => award.item < item)

    offer = place else continue
    if offer.awarded == 0 { continue }
    units = offer.awarded_units()
    late_units = if chosen.terms.is_on_time(bids.heading.deadline) { 0 } else { units }
    surplus = bids.units_on_time(item) + late_units - bids.items[item].need
    spare = if 0 < surplus < offer.quote.pack_size { surplus } else { 0 }
    awards.push(Award { item, packs: offer.awarded, wanted: units - spare })
  }

  awards
}

// Awards are moved together, since they'd share the rival's delivery charge. The best swap either
// moves each item whose goods are cheaper there, or the whole order, to save its delivery as well.
fn best_swap(bids: Comparison, chosen: Size, rival: Size, awards: [Award]) -> Swap? {
  proved require chosen < bids.suppliers.size and rival < bids.suppliers.size and chosen != rival
  proved require bids.suppliers[rival].terms.arrival_day <= bids.heading.deadline
  proved require are_awards(bids, bids.suppliers[chosen], awards)
  proved require every item in 0..bids.items.size {
    rules.packs_sent(bids.suppliers[chosen], item) == 0
      or any award in awards { award.item == item }
  }

  claim if result is some(swap) {
    can_be_made(swap, bids) and adds_up(bids, swap) and swap.saving > 0
  }

  (from, to) = (bids.suppliers[chosen], bids.suppliers[rival])
  var cheaper_goods = List<Transfer>(), whole_order = List<Transfer>()
  for at, award in awards {
    invariant are_sound(bids, from, to, cheaper_goods) and are_sound(bids, from, to, whole_order)
    invariant every move in cheaper_goods { at > 0 and move.item <= awards[at - 1].item }
    invariant every move in whole_order { at > 0 and move.item <= awards[at - 1].item }
    invariant whole_order.size <= at
    invariant if whole_order.size == at {
      every i in 0..at { clears(whole_order, awards[i].item) }
    }

    // If the cheaper goods are the whole order, moving that saves at least as much.
    invariant if every i in 0..at { clears(cheaper_goods, awards[i].item) } {
      whole_order.size == at
        and whole_order.sum(move => move.saving) >= cheaper_goods.sum(move => move.saving)
    }

    options = transfers(from, to, award)
    prove every option in options {
      option.item == award.item and is_sound(bids, from, to, option)
    }

    if options.max_by(option => option.saving) is some(best) and best.saving > 0 {
      cheaper_goods.push(best)
    }

    if options.filter(option => option.kept == 0).max_by(option => option.saving) is some(best) {
      whole_order.push(best)
    }
  }

  new_delivery = to.terms.delivery_charge() - to.delivery_cost()
  saving = cheaper_goods.sum(transfer => transfer.saving) - new_delivery
  if not awards.is_empty() and whole_order.size == awards.size {
    whole_saving =
      whole_order.sum(transfer => transfer.saving) + from.delivery_cost() - new_delivery
    if whole_saving > max(saving, 0) {
      return Swap { chosen, rival, transfers: whole_order, saving: whole_saving }
    }
  }

  if saving > 0 { Swap { chosen, rival, transfers: cheaper_goods, saving } } else { none }
}

// The ways worth trying to move an award. They include the cheapest of all, and the cheapest that
// keeps nothing. Costs are rounded, so one that's left out may beat those by a cent.
fn transfers(from: Supplier, to: Supplier, award: Award) -> List<Transfer> {
  // Each can be made within the rival's stock, replaces the units, and saves what it says.
  claim every option in result {
    option.item == award.item
      and from.offers[award.item] is some(before)
      and to.offers[award.item] is some(rival)
      and option.kept < award.packs
      and rival.awarded < rival.awarded + option.added <= rival.quote.stock
      and option.kept * before.quote.pack_size + option.added * rival.quote.pack_size
        >= award.wanted
      and option.saving
        == from.terms.award_cost(before)
          - from.terms.goods_cost(before.quote, option.kept)
          + to.terms.award_cost(rival)
          - to.terms.goods_cost(rival.quote, rival.awarded + option.added)
  }

  own = from.offers[award.item] else panic("an award has an offer")
  other = to.offers[award.item] else return []
  if other.awarded == other.quote.stock { return [] }
  units = Int(award.wanted + other.awarded_units())
  cost = from.terms.award_cost(own) + to.terms.award_cost(other)
  rival_spans = spans_at_one_price(other.quote, other.awarded + 1, other.quote.stock)

  var options = List<Transfer>()
  for own_span in spans_at_one_price(own.quote, 0, award.packs - 1) {
    for rival_span in rival_spans {
      for (kept, rival_packs) in mixes.worth_trying(own_span, rival_span, units) {
        new_cost =
          from.terms.goods_cost(own.quote, kept) + to.terms.goods_cost(other.quote, rival_packs)
        added = rival_packs - other.awarded
        options.push(Transfer { item: award.item, kept, added, saving: cost - new_cost })
      }
    }
  }

  options
}

// Splits these counts of packs wherever a discount begins.
fn spans_at_one_price(quote: Quote, fewest: Packs, most: Packs) -> List<Span> {
  claim every span in result {
    span.pack_size == quote.pack_size and fewest <= span.fewest and span.most <= most
  }

  var spans = List<Span>(), start: Int = fewest
  while start <= most {
    var end = most
    for discount in quote.discounts {
      if start < discount.from_packs <= end { end = discount.from_packs - 1 }
    }

    spans.push(Span { pack_size: quote.pack_size, fewest: start, most: end })
    start = end + 1
  }

  spans
}
