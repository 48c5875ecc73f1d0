// Finds the cheaper qualifying offers that were passed over.
//
// A rival's offer qualifies if it arrives by the deadline and has stock left. It's cheaper if
// moving packs to it lowers the full cost, both as it's shown and before any rounding, and leaves
// no more of the need unmet. Both suppliers' discounts and delivery charges are worked out again.
part proofs/swaps

import ./comparison { Comparison }
import ./figure { Figure, Parts }
import ./mixes { Span }
import ./money { Cents }
import ./quote { Packs, Quote }
import ./rules
import ./supplier { Supplier }

// One item's part in a swap: the chosen supplier keeps `kept` packs, and the rival gets `added`
// more. `saving` is on the goods alone, and may be negative.
pub data Transfer { item: Size, kept: Packs, added: Packs, saving: Figure }

// A way to lower the full cost by `saving`, by moving packs from one supplier to another.
pub data Swap { chosen: Size, rival: Size, transfers: List<Transfer>, saving: Cents }

// An award, and how many of its units a rival would have to replace.
data Award { item: Size, packs: Packs, wanted: i128 }

// A transfer takes packs from an award, and adds some within the rival's stock.
spec fn fits(from: Supplier, to: Supplier, transfer: Transfer) -> Bool {
  transfer.kept < rules.packs_sent(from, transfer.item)
    and rules.offer_for(to, transfer.item) is some(other)
    and other.awarded < other.awarded + transfer.added <= other.quote.stock
}

spec fn are_in_order(moves: [Transfer]) -> Bool {
  every i, earlier in moves {
    every j, later in moves {
      if i < j { earlier.item < later.item }
    }
  }
}

// The rival is another supplier, who is in time, and no item is moved twice.
pub spec fn can_be_made(swap: Swap, bids: Comparison) -> Bool {
  from = bids.suppliers.get(swap.chosen) else return false
  to = bids.suppliers.get(swap.rival) else return false
  swap.chosen != swap.rival
    and to.terms.arrival_day <= bids.heading.deadline
    and swap.transfers.size > 0
    and are_in_order(swap.transfers)
    and every transfer in swap.transfers { fits(from, to, transfer) }
}

// `after` is `before` with the swap's packs moved. Only the reasons may differ otherwise.
pub spec fn is_made(swap: Swap, before: Comparison, after: Comparison) -> Bool {
  after.heading == before.heading
    and after.items == before.items
    and after.suppliers.size == before.suppliers.size
    and every at, was in before.suppliers {
      after.suppliers[at].terms == was.terms and every item in 0..before.items.size {
        rules.offer_for(after.suppliers[at], item)?.quote == rules.offer_for(was, item)?.quote
          and rules.packs_sent(after.suppliers[at], item)
            == packs_after(swap, at, item, rules.packs_sent(was, item))
      }
    }
}

spec fn packs_after(swap: Swap, supplier: Int, item: Int, had: Int) -> Int {
  transfer = swap.transfers.first_where(each => each.item == item) else return had
  if supplier == swap.chosen { return transfer.kept }
  if supplier == swap.rival { had + transfer.added } else { had }
}

// Making the swap lowers the full cost by just what it says, and adds to no shortfall.
pub spec fn is_true(swap: Swap, bids: Comparison) -> Bool {
  opaque

  can_be_made(swap, bids) and swap.saving > 0 and every after: Comparison {
    if is_made(swap, bids, after) {
      rules.full_cost(bids) - rules.full_cost(after) == swap.saving
        and every item in 0..bids.items.size {
          rules.shortfall(after, item) <= rules.shortfall(bids, item)
        }
    }
  }
}

// What the two orders that a swap changes cost in this comparison, before any rounding.
spec fn exact_cost(swap: Swap, bids: Comparison) -> Int {
  from = bids.suppliers.get(swap.chosen) else return 0
  to = bids.suppliers.get(swap.rival) else return 0
  rules.exact_cost(from, to)
}

// Before any rounding, making the swap lowers the cost, and by more than if any one of its awards
// were left where it is.
pub spec fn is_real(swap: Swap, bids: Comparison) -> Bool {
  opaque

  every after: Comparison {
    if is_made(swap, bids, after) {
      exact_cost(swap, after) < exact_cost(swap, bids) and every at in 0..swap.transfers.size {
        every partly: Comparison {
          if is_made(Swap { ..swap, transfers: swap.transfers.without(at) }, bids, partly) {
            exact_cost(swap, after) < exact_cost(swap, partly)
          }
        }
      }
    }
  }
}

// The best swap for each pair of suppliers that has one.
pub fn find(bids: Comparison) -> List<Swap> {
  claim every swap in result { is_true(swap, bids) }

  // No award is marked over a saving that's only rounding.
  claim every swap in result { is_real(swap, bids) }

  var found = List<Swap>()
  for chosen in 0..bids.suppliers.size {
    awards = awards_to(bids, bids.suppliers[chosen])
    for rival, supplier in bids.suppliers {
      if rival == chosen or not supplier.terms.is_on_time(bids.heading.deadline) { continue }
      if best_swap(bids, chosen, rival, awards, () => false) is some(swap) {
        proof is_true_if_it_adds_up(swap, bids)
        proof is_real_if_each_helps(swap, bids)
        found.push(swap)
      }
    }
  }

  found
}

// The swap that `find` has for this pair, for a caller who may not have time for them all. With
// hundreds of discounts a quote even one pair takes minutes, so once the time is up it settles for
// what it has found, and may miss a swap.
pub fn between(bids: Comparison, chosen: Size, rival: Size, is_time_up: fn() -> Bool) -> Swap? {
  require chosen < bids.suppliers.size and rival < bids.suppliers.size

  if rival == chosen or not bids.suppliers[rival].terms.is_on_time(bids.heading.deadline) {
    return none
  }

  best_swap(bids, chosen, rival, awards_to(bids, bids.suppliers[chosen]), is_time_up)
}

// Spare units that only came from rounding up to a whole pack needn't be replaced. A larger surplus
// was ordered on purpose, so a rival has to match it.
fn awards_to(bids: Comparison, chosen: Supplier) -> List<Award> {
  claim are_awards(bids, chosen, result)
  claim every item in 0..chosen.offers.size {
    rules.packs_sent(chosen, item) == 0 or any award in result { award.item == item }
  }

  var awards = List<Award>()
  for item, place in chosen.offers {
    invariant are_awards(bids, chosen, awards) and awards.all(award => award.item < item)

    offer = place else continue
    if offer.awarded == 0 { continue }
    units = offer.awarded_units()
    late_units = if chosen.terms.is_on_time(bids.heading.deadline) { 0 } else { units }
    surplus = bids.units_on_time(item) + late_units - bids.items[item].need
    spare = if 0 < surplus < offer.quote.pack_size { surplus } else { 0 }
    awards.push(Award { item, packs: offer.awarded, wanted: units - spare })
  }

  awards
}

// Of the moves that are cheaper, the one that shows the greatest saving.
fn best_swap(
  bids: Comparison,
  chosen: Size,
  rival: Size,
  awards: [Award],
  is_time_up: fn() -> Bool,
) -> Swap? {
  proved require chosen < bids.suppliers.size and rival < bids.suppliers.size and chosen != rival
  proved require bids.suppliers[rival].terms.arrival_day <= bids.heading.deadline
  proved require are_awards(bids, bids.suppliers[chosen], awards)
  proved require every item in 0..bids.items.size {
    rules.packs_sent(bids.suppliers[chosen], item) == 0
      or any award in awards { award.item == item }
  }

  claim if result is some(swap) { is_cheaper(bids, swap) }

  (from, to) = (bids.suppliers[chosen], bids.suppliers[rival])
  var best: Swap? = none
  for moves in candidates(bids, from, to, awards, is_time_up) {
    is_whole = moves.size == awards.size and moves.all(move => move.kept == 0)
    proof clears_if_whole(bids, from, to, awards, moves)
    if real_saving(from, to, moves, is_whole) is some(saving) and saving > (best?.saving else 0) {
      best = Swap { chosen, rival, transfers: moves, saving }
    }
  }

  best
}

// The saving that these moves show. It's none unless they save before rounding, and would save less
// without any one of them. Leaving one out of a whole order brings its delivery back.
fn real_saving(from: Supplier, to: Supplier, moves: [Transfer], is_whole: Bool) -> Cents? {
  proved require every move in moves { fits(from, to, move) and is_priced(from, to, move) }
  proved require is_whole == clears_order(from, moves)
  claim (result is not none) == (moves.size > 0 and each_helps(from, to, moves))
  claim if result is some(saving) { saving == shown_total(from, to, moves) }

  parts = parts_for(from, to)
  saved_delivery = if is_whole { delivery(from, to) } else { figure.zero }
  saving = total(moves).plus(saved_delivery).minus(new_delivery(from, to))
  proof total_is_exact(from, to, moves)
  prove saved_delivery.exact(parts) == exact_saved_delivery(from, to, moves)
  prove saving.exact(parts) == exact_total(from, to, moves)
  if moves.is_empty() or not saving.is_real(parts) { return none }
  if moves.all(move => move.saving.plus(saved_delivery).is_real(parts)) {
    saving.shown
  } else {
    none
  }
}

// Awards are moved together, since they'd share the rival's delivery charge. The best swap either
// moves each item whose goods are cheaper there, or the whole order, to save its delivery as well.
// The goods that show the most may not really cover the rival's delivery, so those that save the
// most before rounding are tried too.
fn candidates(
  bids: Comparison,
  from: Supplier,
  to: Supplier,
  awards: [Award],
  is_time_up: fn() -> Bool,
) -> List<List<Transfer>> {
  proved require are_awards(bids, from, awards)
  claim every moves in result { are_sound(bids, from, to, moves) }

  parts = parts_for(from, to)
  var best_shown = List<Transfer>(), best_exact = List<Transfer>(), whole_order = List<Transfer>()
  for at, award in awards {
    invariant are_sound(bids, from, to, best_shown) and are_before(best_shown, awards, at)
    invariant are_sound(bids, from, to, best_exact) and are_before(best_exact, awards, at)
    invariant are_sound(bids, from, to, whole_order) and are_before(whole_order, awards, at)

    options = transfers(from, to, award, is_time_up)
    prove every option in options {
      option.item == award.item and is_sound(bids, from, to, option)
    }

    real = options.filter(option => option.saving.is_real(parts))
    if real.max_by(option => option.saving.shown_key()) is some(best) and best.saving.shown > 0 {
      best_shown.push(best)
    }

    if real.max_by(option => option.saving.exact_key(parts)) is some(best) { best_exact.push(best) }
    clearing = options.filter(option => option.kept == 0)
    if clearing.max_by(option => option.saving.shown_key()) is some(best) { whole_order.push(best) }
  }

  [best_shown, without_needless(best_exact, new_delivery(from, to), parts), whole_order]
}

// Leaves out the moves that show no saving, the worst first, while the rest really cover `charge`.
fn without_needless(moves: [Transfer], charge: Figure, parts: Parts) -> List<Transfer> {
  claim every move in result { moves.has(move) }
  claim if are_in_order(moves) { are_in_order(result) }

  var needless = Set<Size>(), saving = total(moves).minus(charge)
  unseen = moves.filter(move => move.saving.shown <= 0)
  for move in unseen.sorted_by(move => (move.saving.shown, move.saving.exact_key(parts))) {
    if saving.minus(move.saving).is_real(parts) {
      saving = saving.minus(move.saving)
      needless.add(move.item)
    }
  }

  moves.filter(move => not needless.has(move.item))
}

fn total(moves: [Transfer]) -> Figure {
  Figure {
    shown: moves.sum(move => move.saving.shown),
    rounding: moves.sum(move => move.saving.rounding),
  }
}

fn parts_for(one: Supplier, other: Supplier) -> Parts {
  figure.parts_for(one.terms.rate, other.terms.rate)
}

// What one item costs from two suppliers together, with so many packs at each of their quotes.
fn item_cost(
  from: Supplier,
  own: Quote,
  kept: Packs,
  to: Supplier,
  other: Quote,
  packs: Packs,
) -> Figure {
  claim result.shown == rules.goods(from.terms, own, kept) + rules.goods(to.terms, other, packs)
  claim result.exact(parts_for(from, to))
    == worth(rules.exact_goods(own, kept), from, to)
      + worth(rules.exact_goods(other, packs), to, from)

  figure.converted(own.price_of(kept), from.terms.rate, to.terms.rate)
    .plus(figure.converted(other.price_of(packs), to.terms.rate, from.terms.rate))
}

// A supplier's delivery charge, to go with figures from them or from `other`.
fn delivery(from: Supplier, other: Supplier) -> Figure {
  figure.converted(money.unrounded(from.terms.delivery), from.terms.rate, other.terms.rate)
}

// The rival's delivery charge, unless it's paid already.
fn new_delivery(from: Supplier, to: Supplier) -> Figure {
  if to.award_count() == 0 { delivery(to, from) } else { figure.zero }
}

// The ways worth trying to move an award. They include the cheapest of all before rounding, and the
// cheapest that keeps nothing. One that's left out may show a cent more.
fn transfers(
  from: Supplier,
  to: Supplier,
  award: Award,
  is_time_up: fn() -> Bool,
) -> List<Transfer> {
  // Each can be made within the rival's stock, replaces the units, and saves what it says.
  claim every option in result {
    option.item == award.item
      and from.offers[award.item] is some(before)
      and to.offers[award.item] is some(rival)
      and option.kept < award.packs
      and rival.awarded < rival.awarded + option.added <= rival.quote.stock
      and option.kept * before.quote.pack_size + option.added * rival.quote.pack_size
        >= award.wanted
      and is_priced(from, to, option)
  }

  own = from.offers[award.item] else panic("an award has an offer")
  other = to.offers[award.item] else return []
  if other.awarded == other.quote.stock { return [] }
  units = Int(award.wanted + other.awarded_units())
  cost = item_cost(from, own.quote, own.awarded, to, other.quote, other.awarded)
  rival_spans = spans_at_one_price(other.quote, other.awarded + 1, other.quote.stock)

  var options = List<Transfer>()
  for own_span in spans_at_one_price(own.quote, 0, award.packs - 1) {
    if is_time_up() { break }
    for rival_span in rival_spans {
      for (kept, rival_packs) in mixes.worth_trying(own_span, rival_span, units) {
        new_cost = item_cost(from, own.quote, kept, to, other.quote, rival_packs)
        added = rival_packs - other.awarded
        option = Transfer { item: award.item, kept, added, saving: cost.minus(new_cost) }
        prove option.saving.exact(parts_for(from, to))
          == cost.exact(parts_for(from, to)) - new_cost.exact(parts_for(from, to))
        prove own_part(from, option)
          == rules.exact_goods(own.quote, own.awarded) - rules.exact_goods(own.quote, kept)
        prove rival_part(to, option)
          == rules.exact_goods(other.quote, other.awarded)
            - rules.exact_goods(other.quote, rival_packs)
        prove is_priced(from, to, option)
        options.push(option)
      }
    }
  }

  options
}

// Splits these counts of packs wherever a discount begins.
fn spans_at_one_price(quote: Quote, fewest: Packs, most: Packs) -> List<Span> {
  claim every span in result {
    span.pack_size == quote.pack_size and fewest <= span.fewest and span.most <= most
  }

  var spans = List<Span>(), start: Int = fewest
  while start <= most {
    var end = most
    for discount in quote.discounts {
      if start < discount.from_packs <= end { end = discount.from_packs - 1 }
    }

    spans.push(Span { pack_size: quote.pack_size, fewest: start, most: end })
    start = end + 1
  }

  spans
}
