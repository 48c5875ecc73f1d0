// The rules of NOTES.md as exact arithmetic on what was entered, for claims to use.
//
// Nothing here may call the program's own functions, or one slip would change both sides of a
// claim.
import unicode
import ./comparison { Cell, Comparison }
import ./money { Price, Rate }
import ./offer { Offer }
import ./quote { Deal, Quote }
import ./supplier { Supplier, Terms }

// A price in ten-millionths.
pub spec fn exact(price: Price) -> Int { price.units * 10_000 }

// What one pack costs under a deal. A hundredth of a percent of a thousandth is a ten-millionth.
pub spec fn deal_price(deal: Deal, list_price: Price) -> Int {
  match deal {
    :percent_off(percent) => exact(list_price) - list_price.units * percent.units
    :pack_price(price) => exact(price)
  }
}

// What each pack costs in an order of this many: the lowest price that the order has earned.
pub spec fn pack_price(quote: Quote, packs: Int) -> Int {
  claim result >= 0

  best_deal = quote.discounts
    .filter(discount => discount.from_packs <= packs)
    .map(discount => deal_price(discount.deal, quote.pack_price))
    .min()
  min(exact(quote.pack_price), best_deal else exact(quote.pack_price))
}

// The nearest cent to an amount in ten-millionths of a supplier's currency. Half a cent goes up.
pub spec fn cents(rate: Rate, amount: Int) -> Int {
  claim if amount >= 0 { result >= 0 }

  cent = rate.foreign.units * 100_000
  (2 * amount * rate.home.units + cent) / (2 * cent)
}

pub spec fn goods(terms: Terms, quote: Quote, packs: Int) -> Int {
  cents(terms.rate, packs * pack_price(quote, packs))
}

pub spec fn award_cost(terms: Terms, place: Offer?) -> Int {
  claim result >= 0

  if place is some(offer) { goods(terms, offer.quote, offer.awarded) } else { 0 }
}

pub spec fn all_goods(from: Supplier) -> Int {
  claim result >= 0

  from.offers.sum(place => award_cost(from.terms, place))
}

pub spec fn delivery_charge(terms: Terms) -> Int { cents(terms.rate, exact(terms.delivery)) }

pub spec fn is_used(from: Supplier) -> Bool {
  any place in from.offers { place is some(offer) and offer.awarded > 0 }
}

pub spec fn delivery_paid(from: Supplier) -> Int {
  if is_used(from) { delivery_charge(from.terms) } else { 0 }
}

pub spec fn order_total(from: Supplier) -> Int {
  claim result >= 0

  all_goods(from) + delivery_paid(from)
}

pub spec fn full_cost(bids: Comparison) -> Int { bids.suppliers.sum(from => order_total(from)) }

// What these packs cost in ten-millionths of their supplier's currency.
pub spec fn exact_goods(quote: Quote, packs: Int) -> Int { packs * pack_price(quote, packs) }

pub spec fn exact_award(place: Offer?) -> Int {
  if place is some(offer) { exact_goods(offer.quote, offer.awarded) } else { 0 }
}

pub spec fn exact_order(from: Supplier) -> Int {
  delivery = if is_used(from) { exact(from.terms.delivery) } else { 0 }
  from.offers.sum(place => exact_award(place)) + delivery
}

// An amount at `rate`, converted with nothing rounded. It's multiplied by both rates' foreign
// sides, so that there's no division, and so it only compares with amounts at the same two rates.
pub spec fn worth(amount: Int, rate: Rate, other: Rate) -> Int {
  amount * (rate.home.units * other.foreign.units)
}

// What two orders cost together, before any rounding.
pub spec fn exact_cost(one: Supplier, other: Supplier) -> Int {
  worth(exact_order(one), one.terms.rate, other.terms.rate)
    + worth(exact_order(other), other.terms.rate, one.terms.rate)
}

pub spec fn offer_for(from: Supplier, item: Int) -> Offer? {
  if 0 <= item < from.offers.size { from.offers[item] } else { none }
}

pub spec fn offer_in(bids: Comparison, cell: Cell) -> Offer? {
  if cell.supplier >= bids.suppliers.size { return none }
  offer_for(bids.suppliers[cell.supplier], cell.item)
}

pub spec fn is_locked(bids: Comparison, cell: Cell) -> Bool {
  offer_in(bids, cell)?.is_locked else false
}

pub spec fn packs_sent(from: Supplier, item: Int) -> Int { offer_for(from, item)?.awarded else 0 }

pub spec fn units_sent(from: Supplier, item: Int) -> Int {
  claim result >= 0

  if offer_for(from, item) is some(offer) { offer.awarded * offer.quote.pack_size } else { 0 }
}

// The units that this supplier is to send, if they come by the deadline.
pub spec fn arriving(from: Supplier, item: Int, deadline: Int) -> Int {
  if from.terms.arrival_day > deadline { 0 } else { units_sent(from, item) }
}

pub spec fn units_in_time(bids: Comparison, item: Int) -> Int {
  bids.suppliers.sum(from => arriving(from, item, bids.heading.deadline))
}

pub spec fn units_late(bids: Comparison, item: Int) -> Int {
  bids.suppliers.sum(from => {
    if from.terms.arrival_day > bids.heading.deadline { units_sent(from, item) } else { 0 }
  })
}

pub spec fn shortfall(bids: Comparison, item: Int) -> Int {
  need = bids.items.get(item)?.need else 0
  max(need - units_in_time(bids, item), 0)
}

// The item is short only if all of the unlocked stock that's in time is ordered.
pub spec fn is_supplied(bids: Comparison, item: Int) -> Bool {
  shortfall(bids, item) == 0 or every from in bids.suppliers {
    if offer_for(from, item) is some(offer) and from.terms.arrival_day <= bids.heading.deadline {
      offer.is_locked or offer.awarded == offer.quote.stock
    }
  }
}

pub spec fn are_distinct(names: [Text]) -> Bool {
  every i, one in names {
    every j, other in names { i == j or unicode.name_key(one) != unicode.name_key(other) }
  }
}

// A reason knows its rivals by name, and a supplier who's listed twice is paid for delivery twice.
pub spec fn has_distinct_names(bids: Comparison) -> Bool {
  are_distinct(bids.items.map(item => item.name))
    and are_distinct(bids.suppliers.map(from => from.terms.name))
}

// The reason in this cell excuses passing over the supplier at this position.
pub spec fn answers(bids: Comparison, cell: Cell, rival: Size) -> Bool {
  offer_in(bids, cell)?.reason is some(reason)
    and bids.suppliers.get(rival) is some(from)
    and reason.rivals.has(from.terms.name)
}

// The same offer, except that its reason doesn't answer anyone of this name.
pub spec fn has_forgotten(name: Str, before: Offer?, after: Offer?) -> Bool {
  after?.quote == before?.quote
    and after?.awarded == before?.awarded
    and after?.is_locked == before?.is_locked
    and after?.reason?.text == before?.reason?.text
    and after?.reason?.rivals == before?.reason?.rivals.filter(rival => rival != name)
}

// The heading, the items and the suppliers' terms are the same.
pub spec fn differs_only_in_offers(before: Comparison, after: Comparison) -> Bool {
  after.heading == before.heading
    and after.items == before.items
    and after.suppliers.size == before.suppliers.size
    and every at, from in before.suppliers { after.suppliers[at].terms == from.terms }
}

// Nothing differs but the offer in this cell.
pub spec fn differs_only_in(cell: Cell, before: Comparison, after: Comparison) -> Bool {
  differs_only_in_offers(before, after) and every other: Cell {
    other == cell or offer_in(after, other) == offer_in(before, other)
  }
}

// The same offer, or the same with another award typed into it, which it can't have if it's locked.
pub spec fn is_reawarded(before: Offer?, after: Offer?) -> Bool {
  is_cleared = after?.awarded == 0 and before?.awarded != 0
  after?.quote == before?.quote
    and after?.is_locked == before?.is_locked
    and after?.reason == (if is_cleared { none } else { before?.reason })
    and if before?.is_locked == true { after?.awarded == before?.awarded }
}

// Nothing differs but unlocked awards, and the reasons of those that were cleared.
pub spec fn differs_only_in_awards(before: Comparison, after: Comparison) -> Bool {
  differs_only_in_offers(before, after)
    and every cell: Cell { is_reawarded(offer_in(before, cell), offer_in(after, cell)) }
}

// Nothing differs but that no award is locked.
pub spec fn is_without_locks(before: Comparison, after: Comparison) -> Bool {
  differs_only_in_locks(before, after) and every cell: Cell { not is_locked(after, cell) }
}

pub spec fn differs_only_in_locks(before: Comparison, after: Comparison) -> Bool {
  differs_only_in_offers(before, after) and every cell: Cell {
    offer_in(after, cell)?.quote == offer_in(before, cell)?.quote
      and offer_in(after, cell)?.awarded == offer_in(before, cell)?.awarded
      and offer_in(after, cell)?.reason == offer_in(before, cell)?.reason
  }
}
