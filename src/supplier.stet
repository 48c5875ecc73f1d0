// A column of the grid: a supplier's terms and offers, and what the order from them costs.
import ./money { Cents, Currency, Price, Rate }
import ./offer { Offer, Words }
import ./quote { Packs, Quote }
import ./rules

// Days from the order.
pub type Day = Size

pub data Terms { name: Words, currency: Currency, rate: Rate, delivery: Price, arrival_day: Day }

// `offers` has a place for each of the comparison's items, which is none if it wasn't quoted.
pub data Supplier { terms: Terms, offers: List<Offer?> }

pub fn Terms.is_on_time(self, deadline: Day) -> Bool { @arrival_day <= deadline }

pub fn Terms.delivery_charge(self) -> Cents {
  claim result == rules.delivery_charge(self)

  @rate.convert(money.unrounded(@delivery))
}

pub fn Terms.goods_cost(self, quote: Quote, packs: Packs) -> Cents {
  claim result == rules.goods(self, quote, packs)

  @rate.convert(quote.price_of(packs))
}

pub fn Terms.award_cost(self, offer: Offer?) -> Cents {
  // An award is priced by the packs that it has now.
  claim result == rules.award_cost(self, offer)

  if offer is some(found) { @goods_cost(found.quote, found.awarded) } else { 0 }
}

// What an offer would cost if it were the only thing ordered from its supplier.
pub data Delivered { packs: Packs, units: i128, cost: Cents }

// Puts unlike offers on one footing: enough packs for the whole need, or else the whole stock, with
// the discount that those earn and the whole delivery charge. It's none if there's no stock.
pub fn Terms.delivered(self, quote: Quote, need: quote.Units) -> Delivered? {
  claim (result is none) == (quote.stock == 0)
  claim if result is some(alone) {
    alone.packs == min(need.ceil_div(quote.pack_size), quote.stock)
      and alone.units == alone.packs * quote.pack_size
      and alone.cost == rules.goods(self, quote, alone.packs) + rules.delivery_charge(self)
  }

  packs = quote.packs_toward(need)
  if packs == 0 { return none }
  cost = @goods_cost(quote, packs) + @delivery_charge()
  Delivered { packs, units: quote.units_in(packs), cost }
}

// Has four places, since a unit such as a litre may cost less than a cent.
pub fn Delivered.unit_cost_text(self) -> Text {
  cost = (@cost * 100 + @units / 2) / @units
  "{cost / 10_000}.{Int(cost % 10_000).zero_pad(4)}".with_commas()
}

pub fn Supplier.award_count(self) -> Size {
  @offers.count(offer => offer is some(found) and found.awarded > 0)
}

pub fn Supplier.goods_cost(self) -> Cents {
  claim result == rules.all_goods(self)

  @offers.sum(offer => @terms.award_cost(offer))
}

pub fn Supplier.delivery_cost(self) -> Cents {
  claim result == rules.delivery_paid(self)

  if @award_count() > 0 { @terms.delivery_charge() } else { 0 }
}

pub fn Supplier.cost(self) -> Cents {
  claim result == rules.order_total(self)

  // Whatever rules.stet says, nothing is paid to a supplier who sends nothing.
  claim if @offers.all(offer => (offer?.awarded else 0) == 0) { result == 0 }

  @goods_cost() + @delivery_cost()
}

pub fn Supplier.awarded_units(self, item: Size) -> i128 {
  if @offers[item] is some(offer) { offer.awarded_units() } else { 0 }
}

// Takes this name out of the rivals that the supplier's reasons answer.
pub fn Supplier.forget_rival(edit self, name: Str) {
  claim @terms == old @terms and @offers.size == (old @offers).size
  claim every item, was in old @offers { rules.has_forgotten(name, was, @offers[item]) }

  for edit place in @offers {
    if edit place is some(offer) and edit offer.reason is some(reason) {
      reason.rivals.retain(rival => rival != name)
    }
  }
}
