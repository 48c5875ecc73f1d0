// One supplier's quote for one item, and what a number of its packs costs.
import ./money { Price, Unrounded }
import ./rules

pub const max_packs = 99_999_999
pub const max_units = 999_999_999

pub type Packs = Int where 0 <= it <= max_packs
pub type Units = Int where 1 <= it <= max_units
pub type Hundredths = Decimal(2)
pub type Percent = Hundredths where 0 <= it <= 100

pub type Deal = percent_off(Percent) | pack_price(Price)

// An order of `from_packs` or more gets the deal on every pack.
pub data Discount { from_packs: Packs, deal: Deal }

pub data Quote { pack_size: Units, pack_price: Price, stock: Packs, discounts: List<Discount> = [] }

pub type PackPrice = Int where 0 <= it <= 100_000_000_000_000_000

// What a pack costs under a deal, on the same scale as an Unrounded.
fn Deal.applied_to(self, list_price: Price) -> PackPrice {
  claim result == rules.deal_price(self, list_price)

  match self {
    :percent_off(percent) => list_price.units * (10_000 - percent.units)
    :pack_price(price) => price.units * 10_000
  }
}

// The discount that an order of this size gets, which is the best of those that it reaches. A deal
// that saves nothing isn't a discount.
pub fn Quote.discount_at(self, packs: Packs) -> Discount? {
  @discounts
    .filter(discount => discount.from_packs <= packs)
    .filter(discount => discount.deal.applied_to(@pack_price) < @pack_price.units * 10_000)
    .min_by(discount => discount.deal.applied_to(@pack_price))
}

// The price of an order in the supplier's currency. Nothing stores a discount or a cost, so this
// always goes by the packs that an award has now.
pub fn Quote.price_of(self, packs: Packs) -> Unrounded {
  claim result == packs * rules.pack_price(self, packs)

  // Whatever rules.stet says, no discount makes an order dearer.
  claim result <= packs * @pack_price.units * 10_000

  discount = @discount_at(packs) else return money.unrounded(@pack_price) * packs
  i128(packs) * discount.deal.applied_to(@pack_price)
}

// Each count of packs within the stock at which a pack gets cheaper, with its price from there on.
// The first is at no packs.
pub fn Quote.price_breaks(self) -> List<(Packs, PackPrice)> {
  var breaks: List<(Packs, PackPrice)> = [(0, @pack_price.units * 10_000)]
  for discount in @discounts.sorted_by(discount => discount.from_packs) {
    price = discount.deal.applied_to(@pack_price)
    (last_count, last_price) = breaks[breaks.size - 1]
    if discount.from_packs > @stock or price >= last_price { continue }
    if discount.from_packs == last_count { _ = breaks.pop() }
    breaks.push((discount.from_packs, price))
  }

  breaks
}

pub fn Quote.units_in(self, packs: Packs) -> i128 { i128(packs) * @pack_size }

// The fewest packs that hold this many units, or the whole stock if that's too little.
pub fn Quote.packs_toward(self, units: i128) -> Packs {
  require units >= 0
  claim result <= @stock
  claim result == @stock or result * @pack_size >= units
  claim (result - 1) * @pack_size < units

  if units >= @units_in(@stock) { return @stock }
  Int((units + @pack_size - 1) / @pack_size)
}
