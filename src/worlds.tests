// Small comparisons for generated tests, with few enough values that things overlap.
import random
import ./comparison { Cell, Comparison, Heading, Item }
import ./money { Rate }
import ./quote { Discount, Quote }
import ./supplier { Terms }

pub type Few = Int where 0 <= it <= 6
pub type Tens = Int where 0 <= it <= 9

pub data SmallOffer {
  is_quoted: Few,
  size: Few,
  price: Tens,
  awarded: Few,
  unawarded: Few,
  discount_from: Few,
  discount: Few,
}

pub data SmallSupplier { is_foreign: Bool, delivery: Tens, day: Few, offers: [SmallOffer; 3] }
pub data World { needs: [Tens; 3], suppliers: [SmallSupplier; 3] }

pub const deadline = 4

// A foreign supplier's prices are doubled by the rate.
pub fn World.build(self) -> Comparison {
  var bids = Comparison(Heading { title: "Small", currency: "USD", deadline })
  for at, need in @needs {
    bids.put_item(at, Item { name: "Item {at}", unit: "units", need: 2 * need + 1 })
  }

  for at, small in @suppliers {
    bids.put_supplier(at, Terms {
      name: "Supplier {at}",
      currency: if small.is_foreign { "XXX" } else { "USD" },
      rate: Rate { foreign: 1, home: if small.is_foreign { 2 } else { 1 } },
      delivery: money.Price(small.delivery),
      arrival_day: small.day,
    })

    for item, offer in small.offers {
      if offer.is_quoted == 6 { continue }
      deal: quote.Deal = :percent_off(quote.Percent(10 * offer.discount))
      bids.put_quote(
        Cell { item, supplier: at },
        Quote {
          pack_size: offer.size + 1,
          pack_price: money.Price(offer.price),
          stock: offer.awarded + offer.unawarded,
          discounts: [Discount { from_packs: offer.discount_from, deal }],
        },
      )
      bids.award(Cell { item, supplier: at }, offer.awarded)
    }
  }

  bids
}

// Supplier 0's award of one item, and supplier 1's offer for it, with more packs and discounts than
// a World has. Their units cost about the same, so the best mix turns on how the packs fit
// together. Every cost is a whole number of cents, unless the suppliers quote at `rate`.
pub fn close_rivals(edit rng: random.Rng, rate: Rate = money.par) -> Comparison {
  var bids = Comparison(Heading { title: "Close", currency: "USD", deadline })
  bids.put_item(0, Item { name: "Item", unit: "units", need: 1 })
  for at in 0..2 {
    bids.put_supplier(at, Terms {
      name: "Supplier {at}",
      currency: "XXX",
      rate,
      delivery: money.Price(20 * rng.below(3)),
      arrival_day: if at == 0 { deadline + rng.below(2) } else { deadline },
    })

    (pack_size, stock) = (1 + rng.below(60), 1 + rng.below(40))
    var discounts = List<Discount>()
    for _ in 0..rng.below(4) {
      deal: quote.Deal = :percent_off(quote.Percent(rng.below(8)))
      discounts.push(Discount { from_packs: rng.below(stock + 2), deal })
    }

    pack_price = money.Price(10 * pack_size + rng.below(pack_size + 1))
    cell = Cell { item: 0, supplier: at }
    bids.put_quote(cell, Quote { pack_size, pack_price, stock, discounts })
    bids.award(cell, if at == 0 { stock } else { rng.below(2) * rng.below(stock) })
  }

  // The need is near the awards, so there may be a shortfall, spare units or a surplus of packs.
  units = Int(bids.units_on_time(0) + bids.units_late(0))
  bids.put_item(0, Item { name: "Item", unit: "units", need: max(units + 10 - rng.below(60), 1) })
  bids
}

pub const awkward_rates: [Rate] = [
  Rate { foreign: 129.5, home: 1 },
  Rate { foreign: 1, home: 1.087 },
  Rate { foreign: 3_701, home: 1 },
  Rate { foreign: 9_999_999.999_999, home: 7_000_000.000_001 },
]

// Two suppliers of up to three items, whose prices are the same or within a cent or so, and seldom
// a whole number of cents. Their delivery charges are as small, so rounding decides a great deal.
pub fn near_ties(edit rng: random.Rng) -> Comparison {
  var bids = Comparison(Heading { title: "Ties", currency: "USD", deadline })
  first = rng.below(awkward_rates.size)
  for at, kind in [first, if rng.below(3) == 0 { rng.below(awkward_rates.size) } else { first }] {
    rate = awkward_rates[kind]
    bids.put_supplier(at, Terms {
      name: "Supplier {at}",
      currency: ["AAA", "BBB", "CCC", "DDD"][kind],
      rate,
      delivery: price_at(rate, rng.below(2) * rng.below(30)),
      arrival_day: deadline,
    })
  }

  for item in 0..1 + rng.below(3) {
    bids.put_item(item, Item { name: "Item {item}", unit: "units", need: 1000 })
    unit_price = 100 + rng.below([1000, 1_000_000_000][rng.below(2)])
    for at in 0..2 {
      (pack_size, stock) = (1 + rng.below(4) / 3, 1 + rng.below(5))
      thousandths = pack_size * unit_price + rng.below(2) * rng.below(8)
      pack_price = price_at(bids.suppliers[at].terms.rate, thousandths)
      bids.put_quote(Cell { item, supplier: at }, Quote { pack_size, pack_price, stock })
      bids.award(Cell { item, supplier: at }, if at == 0 { stock } else { rng.below(4) / 3 })
    }
  }

  bids
}

// The price in a supplier's currency that's nearest to so many thousandths of a dollar.
pub fn price_at(rate: Rate, thousandths: Int) -> money.Price {
  units = thousandths.mul_div(rate.foreign.units, rate.home.units, :half_up) else panic("it fits")
  money.Price(money.Thousandths.units(units))
}
