// Small comparisons for generated tests, with few enough values that things overlap.
import ./comparison { Cell, Comparison, Heading, Item }
import ./money { Rate }
import ./quote { Discount, Quote }
import ./supplier { Terms }

pub type Few = Int where 0 <= it <= 6
pub type Tens = Int where 0 <= it <= 9

pub data SmallOffer {
  is_quoted: Few,
  size: Few,
  price: Tens,
  awarded: Few,
  unawarded: Few,
  discount_from: Few,
  discount: Few,
}

pub data SmallSupplier { is_foreign: Bool, delivery: Tens, day: Few, offers: [SmallOffer; 3] }
pub data World { needs: [Tens; 3], suppliers: [SmallSupplier; 3] }

pub const deadline = 4

// A foreign supplier's prices are doubled by the rate.
pub fn World.build(self) -> Comparison {
  var bids = Comparison(Heading { title: "Small", currency: "USD", deadline })
  for at, need in @needs {
    bids.put_item(at, Item { name: "Item {at}", unit: "units", need: 2 * need + 1 })
  }

  for at, small in @suppliers {
    bids.put_supplier(at, Terms {
      name: "Supplier {at}",
      currency: if small.is_foreign { "XXX" } else { "USD" },
      rate: Rate { foreign: 1, home: if small.is_foreign { 2 } else { 1 } },
      delivery: money.Price(small.delivery),
      arrival_day: small.day,
    })

    for item, offer in small.offers {
      if offer.is_quoted == 6 { continue }
      deal: quote.Deal = :percent_off(quote.Percent(10 * offer.discount))
      bids.put_quote(
        Cell { item, supplier: at },
        Quote {
          pack_size: offer.size + 1,
          pack_price: money.Price(offer.price),
          stock: offer.awarded + offer.unawarded,
          discounts: [Discount { from_packs: offer.discount_from, deal }],
        },
      )
      bids.award(Cell { item, supplier: at }, offer.awarded)
    }
  }

  bids
}
