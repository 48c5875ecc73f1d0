// A sample in which it takes two suppliers to beat the awards. Its columns are in another order
// than those of samples.tests, so name them from here, as in `four_suppliers.delta`.
import ./comparison { Comparison, Heading, Item }
import ./money { Rate }
import ./samples { cell, in_dollars, packs_of, soap, tarpaulins }
import ./supplier { Terms }

pub const delta = 0
pub const coast = 1
pub const hill = 2
pub const euro = 3

// Delta is awarded everything. Coast and Hill together are cheaper, and Euro is late.
pub fn build() -> Comparison {
  var bids = Comparison(Heading { title: "Flood relief", currency: "USD", deadline: 5 })
  bids.put_item(tarpaulins, Item { name: "Tarpaulins", unit: "sheets", need: 100 })
  bids.put_item(soap, Item { name: "Soap", unit: "bars", need: 480 })
  bids.put_supplier(delta, in_dollars("Delta", 200, 3))
  bids.put_supplier(coast, Terms {
    ..in_dollars("Coast", 2500, 4),
    currency: "KES",
    rate: Rate { foreign: 125, home: 1 },
  })

  bids.put_supplier(hill, in_dollars("Hill", 30, 5))
  bids.put_supplier(euro, in_dollars("Euro", 0, 6))
  bids.put_quote(cell(tarpaulins, delta), packs_of(10, 100, 20))
  bids.put_quote(cell(tarpaulins, coast), packs_of(5, 6500, 30))
  bids.put_quote(cell(tarpaulins, euro), packs_of(10, 50, 20))
  bids.put_quote(cell(soap, delta), packs_of(48, 24, 20))
  bids.put_quote(cell(soap, hill), packs_of(24, 13, 40))
  for item in [tarpaulins, soap] { bids.award(cell(item, delta), 10) }
  bids
}
