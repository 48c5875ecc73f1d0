import ./quote { Discount }
import ./samples { cell, coast, delta, euro, flood, soap, tarpaulins }
import ./supplier { Terms }

test "locked units count if they're in time, and their delivery is already paid" {
  var bids = flood()
  for (supplier, packs) in [(coast, 30), (euro, 4)] {
    bids.award(cell(tarpaulins, supplier), packs)
    bids.toggle_lock(cell(tarpaulins, supplier))
  }

  bids.toggle_lock(cell(soap, delta))
  left = Market(bids)
  expect left.charges == [0, 150_00, 0]
  expect left.demands.map(demand => demand.units) == [700, 5000, 800]
  expect left.demands.map(demand => demand.sources.map(source => source.supplier))
    == [[delta], [coast], [delta]]
}

test "a need that can't be met is a demand for all of the stock that's in time" {
  var bids = flood()
  bids.remove_quote(cell(tarpaulins, delta))
  expect Market(bids).demands[tarpaulins].units == 600
}

test "extra packs are considered only where their discount makes them cheaper" {
  discounts: List<Discount> = [
    Discount { from_packs: 40, deal: :percent_off(50) },
    Discount { from_packs: 11, deal: :percent_off(20) },
    Discount { from_packs: 5, deal: :percent_off(10) },
    Discount { from_packs: 51, deal: :percent_off(100) },
  ]

  tiers = tiers_of(Quote { pack_size: 10, pack_price: 1, stock: 50, discounts }, money.par, 95)
  expect tiers.map(tier => (tier.fewest, tier.most)) == [(0, 4), (5, 10), (11, 11)]
}

test "a tier's packs round to what the grid shows" (terms: Terms, quoted: Quote, units: Units) {
  for tier in tiers_of(quoted, terms.rate, units) {
    for packs in [tier.fewest, (tier.fewest + tier.most) / 2, tier.most] {
      expect rounded(tier.cost(packs)) == terms.goods_cost(quoted, packs)
    }
  }
}
