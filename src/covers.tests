import random
import ./market { Market }
import ./money { Price }
import ./samples { cell, in_dollars, large_packs_against, packs_of, tarpaulins }
import ./splits { Shape }
import ./quote

test "fractions are compared exactly" (one: u8, other: u8, under: u8, other_under: u8) {
  (bottom, other_bottom) = (Int(under) + 1, Int(other_under) + 1)
  expect is_less(Fraction { top: one, bottom }, Fraction { top: other, bottom: other_bottom })
    == (one * other_bottom < other * bottom)
}

// What the demand costs with each count of packs from the first source, and so on for the rest.
fn cost_by_trying_all(demand: Demand) -> Cost {
  var costs = Map<Int, Cost>()
  costs[0] = 0
  for source in demand.sources {
    for had, cost in copy costs {
      for tier in source.tiers {
        for packs in tier.fewest..=tier.most {
          total = cost + tier.cost(packs)
          edit best = costs.get_or_insert(min(had + packs * source.pack_size, demand.units), total)
          best = min(best, total)
        }
      }
    }
  }

  costs.get(demand.units) else panic("the sources have enough")
}

test "a cover is the cheapest, or else its bound is still true" (seed: u64) {
  var rng = random.new(seed)
  for pack_size in [1, 3, 12] {
    bids = splits.drawn(edit rng, Shape { items: 2, suppliers: 5, stock: 30, pack_size })
    for demand in Market(bids).demands {
      lowest = cost_by_trying_all(demand)
      for effort in [0, 10, 1_000_000] {
        cover = Catalog(demand).cheapest([true; 5], effort) else panic("the sources have enough")
        expect cover.bound - tolerance <= lowest + demand.sources.size and lowest <= cover.cost
        expect cover.bound == cover.cost or effort <= 10

        split = splits.with_orders(bids, cover.orders)
        shown = cover.orders.sum(
          order => split.suppliers[order.cell.supplier].terms.award_cost(split.offer(order.cell))
        )
        expect (shown * market.per_cent - cover.cost).abs()
          <= cover.orders.size * market.per_cent / 2
        expect split.shortfall(demand.item) == splits.least_shortfall(bids, demand.item)
      }
    }
  }
}

test "only the suppliers who are allowed are used" {
  catalog = Catalog(Market(large_packs_against(packs_of(5, 55, 18))).demands[0])
  expect catalog.cheapest([true, true], 100)?.orders.map(order => order.packs) == [10, 19]
  expect catalog.cheapest([false, true], 100)?.orders.map(order => order.packs) == [20]
  expect catalog.cheapest([true, false], 100) is none
    and catalog.cheapest([false, false], 100) is none
}

test "equal prices aren't tried in every mix, however many packs there are" {
  var bids = large_packs_against(packs_of(50, 600, quote.max_packs), need: 999_999_997)
  for at, (pack_size, price) in [(20, 240), (10, 120), (77, 5000)] {
    bids.put_supplier(2 + at, in_dollars("Rival {at}", 0, 3))
    bids.put_quote(cell(tarpaulins, 2 + at), packs_of(pack_size, Price(price), quote.max_packs))
  }

  cover = Catalog(Market(bids).demands[0]).cheapest([true; 5], 10_000) else panic("there's enough")
  expect cover.bound == cover.cost and market.rounded(cover.cost) == 12_000_000_000_00
}
