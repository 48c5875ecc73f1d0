import clock { FakeClock }
import random
import ./comparison { Comparison }
import ./splits { Shape }
import ./tables

const shapes = [
  splits.tiny,
  Shape { items: 2, suppliers: 3, stock: 25, pack_size: 9 },
  Shape { items: 4, suppliers: 7, stock: 3, pack_size: 3 },
]

// The orders leave no more short than they must, and no split costs less than the search says.
fn expect_true(found: Found, bids: Comparison) {
  split = splits.with_orders(bids, found.orders)
  for item in 0..bids.items.size {
    expect split.shortfall(item) == splits.least_shortfall(bids, item)
  }

  expect splits.with_orders(bids, []).full_cost() + found.least
    <= splits.lowest_cost(bids, per_award: 1)
}

fn cost_of(found: Found, bids: Comparison) -> i128 {
  splits.with_orders(bids, found.orders).full_cost() - splits.with_orders(bids, []).full_cost()
}

test "given time, the search finds the cheapest split and knows it" (seed: u64) {
  var rng = random.new(seed)
  for shape in shapes {
    bids = splits.drawn(edit rng, shape)
    found = solve(Market(bids), Clock.monotonic() + 1s)
    expect_true(found, bids)
    expect cost_of(found, bids) - found.orders.size <= found.least
  }
}

test "wherever the time runs out, what the search says is true" (seed: u64)
    with Clock = FakeClock { step: 1 } {
  var rng = random.new(seed)
  for shape in shapes {
    bids = splits.drawn(edit rng, shape)
    expect_true(
      solve(Market(bids), Clock.monotonic() + Duration.from_ms(rng.below(1 + rng.below(200)))),
      bids,
    )
  }
}

test "the search agrees with the tables where there are too many splits to try" (seed: u64) {
  var rng = random.new(seed)
  bids = splits.drawn(edit rng, Shape { items: 10, suppliers: 8, stock: 30, pack_size: 12 })
  (found, exact) = (solve(Market(bids), Clock.monotonic() + 1s), tables.solve(Market(bids)))
  expect found.least - exact.orders.size
    <= exact.least
    <= cost_of(found, bids)
    <= found.least + found.orders.size
}

// Trying suppliers out usually finds the best plan, which would hide a bound that's too high.
test "the bounds hold from a poor first plan, and with covers that were cut short" (seed: u64) {
  var rng = random.new(seed)
  bids = splits.drawn(edit rng, Shape { items: 6, suppliers: 8, stock: 12, pack_size: 5 })
  exact = tables.solve(Market(bids))
  lowest = (exact.least + exact.orders.size) * market.per_cent
  for effort in [0, 10, 1_000_000] {
    problem = Problem { ..Problem(Market(bids), Clock.monotonic() + 1s), effort }
    var best = problem.plan(List.filled(bids.suppliers.size, true)) else panic("they have enough")
    expect problem.bound(problem.no_choices(), best.covers).0 <= lowest

    best.cost = 2 * lowest + 1
    bound = problem.explore(problem.no_choices(), [], edit best)
    expect min(bound, best.cost) <= lowest
    expect effort <= 10 or best.cost <= bound
  }
}
