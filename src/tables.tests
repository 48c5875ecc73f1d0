import random
import ./splits { Shape }

test "the tables give the lowest cost of any split, to the cent" (seed: u64) {
  var rng = random.new(seed)
  for shape in [
    splits.tiny,
    splits.tiny,
    Shape { items: 2, suppliers: 3, stock: 25, pack_size: 9 },
    Shape { items: 2, suppliers: 8, stock: 3, pack_size: 3 },
  ] {
    bids = splits.drawn(edit rng, shape)
    found = solve(Market(bids))
    split = splits.with_orders(bids, found.orders)
    expect split.full_cost() == splits.lowest_cost(bids)
    expect split.full_cost() == splits.with_orders(bids, []).full_cost() + found.least
    for item in 0..bids.items.size {
      expect split.shortfall(item) == splits.least_shortfall(bids, item)
    }
  }
}
