// Comparisons to split, and a slow model that tries every split, written from the rules alone.
import random
import ./comparison { Cell, Comparison, Heading, Item }
import ./market { Order }
import ./money { Cents }
import ./quote { Discount, Quote }
import ./supplier { Terms }
import ./worlds { awkward_rates, deadline, price_at }

// The most that a drawn comparison has of each.
pub data Shape { items: Int, suppliers: Int, stock: Int, pack_size: Int }

pub const tiny = Shape { items: 3, suppliers: 4, stock: 5, pack_size: 7 }

// A comparison with late suppliers, locks, awards and needs that can't be met. Its prices are far
// apart, close or all but equal, and may be less than a cent or far from a whole one.
pub fn drawn(edit rng: random.Rng, shape: Shape) -> Comparison {
  var bids = Comparison(Heading { title: "Drawn", currency: "USD", deadline })
  unit_price = 1 + rng.below([8, 3000, 10_000_000][rng.below(3)])
  spread = [1, 1 + unit_price / 30, 2 * unit_price][rng.below(3)]
  for at in 0..1 + rng.below(shape.suppliers) {
    kind = rng.below(awkward_rates.size + 1)
    rate = awkward_rates.get(kind) else money.par
    bids.put_supplier(at, Terms {
      name: "Supplier {at}",
      currency: ["AAA", "BBB", "CCC", "DDD", "USD"][kind],
      rate,
      delivery: price_at(rate, rng.below(3) * rng.below(shape.pack_size * unit_price)),
      arrival_day: deadline + rng.below(8) / 7,
    })
  }

  lock_odds = [1, 4][rng.below(2)]
  for item in 0..1 + rng.below(shape.items) {
    need = 1 + rng.below(1 + bids.suppliers.size * shape.stock * shape.pack_size / 5)
    bids.put_item(item, Item { name: "Item {item}", unit: "units", need })
    for supplier in 0..bids.suppliers.size {
      if rng.below(8) == 0 { continue }
      (pack_size, stock) = (1 + rng.below(shape.pack_size), rng.below(shape.stock + 1))
      thousandths = pack_size * (unit_price + rng.below(spread)) + rng.below(2) * rng.below(8)
      pack_price = price_at(bids.suppliers[supplier].terms.rate, thousandths)
      discounts = List.filled_by(rng.below(4), _ => drawn_discount(edit rng, stock))
      cell = Cell { item, supplier }
      bids.put_quote(cell, Quote { pack_size, pack_price, stock, discounts })
      bids.award(cell, rng.below(2) * rng.below(stock + 1))
      if rng.below(lock_odds) == 1 { bids.toggle_lock(cell) }
    }
  }

  bids
}

fn drawn_discount(edit rng: random.Rng, stock: Int) -> Discount {
  percent = [rng.below(4), rng.below(12), 5 * rng.below(21)][rng.below(3)]
  Discount { from_packs: rng.below(stock + 2), deal: :percent_off(quote.Percent(percent)) }
}

pub fn packs_in(bids: Comparison, cell: Cell) -> Int { bids.offer(cell)?.awarded else 0 }
pub fn is_locked(bids: Comparison, cell: Cell) -> Bool { bids.offer(cell)?.is_locked else false }

// The comparison with just its locked awards and these.
pub fn with_orders(take bids: Comparison, orders: [Order]) -> Comparison {
  for cell in bids.quoted_cells() {
    if not is_locked(bids, cell) { bids.award(cell, 0) }
  }

  for order in orders {
    expect not is_locked(bids, order.cell)
    bids.award(order.cell, order.packs)
  }

  bids
}

// The fewest and the most packs that a proposal may have in a cell.
pub fn choices(bids: Comparison, cell: Cell) -> (Int, Int) {
  offer = bids.offer(cell) else return (0, 0)
  if offer.is_locked { return (offer.awarded, offer.awarded) }
  (
    0,
    if bids.suppliers[cell.supplier].terms.arrival_day > bids.heading.deadline {
      0
    } else {
      offer.quote.stock
    },
  )
}

fn units_in_time(bids: Comparison, cell: Cell, packs: Int) -> Int {
  if bids.suppliers[cell.supplier].terms.arrival_day > bids.heading.deadline { return 0 }
  packs * (bids.offer(cell)?.quote.pack_size else 0)
}

// What's short even with all of the stock that a proposal may use.
pub fn least_shortfall(bids: Comparison, item: Size) -> Int {
  var short: Int = bids.items[item].need
  for supplier in 0..bids.suppliers.size {
    cell = Cell { item, supplier }
    short = max(short - units_in_time(bids, cell, choices(bids, cell).1), 0)
  }

  short
}

// The lowest full cost of any split that leaves no more short than it must, with `per_award` added
// for each award. Of the partial splits with the same suppliers and units, it keeps the cheapest.
pub fn lowest_cost(bids: Comparison, per_award: Cents = 0) -> Cents {
  var splits = Map<(Int, Int), Cents>()
  splits[(0, 0)] = 0
  for item in 0..bids.items.size {
    wanted = bids.items[item].need - least_shortfall(bids, item)
    for supplier, from in bids.suppliers {
      cell = Cell { item, supplier }
      offer = bids.offer(cell) else continue
      (fewest, most) = choices(bids, cell)
      var longer = Map<(Int, Int), Cents>()
      for packs in fewest..=most {
        own = from.terms.goods_cost(offer.quote, packs) + (if packs > 0 { per_award } else { 0 })
        for (used, units), cost in splits {
          now_used = if packs > 0 { used | (1 << supplier) } else { used }
          total = cost + own + (if now_used == used { 0 } else { from.terms.delivery_charge() })
          edit best = longer.get_or_insert(
            (now_used, min(units + units_in_time(bids, cell, packs), wanted)),
            total,
          )
          best = min(best, total)
        }
      }

      splits = longer
    }

    splits = Map.of_pairs(splits.filter_map(((used, units), cost) => if units == wanted {
      ((used, 0), cost)
    } else {
      none
    }))
  }

  splits.values().min() else panic("ordering everything is a split")
}

// Nothing is short that could be supplied, a late supplier has only what's locked, and no unlocked
// pack can go without raising the cost or adding to a shortfall.
pub fn follows_rules(bids: Comparison) -> Bool {
  for item in 0..bids.items.size {
    if bids.shortfall(item) != least_shortfall(bids, item) { return false }
  }

  for cell in bids.quoted_cells() {
    (packs, (fewest, most)) = (packs_in(bids, cell), choices(bids, cell))
    if packs > most { return false }
    if packs == fewest { continue }
    var fewer = copy bids
    fewer.award(cell, packs - 1)
    if fewer.full_cost() <= bids.full_cost()
        and fewer.shortfall(cell.item) == bids.shortfall(cell.item) {
      return false
    }
  }

  true
}
