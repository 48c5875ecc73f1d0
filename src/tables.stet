// Finds the cheapest orders in a small market, to the cent, by tabulating what each number of units
// costs from each set of suppliers. Its work depends on the market's size and not on its prices, so
// it's always sure.
import ./comparison { Cell }
import ./market { Cost, Demand, Found, Market, Order, Source, Tier, per_cent, rounded }
import ./money { Cents }

const max_items = 10
const max_suppliers = 8
const max_units = 50_000
const max_discounts = 3

// The lowest cost of at least 0 units, at least 1, and so on, up to the demand or the whole stock.
type Table = List<Cents>

// A tier, with what each count of packs costs, from its fewest to its most. `steps` has the whole
// cents in the cost of 0 packs, 1 pack and so on, to one more than the tier spans.
data Priced { fewest: Int, most: Int, costs: List<Cents>, steps: List<Cents> }

data Seller { supplier: Size, pack_size: Int, tiers: List<Priced> }

pub fn can_solve(left: Market) -> Bool {
  left.charges.size <= max_suppliers
    and left.demands.size <= max_items
    and left.demands.all(demand => {
      demand.units <= max_units
        and demand.sources.all(source => source.tiers.size <= max_discounts + 1)
    })
}

// A set of suppliers is a number, with a bit for each.
fn has(set: Int, supplier: Size) -> Bool { ((set >> supplier) & 1) == 1 }

pub fn solve(left: Market) -> Found {
  require can_solve(left)

  // Each set's total is none once there's a demand that it can't meet.
  var totals = List<Cents?>.filled_by(1 << left.charges.size, set => charges_of(left, set))
  for demand in left.demands {
    // A set is a pair of halves, so 32 tables serve for 256 sets.
    half = left.charges.size / 2
    (lows, highs) = (tables_for(demand, 0, half), tables_for(demand, half, left.charges.size))
    for set, edit total in totals {
      before = total else continue
      total = joined(lows[set % lows.size], highs[set / lows.size], demand.units)
        .map(cost => before + cost)
    }
  }

  least =
    totals.filter_map(total => total).min() else panic("all of the suppliers meet the demands")
  best = totals.find(least) else panic("it's one of them")
  Found { orders: left.demands.flat_map(demand => orders_for(demand, best)), least }
}

fn charges_of(left: Market, set: Int) -> Cents {
  var total: Cents = 0
  for supplier, charge in left.charges {
    if has(set, supplier) { total += charge }
  }

  total
}

// A table for each set of the suppliers in `first..end`.
fn tables_for(demand: Demand, first: Size, end: Size) -> List<Table> {
  var tables: List<Table> = [[0]]
  for supplier in first..end {
    seller = demand.sources.first_where(source => source.supplier == supplier).map(Seller.new)
    tables.append(tables.map(table => {
      if seller is some(added) { extended(table, added, demand.units) } else { table }
    }))
  }

  tables
}

// The lowest cost of these units from two sets of suppliers together.
fn joined(one: Table, other: Table, units: Int) -> Cents? {
  (fewest, most) = (max(units - (other.size - 1), 0), one.size - 1)
  if fewest > most { return none }
  var best = one[most] + other[units - most]
  for share in fewest..most { best = min(best, one[share] + other[units - share]) }
  best
}

fn Seller.new(source: Source) -> Seller {
  Seller {
    supplier: source.supplier,
    pack_size: source.pack_size,
    tiers: source.tiers.map(Priced.new),
  }
}

fn Priced.new(tier: Tier) -> Priced {
  span = tier.most - tier.fewest
  Priced {
    fewest: tier.fewest,
    most: tier.most,
    costs: List.filled_by(span + 1, extra => rounded(tier.cost(tier.fewest + extra))),
    steps: List.filled_by(span + 2, packs => tier.cost(packs) / per_cent),
  }
}

// The table with one more seller to choose from.
fn extended(table: Table, seller: Seller, units: Int) -> Table {
  reach = min(table.size - 1 + seller.tiers[seller.tiers.size - 1].most * seller.pack_size, units)
  var result = List.filled(reach + 1, i128.max_value()), window = List<Int>()
  for tier in seller.tiers {
    for offset in 0..min(seller.pack_size, reach + 1) {
      lower_by_tier(edit result, table, tier, seller.pack_size, offset, edit window)
    }
  }

  result
}

// Lowers the costs of `offset` units, a pack more than that, and so on, wherever this tier helps.
//
// Each comes from an earlier rung of that ladder in `table`, plus some packs. `window[oldest..]`
// has the rungs that the tier can reach from, less any that a later one beats before rounding.
// Rounding keeps that order, since the table is in whole cents, so the oldest is the best as shown
// too.
fn lower_by_tier(
  edit result: Table,
  table: Table,
  tier: Priced,
  pack_size: Int,
  offset: Int,
  edit window: List<Int>,
) {
  window.clear()
  var oldest = 0, rung = 0, units = offset
  while units < result.size {
    newest = rung - tier.fewest
    if newest >= 0 and table.get(offset + newest * pack_size) is some(cost) {
      while window.size > oldest {
        last = window[window.size - 1]
        if table[offset + last * pack_size] + tier.steps[newest - last] < cost { break }
        _ = window.pop()
      }

      window.push(newest)
    }

    if window.size > oldest and rung - window[oldest] > tier.most { oldest += 1 }
    if window.size > oldest {
      from = window[oldest]
      result[units] =
        min(result[units], table[offset + from * pack_size] + tier.costs[newest - from])
    }

    // With a pack more than the rungs, the tier holds all of the units and some to spare.
    if rung < tier.most {
      result[units] = min(result[units], tier.costs[max(newest + 1, 0)])
    }

    rung += 1
    units += pack_size
  }
}

// Works back through the tables for this set of suppliers, to find what each of them sells.
fn orders_for(demand: Demand, set: Int) -> List<Order> {
  sellers = demand.sources.filter(source => has(set, source.supplier)).map(Seller.new)
  var tables: List<Table> = [[0]]
  for at, seller in sellers { tables.push(extended(tables[at], seller, demand.units)) }

  var orders = List<Order>(), units: Int = demand.units
  for at, seller in reverse sellers {
    packs = packs_behind(tables[at + 1][units], tables[at], seller, units)
    if packs > 0 {
      orders.push(Order { cell: Cell { item: demand.item, supplier: seller.supplier }, packs })
    }

    units = max(units - packs * seller.pack_size, 0)
  }

  orders
}

// The fewest of the seller's packs that give these units this cost, with the rest from `table`.
fn packs_behind(cost: Cents, table: Table, seller: Seller, units: Int) -> Int {
  for tier in seller.tiers {
    for extra, own in tier.costs {
      packs = tier.fewest + extra
      if table.get(max(units - packs * seller.pack_size, 0)) == cost - own { return packs }
    }
  }

  panic("every cost in a table comes from some count of packs")
}
