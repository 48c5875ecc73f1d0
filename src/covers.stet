// Finds the cheapest way to cover one demand from a given set of suppliers, whatever its size, by
// branch and bound. Delivery charges play no part here.
//
// A branch limits each source to a range of packs. Its bound is what the units would cost if packs
// could be split, and if each were at the best price in its range.
import ./comparison { Cell }
import ./market { Cost, Demand, Order, Tier }

// A saving this small on one item isn't looked for. It's a quarter of a cent.
pub const tolerance = market.per_cent / 4

// Nothing from the same suppliers costs less than `bound`, but for the tolerance. That's the same
// as `cost` unless the search was cut short.
pub data Cover { orders: List<Order>, cost: Cost, bound: Cost }

// One tier of a source. `smaller` is the position of the tier below it.
data Lot { supplier: Size, pack_size: Int, tier: Tier, smaller: Size? }

// A demand's lots, from the cheapest units to the dearest, with the position of each source's
// largest.
pub type Catalog { item: Size, units: Int, lots: List<Lot>, largest: List<Size> }

// A range either lies within its lot, or else begins at none and takes in the smaller lots too.
data Range { lot: Size, fewest: Int, most: Int }

// The ranges are in the order of their lots. The bound takes the most of those before `last`, the
// fewest of those after it, and `wanted` units from that one.
data Branch { ranges: List<Range>, bound: Cost, last: Size, wanted: Int }

pub fn Catalog.new(demand: Demand) -> Catalog {
  var unsorted = List<Lot>()
  for source in demand.sources {
    for tier in source.tiers {
      unsorted.push(Lot {
        supplier: source.supplier,
        pack_size: source.pack_size,
        tier,
        smaller: none,
      })
    }
  }

  var lots = unsorted, dearer = Map<Size, Size>()
  lots.sort_with((one, other) => is_less(one.unit_price(), other.unit_price()))
  for at, edit lot in reverse lots {
    lot.smaller = dearer.get(lot.supplier)
    dearer[lot.supplier] = at
  }

  Catalog { item: demand.item, units: demand.units, lots, largest: dearer.values().sorted() }
}

data Fraction { top: i128, bottom: i128 }

fn Lot.unit_price(self) -> Fraction {
  Fraction { top: @tier.whole * @tier.divisor + @tier.rest, bottom: @tier.divisor * @pack_size }
}

// This goes by continued fractions, since the cross products are too wide for an i128.
fn is_less(one: Fraction, other: Fraction) -> Bool {
  (whole, other_whole) = (one.top / one.bottom, other.top / other.bottom)
  if whole != other_whole { return whole < other_whole }
  (rest, other_rest) = (one.top - whole * one.bottom, other.top - whole * other.bottom)
  if rest == 0 or other_rest == 0 { return rest < other_rest }
  is_less(
    Fraction { top: other.bottom, bottom: other_rest },
    Fraction { top: one.bottom, bottom: rest },
  )
}

// It's none if these suppliers have too little. `effort` limits how many ranges it looks at.
pub fn Catalog.cheapest(self, is_allowed: [Bool], effort: Int) -> Cover? {
  var ranges = List<Range>(), step = 0
  for at in @largest {
    lot = @lots[at]
    if is_allowed[lot.supplier] {
      ranges.push(Range { lot: at, fewest: 0, most: lot.tier.most })
      step = step.gcd(lot.pack_size)
    }
  }

  if ranges.is_empty() { return none }

  // Whole packs can only add up to a multiple of `step`.
  units = @units.round_up(step)
  root = try @bounded(ranges, units)
  var best = @rounded_up(root), spent = 0, waiting = Heap<Branch>()
  waiting.push(root, has_lower_bound)
  while waiting.pop(has_lower_bound) is some(branch) and branch.bound + tolerance < best.cost {
    if spent >= effort { return Cover { ..best, bound: branch.bound + tolerance } }
    spent += branch.ranges.size
    for part in take @split(branch) {
      next = @bounded(part, units) else continue
      if next.bound + tolerance >= best.cost { continue }
      if @cost_rounded_up(next) < best.cost { best = @rounded_up(next) }
      waiting.push(next, has_lower_bound)
    }
  }

  best
}

fn has_lower_bound(one: Branch, other: Branch) -> Bool { one.bound < other.bound }

// Takes the fewest packs of each range, and then the cheapest units until there are enough.
fn Catalog.bounded(self, take ranges: List<Range>, units: Int) -> Branch? {
  var unmet = units
  for range in ranges {
    unmet = max(unmet - range.fewest * @lots[range.lot].pack_size, 0)
  }

  for last, range in ranges {
    lot = @lots[range.lot]
    room = (range.most - range.fewest) * lot.pack_size
    if unmet > room {
      unmet -= room
      continue
    }

    wanted = range.fewest * lot.pack_size + unmet
    own = lot.tier.cost(wanted / lot.pack_size)
      + lot.tier.whole * (wanted % lot.pack_size) / lot.pack_size
    bound = own + @cost_of_others(ranges, last)
    return Branch { ranges, bound, last, wanted }
  }

  none
}

fn Catalog.cost_of_others(self, ranges: [Range], last: Size) -> Cost {
  var cost: Cost = 0
  for at, range in ranges {
    packs = if at < last { range.most } else { range.fewest }
    if at != last and packs > 0 { cost += @lots[range.lot].tier.cost(packs) }
  }

  cost
}

fn Catalog.last_packs(self, branch: Branch) -> Int {
  branch.wanted.ceil_div(@lots[branch.ranges[branch.last].lot].pack_size)
}

// What the branch really costs, with whole packs of its last range at the price that they earn.
fn Catalog.cost_rounded_up(self, branch: Branch) -> Cost {
  packs = @last_packs(branch)
  var at = branch.ranges[branch.last].lot
  while packs < @lots[at].tier.fewest {
    at = @lots[at].smaller else panic("a first tier begins at none")
  }

  @lots[at].tier.cost(packs) + @cost_of_others(branch.ranges, branch.last)
}

fn Catalog.rounded_up(self, branch: Branch) -> Cover {
  var orders = List<Order>()
  for at, range in branch.ranges {
    packs = if at < branch.last {
      range.most
    } else if at > branch.last {
      range.fewest
    } else {
      @last_packs(branch)
    }

    if packs > 0 {
      orders.push(Order { cell: Cell { item: @item, supplier: @lots[range.lot].supplier }, packs })
    }
  }

  cost = @cost_rounded_up(branch)
  Cover { orders, cost, bound: cost }
}

// Splits the last range in two: where its discount begins, or else at the pack that the bound
// split.
fn Catalog.split(self, branch: Branch) -> List<List<Range>> {
  range = branch.ranges[branch.last]
  lot = @lots[range.lot]
  var more = copy branch.ranges, fewer = copy branch.ranges
  if range.fewest < lot.tier.fewest {
    more[branch.last].fewest = lot.tier.fewest
    smaller = lot.smaller else panic("a first tier begins at none")
    _ = fewer.remove(branch.last)
    fewer.insert(fewer.partition_point(other => other.lot < smaller), Range {
      lot: smaller,
      fewest: 0,
      most: @lots[smaller].tier.most,
    })

    return [more, fewer]
  }

  packs = branch.wanted / lot.pack_size
  more[branch.last].fewest = packs + 1
  fewer[branch.last].most = packs
  for edit later in fewer[branch.last + 1..] {
    later.most = min(later.most, @lots[later.lot].most_beside(lot, lot.tier.most - packs))
  }

  if fewer.all(each => each.fewest <= each.most) { [more, fewer] } else { [more] }
}

// The most packs worth having while a lot that's no dearer has `room` for more. Past that, some
// could be traded for just as many units there. Without this, equal prices would be tried in every
// mix.
fn Lot.most_beside(self, cheaper: Lot, room: Int) -> Int {
  common = @pack_size.gcd(cheaper.pack_size)
  if @pack_size / common > room { return @tier.most }
  @tier.fewest + cheaper.pack_size / common - 1
}
