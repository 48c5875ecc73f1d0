// What's left to buy once the locked awards are counted, in the form that the searches use.
import ./comparison { Cell, Comparison }
import ./money { Cents, Rate }
import ./quote { PackPrice, Packs, Quote, Units }

// Before it's rounded, a cost is in 64ths of a cent. That's as fine as it can be while the cost of
// 200 items, at the largest numbers allowed, fits in an i128.
pub type Cost = i128

pub const per_cent = 64

// Counts of packs that have one price. A pack costs exactly `whole + rest / divisor`, as a Cost.
pub data Tier { fewest: Packs, most: Packs, whole: Cost, rest: i128, divisor: i128 }

// An offer that a proposal may use. Each of its tiers has more packs than the last, at a lower
// price, and the first begins at none.
pub data Source { supplier: Size, pack_size: Units, tiers: List<Tier> }

// The units of an item to order. Its sources have at least that many between them.
pub data Demand { item: Size, units: Units, sources: List<Source> }

// `charges` has what it adds to order anything from each supplier.
pub data Market { charges: List<Cents>, demands: List<Demand> }

pub data Order { cell: Cell, packs: Packs }

// A search's answer. No orders that meet the demands cost less than `least`, with their charges,
// unless it's by at most a cent for each.
pub data Found { orders: List<Order>, least: Cents }

pub fn Market.new(bids: Comparison) -> Market {
  charges = bids.suppliers.map(supplier => {
    is_paid =
      supplier.offers.any(place => place is some(offer) and offer.is_locked and offer.awarded > 0)
    if is_paid { 0 } else { supplier.terms.delivery_charge() }
  })

  var demands = List<Demand>()
  for item in 0..bids.items.size {
    if demand_for(bids, item) is some(demand) { demands.push(demand) }
  }

  Market { charges, demands }
}

// Where the unlocked stock can't meet the need, the demand is for all of that stock. It's none if
// there's nothing to order.
fn demand_for(bids: Comparison, item: Size) -> Demand? {
  var unmet: i128 = bids.items[item].need, in_stock: i128 = 0, open = List<(Size, Quote)>()
  for at, supplier in bids.suppliers {
    offer = supplier.offers[item] else continue
    if not supplier.terms.is_on_time(bids.heading.deadline) { continue }
    if offer.is_locked {
      unmet -= offer.awarded_units()
    } else if offer.quote.stock > 0 {
      in_stock += offer.quote.units_in(offer.quote.stock)
      open.push((at, offer.quote))
    }
  }

  if unmet <= 0 or open.is_empty() { return none }
  units = Int(min(unmet, in_stock))
  sources = open.map(((at, quote)) => Source {
    supplier: at,
    pack_size: quote.pack_size,
    tiers: tiers_of(quote, bids.suppliers[at].terms.rate, units),
  })

  Demand { item, units, sources }
}

// More packs than hold `units` are worth ordering only where a discount begins, and only if that
// costs less than any fewer that hold them.
fn tiers_of(quote: Quote, rate: Rate, units: Units) -> List<Tier> {
  enough = quote.packs_toward(units)
  breaks = quote.price_breaks()
  var tiers = List<Tier>(), cheapest = quote.price_of(enough)
  for at, (fewest, price) in breaks {
    if fewest <= enough {
      most = if breaks.get(at + 1) is some((next, _)) { min(next - 1, enough) } else { enough }
      tiers.push(Tier(fewest, most, price, rate))
    } else if i128(fewest) * price < cheapest {
      cheapest = i128(fewest) * price
      tiers.push(Tier(fewest, fewest, price, rate))
    }
  }

  tiers
}

fn Tier.new(fewest: Packs, most: Packs, price: PackPrice, rate: Rate) -> Tier {
  scaled = i128(price) * rate.home.units * per_cent
  divisor = i128(rate.foreign.units) * money.unrounded_per_cent
  Tier { fewest, most, whole: scaled / divisor, rest: scaled % divisor, divisor }
}

// What this many packs cost at the tier's price, rounded down.
pub fn Tier.cost(self, packs: Packs) -> Cost {
  if @rest == 0 { @whole * packs } else { @whole * packs + @rest * packs / @divisor }
}

// The nearest cent, with halves going up. For an award's Cost, that's just what's shown.
pub fn rounded(cost: Cost) -> Cents { (cost + per_cent / 2).floor_div(per_cent) }
