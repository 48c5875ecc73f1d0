// A plain model of a World's figures, which counts a pack at a time and uses none of the program.
import ./worlds { SmallOffer, SmallSupplier, World }

pub fn is_quoted(offer: SmallOffer) -> Bool { offer.is_quoted != 6 }
pub fn is_late(from: SmallSupplier) -> Bool { from.day > worlds.deadline }
pub fn need(world: World, item: Size) -> Int { 2 * world.needs[item] + 1 }
pub fn stock(offer: SmallOffer) -> Int { offer.awarded + offer.unawarded }

pub fn awarded(offer: SmallOffer) -> Int {
  if is_quoted(offer) { offer.awarded } else { 0 }
}

pub fn units(offer: SmallOffer, packs: Int) -> Int { packs * (offer.size + 1) }

fn converted(from: SmallSupplier, cents: Int) -> Int {
  if from.is_foreign { 2 * cents } else { cents }
}

pub fn goods(from: SmallSupplier, offer: SmallOffer, packs: Int) -> Int {
  percent = if packs >= offer.discount_from { 100 - 10 * offer.discount } else { 100 }
  var cents = 0
  for _ in 0..packs { cents += offer.price * percent }
  converted(from, cents)
}

pub fn all_goods(from: SmallSupplier) -> Int {
  from.offers.sum(offer => goods(from, offer, awarded(offer)))
}

pub fn delivery_charge(from: SmallSupplier) -> Int { converted(from, from.delivery * 100) }
pub fn is_used(from: SmallSupplier) -> Bool { from.offers.any(offer => awarded(offer) > 0) }

pub fn delivery_paid(from: SmallSupplier) -> Int {
  if is_used(from) { delivery_charge(from) } else { 0 }
}

pub fn order_total(from: SmallSupplier) -> Int { all_goods(from) + delivery_paid(from) }
pub fn full_cost(world: World) -> Int { world.suppliers.sum(from => order_total(from)) }

// The units of an item that arrive in time, and those that come too late.
pub fn arrivals(world: World, item: Size) -> (Int, Int) {
  var in_time = 0, late = 0
  for from in world.suppliers {
    sent = units(from.offers[item], awarded(from.offers[item]))
    if is_late(from) { late += sent } else { in_time += sent }
  }

  (in_time, late)
}

pub fn shortfall(world: World, item: Size) -> Int {
  max(need(world, item) - arrivals(world, item).0, 0)
}

// What an offer would cost as the only order, with that cost for one unit, written to four places.
pub data Alone { units: Int, cents: Int, each: Text }

pub fn alone(world: World, from: SmallSupplier, item: Size) -> Alone? {
  offer = from.offers[item]
  var packs = 0
  while packs < stock(offer) and units(offer, packs) < need(world, item) { packs += 1 }
  if packs == 0 { return none }
  cents = goods(from, offer, packs) + delivery_charge(from)
  each = cents.mul_div(100, units(offer, packs), :half_up) else panic("a World's costs are small")
  Alone { units: units(offer, packs), cents, each: "{each / 10_000}.{(each % 10_000).zero_pad(4)}" }
}

// No cost in a World is large enough to need a comma.
pub fn amount(cents: Int) -> Text { "{cents / 100}.{(cents % 100).zero_pad(2)}" }

pub fn verdict(world: World) -> Text {
  match [0, 1, 2].count(item => shortfall(world, item) > 0) {
    0 => "Need met by day 4"
    1 => "1 item short on day 4"
    short => "{short} items short on day 4"
  }
}
