import big { Integer }
import random
import ./comparison { Heading, Item }
import ./offer { Offer }
import ./quote { Discount }
import ./samples { cell, coast, delta, euro, flood, in_dollars, packs_of, tarpaulins }
import ./splits { packs_in }
import ./worlds { World }

// Two items that each need 100 units, and two suppliers with these delivery charges.
fn two_suppliers(chosen_delivery: money.Price, rival_delivery: money.Price) -> Comparison {
  var bids = Comparison(Heading { title: "Test", currency: "USD", deadline: 5 })
  for at in 0..2 {
    bids.put_item(at, Item { name: "Item {at}", unit: "units", need: 100 })
  }

  bids.put_supplier(0, in_dollars("Chosen", chosen_delivery, 1))
  bids.put_supplier(1, in_dollars("Rival", rival_delivery, 5))
  bids
}

fn award_over(edit bids: Comparison, item: Size, own: Quote, packs: Packs, other: Quote) {
  bids.put_quote(cell(item, 0), own)
  bids.put_quote(cell(item, 1), other)
  bids.award(cell(item, 0), packs)
}

fn exactly(cents: Cents) -> Figure { Figure { shown: cents, rounding: 0 } }
fn savings(bids: Comparison) -> List<Cents> { find(bids).map(swap => swap.saving) }

test "a cheaper rival with stock for part of an award counts, and a late one doesn't" {
  var bids = flood()
  bids.award(cell(tarpaulins, delta), 200)
  transfer = Transfer { item: tarpaulins, kept: 80, added: 60, saving: exactly(1_800_00) }
  expect find(bids)
    == [Swap { chosen: delta, rival: coast, transfers: [transfer], saving: 1_600_00 }]

  bids.set_heading(Heading { ..bids.heading, deadline: 6 })
  expect find(bids).map(swap => swap.rival) == [coast, euro]
}

test "a cheaper rival whose stock is all awarded wasn't passed over" {
  var bids = flood()
  bids.award(cell(tarpaulins, coast), 60)
  bids.award(cell(tarpaulins, delta), 80)
  expect find(bids).is_empty()
}

test "a lower price that its delivery charge cancels is a tie, and not cheaper" {
  var bids = two_suppliers(0, 10)
  award_over(edit bids, 0, packs_of(1, 1, 100), 100, packs_of(1, 0.9, 100))
  expect find(bids).is_empty()

  // A second item shares that charge.
  award_over(edit bids, 1, packs_of(1, 1, 100), 100, packs_of(1, 0.9, 100))
  expect savings(bids) == [10_00]
}

test "a cent on the goods is a saving, even for part of an award" {
  var bids = two_suppliers(0, 0)
  award_over(edit bids, 0, packs_of(1, 1, 100), 100, packs_of(1, 0.99, 1))
  expect savings(bids) == [1]
}

test "dearer goods are cheaper if they save the whole delivery" {
  var bids = two_suppliers(50, 0)
  for item in 0..2 {
    award_over(edit bids, item, packs_of(1, 1, 100), 100, packs_of(1, 1.1, 100))
  }

  expect savings(bids) == [30_00]
}

test "spare units in a last pack needn't be replaced, but a surplus of whole packs does" {
  var bids = two_suppliers(0, 0)
  award_over(edit bids, 0, packs_of(30, 30, 10), 4, packs_of(50, 55, 10))
  expect savings(bids) == [10_00]
  bids.award(cell(0, 0), 5)
  expect find(bids).is_empty()
}

test "a rival's large pack can replace part of an award" {
  var bids = two_suppliers(0, 0)
  award_over(edit bids, 0, packs_of(1, 1, 100), 100, packs_of(90, 72, 10))
  expect find(bids)[0].transfers
    == [Transfer { item: 0, kept: 10, added: 1, saving: exactly(18_00) }]
}

test "a move can stop where the chosen supplier's discount would be lost" {
  var bids = two_suppliers(0, 0)
  discounts: List<Discount> = [Discount { from_packs: 80, deal: :percent_off(50) }]
  award_over(edit bids, 0, Quote { ..packs_of(1, 2, 100), discounts }, 100, packs_of(1, 0.9, 40))
  expect find(bids)[0].transfers
    == [Transfer { item: 0, kept: 80, added: 20, saving: exactly(2_00) }]
}

// The full cost with nothing rounded, multiplied by the foreign side of every supplier's rate.
fn unrounded_cost(bids: Comparison) -> Integer {
  var total = Integer.from_int(0)
  for at, from in bids.suppliers {
    goods =
      from.offers.sum(place => if place is some(own) { own.quote.price_of(own.awarded) } else { 0 })
    delivery = if from.award_count() > 0 { money.unrounded(from.terms.delivery) } else { 0 }
    var cost = Integer.from_i128(goods + delivery).mul_int(from.terms.rate.home.units)
    for other_at, other in bids.suppliers {
      if other_at != at { cost = cost.mul_int(other.terms.rate.foreign.units) }
    }

    total = total.add(cost)
  }

  total
}

// Before rounding, `after` costs less than `before`, and less than with any moved award put back.
fn really_saves(before: Comparison, after: Comparison, chosen: Size, rival: Size) -> Bool {
  cost = unrounded_cost(after)
  for item in 0..before.items.size {
    if packs_in(after, cell(item, chosen)) == packs_in(before, cell(item, chosen)) { continue }
    var partly = copy after
    for at in [chosen, rival] {
      partly.award(cell(item, at), packs_in(before, cell(item, at)))
    }

    if cost.compare(unrounded_cost(partly)) >= 0 { return false }
  }

  cost.compare(unrounded_cost(before)) < 0
}

fn expect_true_swaps(bids: Comparison) {
  for swap in find(bids) {
    var after = copy bids
    for transfer in swap.transfers {
      item = transfer.item
      expect transfer.kept < packs_in(bids, cell(item, swap.chosen)) and transfer.added > 0
      after.award(cell(item, swap.chosen), transfer.kept)
      after.award(cell(item, swap.rival), packs_in(bids, cell(item, swap.rival)) + transfer.added)
    }

    expect bids.suppliers[swap.rival].terms.arrival_day <= bids.heading.deadline
    expect swap.saving > 0 and bids.full_cost() - after.full_cost() == swap.saving
    expect really_saves(bids, after, swap.chosen, swap.rival)
    for item in 0..bids.items.size { expect after.shortfall(item) <= bids.shortfall(item) }
  }
}

test "a swap can be made, saves what it says, and adds to no shortfall" (world: World) {
  expect_true_swaps(world.build())
}

// Moves the whole of each award in `items` to a rival, in the fewest packs, if it has the stock.
fn moved(bids: Comparison, chosen: Size, rival: Size, items: [Int]) -> Comparison? {
  var after = copy bids
  for item in items {
    own = try bids.offer(cell(item, chosen))
    other = try bids.offer(cell(item, rival))
    packs = other.awarded + (own.awarded * own.quote.pack_size).ceil_div(other.quote.pack_size)
    after.award(cell(item, chosen), 0)
    after.award(cell(item, rival), packs) catch _ { return none }
  }

  after
}

fn saving_found(bids: Comparison, chosen: Size, rival: Size) -> Cents {
  find(bids).first_where(swap => swap.chosen == chosen and swap.rival == rival)?.saving else 0
}

test "no set of whole awards can be moved for a greater saving" (world: World) {
  bids = world.build()
  subsets: List<List<Int>> = [[0], [1], [2], [0, 1], [0, 2], [1, 2], [0, 1, 2]]
  for (chosen, rival) in [(0, 1), (1, 0), (2, 0)] {
    if world.suppliers[rival].day > worlds.deadline { continue }
    found = saving_found(bids, chosen, rival)
    for items in subsets {
      after = moved(bids, chosen, rival, items) else continue
      expect bids.full_cost() - after.full_cost() <= found
    }
  }
}

test "between equal packs, no part of an award can be moved for a greater saving" (drawn: World) {
  var world = copy drawn
  world.suppliers[1].day = worlds.deadline
  world.suppliers[1].offers[0].size = world.suppliers[0].offers[0].size
  bids = world.build()
  other = bids.offer(cell(0, 1)) else return
  found = saving_found(bids, 0, 1)
  for packs in 1..=min(packs_in(bids, cell(0, 0)), other.quote.stock - other.awarded) {
    var after = copy bids
    after.award(cell(0, 0), packs_in(bids, cell(0, 0)) - packs)
    after.award(cell(0, 1), other.awarded + packs)
    expect bids.full_cost() - after.full_cost() <= found
  }
}

// The units of an award that a rival has to replace: all but the spare ones in its last pack.
fn units_to_replace(bids: Comparison, item: Size, chosen: Size, own: Offer) -> i128 {
  var surplus = own.awarded_units() - bids.items[item].need
  for at, other in bids.suppliers {
    if at != chosen and other.terms.arrival_day <= bids.heading.deadline {
      surplus += other.awarded_units(item)
    }
  }

  own.awarded_units() - if 0 < surplus < own.quote.pack_size { surplus } else { 0 }
}

// The greatest saving that's shown by any move to this rival that really saves, less `allowance`
// for each award in it. It makes every move of the items from `item` on, in every combination, on
// top of those in `so_far`.
fn best_of_every_move(
  bids: Comparison,
  so_far: Comparison,
  pair: (Size, Size),
  item: Size,
  allowance: Cents,
  edit greatest: Cents,
) {
  (chosen, rival) = pair
  if item == bids.items.size {
    var saving = bids.full_cost() - so_far.full_cost()
    for each_item in 0..item {
      if packs_in(so_far, cell(each_item, chosen)) < packs_in(bids, cell(each_item, chosen)) {
        saving -= allowance
      }
    }

    if saving > greatest and really_saves(bids, so_far, chosen, rival) { greatest = saving }
    return
  }

  best_of_every_move(bids, so_far, pair, item + 1, allowance, edit greatest)
  own = bids.offer(cell(item, chosen)) else return
  other = bids.offer(cell(item, rival)) else return
  wanted = units_to_replace(bids, item, chosen, own)

  var after = copy so_far
  for kept in 0..own.awarded {
    for added in 1..=other.quote.stock - other.awarded {
      if kept * own.quote.pack_size + added * other.quote.pack_size < wanted { continue }
      after.award(cell(item, chosen), kept)
      after.award(cell(item, rival), other.awarded + added)
      best_of_every_move(bids, after, pair, item + 1, allowance, edit greatest)
    }
  }
}

fn greatest_saving(bids: Comparison, chosen: Size, rival: Size, allowance: Cents = 0) -> Cents {
  if bids.suppliers[rival].terms.arrival_day > bids.heading.deadline { return 0 }
  var greatest: Cents = 0
  best_of_every_move(bids, bids, (chosen, rival), 0, allowance, edit greatest)
  greatest
}

test "a rival's saving is the greatest of every move of every award" (world: World) {
  bids = world.build()
  for (chosen, rival) in [(0, 1), (0, 2), (1, 0), (1, 2), (2, 0), (2, 1)] {
    expect saving_found(bids, chosen, rival) == greatest_saving(bids, chosen, rival)
  }
}

test "between close prices, the saving is the greatest of every mix of packs" (seed: u64) {
  var rng = random.new(seed)
  for _ in 0..10 {
    bids = worlds.close_rivals(edit rng)
    expect_true_swaps(bids)
    expect saving_found(bids, 0, 1) == greatest_saving(bids, 0, 1)
  }
}

test "rounding hides no more than a cent of an award's saving" (seed: u64) {
  var rng = random.new(seed)
  for foreign in [money.RateAmount(1.003), 129.537, 3_701, 89_500] {
    bids = worlds.close_rivals(edit rng, money.Rate { foreign, home: 1 })
    expect_true_swaps(bids)
    expect 0 <= greatest_saving(bids, 0, 1) - saving_found(bids, 0, 1) <= 1
  }
}

test "between prices that all but tie, a saving is real, and at most a cent an award is hidden" (
  seed: u64,
) {
  var rng = random.new(seed)
  for _ in 0..10 {
    bids = worlds.near_ties(edit rng)
    expect_true_swaps(bids)
    expect saving_found(bids, 0, 1) >= greatest_saving(bids, 0, 1, allowance: 1)
  }
}

test "an award that shows no saving is moved only if the others don't really cover the delivery" {
  (charge, items) = each((money.Price(0), "[0]"), (money.Price(0.004), "[0, 1]"))
  var bids = two_suppliers(0, charge)
  bids.put_item(2, Item { name: "Item 2", unit: "units", need: 100 })

  // These save 0.1, 0.9 and 0.1 of a cent, which show as 1, 0 and -1.
  award_over(edit bids, 0, packs_of(1, 1.005, 1), 1, packs_of(1, 1.004, 1))
  award_over(edit bids, 1, packs_of(1, 1.004, 1), 1, packs_of(1, 0.995, 1))
  award_over(edit bids, 2, packs_of(1, 1.006, 2), 2, packs_of(1, 1.005, 1))
  expect savings(bids) == [1] and "{find(bids)[0].transfers.map(move => move.item)}" == items
}

test "the largest orders are compared exactly, at the largest and smallest rates" {
  most: money.RateAmount = 10_000_000
  (foreign, home) = each(
    (most, most),
    (money.RateAmount(0.000_001), most),
    (most, money.RateAmount(9_999_999.999_999)),
  )
  var bids = two_suppliers(0, 0)
  for at in 0..2 {
    terms = bids.suppliers[at].terms
    bids.put_supplier(at, supplier.Terms {
      ..terms,
      currency: "XXX",
      rate: money.Rate { foreign, home },
    })
  }

  dearest = packs_of(1, 9_999_999_999.999, quote.max_packs)
  for item in 0..2 {
    award_over(edit bids, item, dearest, quote.max_packs, dearest)
  }

  expect find(bids).is_empty()

  bids.put_quote(cell(1, 1), Quote { ..dearest, pack_price: 9_999_999_999.998 })
  expect_true_swaps(bids)
  expect find(bids).map(swap => swap.transfers.map(move => move.item)) == [[1]]
}
