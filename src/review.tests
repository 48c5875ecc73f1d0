import ./comparison { Heading, Item }
import ./money { Rate }
import ./quote { Discount, Quote }
import ./report { explained, exported }
import ./samples {
  cell, coast, delta, equal_quotes, euro, flood, in_dollars, in_shillings, large_packs_against,
  packs_of, soap, tarpaulins,
}
import ./supplier { Terms }

const dear_award = cell(tarpaulins, delta)

// Delta is awarded all of the tarpaulins, though Coast's are cheaper.
fn passing_over_coast() -> Comparison {
  var bids = flood()
  bids.award(dear_award, 200)
  bids
}

test "only an award that passes over a cheaper offer needs a reason" {
  var bids = flood()
  bids.award(cell(soap, coast), 105)
  bids.award(cell(tarpaulins, coast), 60)
  review = Review(bids)
  expect review.unexplained() == [cell(soap, coast)]
  expect review.alternatives(cell(soap, coast)).map(each => each.describe("USD"))
    == ["Delta saves 366.00 USD: add 50 packs there and keep none here."]
}

test "a reason stands while the rivals are the same" {
  var bids = explained(passing_over_coast())
  bids.award(dear_award, 190)
  expect Review(bids).current_reason(dear_award) == "Reason {tarpaulins}-{delta}"
}

test "a reason doesn't excuse a rival who qualified later" {
  var bids = explained(passing_over_coast())
  bids.set_heading(Heading { ..bids.heading, deadline: 6 })
  expect Review(bids).unexplained() == [dear_award]
  expect Review(bids).alternatives(dear_award).map(each => each.rival) == ["Euro", "Coast"]
}

test "a reason doesn't excuse another supplier who takes its rival's name" {
  var bids = explained(passing_over_coast())
  if each(false, true) {
    bids.remove_supplier(coast)
  } else {
    bids.put_supplier(coast, in_dollars("Coast (withdrawn)", 0, 6))
  }

  // That's Euro, or else a new supplier.
  at = bids.suppliers.size - each(1, 0)
  bids.put_supplier(at, in_dollars("Coast", 0, 3))
  bids.put_quote(cell(tarpaulins, at), packs_of(25, 175, 100))
  award = cell(tarpaulins, if bids.suppliers[0].terms.name == "Delta" { 0 } else { delta })
  expect Review(bids).unexplained() == [award]
}

test "a reason stands when its rival's terms change, or anyone else is named" {
  var bids = explained(passing_over_coast())
  (at, name) = each((coast, "Coast"), (delta, "Delta Ltd"), (euro, "Europa"), (3, "Inland"))
  terms = bids.suppliers.get(at)?.terms else in_dollars(name, 0, 1)
  bids.put_supplier(at, Terms { ..terms, name, delivery: 1 })
  expect Review(bids).current_reason(dear_award) == "Reason {tarpaulins}-{delta}"
}

test "a reason goes when its award is cleared" {
  var bids = explained(passing_over_coast())
  bids.award(dear_award, 0)
  bids.award(dear_award, 200)
  expect Review(bids).unexplained() == [dear_award]
}

const small_packs = packs_of(5, 55, 18)

fn passed_over(bids: Comparison, award: Cell = dear_award) -> List<Text> {
  Review(bids).alternatives(award).map(each => each.describe("USD"))
}

test "smaller packs are cheaper if some of their stock replaces a whole pack" {
  bids = large_packs_against(small_packs)
  expect bids.full_cost() == 12_000_00 and Review(bids).unexplained() == [dear_award]
  expect passed_over(bids) == ["Coast saves 50.00 USD: add 10 packs there and keep 19 here."]
}

test "smaller packs have to save a cent more than their delivery" {
  var bids = large_packs_against(small_packs)
  bids.put_supplier(coast, in_dollars("Coast", 50, 3))
  expect Review(bids).unexplained().is_empty()
  expect exported(bids) succeeds

  bids.put_supplier(coast, in_dollars("Coast", 49.99, 3))
  expect passed_over(bids) == ["Coast saves 0.01 USD: add 10 packs there and keep 19 here."]
}

test "smaller packs that come late weren't passed over" {
  var bids = large_packs_against(small_packs)
  bids.put_supplier(coast, in_dollars("Coast", 0, 6))
  expect passed_over(bids).is_empty()
}

test "smaller packs aren't cheaper if the move would lose a greater discount" {
  var bids = large_packs_against(small_packs)
  discounts: List<Discount> = [Discount { from_packs: 20, deal: :percent_off(1) }]
  bids.put_quote(dear_award, Quote { ..packs_of(50, 600, 40), discounts })
  expect bids.full_cost() == 11_880_00 and passed_over(bids).is_empty()
}

test "dearer units are cheaper if they replace a pack that's mostly spare" {
  (price, saving) = each((money.Price(65), "470.00"), (money.Price(61), "478.00"))
  bids = large_packs_against(packs_of(5, price, 400), need: 1010)
  expect bids.full_cost() == 12_600_00
  expect passed_over(bids) == ["Coast saves {saving} USD: add 2 packs there and keep 20 here."]
}

test "parts of two awards can share the delivery of smaller packs" {
  var bids = large_packs_against(packs_of(5, 6875, 18))
  shillings = Rate { foreign: 125, home: 1 }
  bids.put_supplier(coast, Terms {
    ..in_dollars("Coast", 7500, 3),
    currency: "KES",
    rate: shillings,
  })

  bids.put_item(soap, Item { name: "Soap", unit: "bars", need: 4800 })
  bids.put_quote(cell(soap, coast), packs_of(24, 900, 18))
  bids.put_quote(cell(soap, delta), packs_of(240, 96, 30))
  bids.award(cell(soap, delta), 20)

  expect bids.full_cost() == 13_920_00
  expect Review(bids).unexplained() == [dear_award, cell(soap, delta)]
  expect passed_over(bids, each(dear_award, cell(soap, delta)))
    == ["Coast saves 14.00 USD: add 10 packs there and keep 19 here, moving 1 other award too."]
}

test "the greatest saving is found among 10,000 packs" {
  bids = large_packs_against(packs_of(1, 11.99, 9990), need: 500_000)
  expect bids.full_cost() == 6_000_000_00
  expect passed_over(bids) == ["Coast saves 99.50 USD: add 9,950 packs there and keep 9,801 here."]
}

test "the greatest saving is found in the largest stock" {
  bids = large_packs_against(packs_of(1, 11.99, quote.max_packs), need: 999_999_950)
  expect passed_over(bids)
    == ["Coast saves 999,999.50 USD: add 99,999,950 packs there and keep 18,000,000 here."]
}

test "a rival who asks the same, or slightly more, isn't cheaper" {
  var bids = equal_quotes()
  bids.put_quote(cell(tarpaulins, coast), packs_of(5, each(money.Price(1030), 1030.10), 20))
  expect bids.full_cost() == 79_54 and Review(bids).unexplained().is_empty()
  expect exported(bids) succeeds
}

test "an award that's split between equal quotes needs no reason" {
  var bids = equal_quotes()
  bids.put_item(tarpaulins, Item { name: "Tarpaulins", unit: "sheets", need: 380 })
  for (at, name, packs, stock) in [(delta, "Delta", 53, 56), (coast, "Coast", 23, 24)] {
    bids.put_supplier(at, in_shillings(name, 5000))
    bids.put_quote(cell(tarpaulins, at), packs_of(5, 2450, stock))
    bids.award(cell(tarpaulins, at), packs)
  }

  expect bids.full_cost() == 1_515_06 and Review(bids).unexplained().is_empty()
}

test "a real saving of one cent needs its reason" {
  var bids = equal_quotes()
  for (at, name, quote) in [
    (delta, "Delta", packs_of(5, 10, 20)),
    (coast, "Coast", packs_of(5, 9.99, 1)),
  ] {
    bids.put_supplier(at, in_dollars(name, 0, 3))
    bids.put_quote(cell(tarpaulins, at), quote)
  }

  expect bids.full_cost() == 100_00
  expect passed_over(bids) == ["Coast saves 0.01 USD: add 1 pack there and keep 9 here."]
}

test "a real saving of less than a cent needs its reason, if it lowers the cost that's shown" {
  var bids = equal_quotes()
  bids.put_quote(cell(tarpaulins, coast), packs_of(5, 1029.999, 20))
  expect passed_over(bids) == ["Coast saves 0.01 USD: add 1 pack there and keep 9 here."]
}

test "an award at an equal price is marked where moving it saves a delivery charge" {
  var bids = equal_quotes()
  bids.put_supplier(delta, in_shillings("Delta", 1295))
  expect bids.full_cost() == 89_54
  expect passed_over(bids) == ["Coast saves 10.00 USD: add 10 packs there and keep none here."]
}

test "an award at an equal price isn't marked along with another for the sake of a cent" {
  var bids = equal_quotes()
  bids.put_item(soap, Item { name: "Soap", unit: "bars", need: 240 })
  bids.put_quote(cell(soap, delta), packs_of(24, 1295, 20))
  bids.put_quote(cell(soap, coast), packs_of(24, 1165.50, 20))
  bids.award(cell(soap, delta), 10)
  expect bids.full_cost() == 179_54 and Review(bids).unexplained() == [cell(soap, delta)]
  expect passed_over(bids, cell(soap, delta))
    == ["Coast saves 10.00 USD: add 10 packs there and keep none here."]
}

test "a reason that was written over rounding is kept, but left out while nothing is cheaper" {
  var bids = equal_quotes()
  bids.give_reason(dear_award, offer.Reason { text: "Same price", rivals: ["Coast"] })
  expect not exported(bids).contains("Same price")

  bids.put_quote(cell(tarpaulins, coast), packs_of(5, 1000, 20))
  expect exported(bids).contains("Same price")
}
