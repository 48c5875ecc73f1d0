import ./model
import ./samples { buckets, cell, coast, delta, euro, flood, in_dollars, soap, tarpaulins }
import ./worlds { World }

test "a split award meets the need, and loses its discount when it's reduced" {
  var bids = flood()
  bids.award(cell(tarpaulins, coast), 60)
  expect bids.full_cost() == 5_400_00 + 200_00 and bids.shortfall(tarpaulins) == 400

  bids.award(cell(tarpaulins, delta), 80)
  expect bids.full_cost() == 5_600_00 + 4_800_00 + 150_00 and bids.shortfall(tarpaulins) == 0

  bids.award(cell(tarpaulins, coast), 49)
  expect bids.full_cost() == 5_100_00 + 4_950_00 and bids.shortfall(tarpaulins) == 110
}

test "late goods are paid for, but don't meet the need" {
  var bids = flood()
  bids.award(cell(tarpaulins, euro), 40)
  expect bids.full_cost() == 7_700_00 + 550_00
  expect bids.shortfall(tarpaulins) == 1000 and bids.units_late(tarpaulins) == 1000

  bids.set_heading(Heading { ..bids.heading, deadline: 6 })
  expect bids.shortfall(tarpaulins) == 0 and bids.units_late(tarpaulins) == 0
}

test "an award needs a quote" {
  var bids = flood()
  expect bids.award(cell(buckets, coast), 1) fails NoQuote {}
}

test "a new rate applies to everyone who quotes in that currency" {
  var bids = flood()
  rate = Rate { foreign: 130, home: 1 }
  bids.put_supplier(3, Terms { ..in_dollars("Inland", 0, 1), currency: "KES", rate })
  expect bids.suppliers[coast].terms.rate == rate and bids.rate_for("KES") == rate
  expect bids.rate_for("EUR") == Rate { foreign: 1, home: 1.1 } and bids.rate_for("GBP") is none
}

test "the comparison's currency can't change under its rates" {
  var bids = flood()
  expect bids.set_heading(Heading { ..bids.heading, currency: "EUR" }) fails CurrencyInUse {}
}

test "a supplier can't be entered twice, which would charge their delivery twice" {
  var bids = flood()
  expect bids.put_supplier(3, in_dollars("DELTA", 150, 5)) fails NameTaken { name: "Delta" }
  bids.put_supplier(delta, in_dollars("DELTA", 150, 5))
}

test "an item can't be entered twice" {
  var bids = flood()
  expect bids.put_item(3, Item { name: "SOAP", unit: "kg", need: 1 }) fails NameTaken {
    name: "Soap",
  }
}

test "removing a row or a column leaves the other awards where they belong" {
  var bids = flood()
  bids.award(cell(tarpaulins, coast), 1)
  bids.award(cell(soap, delta), 2)
  bids.remove_item(tarpaulins)
  bids.remove_supplier(coast)
  expect bids.offer(cell(0, 0))?.awarded == 2 and bids.full_cost() == 210_00
}

test "costs and shortfalls agree with a plain model" (world: World) {
  bids = world.build()
  expect bids.full_cost() == model.full_cost(world)
  for item in 0..3 { expect bids.shortfall(item) == model.shortfall(world, item) }
}
