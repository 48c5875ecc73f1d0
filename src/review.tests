import ./comparison { Heading }
import ./samples { cell, coast, delta, flood, soap, tarpaulins }

const dear_award = cell(tarpaulins, delta)

fn explained() -> Comparison {
  var bids = flood()
  bids.award(dear_award, 200)
  Review(bids).with_reason(dear_award, "Coast's sample tore.")
}

test "only an award that passes over a cheaper offer needs a reason" {
  var bids = flood()
  bids.award(cell(soap, coast), 105)
  bids.award(cell(tarpaulins, coast), 60)
  review = Review(bids)
  expect review.unexplained() == [cell(soap, coast)]
  expect review.alternatives(cell(soap, coast)).map(each => each.describe("USD"))
    == ["Delta saves 366.00 USD: add 50 packs there and keep none here."]
}

test "a reason stands while the rivals are the same" {
  var bids = explained()
  bids.award(dear_award, 190)
  expect Review(bids).current_reason(dear_award) == "Coast's sample tore."
}

test "a reason doesn't excuse a rival who qualified later" {
  var bids = explained()
  bids.set_heading(Heading { ..bids.heading, deadline: 6 })
  expect Review(bids).unexplained() == [dear_award]
  expect Review(bids).alternatives(dear_award).map(each => each.rival) == ["Euro", "Coast"]
}

test "a reason goes when its award is cleared" {
  var bids = explained()
  bids.award(dear_award, 0)
  bids.award(dear_award, 200)
  expect Review(bids).unexplained() == [dear_award]
}
