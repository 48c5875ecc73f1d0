import ./offer
import ./quote
import ./samples { cell, delta, flood, tarpaulins }
import ./supplier

test "any terms, quote and reason read back as they were saved" (
  terms: supplier.Terms,
  quoted: quote.Quote,
  reason: offer.Reason,
) {
  var bids = flood()
  bids.put_supplier(delta, supplier.Terms { ..terms, name: "Delta", currency: "GBP" })
  bids.put_quote(cell(tarpaulins, delta), quoted)
  bids.award(cell(tarpaulins, delta), quoted.stock)
  bids.give_reason(cell(tarpaulins, delta), reason)
  expect json.decode_saved<Comparison>(contents(bids)) == bids
}
