import ./samples { cell, coast, delta, euro, flood, soap, tarpaulins }
import ./swaps
import ./worlds { World }

fn exported(bids: Comparison) -> Text { page(Review(bids), Moment.epoch()).into_text() }

test "the export has the costs, the rates and what's late" {
  var bids = flood()
  bids.award(cell(tarpaulins, coast), 60)
  bids.award(cell(tarpaulins, euro), 16)
  bids.award(cell(soap, delta), 50)
  text = exported(bids)
  expect text.contains("Full cost 10,880.00 USD") and text.contains("2 items short on day 5")
  expect text.contains("exported on 1970-01-01 at 00:00 UTC")
  expect text.contains("125 KES = 1 USD") and text.contains("day 6, late")
  expect text.contains("60 packs (600 sheets), 10% off") and not text.contains("Passed over")
}

test "the export waits for a reason, and then prints it as text" {
  var bids = flood()
  dear = cell(tarpaulins, delta)
  bids.award(dear, 200)
  expect exported(bids) fails ReasonMissing { .. }

  text = exported(Review(bids).with_reason(dear, "Thickness <150 microns"))
  expect text.contains("Passed over: Coast saves 1,600.00 USD")
  expect text.contains("Reason for choosing Delta:</b> Thickness &lt;150 microns")
}

test "every award that passes over a cheaper offer has its own reason in the export" (
  world: World,
) {
  var bids = world.build(), reasons = List<Text>()
  for swap in swaps.find(bids) {
    for transfer in swap.transfers {
      reason = "Supplier {swap.chosen} is best for item {transfer.item}."
      if reasons.has(reason) { continue }
      expect exported(bids) fails ReasonMissing { .. }
      bids = Review(bids).with_reason(cell(transfer.item, swap.chosen), reason)
      reasons.push(reason)
    }
  }

  text = exported(bids)
  expect reasons.all(reason => text.contains(reason)) and text.count("Reason for") == reasons.size
}
