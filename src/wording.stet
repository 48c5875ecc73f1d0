// Phrases that the screen and the export share.
import ./comparison { Comparison }
import ./money

pub fn count(number: i128) -> Text { number.text().with_commas() }

pub fn full_cost(bids: Comparison) -> Text {
  "Full cost {money.cents_text(bids.full_cost())} {bids.heading.currency}"
}

pub fn short_item_count(bids: Comparison) -> Size {
  var short = 0
  for item in 0..bids.items.size {
    if bids.shortfall(item) > 0 { short += 1 }
  }

  short
}

pub fn verdict(bids: Comparison) -> Text {
  short = short_item_count(bids)
  if bids.items.is_empty() { return "No items yet" }
  if short == 0 { return "Need met by day {bids.heading.deadline}" }
  "{short.with_noun("item", "items")} short on day {bids.heading.deadline}"
}
