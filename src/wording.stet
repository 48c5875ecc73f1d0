// Phrases that the screen and the export share.
import ./comparison { Comparison, Item }
import ./entry
import ./money { Cents }
import ./offer { Offer }
import ./quote { Deal, Packs, Quote }
import ./supplier { Terms }

pub fn count(number: i128) -> Text { number.text().with_commas() }

pub fn full_cost(bids: Comparison) -> Text {
  "Full cost {money.cents_text(bids.full_cost())} {bids.heading.currency}"
}

// How `cost` compares with `present`, as in "90.00 USD less".
pub fn difference(cost: Cents, present: Cents, currency: Str) -> Text {
  claim if cost < present {
    result == "{money.cents_text(present - cost)} {currency} less"
  }

  claim if cost > present {
    result == "{money.cents_text(cost - present)} {currency} more"
  }

  claim if cost == present { result == "the same" }

  if cost == present { return "the same" }
  direction = if cost > present { "more" } else { "less" }
  "{money.cents_text((cost - present).abs())} {currency} {direction}"
}

pub fn verdict(bids: Comparison) -> Text {
  short = bids.short_item_count()
  if bids.items.is_empty() { return "No items yet" }
  if short == 0 { return "Need met by day {bids.heading.deadline}" }
  "{short.with_noun("item", "items")} short on day {bids.heading.deadline}"
}

fn deal(offered: Deal) -> Text {
  match offered {
    :percent_off(_) => "{entry.deal_text(offered)} off"
    :pack_price(_) => "{entry.deal_text(offered).with_commas()} a pack"
  }
}

// A clause to follow an award, if it earns a discount.
pub fn deal_earned(offer: Offer) -> Text {
  discount = offer.quote.discount_at(offer.awarded) else return ""
  ", {deal(discount.deal)}"
}

// For example, "10 sheets for 12,500.00 KES; 10% off from 50 packs".
pub fn quoted(quote: Quote, item: Item, terms: Terms) -> Text {
  price = money.price_text(quote.pack_price).with_commas()
  var text = "{quote.pack_size.with_commas()} {item.unit} for {price} {terms.currency}"
  for discount in quote.discounts {
    text.add("; {deal(discount.deal)} from {discount.from_packs.with_noun("pack", "packs")}")
  }

  text
}

pub fn packs_and_units(quote: Quote, packs: Packs, item: Item) -> Text {
  "{packs.with_noun("pack", "packs")} ({count(quote.units_in(packs))} {item.unit})"
}
