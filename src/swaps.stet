// Finds the cheaper qualifying offers that were passed over.
//
// A rival's offer qualifies if it arrives by the deadline and has stock left. It's cheaper if
// moving packs to it lowers the full cost, with both suppliers' discounts and delivery charges
// worked out again, and leaves no more of the need unmet.
import ./comparison { Comparison }
import ./mixes { Span }
import ./money { Cents }
import ./quote { Packs, Quote }
import ./supplier { Supplier }

// One item's part in a swap: the chosen supplier keeps `kept` packs, and the rival gets `added`
// more. `saving` is on the goods alone, and may be negative.
pub data Transfer { item: Size, kept: Packs, added: Packs, saving: Cents }

// A way to lower the full cost by `saving`, by moving packs from one supplier to another.
pub data Swap { chosen: Size, rival: Size, transfers: List<Transfer>, saving: Cents }

// An award, and how many of its units a rival would have to replace.
data Award { item: Size, packs: Packs, wanted: i128 }

// The best swap for each pair of suppliers that has one.
pub fn find(bids: Comparison) -> List<Swap> {
  var found = List<Swap>()
  for chosen in 0..bids.suppliers.size {
    awards = awards_to(bids, bids.suppliers[chosen])
    for rival, supplier in bids.suppliers {
      if rival == chosen or not supplier.terms.is_on_time(bids.heading.deadline) { continue }
      if best_swap(bids, chosen, rival, awards) is some(swap) { found.push(swap) }
    }
  }

  found
}

// Spare units that only came from rounding up to a whole pack needn't be replaced. A larger surplus
// was ordered on purpose, so a rival has to match it.
fn awards_to(bids: Comparison, chosen: Supplier) -> List<Award> {
  var awards = List<Award>()
  for item, place in chosen.offers {
    offer = place else continue
    if offer.awarded == 0 { continue }
    units = offer.awarded_units()
    late_units = if chosen.terms.is_on_time(bids.heading.deadline) { 0 } else { units }
    surplus = bids.units_on_time(item) + late_units - bids.items[item].need
    spare = if 0 < surplus < offer.quote.pack_size { surplus } else { 0 }
    awards.push(Award { item, packs: offer.awarded, wanted: units - spare })
  }

  awards
}

// Awards are moved together, since they'd share the rival's delivery charge. The best swap either
// moves each item whose goods are cheaper there, or the whole order, to save its delivery as well.
fn best_swap(bids: Comparison, chosen: Size, rival: Size, awards: [Award]) -> Swap? {
  (from, to) = (bids.suppliers[chosen], bids.suppliers[rival])
  var cheaper_goods = List<Transfer>(), whole_order = List<Transfer>()
  for award in awards {
    options = transfers(from, to, award)
    if options.max_by(option => option.saving) is some(best) and best.saving > 0 {
      cheaper_goods.push(best)
    }

    if options.filter(option => option.kept == 0).max_by(option => option.saving) is some(best) {
      whole_order.push(best)
    }
  }

  new_delivery = to.terms.delivery_charge() - to.delivery_cost()
  saving = cheaper_goods.sum(transfer => transfer.saving) - new_delivery
  if not awards.is_empty() and whole_order.size == awards.size {
    whole_saving =
      whole_order.sum(transfer => transfer.saving) + from.delivery_cost() - new_delivery
    if whole_saving > max(saving, 0) {
      return Swap { chosen, rival, transfers: whole_order, saving: whole_saving }
    }
  }

  if saving > 0 { Swap { chosen, rival, transfers: cheaper_goods, saving } } else { none }
}

// The ways worth trying to move an award. They include the cheapest of all, and the cheapest that
// keeps nothing. Costs are rounded, so one that's left out may beat those by a cent.
fn transfers(from: Supplier, to: Supplier, award: Award) -> List<Transfer> {
  // Each can be made within the rival's stock, replaces the units, and saves what it says.
  claim every option in result {
    from.offers[award.item] is some(before)
      and to.offers[award.item] is some(rival)
      and option.kept < award.packs
      and rival.awarded < rival.awarded + option.added <= rival.quote.stock
      and option.kept * before.quote.pack_size + option.added * rival.quote.pack_size
        >= award.wanted
      and option.saving
        == from.terms.award_cost(before)
          - from.terms.goods_cost(before.quote, option.kept)
          + to.terms.award_cost(rival)
          - to.terms.goods_cost(rival.quote, rival.awarded + option.added)
  }

  own = from.offers[award.item] else panic("an award has an offer")
  other = to.offers[award.item] else return []
  if other.awarded == other.quote.stock { return [] }
  units = Int(award.wanted + other.awarded_units())
  cost = from.terms.award_cost(own) + to.terms.award_cost(other)
  rival_spans = spans_at_one_price(other.quote, other.awarded + 1, other.quote.stock)

  var options = List<Transfer>()
  for own_span in spans_at_one_price(own.quote, 0, award.packs - 1) {
    for rival_span in rival_spans {
      for (kept, rival_packs) in mixes.worth_trying(own_span, rival_span, units) {
        new_cost =
          from.terms.goods_cost(own.quote, kept) + to.terms.goods_cost(other.quote, rival_packs)
        added = rival_packs - other.awarded
        options.push(Transfer { item: award.item, kept, added, saving: cost - new_cost })
      }
    }
  }

  options
}

// Splits these counts of packs wherever a discount begins.
fn spans_at_one_price(quote: Quote, fewest: Packs, most: Packs) -> List<Span> {
  claim every span in result {
    span.pack_size == quote.pack_size and fewest <= span.fewest and span.most <= most
  }

  var spans = List<Span>(), start: Int = fewest
  while start <= most {
    var end = most
    for discount in quote.discounts {
      if start < discount.from_packs <= end { end = discount.from_packs - 1 }
    }

    spans.push(Span { pack_size: quote.pack_size, fewest: start, most: end })
    start = end + 1
  }

  spans
}
