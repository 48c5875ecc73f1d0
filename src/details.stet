// The lines below the grid, which show the working for the selected cell.
import unicode
import extra/term_ui as ui
import ./comparison { Cell }
import ./money { cents_text }
import ./review { Review }
import ./styles { bad, caution }
import ./wording

pub const rows = 5

pub fn show(review: Review, cell: Cell) {
  bids = review.bids
  offer = bids.offer(cell) else return
  (item, terms) = (bids.items[cell.item], bids.suppliers[cell.supplier].terms)
  currency = bids.heading.currency

  ui.label("Quote    {wording.quoted(offer.quote, item, terms)}")
  if terms.delivered(offer.quote, item.need) is some(alone) {
    goods = wording.packs_and_units(offer.quote, alone.packs, item)
    ui.label("Alone    {goods} would cost {cents_text(alone.cost)} {currency} delivered")
  }

  if offer.awarded == 0 {
    if offer.is_locked {
      ui.label("Locked   at no packs, so it's kept out of proposals")
    }

    return
  }

  goods = wording.packs_and_units(offer.quote, offer.awarded, item)
  caption = if offer.is_locked { "Locked" } else { "Award " }
  award = "{caption}   {goods} for {cents_text(terms.award_cost(offer))} {currency}{wording.deal_earned(offer)}"
  if terms.is_on_time(bids.heading.deadline) {
    ui.label(award)
  } else {
    ui.label("{award}, too late", style: bad)
  }

  passed_over(review, cell)
}

fn passed_over(review: Review, cell: Cell) {
  alternatives = review.alternatives(cell)
  best = alternatives.first() else return
  ui.label("Cheaper  {best.describe(review.bids.heading.currency)}", style: caution)
  if review.current_reason(cell) is some(reason) {
    ui.label("Reason   {unicode.words(reason).join(" ")}")
  } else {
    offers = alternatives.size.with_noun("cheaper offer", "cheaper offers")
    ui.label("Reason   Press r to say why you passed over {offers}.", style: caution)
  }
}
