// The exported comparison, as one web page that can be mailed or printed.
part proofs/report

import markup
import time
import ./comparison { Cell, Comparison }
import ./entry
import ./money { cents_text }
import ./offer { Offer }
import ./proposal { Proposal }
import ./review { Review }
import ./rules
import ./supplier { Terms }
import ./wording

const style: Html = embed "report_style.html"

// `first` is the first award that passes over a cheaper offer with no reason.
pub data ReasonMissing { first: Cell }

spec fn shows(whole: Html, part: Html) -> Bool { whole.text().bytes.contains(part.text().bytes) }

// `cheapest` is what would be proposed if nothing were locked, or none if that search failed.
pub fn page(review: Review, cheapest: Proposal?, now: Moment) -> Html {
  // Nothing is exported while a reason is missing.
  claim if succeeds {
    every cell: Cell { not review.needs_reason(cell) }
  }

  // Nothing else stops it, and it names an award that does need one.
  claim if fails ReasonMissing(missing) { review.needs_reason(missing.first) }

  // Every offer is on the page, with its reason if it needs one.
  claim if succeeds {
    every cell: Cell {
      if rules.offer_in(review.bids, cell) is not none { shows(result, offer_rows(review, cell)) }
    }
  }

  // The page has the full cost, and the line that compares the split with that same cost.
  claim if succeeds {
    shows(result, summary(review.bids)) and shows(result, cheapest_line(review.bids, cheapest))
  }

  if review.unexplained().first() is some(first) { fail ReasonMissing { first } }
  bids = review.bids
  var sections = List<Html>()
  for item in 0..bids.items.size {
    invariant sections.size == item
    invariant every done in 0..item { sections[done] == item_section(review, done) }

    sections.push(item_section(review, item))
  }

  title: Html = """
    <!doctype html>
    <html lang="en"><meta charset="utf-8"><title>{bids.heading.title}</title>{style}
    <h1>{bids.heading.title}</h1>
    <p class="note">Bid comparison, exported {timestamp(now)}. Costs are in {bids.heading.currency}, and days count from the order.</p>

    """
  tables: Html = "{need_table(bids)}{supplier_table(bids)}"
  top = framed(title, [summary(bids), cheapest_line(bids, cheapest)], tables)
  bottom: Html = """

    <p class="note">"Alone" is what an offer would cost as the only order from its supplier: whole packs for the whole need, or else all of its stock, with their discount and the delivery charge.
    A cheaper offer qualifies if it arrives by the deadline, and has stock left that would lower the full cost.</p>
    </html>
    """
  whole = framed(top, sections, bottom)
  proof nested(whole, top, summary(bids))
  proof nested(whole, top, cheapest_line(bids, cheapest))
  prove every cell: Cell {
    if rules.offer_in(bids, cell) is not none { shows(whole, offer_rows(review, cell)) }
  } by {
    nested(whole, sections[cell.item], offer_rows(review, cell))
  }

  whole
}

fn framed(top: Html, parts: List<Html>, bottom: Html) -> Html {
  claim shows(result, top)
  claim every part in parts { shows(result, part) }

  whole: Html = "{top}{parts}{bottom}"
  prove every at, part in parts { shows(whole, part) } by {
    in_frame(whole, top, parts, bottom, at)
  }

  whole
}

fn timestamp(now: Moment) -> Text {
  clock = time.time_of_day(now)
  "on {time.date(now)} at {clock.hour.zero_pad(2)}:{clock.minute.zero_pad(2)} UTC"
}

fn summary(bids: Comparison) -> Html {
  verdict_class = if bids.short_item_count() > 0 { "problem" } else { "" }
  """
    <p class="summary">{wording.full_cost(bids)}. <span class="{verdict_class}">{wording.verdict(bids)}.</span></p>

    """
}

fn cheapest_line(bids: Comparison, cheapest: Proposal?) -> Html {
  claim if not bids.quoted_cells().is_empty() and cheapest is some(found) {
    shows(result, escaped(cheapest_text(bids, found)))
  }

  if bids.quoted_cells().is_empty() { return "" }
  found = cheapest else return "<p>The cheapest split couldn't be worked out.</p>\n"
  "<p>{cheapest_text(bids, found)}</p>\n"
}

// Only a split that's sure is ever called the cheapest.
fn cheapest_text(bids: Comparison, cheapest: Proposal) -> Text {
  // It gives the split's full cost, and just how far that is from the awards' full cost.
  spec own = cheapest.after.full_cost()
  spec gap = wording.difference(own, bids.full_cost(), bids.heading.currency)
  claim cheapest.changes().is_empty()
    or result.bytes.contains(
      "cost {cents_text(own)} {bids.heading.currency}, which is {gap}. ".bytes
    )

  (name, doubt) = if cheapest.is_sure {
    ("cheapest split", "")
  } else {
    ("best split found", " A cheaper split may exist.")
  }

  if cheapest.changes().is_empty() { return "These awards are the {name}.{doubt}" }
  (cost, currency) = (cheapest.after.full_cost(), bids.heading.currency)
  difference = wording.difference(cost, bids.full_cost(), currency)
  need = effect_on_need(cheapest.after)
  "The {name} would cost {cents_text(cost)} {currency}, which is {difference}. {need}{doubt}"
}

fn effect_on_need(split: Comparison) -> Text {
  (short, day) = (split.short_item_count(), split.heading.deadline)
  if short == 0 { return "It meets the need by day {day}." }
  "It leaves {short.with_noun("item", "items")} short on day {day}."
}

fn need_table(bids: Comparison) -> Html {
  var rows = List<Html>()
  for at, item in bids.items {
    short = bids.shortfall(at)
    rows.push("""
      <tr><td>{item.name} ({item.unit})<td class="number">{item.need.with_commas()}
      <td class="number">{wording.count(bids.units_on_time(at))}<td class="number">{wording.count(bids.units_late(at))}
      <td class="number {if short > 0 { "problem" } else { "" }}">{wording.count(short)}</tr>
      """)
  }

  """
    <h2>The need on day {bids.heading.deadline}</h2>
    <table><tr><th>Item<th class="number">Need<th class="number">In time<th class="number">Too late<th class="number">Shortfall</tr>
    {rows}</table>
    """
}

fn arrival(terms: Terms, bids: Comparison) -> Html {
  if terms.is_on_time(bids.heading.deadline) { return "day {terms.arrival_day}" }
  "<span class='problem'>day {terms.arrival_day}, late</span>"
}

fn supplier_table(bids: Comparison) -> Html {
  home = bids.heading.currency
  var rows = List<Html>()
  for supplier in bids.suppliers {
    terms = supplier.terms
    rate = if terms.currency == home {
      ""
    } else {
      entry.rate_text(terms.rate, terms.currency, home)
    }

    rows.push("""
      <tr><td>{terms.name}<td>{arrival(terms, bids)}<td>{rate}
      <td class="number">{money.price_text(terms.delivery).with_commas()} {terms.currency}
      <td class="number">{cents_text(supplier.goods_cost())}<td class="number">{cents_text(supplier.delivery_cost())}
      <td class="number">{cents_text(supplier.cost())}</tr>
      """)
  }

  """
    <h2>Suppliers</h2>
    <table><tr><th>Supplier<th>Arrives<th>Exchange rate<th class="number">Quoted delivery<th class="number">Goods<th class="number">Delivery<th class="number">Order total</tr>
    {rows}<tr class="total"><td colspan="6">Full cost<td class="number">{cents_text(bids.full_cost())}</tr></table>
    """
}

fn item_section(review: Review, item: Size) -> Html {
  claim every supplier in 0..review.bids.suppliers.size {
    cell = Cell { item, supplier }
    if rules.offer_in(review.bids, cell) is not none { shows(result, offer_rows(review, cell)) }
  }

  bids = review.bids
  var rows = List<Html>()
  for supplier in 0..bids.suppliers.size {
    invariant every done in 0..supplier {
      earlier = Cell { item, supplier: done }
      if rules.offer_in(bids, earlier) is not none { rows.has(offer_rows(review, earlier)) }
    }

    cell = Cell { item, supplier }
    if bids.offer(cell) is not none { rows.push(offer_rows(review, cell)) }
  }

  name = bids.items[item].name
  if rows.is_empty() { return "<h2>{name}</h2><p>Nobody quoted for this.</p>" }

  top: Html = """
    <h2>{name}</h2>
    <table><tr><th>Supplier<th>Arrives<th>Quote<th class="number">Packs in stock<th class="number">Alone, delivered<th class="number">Award<th class="number">Goods</tr>

    """
  framed(top, rows, "</table>")
}

fn offer_rows(review: Review, cell: Cell) -> Html {
  // If an award passes over anything, the next row ends with the reason that was written for it.
  claim rules.offer_in(review.bids, cell) is some(own)
    and result.text().starts_with(offer_row(review.bids, cell, own).text())
    and if review.alternatives(cell).is_empty() {
      result == offer_row(review.bids, cell, own)
    } else {
      own.reason is some(reason)
        and result.text().ends_with(
          reason_line(review.bids.suppliers[cell.supplier].terms.name, reason.text).text().bytes
            + "</tr>".bytes
        )
    }

  offer = review.bids.offer(cell) else panic("only a quoted cell has a row")
  row = offer_row(review.bids, cell, offer)
  if review.alternatives(cell).is_empty() { row } else { "{row}{reason_row(review, cell)}" }
}

fn offer_row(bids: Comparison, cell: Cell, offer: Offer) -> Html {
  (item, terms) = (bids.items[cell.item], bids.suppliers[cell.supplier].terms)
  var alone: Html = "", award = "", cost = ""
  if terms.delivered(offer.quote, item.need) is some(delivered) {
    units = "{wording.count(delivered.units)} {item.unit}"
    alone = "{delivered.unit_cost_text()} each<br>{cents_text(delivered.cost)} for {units}"
  }

  if offer.awarded > 0 {
    award = wording.packs_and_units(offer.quote, offer.awarded, item) + wording.deal_earned(offer)
    cost = cents_text(terms.award_cost(offer))
  }

  """
    <tr><td>{terms.name}<td>{arrival(terms, bids)}<td>{wording.quoted(offer.quote, item, terms)}
    <td class="number">{offer.quote.stock.with_commas()}<td class="number">{alone}
    <td class="number awarded">{award}<td class="number awarded">{cost}</tr>
    """
}

fn reason_row(review: Review, cell: Cell) -> Html {
  reason = review.current_reason(cell) else panic("the page isn't made while a reason is missing")
  var rivals = List<Html>()
  for alternative in review.alternatives(cell) {
    rivals.push("<p>Passed over: {alternative.describe(review.bids.heading.currency)}</p>")
  }

  chosen = review.bids.suppliers[cell.supplier].terms.name
  "<tr class='reason'><td><td colspan='6'>{rivals}{reason_line(chosen, reason)}</tr>"
}

fn reason_line(chosen: Str, reason: Str) -> Html {
  claim shows(result, escaped(reason))

  "<p><b>Reason for choosing {chosen}:</b> {reason}</p>"
}

// Only for claims, which can't write out an Html itself.
fn escaped(text: Str) -> Html { "{text}" }
