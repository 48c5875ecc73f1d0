// Draws the grid of items against suppliers, a page at a time.
import extra/tui { Frame, Style }
import ./app { App }
import ./comparison { Cell, Comparison }
import ./money { cents_text }
import ./review { Review }
import ./styles { bad, caution, faint, good, plain, strong }
import ./wording

const column_width = 19
const header_rows = 3
const footer_rows = 3
const rows_per_item = 2

// The rows or columns that are in view, out of `count`.
data Page { first: Size, end: Size, count: Size }

fn page_around(selected: Size, count: Size, room: Int) -> Page {
  per_page = max(room, 1)
  first = selected / per_page * per_page
  Page { first, end: min(first + per_page, count), count }
}

fn Page.caption(self, what: Str) -> Text {
  if @end - @first == @count { "" } else { "{what} {@first + 1}-{@end} of {@count}" }
}

pub fn draw(edit frame: Frame, app: App) {
  bids = app.bids()

  // On a narrow screen the items' names give way, so that no figure runs off the edge.
  margin = min(if frame.columns >= 110 { 34 } else { 23 }, max(frame.columns - column_width, 1))
  item_room = (frame.rows - header_rows - footer_rows) / rows_per_item
  items = page_around(app.cursor.item, bids.items.size, item_room)
  supplier_room = (frame.columns - margin) / column_width
  suppliers = page_around(app.cursor.supplier, bids.suppliers.size, supplier_room)
  footer = header_rows + (items.end - items.first) * rows_per_item

  frame.put(0, 0, suppliers.caption("Suppliers"), caution)
  frame.put(0, 1, items.caption("Items"), caution)
  for row in [header_rows - 1, footer] { frame.put(0, row, "─".repeat(frame.columns), faint) }
  frame.put(0, footer + 1, "Delivery", plain)
  frame.put(0, footer + 2, "Order total", strong)

  for item in items.first..items.end {
    row = header_rows + (item - items.first) * rows_per_item
    draw_item(edit frame, row, margin - 1, bids, item)
    for supplier in suppliers.first..suppliers.end {
      left = margin + (supplier - suppliers.first) * column_width
      draw_cell(edit frame, left, row, app, Cell { item, supplier })
    }
  }

  for supplier in suppliers.first..suppliers.end {
    left = margin + (supplier - suppliers.first) * column_width
    draw_supplier(edit frame, left, footer, bids, supplier)
  }
}

// Writes one line of a column, against its right edge. Whatever is cut ends in an ellipsis, so it
// can't be taken for a smaller number. A lock's brackets go in the margins, so they cut nothing.
fn put_in_column(
  edit frame: Frame,
  left: Int,
  row: Int,
  text: Str,
  style: Style,
  is_locked: Bool = false,
) {
  shown = tui.truncate(text, column_width - 2)
  padding = " ".repeat(column_width - 2 - tui.display_width(shown))
  frame.put(left, row, if is_locked { "{padding}[{shown}]" } else { "{padding} {shown} " }, style)
}

fn draw_item(edit frame: Frame, row: Int, width: Size, bids: Comparison, at: Size) {
  item = bids.items[at]
  frame.put(0, row, tui.truncate("{item.name} ({item.unit})", width), strong)
  (short, need) = (bids.shortfall(at), item.need.with_commas())
  status = if short > 0 { "short {wording.count(short)} of {need}" } else { "need of {need} met" }
  frame.put(0, row + 1, tui.truncate(status, width), if short > 0 { bad } else { good })
}

fn draw_supplier(edit frame: Frame, left: Int, footer: Int, bids: Comparison, at: Size) {
  supplier = bids.suppliers[at]
  terms = supplier.terms
  put_in_column(edit frame, left, 0, terms.name, strong)
  if terms.is_on_time(bids.heading.deadline) {
    put_in_column(edit frame, left, 1, "{terms.currency}, day {terms.arrival_day}", plain)
  } else {
    put_in_column(edit frame, left, 1, "LATE {terms.currency}, day {terms.arrival_day}", bad)
  }

  if supplier.award_count() > 0 {
    put_in_column(edit frame, left, footer + 1, cents_text(supplier.delivery_cost()), plain)
  } else {
    put_in_column(edit frame, left, footer + 1, "({cents_text(terms.delivery_charge())})", faint)
  }

  put_in_column(edit frame, left, footer + 2, cents_text(supplier.cost()), strong)
}

fn draw_cell(edit frame: Frame, left: Int, row: Int, app: App, cell: Cell) {
  bids = app.bids()
  is_selected = cell == app.cursor
  var award = "no quote", unit_cost = "", style = faint
  if bids.offer(cell) is some(offer) {
    award = "{offer.awarded.with_commas()} of {offer.quote.stock.with_noun("pack", "packs")}"
    if award.size > column_width - 2 { award = award.trim_suffix(" packs") }
    if offer.awarded > 0 { style = strong }
    terms = bids.suppliers[cell.supplier].terms
    if terms.delivered(offer.quote, bids.items[cell.item].need) is some(delivered) {
      unit_cost = "{delivered.unit_cost_text()} each"
    }
  }

  if is_selected and not app.typed.is_empty() { (award, style) = ("{app.typed}_", strong) }
  is_locked = bids.offer(cell)?.is_locked else false
  put_in_column(edit frame, left, row, award, Style { ..style, reverse: is_selected }, is_locked)
  (mark, mark_style) = reason_mark(app.review, cell)
  put_in_column(edit frame, left, row + 1, mark + unit_cost, Style {
    ..mark_style,
    reverse: is_selected,
  })
}

fn reason_mark(review: Review, cell: Cell) -> (Text, Style) {
  if review.alternatives(cell).is_empty() { return ("", plain) }
  if review.needs_reason(cell) { ("! ", caution) } else { ("* ", plain) }
}
