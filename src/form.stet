// The forms that enter a comparison's details: their fields, and the change that each one makes.
import ./comparison { Cell, Comparison, Heading, Item }
import ./entry { Mistake }
import ./money
import ./quote { Quote }
import ./review { Review }
import ./supplier { Terms }
import ./offer

// A position just past the last item or supplier stands for a new one.
pub type Subject = heading | item(Size) | supplier(Size) | quote(Cell) | reason(Cell)

pub table Field | label: Str        | hint: Str {
  title         | "Title"           | "What's being bought, for the top of the export."
  home_currency | "Compare in"      | "Three letters, such as USD. It's fixed once there's a supplier."
  deadline      | "Deadline day"    | "Days from the order. Goods that arrive on this day are in time."
  name          | "Name"            | ""
  unit          | "Counted in"      | "The unit that all packs are converted to, such as sheets or kg."
  need          | "Need"            | "How many of those units are needed by the deadline."
  currency      | "Currency"        | "What they quote in, as three letters, such as KES."
  rate          | "Exchange rate"   | "Like 129.5 KES = 1 USD, for all who use it. Blank if it's known."
  delivery      | "Delivery charge" | "In their currency, once for the whole order."
  arrival_day   | "Arrival day"     | "Days from the order."
  pack_size     | "Units in a pack" | "In the unit that the item is counted in."
  pack_price    | "Price of a pack" | "In their currency, before any discount."
  stock         | "Packs in stock"  | ""
  discounts     | "Discounts"       | "50=5%; 100=11.50 is 5% off from 50 packs, and 11.50 a pack from 100."
  reason        | "Reason"          | "It's printed in the export."
}

// `answers` has the form's fields in order, with what's typed in each.
pub data Form { subject: Subject, title: Text, answers: Map<Field, Text> }

pub data Problem { field: Field, message: Text }

fn form(subject: Subject, title: Str, answers: [(Field, Text)]) -> Form {
  Form { subject, title, answers: Map.of_pairs(answers) }
}

fn blank(subject: Subject, title: Str, fields: [Field]) -> Form {
  form(subject, title, fields.map(field => (field, Text())))
}

pub fn for_heading(heading: Heading) -> Form {
  form(:heading, "Comparison", [
    (:title, heading.title),
    (:home_currency, heading.currency),
    (:deadline, "{heading.deadline}"),
  ])
}

pub fn for_item(bids: Comparison, at: Size) -> Form {
  item = bids.items.get(at) else return blank(:item(at), "New item", [:name, :unit, :need])
  form(:item(at), "Item", [(:name, item.name), (:unit, item.unit), (:need, "{item.need}")])
}

pub fn for_supplier(bids: Comparison, at: Size) -> Form {
  terms = bids.suppliers.get(at)?.terms else return blank(:supplier(at), "New supplier", [
    :name,
    :currency,
    :rate,
    :delivery,
    :arrival_day,
  ])
  home = bids.heading.currency
  form(:supplier(at), "Supplier", [
    (:name, terms.name),
    (:currency, terms.currency),
    (
      :rate,
      if terms.currency == home { "" } else { entry.rate_text(terms.rate, terms.currency, home) },
    ),
    (:delivery, money.price_text(terms.delivery)),
    (:arrival_day, "{terms.arrival_day}"),
  ])
}

pub fn for_quote(bids: Comparison, cell: Cell) -> Form {
  (item, terms) = (bids.items[cell.item], bids.suppliers[cell.supplier].terms)
  title = "{item.name} ({item.unit}) from {terms.name} ({terms.currency})"
  quote = bids.offer(cell)?.quote
    else return blank(:quote(cell), title, [:pack_size, :pack_price, :stock, :discounts])
  form(:quote(cell), title, [
    (:pack_size, "{quote.pack_size}"),
    (:pack_price, money.price_text(quote.pack_price)),
    (:stock, "{quote.stock}"),
    (:discounts, entry.discounts_text(quote.discounts)),
  ])
}

pub fn for_reason(bids: Comparison, cell: Cell) -> Form {
  title = "Why {bids.suppliers[cell.supplier].terms.name} for {bids.items[cell.item].name}?"
  form(:reason(cell), title, [(:reason, bids.offer(cell)?.reason?.text else "")])
}

fn Form.read<T: Owned>(self, field: Field, parse: fn(Str) -> T fails Mistake) -> T {
  text = @answers.get(field) else panic("the form has this field")
  parse(text) catch mistake { fail Problem { field, message: mistake.message } }
}

fn Form.terms(self, bids: Comparison) -> Terms {
  name = @read(:name, entry.words)
  currency = @read(:currency, entry.currency)
  home = bids.heading.currency
  rate = @read(:rate, text => {
    if text.is_blank() and bids.rate_for(currency) is some(known) { return known }
    if currency == home { fail Mistake { message: "Leave this blank for {home}." } }
    entry.rate(text, currency, home)
  })

  delivery = @read(:delivery, entry.price)
  Terms { name, currency, rate, delivery, arrival_day: @read(:arrival_day, entry.day) }
}

fn Form.quote(self) -> Quote {
  pack_size = @read(:pack_size, entry.units)
  pack_price = @read(:pack_price, entry.price)
  stock = @read(:stock, entry.packs)
  discounts = @read(:discounts, text => entry.discounts(text, pack_price))
  Quote { pack_size, pack_price, stock, discounts }
}

fn Form.changed(self, review: Review) -> Comparison {
  var bids = copy review.bids
  match @subject {
    :heading => bids.set_heading(Heading {
      title: @read(:title, entry.words),
      currency: @read(:home_currency, entry.currency),
      deadline: @read(:deadline, entry.day),
    })
    :item(at) => bids.put_item(at, Item {
      name: @read(:name, entry.words),
      unit: @read(:unit, entry.words),
      need: @read(:need, entry.units),
    })
    :supplier(at) => bids.put_supplier(at, @terms(review.bids))
    :quote(cell) => bids.put_quote(cell, @quote())
    :reason(cell) => return review.with_reason(cell, @read(:reason, entry.words))
  }

  bids
}

// The comparison with the form's change made. A failure names the first field to correct.
pub fn Form.submit(self, review: Review) -> Comparison {
  @changed(review) catch e {
    fail match e {
      Problem(problem) => problem
      comparison.NameTaken(taken) => Problem {
        field: :name,
        message: "{taken.name} is already listed.",
      }
      comparison.CurrencyInUse(_) => Problem {
        field: :home_currency,
        message: "The suppliers' prices and rates depend on {review.bids.heading.currency}.",
      }
      offer.OverStock(over) => Problem {
        field: :stock,
        message: "The award is {over.awarded.with_noun("pack", "packs")}. Reduce it first.",
      }
    }
  }
}
