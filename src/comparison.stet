// Everything that the officer has entered, and the full cost and shortfalls that follow from it.
import json { Json }
import unicode
import ./money { Cents, Currency, Rate }
import ./offer { Offer, Reason, Words }
import ./quote { Packs, Quote, Units }
import ./rules
import ./supplier { Day, Supplier, Terms }

// Costs are compared in `currency`.
pub data Heading { title: Words, currency: Currency, deadline: Day }

pub data Item { name: Words, unit: Words, need: Units }

// A position in the grid.
pub data Cell { item: Size, supplier: Size }

pub type Comparison {
  pub readonly heading: Heading,
  pub readonly items: List<Item> = [],
  pub readonly suppliers: List<Supplier> = [],
}
  claim every supplier in @suppliers { supplier.offers.size == @items.size }

  // Suppliers who quote in the same currency are converted at the same rate.
  // allow(slow-guard): suppliers are typed in by hand, so there are few.
  claim every one in @suppliers {
    every other in @suppliers {
      if one.terms.currency == other.terms.currency { one.terms.rate == other.terms.rate }
    }
  }

  claim every supplier in @suppliers {
    if supplier.terms.currency == @heading.currency { supplier.terms.rate == money.par }
  }

  // A saved file's names are checked by storage, since the JSON reader may only test a claim that's
  // proved not to panic, and name_key isn't.
  claim every method {
    if rules.has_distinct_names(old self) { rules.has_distinct_names(self) }
  }

  // Only writing a reason makes it answer a supplier. A removal shifts the positions, so it has
  // claims of its own, which keep each name and reason with its supplier.
  claim every method except [give_reason, remove_item, remove_supplier] {
    every cell: Cell {
      every rival: Size {
        if rules.answers(self, cell, rival) { rules.answers(old self, cell, rival) }
      }
    }
  }

  // A lock stays until it's undone or its quote is removed, and nothing else makes one.
  claim every method except [toggle_lock, remove_quote, remove_item, remove_supplier] {
    every cell: Cell {
      rules.is_locked(self, cell) == rules.is_locked(old self, cell)
    }
  }

pub Comparison is Json { is_saved = true }

pub data NameTaken { name: Text }
pub data CurrencyInUse {}
pub data NoQuote {}

pub fn Comparison.new(take heading: Heading) -> Comparison { Comparison { heading } }

pub fn Comparison.offer(self, cell: Cell) -> read Offer? {
  claim result == rules.offer_in(self, cell)

  @suppliers[cell.supplier].offers[cell.item]
}

// For a cell that's known to have a quote.
pub fn Comparison.quoted_offer(self, cell: Cell) -> read Offer {
  @offer(cell) else panic("the cell has a quote")
}

// The cells that have a quote, in reading order.
pub fn Comparison.quoted_cells(self) -> List<Cell> {
  claim every cell: Cell { result.has(cell) == (rules.offer_in(self, cell) is not none) }

  var cells = List<Cell>()
  for item in 0..@items.size {
    for supplier, from in @suppliers {
      invariant every cell: Cell {
        is_done = cell.item < item or (cell.item == item and cell.supplier < supplier)
        cells.has(cell) == (rules.offer_in(self, cell) is not none and is_done)
      }

      if from.offers[item] is not none { cells.push(Cell { item, supplier }) }
    }
  }

  cells
}

pub fn Comparison.full_cost(self) -> Cents {
  claim result == rules.full_cost(self)

  // No deal or rate can make one order hide the cost of another.
  claim every supplier in @suppliers { 0 <= rules.order_total(supplier) <= result }

  @suppliers.sum(supplier => supplier.cost())
}

pub fn Comparison.units_on_time(self, item: Size) -> i128 {
  claim result == rules.units_in_time(self, item)

  @suppliers.sum(supplier => {
    if supplier.terms.is_on_time(@heading.deadline) { supplier.awarded_units(item) } else { 0 }
  })
}

pub fn Comparison.units_late(self, item: Size) -> i128 {
  claim result == rules.units_late(self, item)

  @suppliers.sum(supplier => supplier.awarded_units(item)) - @units_on_time(item)
}

// How many units of an item will still be needed at the deadline.
pub fn Comparison.shortfall(self, item: Size) -> i128 {
  require item < @items.size
  spec need = @items[item].need
  claim result == rules.shortfall(self, item)

  // However much is ordered from late suppliers, it doesn't help.
  claim if @suppliers.all(each => each.terms.arrival_day > @heading.deadline) { result == need }

  max(@items[item].need - @units_on_time(item), 0)
}

pub fn Comparison.short_item_count(self) -> Size {
  var short = 0
  for item in 0..@items.size {
    if @shortfall(item) > 0 { short += 1 }
  }

  short
}

// The rate that's in use for a currency, if any.
pub fn Comparison.rate_for(self, currency: Str) -> Rate? {
  if currency == @heading.currency { return money.par }
  @suppliers.first_where(supplier => supplier.terms.currency == currency)?.terms.rate
}

// Every rate is into the comparison's currency, so that's fixed once there's a supplier.
pub fn Comparison.set_heading(edit self, take heading: Heading) {
  claim fails == ((old heading).currency != (old @heading).currency and not @suppliers.is_empty())
  claim @heading == if succeeds { old heading } else { old @heading }
  claim @items == old @items and @suppliers == old @suppliers

  if heading.currency != @heading.currency and not @suppliers.is_empty() { fail CurrencyInUse {} }

  @heading = heading
}

// Fails if `name` is in `names` anywhere but at its own position.
fn check_name(name: Str, names: [Text], position: Size) {
  claim fails == any at, other in names {
    at != position and unicode.name_key(other) == unicode.name_key(name)
  }

  for at, other in names {
    if at != position and unicode.name_key(other) == unicode.name_key(name) {
      fail NameTaken { name: other }
    }
  }
}

fn check_distinct(names: [Text]) {
  claim succeeds == rules.are_distinct(names)

  for at, name in names { check_name(name, names, at) }
}

// Fails if two items or two suppliers share a name, as they may in a file that was edited by hand.
pub fn Comparison.check_names(self) {
  claim succeeds == rules.has_distinct_names(self)

  check_distinct(@items.map(item => item.name))
  check_distinct(@suppliers.map(supplier => supplier.terms.name))
}

// Replaces the item at this position, or adds one just past the last.
pub fn Comparison.put_item(edit self, at: Size, take item: Item) {
  require at <= @items.size
  claim if succeeds { @items[at] == old item }
  claim every other, was in old @items { other == at or @items[other] == was }
  claim every cell: Cell { rules.offer_in(self, cell) == rules.offer_in(old self, cell) }

  check_name(item.name, @items.map(other => other.name), at)
  if at < @items.size {
    @items[at] = item
  } else {
    @items.push(item)
    for edit supplier in @suppliers { supplier.offers.push(none) }
  }
}

pub fn Comparison.remove_item(edit self, at: Size) {
  // Each item that's left keeps its own offers.
  claim @items == (old @items).without(at)
  claim @suppliers.size == (old @suppliers).size and every position, was in old @suppliers {
    @suppliers[position].terms == was.terms
      and @suppliers[position].offers == was.offers.without(at)
  }

  _ = @items.remove(at)
  for edit supplier in @suppliers { _ = supplier.offers.remove(at) }
}

// Replaces the terms at this position, or adds a supplier just past the last. Their rate becomes
// the rate for everyone who quotes in that currency.
pub fn Comparison.put_supplier(edit self, at: Size, terms: Terms) {
  require at <= @suppliers.size
  require terms.currency != @heading.currency or terms.rate == money.par
  claim if succeeds { @suppliers[at].terms == terms }
  claim if succeeds {
    every other, was in old @suppliers {
      rate = if was.terms.currency == terms.currency { terms.rate } else { was.terms.rate }
      other == at or @suppliers[other].terms == Terms { ..was.terms, rate }
    }
  }

  claim every cell: Cell {
    if fails or (old @suppliers).get(at)?.terms.name == terms.name {
      rules.offer_in(self, cell) == rules.offer_in(old self, cell)
    } else {
      rules.has_forgotten(terms.name, rules.offer_in(old self, cell), rules.offer_in(self, cell))
    }
  }

  check_name(terms.name, @suppliers.map(other => other.terms.name), at)

  // If the name is new to them, a reason that has it was written about whoever had it before.
  if @suppliers.get(at)?.terms.name != terms.name { @forget_rival(terms.name) }
  for edit other in @suppliers {
    if other.terms.currency == terms.currency { other.terms.rate = terms.rate }
  }

  if at < @suppliers.size {
    @suppliers[at].terms = terms
  } else {
    @suppliers.push(Supplier { terms, offers: List<Offer?>.filled(@items.size, none) })
  }
}

fn Comparison.forget_rival(edit self, name: Str) {
  claim @heading == old @heading and @items == old @items
  claim @suppliers.size == (old @suppliers).size and every at, was in old @suppliers {
    @suppliers[at].terms == was.terms and every item, place in was.offers {
      rules.has_forgotten(name, place, @suppliers[at].offers[item])
    }
  }

  for edit supplier in @suppliers { supplier.forget_rival(name) }
}

pub fn Comparison.remove_supplier(edit self, at: Size) {
  claim @suppliers == (old @suppliers).without(at) and @items == old @items

  _ = @suppliers.remove(at)
}

pub fn Comparison.put_quote(edit self, cell: Cell, take quote: Quote) {
  spec packs = rules.offer_in(old self, cell)?.awarded else 0
  claim fails == (packs > quote.stock)
  claim if succeeds {
    rules.offer_in(self, cell) is some(now) and now.quote == quote and now.awarded == packs
  } else {
    rules.offer_in(self, cell) == rules.offer_in(old self, cell)
  }

  claim rules.offer_in(self, cell)?.reason == rules.offer_in(old self, cell)?.reason
  claim rules.differs_only_in(cell, old self, self)

  edit place = @suppliers[cell.supplier].offers[cell.item]
  if edit place is some(offer) { offer.requote(quote) } else { place = Offer(quote) }
}

pub fn Comparison.remove_quote(edit self, cell: Cell) {
  claim rules.offer_in(self, cell) is none and rules.differs_only_in(cell, old self, self)

  @suppliers[cell.supplier].offers[cell.item] = none
}

pub fn Comparison.award(edit self, cell: Cell, packs: Packs) {
  spec was = rules.offer_in(old self, cell)
  claim succeeds == (was is some(quoted) and packs <= quoted.quote.stock)
  claim if succeeds {
    rules.offer_in(self, cell) is some(now) and now.quote == was?.quote and now.awarded == packs
  } else {
    rules.offer_in(self, cell) == was
  }

  claim rules.offer_in(self, cell)?.reason == if packs == 0 { none } else { was?.reason }
  claim rules.differs_only_in(cell, old self, self)

  edit offer = @suppliers[cell.supplier].offers[cell.item] else fail NoQuote {}
  offer.award(packs)
}

pub fn Comparison.toggle_lock(edit self, cell: Cell) {
  spec was = rules.offer_in(old self, cell)
  claim fails == (was is none)
  claim if succeeds {
    rules.is_locked(self, cell) != rules.is_locked(old self, cell)
  }

  claim rules.offer_in(self, cell)?.quote == was?.quote
    and rules.offer_in(self, cell)?.awarded == was?.awarded
    and rules.offer_in(self, cell)?.reason == was?.reason
  claim rules.differs_only_in(cell, old self, self)

  edit offer = @suppliers[cell.supplier].offers[cell.item] else fail NoQuote {}
  offer.is_locked = not offer.is_locked
}

pub fn Comparison.give_reason(edit self, cell: Cell, take reason: Reason) {
  spec was = rules.offer_in(old self, cell)
  claim rules.offer_in(self, cell) is some(now)
    and now.reason == reason
    and now.quote == was?.quote
    and now.awarded == was?.awarded
  claim rules.differs_only_in(cell, old self, self)

  edit offer = @suppliers[cell.supplier].offers[cell.item] else panic("an award has a quote")
  offer.reason = reason
}
