import clock { FakeClock }
import html
import random
import ./four_suppliers
import ./model { amount }
import ./samples { buckets, cell, coast, delta, euro, flood, soap, tarpaulins }
import ./splits
import ./swaps
import ./worlds { World }

pub fn exported(bids: Comparison) -> Text {
  page(Review(bids), proposal.find_unlocked(bids), Moment.epoch()).into_text()
}

// The comparison with a reason for each award that needs one, which names that award.
pub fn explained(take bids: Comparison) -> Comparison {
  for award in Review(bids).unexplained() {
    bids = Review(bids).with_reason(award, "Reason {award.item}-{award.supplier}")
  }

  bids
}

test "the export has the costs, the rates and what's late" {
  var bids = flood()
  bids.award(cell(tarpaulins, coast), 60)
  bids.award(cell(tarpaulins, euro), 16)
  bids.award(cell(soap, delta), 50)
  text = exported(bids)
  expect text.contains("Full cost 10,880.00 USD") and text.contains("2 items short on day 5")
  expect text.contains("exported on 1970-01-01 at 00:00 UTC")
  expect text.contains("125 KES = 1 USD") and text.contains("day 6, late")
  expect text.contains("60 packs (600 sheets), 10% off") and not text.contains("Passed over")
}

test "the export waits for a reason, and then prints it as text" {
  var bids = flood()
  dear = cell(tarpaulins, delta)
  bids.award(dear, 200)
  expect exported(bids) fails ReasonMissing { .. }

  text = exported(Review(bids).with_reason(dear, "Thickness <150 microns"))
  expect text.contains("Passed over: Coast saves 1,600.00 USD")
  expect text.contains("Reason for choosing Delta:</b> Thickness &lt;150 microns")
}

test "every award that passes over a cheaper offer has its own reason in the export" (
  world: World,
) {
  var bids = world.build(), reasons = List<Text>()
  for swap in swaps.find(bids) {
    for transfer in swap.transfers {
      reason = "Supplier {swap.chosen} is best for item {transfer.item}."
      if reasons.has(reason) { continue }
      expect exported(bids) fails ReasonMissing { .. }
      bids = Review(bids).with_reason(cell(transfer.item, swap.chosen), reason)
      reasons.push(reason)
    }
  }

  text = exported(bids)
  expect reasons.all(reason => text.contains(reason)) and text.count("Reason for") == reasons.size
}

test "locks change neither the reasons that are needed nor the export" (world: World) {
  var bids = world.build(), locked = world.build()
  for item in 0..3 {
    for supplier in 0..3 {
      locked.toggle_lock(cell(item, supplier)) catch _ {}
    }
  }

  expect Review(locked).unexplained() == Review(bids).unexplained()
  for marked in Review(bids).unexplained() {
    bids = Review(bids).with_reason(marked, "Closer.")
    locked = Review(locked).with_reason(marked, "Closer.")
  }

  expect exported(locked) == exported(bids)
}

// The rows of the table under a heading, as a reader sees them. Cells are split by " | ", and the
// lines in a cell by " / ".
fn rows_under(heading: Str, source: Str) -> List<Text> {
  (_, some(rest)) = source.cut_text("<h2>{heading}</h2>") else panic("there's no {heading}")
  var rows = List<Text>(), cells = List<Text>()
  for token in html.tokens(rest.cut_text("<h2>").0) {
    match token {
      :start(tag) if tag.name == "td" or tag.name == "th" => cells.push("")
      :start(tag) if tag.name == "br" or tag.name == "p" => if cells.last() is some(text)
          and not text.is_empty() {
        cells[cells.size - 1].add(" / ")
      }
      :text(text) if not cells.is_empty() => cells[cells.size - 1].add(text.replace("\n", ""))
      :end(name) if name == "tr" => rows.push(replace(edit cells, []).join(" | "))
      else => {}
    }
  }

  rows
}

test "each figure is under its own heading" {
  var bids = flood()
  bids.award(cell(tarpaulins, coast), 49)
  bids.award(cell(tarpaulins, euro), 16)
  bids.award(cell(soap, coast), 105)
  bids.remove_quote(cell(buckets, delta))
  text = exported(explained(bids))

  expect rows_under("The need on day 5", text) == [
    "Item | Need | In time | Too late | Shortfall",
    "Tarpaulins (sheets) | 1,000 | 490 | 400 | 510",
    "Soap (bars) | 5,000 | 5,040 | 0 | 0",
    "Buckets (pieces) | 800 | 0 | 0 | 800",
  ]

  expect rows_under("Suppliers", text) == [
    "Supplier | Arrives | Exchange rate | Quoted delivery | Goods | Delivery | Order total",
    "Coast | day 3 | 125 KES = 1 USD | 25,000.00 KES | 6,916.00 | 200.00 | 7,116.00",
    "Delta | day 5 |  | 150.00 USD | 0.00 | 0.00 | 0.00",
    "Euro | day 6, late | 1 EUR = 1.1 USD | 500.00 EUR | 3,080.00 | 550.00 | 3,630.00",
    "Full cost | 10,746.00",
  ]

  expect rows_under("Soap", text) == [
    "Supplier | Arrives | Quote | Packs in stock | Alone, delivered | Award | Goods",
    "Coast | day 3 | 48 bars for 2,400.00 KES | 200 | 0.4397 each / 2,216.00 for 5,040 bars"
      + " | 105 packs (5,040 bars) | 2,016.00",
    " | Passed over: Delta saves 366.00 USD: add 50 packs there and keep none here."
      + " / Reason for choosing Coast: Reason 1-0",
    "Delta | day 5 | 100 bars for 30.00 USD | 80 | 0.3300 each / 1,650.00 for 5,000 bars |  | ",
  ]

  expect text.contains("<h2>Buckets</h2><p>Nobody quoted for this.</p>")
}

fn modeled_arrival(from: worlds.SmallSupplier) -> Text {
  if model.is_late(from) { "day {from.day}, late" } else { "day {from.day}" }
}

test "the need and the orders agree with a plain model" (world: World) {
  text = exported(explained(world.build()))
  var needs = List<Text>(), orders = List<Text>()
  for item in 0..3 {
    (in_time, late) = model.arrivals(world, item)
    (need, short) = (model.need(world, item), model.shortfall(world, item))
    needs.push("Item {item} (units) | {need} | {in_time} | {late} | {short}")
  }

  for at, from in world.suppliers {
    (rate, currency) = if from.is_foreign { ("1 XXX = 2 USD", "XXX") } else { ("", "USD") }
    terms = "Supplier {at} | {modeled_arrival(from)} | {rate} | {from.delivery}.00 {currency}"
    costs = [model.all_goods(from), model.delivery_paid(from), model.order_total(from)]
    orders.push("{terms} | {costs.map(amount).join(" | ")}")
  }

  full_cost = amount(model.full_cost(world))
  orders.push("Full cost | {full_cost}")
  expect rows_under("The need on day 4", text)[1..] == needs
  expect rows_under("Suppliers", text)[1..] == orders
  expect text.contains("Full cost {full_cost} USD.") and text.contains(">{model.verdict(world)}.<")
}

fn modeled_offer_row(world: World, item: Size, supplier: Size) -> Text {
  from = world.suppliers[supplier]
  offer = from.offers[item]
  deal = "{10 * offer.discount}% off"
  price = "{offer.price}.00 {if from.is_foreign { "XXX" } else { "USD" }}"
  threshold = offer.discount_from.with_noun("pack", "packs")
  quoted = "{offer.size + 1} units for {price}; {deal} from {threshold}"

  var alone = "", award = "", cost = ""
  if model.alone(world, from, item) is some(found) {
    alone = "{found.each} each / {amount(found.cents)} for {found.units} units"
  }

  if offer.awarded > 0 {
    award = "{offer.awarded.with_noun("pack", "packs")} ({model.units(offer, offer.awarded)} units)"
    if offer.awarded >= offer.discount_from and offer.discount * offer.price > 0 {
      award.add(", {deal}")
    }

    cost = amount(model.goods(from, offer, offer.awarded))
  }

  "Supplier {supplier} | {modeled_arrival(from)} | {quoted} | {model.stock(offer)} | {alone} | {award} | {cost}"
}

// The row for an award's reason, from the swaps themselves. It's none if nothing is cheaper.
fn expected_reason_row(found: [swaps.Swap], item: Size, supplier: Size) -> Text? {
  var lines = List<Text>()
  for swap in found.filter(swap => swap.chosen == supplier).sorted_by(swap => -swap.saving) {
    transfer = swap.transfers.first_where(transfer => transfer.item == item) else continue
    kept = if transfer.kept == 0 { "none" } else { "{transfer.kept}" }
    move = "add {transfer.added.with_noun("pack", "packs")} there and keep {kept} here"
    others = ["", ", moving 1 other award too", ", moving 2 other awards too"]
    saving = "Supplier {swap.rival} saves {amount(Int(swap.saving))} USD"
    lines.push("Passed over: {saving}: {move}{others[swap.transfers.size - 1]}.")
  }

  if lines.is_empty() { return none }
  " | {lines.join(" / ")} / Reason for choosing Supplier {supplier}: Reason {item}-{supplier}"
}

test "each offer agrees with a plain model, and has its own reason just below it" (world: World) {
  bids = explained(world.build())
  (text, found) = (exported(bids), swaps.find(bids))
  for item in 0..3 {
    var expected = List<Text>()
    for supplier in 0..3 {
      if not model.is_quoted(world.suppliers[supplier].offers[item]) { continue }
      expected.push(modeled_offer_row(world, item, supplier))
      if expected_reason_row(found, item, supplier) is some(row) { expected.push(row) }
    }

    rows = rows_under("Item {item}", text)
    expect rows[min(1, rows.size)..] == expected
  }
}

test "a reason is left out once nothing is cheaper" {
  var bids = flood()
  bids.award(cell(tarpaulins, delta), 200)
  bids = explained(bids)
  bids.remove_quote(cell(tarpaulins, coast))
  expect not exported(bids).contains("Reason")
}

// The paragraph just under the full cost, if there is one.
fn line_on_cheapest(source: Str) -> Text? {
  lines = source.lines()
  at = lines.find_where(line => line.contains(">Full cost ")) else panic("it has the full cost")
  Text(try lines[at + 1].strip_prefix("<p>")?.strip_suffix("</p>"))
}

test "a split that costs the same but meets the need isn't taken for my awards" {
  var bids = four_suppliers.build()
  for item in [tarpaulins, soap] { bids.award(cell(item, four_suppliers.delta), 0) }
  bids.award(cell(tarpaulins, four_suppliers.coast), 19)
  bids.award(cell(soap, four_suppliers.hill), 24)
  text = exported(bids)
  expect text.contains("Full cost 1,350.00 USD") and text.contains("1 item short on day 5")
  expect line_on_cheapest(text)
    == "The cheapest split would cost 1,350.00 USD, which is the same. It meets the need by day 5."
}

test "there's a line on the cheapest split only if there's a quote" {
  var bids = samples.large_packs_against(samples.packs_of(5, 55, 0))
  bids.remove_supplier(delta)
  expect line_on_cheapest(exported(bids)) == "These awards are the cheapest split."

  bids.remove_quote(cell(tarpaulins, coast))
  text = exported(bids)
  expect text.contains("short on day 5.</span></p>\n<h2>The need") and not text.contains("split")
}

// The amount that follows these words, in cents.
fn cents_after(words: Str, text: Str) -> i128 {
  (_, some(rest)) = text.cut_text(words) else panic("there's no {words}")
  rest.cut(' ').0.replace(",", "").replace(".", "").to_int() else panic("it's an amount")
}

test "the line agrees with a model that tries every split, and with its own page" (seed: u64) {
  var rng = random.new(seed)
  bids = explained(splits.drawn(edit rng, splits.tiny))
  var unlocked = copy bids
  for at in bids.quoted_cells() {
    if splits.is_locked(bids, at) { unlocked.toggle_lock(at) }
  }

  text = exported(bids)
  expect text == exported(unlocked)
  expect (line_on_cheapest(text) is none) == bids.quoted_cells().is_empty()
  line = line_on_cheapest(text) else return
  (present, lowest) = (cents_after("Full cost ", text), splits.lowest_cost(unlocked))
  is_kept = line == "These awards are the cheapest split."
  cost = if is_kept { present } else { cents_after("The cheapest split would cost ", line) }

  // Rounding may hide a cent for each award in either split.
  expect lowest <= cost <= splits.lowest_cost(unlocked, per_award: 1) + bids.quoted_cells().size
  expect is_kept == (splits.follows_rules(unlocked) and present <= cost)
  if is_kept { return }

  if cost == present {
    expect line.contains(" USD, which is the same. It ")
  } else {
    sign = if line.contains(" USD less. It ") { -1 } else { 1 }
    expect present + sign * cents_after(" USD, which is ", line) == cost
    expect line.contains(" USD more. It ") == (cost > present)
  }

  short = List.filled_by(bids.items.size, item => splits.least_shortfall(unlocked, item))
  expect line.ends_with(match short.count(units => units > 0) {
    0 => ". It meets the need by day 4."
    1 => ". It leaves 1 item short on day 4."
    count => ". It leaves {count} items short on day 4."
  })
}

test "a split that isn't sure is never called the cheapest"
    with Clock = FakeClock { step: 60_000 } {
  var bids = samples.ten_by_eight()
  bids.put_supplier(8, samples.in_dollars("Supplier 9", 0, 3))
  best = proposal.find(bids, 8s).after
  cost = "{cents_text(best.full_cost())} USD"
  expect line_on_cheapest(exported(bids))
    == "The best split found would cost {cost}, which is {cost} more. It meets the need by day 5."
      + " A cheaper split may exist."
  expect line_on_cheapest(exported(explained(best)))
    == "These awards are the best split found. A cheaper split may exist."
}
