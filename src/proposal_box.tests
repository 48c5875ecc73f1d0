// What c shows, and what Enter and Escape then do.
import clock { FakeClock }
import screen_io { ScreenIo }
import ./app { App }
import ./comparison
import ./desks { Desk, desk_with, in_box }
import ./four_suppliers
import ./key_codes { delete, down, escape, left, right }
import ./money
import ./quote { Discount, Quote }
import ./samples { cell, in_dollars, tarpaulins }

// The lines of the open box.
fn box_lines(screen: Str) -> List<Text> {
  in_box(screen).lines().map(line => Text(line.replace("┃", "").trim()))
}

// The shortfalls and the changes that are in sight, between the box's two rules.
fn listed(screen: Str) -> List<Text> {
  copy box_lines(screen).split_where(line => line.starts_with("─")).list()[1]
}

fn expect_costs(screen: Str, now: Str, then: Str, difference: Str) {
  box = in_box(screen)
  expect box.contains("Full cost now      {now} USD")
    and box.contains("With the proposal  {then} USD")
  expect box.contains("That's {difference}.") and box.contains("Enter: take it.  Esc: cancel.")
}

fn with_need(take bids: comparison.Comparison, need: quote.Units) -> comparison.Comparison {
  bids.put_item(tarpaulins, comparison.Item { ..bids.items[tarpaulins], need })
  bids
}

test "c proposes a cheaper split where nothing is marked, which one u takes back" {
  var desk = desk_with(App(four_suppliers.build()))
  expect desk.app.review.unexplained().is_empty()
  proposed = desk.press("c")
  expect_costs(proposed, "1,440.00", "1,350.00", "90.00 USD less")
  expect proposed.contains("This split is the cheapest.") and proposed.contains("Need met by day 5")
  expect listed(proposed) == [
    "Tarpaulins from Delta: 10 to 0 packs",
    "Tarpaulins from Coast: 0 to 20 packs",
    "Soap from Delta: 10 to 0 packs",
    "Soap from Hill: 0 to 20 packs",
  ]

  expect desk.press(escape).contains("Full cost 1,440.00") and not desk.app.is_unsaved
  expect desk.press("c\r").contains("Full cost 1,350.00") and desk.app.is_unsaved
  expect desk.app.review.unexplained().is_empty()
  expect desk.press("c").contains("Your awards are the cheapest.")
  expect desk.press("u").contains("Full cost 1,440.00")
    and desk.app.bids() == four_suppliers.build()
}

test "a proposal orders extra for a discount, if the stock reaches it" {
  (stock, cost, saving, packs) = each((30, "1,292.80", "147.20", 21), (20, "1,350.00", "90.00", 20))
  var bids = four_suppliers.build()
  discounts: List<Discount> = [Discount { from_packs: 21, deal: :percent_off(10) }]
  quoted = Quote { ..samples.packs_of(5, 6500, stock), discounts }
  bids.put_quote(cell(tarpaulins, four_suppliers.coast), quoted)
  var desk = desk_with(App(bids))
  proposed = desk.press("c")
  expect_costs(proposed, "1,440.00", cost, "{saving} USD less")
  expect proposed.contains("Tarpaulins from Coast: 0 to {packs} packs")
    and proposed.contains("Soap from Hill: 0 to 20 packs")
}

test "a lock at zero keeps an offer out of a proposal" {
  var desk = desk_with(App(with_need(four_suppliers.build(), 105)))
  proposed = desk.press("{delete}{down}{delete}{right}{right}lc")
  expect_costs(proposed, "0.00", "1,512.00", "1,512.00 USD more")
  expect proposed.contains("This split is the cheapest with these locks.")
  expect listed(proposed) == [
    "Tarpaulins from Delta: 0 to 10 packs",
    "Tarpaulins from Coast: 0 to 1 pack",
    "Soap from Delta: 0 to 10 packs",
  ]

  expect desk.press("\r{left}l").contains("There's no quote here to lock.")
}

test "a proposal says what stays short, and clears a late award unless it's locked" {
  var desk = desk_with(App(with_need(four_suppliers.build(), 400)))
  unlocked = desk.press("{right}{right}{right}5\rc")
  expect_costs(unlocked, "1,690.00", "4,020.00", "2,330.00 USD more")
  lines: List<Text> = [
    "Tarpaulins: short by 50 sheets",
    "Tarpaulins from Delta: 10 to 20 packs",
    "Tarpaulins from Coast: 0 to 30 packs",
  ]

  expect unlocked.contains("1 item short on day 5")
  expect listed(unlocked) == lines + ["Tarpaulins from Euro: 5 to 0 packs"]

  _ = desk.press(escape)
  locked = desk.press("lc")
  expect_costs(locked, "1,690.00", "4,270.00", "2,580.00 USD more")
  expect listed(locked) == lines
  expect desk.press("\r").contains("Full cost 4,270.00 USD   1 item short")

  // There's nothing more to take, so either key just closes the box.
  kept = desk.press("c")
  expect kept.contains("Your awards are the cheapest with these locks.")
    and listed(kept) == lines[..1]
  changes = desk.app.past.size
  _ = desk.press(each("\r", escape))
  expect desk.app.dialog is none and desk.app.past.size == changes
}

test "with no quotes there's nothing to split" {
  var desk = desk_with(App(four_suppliers.build()))
  expect desk.press("{each("dsdsdsds", "didi", "didsdsds")}c").contains("there's nothing to split")
}

test "every line of a proposal can be reached, with the costs and the keys in sight" {
  var bids = samples.ten_by_eight()
  name = "Item 3" + " and more".repeat(each(0, 200))
  bids.put_item(2, comparison.Item { ..bids.items[2], name })
  for at in 10..10 + each(0, 30) {
    bids.put_item(at, comparison.Item { name: "Extra {at}", unit: "kg", need: at })
  }

  var desk = desk_with(App(bids)), screen = desk.press("c"), seen = listed(screen)
  loop {
    expect_costs(screen, "0.00", "276,177.42", "276,177.42 USD more")
    expect screen.contains("This split is the cheapest.") and not in_box(screen).contains("…")
    expect in_box(screen).contains(if bids.items.size > 10 { "30 items short" } else { "Need met" })
    next = desk.press(down)
    if next == screen and listed(next).last()?.starts_with("Item 10") == true { break }
    seen.push(listed(next).last() else panic("the list is in sight"))
    screen = next
  }

  // What was listed is just what Enter gives.
  expect desk.press("\r").contains("Full cost 276,177.42")
  var expected = List<Text>()
  for at in 10..bids.items.size { expected.push("Extra {at}: short by {at} kg") }
  for at in bids.quoted_cells() {
    packs = desk.app.bids().offer(at)?.awarded else 0
    if packs > 0 {
      expected.push(
        "{bids.items[at.item].name} from Supplier {at.supplier + 1}: 0 to {packs.with_noun("pack", "packs")}"
      )
    }
  }

  expect seen.join(" ") == expected.join(" ")
}

// The keys, which lead to a longer search that has to be announced on the terminal.
fn Desk.press_and_wait(edit self, keys: Str) -> Text {
  ScreenIo.size.answer_next((80, 24))
  ScreenIo.palette.answer_next(:plain)
  earlier = ScreenIo.write.calls.size
  screen = @press(keys)
  expect ScreenIo.write.calls[earlier].args.text.contains("Searching")
  screen
}

test "a search that runs out of time never says cheapest" with Clock = FakeClock { step: 60_000 } {
  var bids = samples.ten_by_eight()
  bids.put_supplier(8, in_dollars("Supplier 9", 0, 3))
  var desk = desk_with(App(bids))
  proposed = desk.press_and_wait("c")
  expect proposed.contains("A cheaper split may exist.") and not proposed.contains("cheapest")
  expect desk.press("\r").contains("Need met by day 5")
  expect proposed.contains("With the proposal  {money.cents_text(desk.app.bids().full_cost())} USD")

  kept = desk.press_and_wait("c")
  expect kept.contains("Your awards are the best found.")
    and kept.contains("A cheaper split may exist.")
  expect not kept.contains("cheapest") and desk.app.past.size == 1
}
