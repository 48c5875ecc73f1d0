// What the keys do in the grid.
import clock { FakeClock }
import random
import ./comparison
import ./desks { Desk, desk_with, screen_after }
import ./four_suppliers
import ./key_codes {
  backspace, ctrl_h, ctrl_u, delete, down, escape, left, page_down, page_up, pasted, right,
  shift_tab, up,
}
import ./money
import ./quote { Discount, Quote }
import ./report
import ./samples { cell, coast, delta, flood, in_dollars, many_rivals, soap, tarpaulins }

test "an award that's refused stays in its cell, and changes nothing" {
  typed = each("61", "2.5", ".5", "-5", "1,0", "1q")
  var desk = desk_with(App(flood()))
  expect desk.press("{typed}\r{down}").contains("{typed}_")
  expect desk.app.notice is some(:warning(_)) and desk.app.cursor == cell(tarpaulins, coast)
  expect not desk.press(escape).contains("{typed}_") and desk.app.bids() == flood()
}

test "Tab enters an award and goes to the next supplier, and Shift-Tab goes back" {
  var desk = desk_with(App(four_suppliers.build()))
  screen = desk.press("1\t5\r")
  expect screen.contains(" 1 of 20 packs") and screen.contains(" 5 of 30 packs")
  expect screen.contains("Full cost 820.00") and screen.contains("short 65 of 100")
  expect desk.press("{shift_tab}21\t").contains("They have only 20 packs in stock.")
  expect desk.app.cursor == cell(tarpaulins, four_suppliers.delta)
}

test "in a form, Tab and Shift-Tab only go from field to field" {
  var desk = desk_with(App(flood()))
  _ = desk.press("s\t\t{shift_tab}")
  expect desk.session.focused_name() == "currency" and desk.app.cursor == cell(tarpaulins, coast)
}

test "Backspace corrects an award, and a paste types one" {
  expect screen_after("61{backspace}\r").contains("6 of 60 packs")
  expect screen_after(pasted("12\r") + "\r").contains("12 of 60 packs")
}

test "a digit that I've erased isn't part of the award, and leaves nothing to undo" {
  var desk = desk_with(App(four_suppliers.build()))
  screen = desk.press("1{each(delete, ctrl_u, ctrl_h)}5\r")
  expect screen.contains(" 5 of 20 packs") and screen.contains("Full cost 940.00")
  expect screen.contains("short 50 of 100")
  expect desk.press("u").contains("Full cost 1,440.00")
  expect desk.press("u").contains("There's nothing to undo.")
}

test "Delete drops what's typed, and only then clears the award" {
  var desk = desk_with(App(four_suppliers.build()))
  before = desk.press("")
  expect before.count("10 of 20 packs") == 2 and before.contains("Full cost 1,440.00")
  expect desk.press("12{delete}") == before
  expect desk.press("u").contains("There's nothing to undo.")
  expect desk.press(ctrl_u) == before and desk.press(ctrl_h) == before
  cleared = desk.press(delete)
  expect cleared.contains("Full cost 440.00") and cleared.contains("short 100 of 100")
}

test "Ctrl-H erases one character, and Page Down erases nothing" {
  var desk = desk_with(App(four_suppliers.build()))
  screen = desk.press("12{each(ctrl_h, "{backspace}{page_down}")}5\r")
  expect screen.contains("15 of 20 packs") and screen.contains("Full cost 1,940.00")
}

// The keys that I can press without leaving a cell in the top row.
table CellKey | sent: Str {
  zero        | "0"
  one         | "1"
  seven       | "7"
  point       | "."
  backspace   | key_codes.backspace
  ctrl_h      | key_codes.ctrl_h
  escape      | key_codes.escape
  delete      | key_codes.delete
  ctrl_u      | key_codes.ctrl_u
  home        | key_codes.home
  end         | key_codes.end
  page_up     | key_codes.page_up
  page_down   | key_codes.page_down
  up          | key_codes.up
}

// A plain model of the selected cell. `kept` is what's been typed there and not erased.
type CellModel { app: App, kept: Text = "" }

fn CellModel.press(edit self, key: CellKey) {
  match key {
    :zero | :one | :seven | :point => @kept.add(key.sent)
    :backspace | :ctrl_h => _ = @kept.pop()
    :delete if @kept.is_empty() => @app.award(0)
    :escape | :delete | :ctrl_u => @kept.clear()
    :home | :end | :page_up | :page_down => {}
    :up => if @kept.to_int() is some(packs) and 0 <= packs <= 400 {
      @app.award(packs)
      @kept.clear()
    }
  }
}

test "whatever I type and erase, just the rest is awarded, and nothing else changes" (seed: u64) {
  set_time_limit(120s)
  var rng = random.new(seed), desk = desk_with(App(flood()))
  expect desk.press("{right}200\rrStronger\rl").contains("[200 of 400 packs]")
  var expected = CellModel { app: desk.app }, at_once = desk_with(desk.app), keys = ""
  for _ in 0..30 {
    key = rng.choice(CellKey.all) else panic("there are some")
    keys.add(key.sent)
    expected.press(key)
    screen = desk.press(key.sent)
    expect desk.app.typed == expected.kept
      and screen.contains(" of 400 packs]") == expected.kept.is_empty()
    expect desk.app.bids() == expected.app.bids() and desk.app.past == expected.app.past
    expect desk.app.cursor == cell(tarpaulins, delta)
  }

  expect at_once.press(keys) == desk.press("") and at_once.app.past == desk.app.past
}

test "a cell with no quote takes no award" {
  expect screen_after("{down}{down}5").contains("There's no quote here")
}

test "a comparison is entered from nothing" {
  var desk = desk_with(App.first_run())
  expect desk.press("{ctrl_u}Flood\r\r{backspace}5\r").contains("Press i to add an item")
  expect desk.press("iSoap\rbars\r5000\r").contains("Press s to add a supplier")
  expect desk.press("sCoast\rkes\r125 KES = 1 USD\r25000\r3\r").contains("Press Enter to add")
  expect desk.press("\r48\r2400\r200\r100=5%\r").contains("0 of 200 packs")
  expect desk.press("105\r").contains("Full cost 2,115.20 USD   Need met by day 5")
}

test "a form that's refused says why, and goes back to the field" {
  var desk = desk_with(App(flood()))
  expect desk.press("sInland\rUSD\r\rfree\r2\r").contains("Type an amount")
  expect desk.session.focused_name() == "delivery"
  expect desk.press("{ctrl_u}0\r\r").contains("Suppliers 4-4 of 4")
}

test "a form that's canceled changes nothing" {
  var desk = desk_with(App(flood()))
  _ = desk.press("Schanged\r")
  _ = desk.press(escape)
  expect desk.app.dialog is none and desk.app.bids() == flood()
}

test "I and S change the selected item and supplier, and no other" {
  var expected = flood()
  expected.put_item(soap, comparison.Item { name: "Soap", unit: "bars", need: 50 })
  expected.put_supplier(delta, in_dollars("Delta", 150, 2))

  var desk = desk_with(App(flood()))
  _ = desk.press("{down}{right}I\r\r{ctrl_u}50\rS\r\r\r\r{ctrl_u}2\r")
  expect desk.app.bids() == expected
}

test "the title and the currency can be chosen at the start" {
  var desk = desk_with(App.first_run())
  _ = desk.press("{ctrl_u}Cyclone\r{ctrl_u}kes\r\r")
  expect desk.app.bids().heading
    == comparison.Heading { title: "Cyclone", currency: "KES", deadline: 7 }
}

test "a later arrival day takes an award out of the need" {
  expect screen_after("60\rS\r\r\r\r{backspace}6\r").contains("short 1,000 of 1,000")
}

test "the help fits the screen" {
  screen = screen_after("?")
  expect screen.contains("Arrows")
    and screen.contains("Shift-Tab is Left")
    and screen.contains("close")
  expect screen.contains("Delete  drop what's being typed, or with nothing typed, clear the award")
  expect screen.contains("c       propose the cheapest split")
  expect screen.contains("l       lock or unlock") and screen.contains("a locked award")
}

test "passing over a cheaper offer asks for a reason" {
  var desk = desk_with(App(flood()))
  marked = desk.press("{right}200\r")
  expect marked.contains("Coast saves 1,600.00 USD") and marked.contains("1 reason needed")

  // From another cell, r goes to the award that needs it. A blank reason won't do.
  expect desk.press("{down}r \r").contains("Why Delta for Tarpaulins?")
  explained = desk.press("Coast's sample tore.\r")
  expect explained.contains("Reason   Coast's sample tore.") and not explained.contains("1 reason")
  expect desk.press("{down}r").contains("No reason is needed.")
}

test "a reason that has to be confirmed again needn't be typed again" {
  var desk = desk_with(App(flood()))
  expect desk.press("{right}200\rrStronger\rt\r\r{ctrl_u}6\r").contains("1 reason needed")
  expect desk.press("r\r").contains("Reason   Stronger")
    and desk.app.review.unexplained().is_empty()
}

test "a reason of several lines is shown on one, and kept as it was written" {
  var desk = desk_with(App(flood()))
  written = each("It tore.\nSee the photo.", pasted("It tore.\r\nSee the photo."))
  expect desk.press("{right}200\rr{written}\r").contains("Reason   It tore. See the photo.")
  expect desk.app.review.current_reason(desk.app.cursor) == "It tore.\nSee the photo."
}

test "a removal takes its awards with it, and can be undone" {
  var desk = desk_with(App(flood()))
  expect desk.press("60\rd{each("o", "i", "s")}").contains("Full cost 0.00")
  expect desk.press("u").contains("Full cost 5,600.00")
  expect desk.press("uu").contains("nothing to undo") and desk.app.bids() == flood()
}

test "a removal takes only what's at the cursor" {
  (key, cost, gone) =
    each(("o", "690.00", "2 of 80 packs"), ("i", "690.00", "Soap"), ("s", "300.00", "Delta"))
  var desk = desk_with(App(flood()))
  before = desk.press("1{right}4{down}2\r")
  expect before.contains("Full cost 750.00") and before.contains(gone)
  after = desk.press("d{key}")
  expect after.contains("Full cost {cost}") and not after.contains(gone)
}

test "the cursor stays in a grid that shrinks to nothing" {
  screen = screen_after("{down}{down}{right}{right}dsdidsdidsdidsdi")
  expect screen.contains("Esc     nothing") and screen.contains("No items yet")
}

const strokes: [Str] = [
  up,
  down,
  left,
  right,
  delete,
  escape,
  "\r",
  "\t",
  ctrl_u,
  "0",
  "7",
  "60\r",
  "200\r",
  "o",
  "i",
  "I",
  "s",
  "S",
  "t",
  "c",
  "l",
  "r",
  "d",
  "u",
  "?",
  "rWhy not\r",
  "\r5\r9\r70\r\r",
  "iNets\rnets\r9\r",
  "sFar\rUSD\r\r1\r2\r",
]

test "any keys on any screen can all be undone" (choices: List<u8>, columns: u8, rows: u8) {
  var desk = Desk { app: App(flood()), session: ui.Session.new((columns, rows % 40)) }
  for choice in choices.first_items(40) { _ = desk.press(strokes[choice % strokes.size]) }
  while not desk.app.past.is_empty() { desk.app.undo() }
  expect desk.app.bids() == flood()
}

test "wherever I am in the grid, Tab is Right and Shift-Tab is Left" (choices: List<u8>) {
  set_time_limit(120s)
  var tabs = desk_with(App(flood())), arrows = desk_with(App(flood()))
  for choice in choices.first_items(20) {
    stroke = strokes[choice % strokes.size]
    if stroke != "\t" { expect tabs.press(stroke) == arrows.press(stroke) }
    (tab, arrow) = if choice % 2 == 0 { ("\t", right) } else { (shift_tab, left) }
    if tabs.app.dialog is none { expect tabs.press(tab) == arrows.press(arrow) }
    expect tabs.app.bids() == arrows.app.bids() and tabs.app.cursor == arrows.app.cursor
  }
}

// What's inside the open box, without the screen that shows around it.
fn in_box(screen: Str) -> Text {
  screen.lines().filter_map(line => line.split_text("│").get(1)).join("\n")
}

test "with 22 rivals, the reason box shows the greatest saving, the keys and any complaint" {
  var desk = desk_with(App(many_rivals(22)))
  opened = in_box(desk.press("r"))
  for text in ["R1 saves 1,980.00 USD", "22 cheaper rivals", "Page Down", "Reason", "Esc: cancel"] {
    expect opened.contains(text)
  }

  expect in_box(desk.press("\r")).contains("This can't be blank")
  last = in_box(desk.press("Approved{page_down}"))
  expect last.contains("R22 saves 1,560.00 USD") and last.contains("Approved")
  expect desk.press("\r").contains("* 12.0000 each")

  cheapest = proposal.find_unlocked(desk.app.bids())
  page = report.page(desk.app.review, cheapest, Moment.epoch()).into_text()
  expect page.contains("Reason for choosing Delta:</b> Approved</p>")
  for at in 1..=22 { expect page.contains("Passed over: R{at} saves") }
}

test "the greatest saving is in sight when each of 11 rivals takes two lines" {
  var desk = desk_with(App(many_rivals(11, " Relief Supplies and Logistics")))
  expect in_box(desk.press("r")).contains("R1 Relief Supplies and Logistics saves 1,980.00 USD")
}

test "the box counts its rivals when they only fail to fit beside the scroll bar" {
  var desk = desk_with(App(many_rivals(each(8..=17), " Ltd Ltd")))
  expect_usable(in_box(desk.press("r")), desk.app.bids().suppliers.size - 1)
}

// The field and the keys are in sight, and either every rival is, or how to reach the rest.
fn expect_usable(box: Str, rival_count: Size) {
  expect box.contains("Reason") and box.contains("Esc: cancel") and not box.contains("…")
  says_more = box.contains("{rival_count} cheaper rival") and box.contains("Page Down")
  expect says_more == (box.count(" here.") < rival_count or not box.contains("R1 "))
}

test "the reason box keeps what matters in sight, and reaches every rival" (seed: u64) {
  set_time_limit(120s)
  var rng = random.new(seed)
  (count, suffix) = (1 + rng.below(30), " Ltd".repeat(rng.below(2) * rng.below(30)))
  size = if rng.below(2) == 0 { (80, 24) } else { (76 + rng.below(30), 18 + rng.below(30)) }
  var desk = Desk { app: App(many_rivals(count, suffix)), session: ui.Session.new(size) }
  reason = "Approved" + "\nagain".repeat(rng.below(7))
  for keys in ["r", "\r", reason] {
    box = in_box(desk.press(keys))
    expect_usable(box, count)
    expect box.contains("R1 ") and box.contains("1,980.00")
    expect box.contains("This can't be blank") == (keys != "r")
  }

  var seen = in_box(desk.press("")), last = Text()
  loop {
    box = in_box(desk.press(page_down))
    if box == last { break }
    expect_usable(box, count)
    seen.add(box)
    last = box
  }

  for at in 1..=count {
    expect seen.contains("R{at} ") and seen.contains("1,{1000 - 20 * at}.00")
  }

  expect in_box(desk.press(page_up.repeat(count))).contains("R1 ")

  // The box starts from the top again, even if it's closed and opened between two frames.
  reopened = in_box(desk.press("{page_down}!\rr"))
  expect desk.app.review.current_reason(desk.app.cursor) == "{reason}!"
  expect reopened.contains("R1 ")

  // The rivals get their room back as the reason is deleted.
  for _ in 0..=reason.size { expect_usable(in_box(desk.press(backspace)), count) }
}

test "l locks and unlocks the selected award, and u undoes either" {
  var desk = desk_with(App(flood()))
  locked = desk.press("{right}4\rl")
  expect locked.contains("[4 of 400 packs]") and locked.count("[") == 1
  expect locked.contains("Locked   4 packs (20 sheets) for 240.00 USD")
  expect not desk.press("l").contains("[")
  expect desk.press("u").contains("[4 of 400 packs]")
  expect not desk.press("u").contains("[")
}

test "a lock outlasts typing, clearing and a new quote, but not the quote's removal" {
  var desk = desk_with(App(flood()))
  expect desk.press("l").contains("Locked   at no packs")
  expect desk.press("7\r").contains("[7 of 60 packs]")
  expect desk.press(delete).contains("[0 of 60 packs]")
  expect desk.press("\r\r\r{ctrl_u}70\r\r").contains("[0 of 70 packs]")
  requoted = desk.press("do\r10\r100\r80\r\r")
  expect requoted.contains("0 of 80 packs") and not requoted.contains("[")
}

test "l says so where there's no quote, and changes nothing" {
  var desk = desk_with(App(each(flood(), comparison.Comparison(flood().heading))))
  expect desk.press("{down}{down}l").contains("There's no quote here to lock.")
  expect desk.app.past.is_empty() and not desk.app.is_unsaved
}

// The lines of the open box.
fn box_lines(screen: Str) -> List<Text> {
  in_box(screen).lines().map(line => Text(line.replace("┃", "").trim()))
}

// The shortfalls and the changes that are in sight, between the box's two rules.
fn listed(screen: Str) -> List<Text> {
  copy box_lines(screen).split_where(line => line.starts_with("─")).list()[1]
}

fn expect_costs(screen: Str, now: Str, then: Str, difference: Str) {
  box = in_box(screen)
  expect box.contains("Full cost now      {now} USD")
    and box.contains("With the proposal  {then} USD")
  expect box.contains("That's {difference}.") and box.contains("Enter: take it.  Esc: cancel.")
}

fn with_need(take bids: comparison.Comparison, need: quote.Units) -> comparison.Comparison {
  bids.put_item(tarpaulins, comparison.Item { ..bids.items[tarpaulins], need })
  bids
}

test "c proposes a cheaper split where nothing is marked, which one u takes back" {
  var desk = desk_with(App(four_suppliers.build()))
  expect desk.app.review.unexplained().is_empty()
  proposed = desk.press("c")
  expect_costs(proposed, "1,440.00", "1,350.00", "90.00 USD less")
  expect proposed.contains("This split is the cheapest.") and proposed.contains("Need met by day 5")
  expect listed(proposed) == [
    "Tarpaulins from Delta: 10 to 0 packs",
    "Tarpaulins from Coast: 0 to 20 packs",
    "Soap from Delta: 10 to 0 packs",
    "Soap from Hill: 0 to 20 packs",
  ]

  expect desk.press(escape).contains("Full cost 1,440.00") and not desk.app.is_unsaved
  expect desk.press("c\r").contains("Full cost 1,350.00") and desk.app.is_unsaved
  expect desk.app.review.unexplained().is_empty()
  expect desk.press("c").contains("Your awards are the cheapest.")
  expect desk.press("u").contains("Full cost 1,440.00")
    and desk.app.bids() == four_suppliers.build()
}

test "a proposal orders extra for a discount, if the stock reaches it" {
  (stock, cost, saving, packs) = each((30, "1,292.80", "147.20", 21), (20, "1,350.00", "90.00", 20))
  var bids = four_suppliers.build()
  discounts: List<Discount> = [Discount { from_packs: 21, deal: :percent_off(10) }]
  quoted = Quote { ..samples.packs_of(5, 6500, stock), discounts }
  bids.put_quote(cell(tarpaulins, four_suppliers.coast), quoted)
  var desk = desk_with(App(bids))
  proposed = desk.press("c")
  expect_costs(proposed, "1,440.00", cost, "{saving} USD less")
  expect proposed.contains("Tarpaulins from Coast: 0 to {packs} packs")
    and proposed.contains("Soap from Hill: 0 to 20 packs")
}

test "a lock at zero keeps an offer out of a proposal" {
  var desk = desk_with(App(with_need(four_suppliers.build(), 105)))
  proposed = desk.press("{delete}{down}{delete}{right}{right}lc")
  expect_costs(proposed, "0.00", "1,512.00", "1,512.00 USD more")
  expect proposed.contains("This split is the cheapest with these locks.")
  expect listed(proposed) == [
    "Tarpaulins from Delta: 0 to 10 packs",
    "Tarpaulins from Coast: 0 to 1 pack",
    "Soap from Delta: 0 to 10 packs",
  ]

  expect desk.press("\r{left}l").contains("There's no quote here to lock.")
}

test "a proposal says what stays short, and clears a late award unless it's locked" {
  var desk = desk_with(App(with_need(four_suppliers.build(), 400)))
  unlocked = desk.press("{right}{right}{right}5\rc")
  expect_costs(unlocked, "1,690.00", "4,020.00", "2,330.00 USD more")
  lines: List<Text> = [
    "Tarpaulins: short by 50 sheets",
    "Tarpaulins from Delta: 10 to 20 packs",
    "Tarpaulins from Coast: 0 to 30 packs",
  ]

  expect unlocked.contains("1 item short on day 5")
  expect listed(unlocked) == lines + ["Tarpaulins from Euro: 5 to 0 packs"]

  _ = desk.press(escape)
  locked = desk.press("lc")
  expect_costs(locked, "1,690.00", "4,270.00", "2,580.00 USD more")
  expect listed(locked) == lines
  expect desk.press("\r").contains("Full cost 4,270.00 USD   1 item short")

  // There's nothing more to take, so either key just closes the box.
  kept = desk.press("c")
  expect kept.contains("Your awards are the cheapest with these locks.")
    and listed(kept) == lines[..1]
  changes = desk.app.past.size
  _ = desk.press(each("\r", escape))
  expect desk.app.dialog is none and desk.app.past.size == changes
}

test "with no quotes there's nothing to split" {
  var desk = desk_with(App(four_suppliers.build()))
  expect desk.press("{each("dsdsdsds", "didi", "didsdsds")}c").contains("there's nothing to split")
}

test "every line of a proposal can be reached, with the costs and the keys in sight" {
  var bids = samples.ten_by_eight()
  name = "Item 3" + " and more".repeat(each(0, 200))
  bids.put_item(2, comparison.Item { ..bids.items[2], name })
  for at in 10..10 + each(0, 30) {
    bids.put_item(at, comparison.Item { name: "Extra {at}", unit: "kg", need: at })
  }

  var desk = desk_with(App(bids)), screen = desk.press("c"), seen = listed(screen)
  loop {
    expect_costs(screen, "0.00", "276,177.42", "276,177.42 USD more")
    expect screen.contains("This split is the cheapest.") and not in_box(screen).contains("…")
    expect in_box(screen).contains(if bids.items.size > 10 { "30 items short" } else { "Need met" })
    next = desk.press(down)
    if next == screen and listed(next).last()?.starts_with("Item 10") == true { break }
    seen.push(listed(next).last() else panic("the list is in sight"))
    screen = next
  }

  // What was listed is just what Enter gives.
  expect desk.press("\r").contains("Full cost 276,177.42")
  var expected = List<Text>()
  for at in 10..bids.items.size { expected.push("Extra {at}: short by {at} kg") }
  for at in bids.quoted_cells() {
    packs = desk.app.bids().offer(at)?.awarded else 0
    if packs > 0 {
      expected.push(
        "{bids.items[at.item].name} from Supplier {at.supplier + 1}: 0 to {packs.with_noun("pack", "packs")}"
      )
    }
  }

  expect seen.join(" ") == expected.join(" ")
}

// The keys, which lead to a longer search that has to be announced on the terminal.
fn Desk.press_and_wait(edit self, keys: Str) -> Text {
  ScreenIo.size.answer_next((80, 24))
  ScreenIo.palette.answer_next(:plain)
  earlier = ScreenIo.write.calls.size
  screen = @press(keys)
  expect ScreenIo.write.calls[earlier].args.text.contains("Searching")
  screen
}

test "a search that runs out of time never says cheapest" with Clock = FakeClock { step: 60_000 } {
  var bids = samples.ten_by_eight()
  bids.put_supplier(8, in_dollars("Supplier 9", 0, 3))
  var desk = desk_with(App(bids))
  proposed = desk.press_and_wait("c")
  expect proposed.contains("A cheaper split may exist.") and not proposed.contains("cheapest")
  expect desk.press("\r").contains("Need met by day 5")
  expect proposed.contains("With the proposal  {money.cents_text(desk.app.bids().full_cost())} USD")

  kept = desk.press_and_wait("c")
  expect kept.contains("Your awards are the best found.")
    and kept.contains("A cheaper split may exist.")
  expect not kept.contains("cheapest") and desk.app.past.size == 1
}
