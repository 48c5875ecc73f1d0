// What the keys do in the grid.
import random
import ./comparison
import ./desks { Desk, desk_with, screen_after }
import ./four_suppliers
import ./key_codes {
  backspace, ctrl_h, ctrl_u, delete, down, escape, left, page_down, page_up, pasted, right,
  shift_tab, up,
}
import ./samples { cell, coast, delta, flood, tarpaulins }

test "an award that's refused stays in its cell, and changes nothing" {
  typed = each("61", "2.5", ".5", "-5", "1,0", "1q")
  var desk = desk_with(App(flood()))
  expect desk.press("{typed}\r{down}").contains("{typed}_")
  expect desk.app.notice is some(:warning(_)) and desk.app.cursor == cell(tarpaulins, coast)
  expect not desk.press(escape).contains("{typed}_") and desk.app.bids() == flood()
}

test "Tab enters an award and goes to the next supplier, and Shift-Tab goes back" {
  var desk = desk_with(App(four_suppliers.build()))
  screen = desk.press("1\t5\r")
  expect screen.contains(" 1 of 20 packs") and screen.contains(" 5 of 30 packs")
  expect screen.contains("Full cost 820.00") and screen.contains("short 65 of 100")
  expect desk.press("{shift_tab}21\t").contains("They have only 20 packs in stock.")
  expect desk.app.cursor == cell(tarpaulins, four_suppliers.delta)
}

test "Backspace corrects an award, and a paste types one" {
  expect screen_after("61{backspace}\r").contains("6 of 60 packs")
  expect screen_after(pasted("12\r") + "\r").contains("12 of 60 packs")
}

test "a digit that I've erased isn't part of the award, and leaves nothing to undo" {
  var desk = desk_with(App(four_suppliers.build()))
  screen = desk.press("1{each(delete, ctrl_u, ctrl_h)}5\r")
  expect screen.contains(" 5 of 20 packs") and screen.contains("Full cost 940.00")
  expect screen.contains("short 50 of 100")
  expect desk.press("u").contains("Full cost 1,440.00")
  expect desk.press("u").contains("There's nothing to undo.")
}

test "Delete drops what's typed, and only then clears the award" {
  var desk = desk_with(App(four_suppliers.build()))
  before = desk.press("")
  expect before.count("10 of 20 packs") == 2 and before.contains("Full cost 1,440.00")
  expect desk.press("12{delete}") == before
  expect desk.press("u").contains("There's nothing to undo.")
  expect desk.press(ctrl_u) == before and desk.press(ctrl_h) == before
  cleared = desk.press(delete)
  expect cleared.contains("Full cost 440.00") and cleared.contains("short 100 of 100")
}

test "Ctrl-H erases one character, and Page Down erases nothing" {
  var desk = desk_with(App(four_suppliers.build()))
  screen = desk.press("12{each(ctrl_h, "{backspace}{page_down}")}5\r")
  expect screen.contains("15 of 20 packs") and screen.contains("Full cost 1,940.00")
}

// The keys that I can press without leaving a cell in the top row.
table CellKey | sent: Str {
  zero        | "0"
  one         | "1"
  seven       | "7"
  point       | "."
  backspace   | key_codes.backspace
  ctrl_h      | key_codes.ctrl_h
  escape      | key_codes.escape
  delete      | key_codes.delete
  ctrl_u      | key_codes.ctrl_u
  home        | key_codes.home
  end         | key_codes.end
  page_up     | key_codes.page_up
  page_down   | key_codes.page_down
  up          | key_codes.up
}

// A plain model of the selected cell. `kept` is what's been typed there and not erased.
type CellModel { app: App, kept: Text = "" }

fn CellModel.press(edit self, key: CellKey) {
  match key {
    :zero | :one | :seven | :point => @kept.add(key.sent)
    :backspace | :ctrl_h => _ = @kept.pop()
    :delete if @kept.is_empty() => @app.award(0)
    :escape | :delete | :ctrl_u => @kept.clear()
    :home | :end | :page_up | :page_down => {}
    :up => if @kept.to_int() is some(packs) and 0 <= packs <= 400 {
      @app.award(packs)
      @kept.clear()
    }
  }
}

test "whatever I type and erase, just the rest is awarded, and nothing else changes" (seed: u64) {
  set_time_limit(120s)
  var rng = random.new(seed), desk = desk_with(App(flood()))
  expect desk.press("{right}200\rrStronger\rl").contains("[200 of 400 packs]")
  var expected = CellModel { app: desk.app }, at_once = desk_with(desk.app), keys = ""
  for _ in 0..30 {
    key = rng.choice(CellKey.all) else panic("there are some")
    keys.add(key.sent)
    expected.press(key)
    screen = desk.press(key.sent)
    expect desk.app.typed == expected.kept
      and screen.contains(" of 400 packs]") == expected.kept.is_empty()
    expect desk.app.bids() == expected.app.bids() and desk.app.past == expected.app.past
    expect desk.app.cursor == cell(tarpaulins, delta)
  }

  expect at_once.press(keys) == desk.press("") and at_once.app.past == desk.app.past
}

test "a cell with no quote takes no award" {
  expect screen_after("{down}{down}5").contains("There's no quote here")
}

const strokes: [Str] = [
  up,
  down,
  left,
  right,
  delete,
  escape,
  "\r",
  "\t",
  ctrl_u,
  "0",
  "7",
  "60\r",
  "200\r",
  "o",
  "i",
  "I",
  "s",
  "S",
  "t",
  "c",
  "l",
  "r",
  "d",
  "u",
  "?",
  "rWhy not\r",
  "\r5\r9\r70\r\r",
  "iNets\rnets\r9\r",
  "sFar\rUSD\r\r1\r2\r",
]

test "any keys on any screen can all be undone" (choices: List<u8>, columns: u8, rows: u8) {
  var desk = Desk { app: App(flood()), session: ui.Session.new((columns, rows % 40)) }
  for choice in choices.first_items(40) { _ = desk.press(strokes[choice % strokes.size]) }
  while not desk.app.past.is_empty() { desk.app.undo() }
  expect desk.app.bids() == flood()
}

test "wherever I am in the grid, Tab is Right and Shift-Tab is Left" (choices: List<u8>) {
  set_time_limit(120s)
  var tabs = desk_with(App(flood())), arrows = desk_with(App(flood()))
  for choice in choices.first_items(20) {
    stroke = strokes[choice % strokes.size]
    if stroke != "\t" { expect tabs.press(stroke) == arrows.press(stroke) }
    (tab, arrow) = if choice % 2 == 0 { ("\t", right) } else { (shift_tab, left) }
    if tabs.app.dialog is none { expect tabs.press(tab) == arrows.press(arrow) }
    expect tabs.app.bids() == arrows.app.bids() and tabs.app.cursor == arrows.app.cursor
  }
}

test "l locks and unlocks the selected award, and u undoes either" {
  var desk = desk_with(App(flood()))
  locked = desk.press("{right}4\rl")
  expect locked.contains("[4 of 400 packs]") and locked.count("[") == 1
  expect locked.contains("Locked   4 packs (20 sheets) for 240.00 USD")
  expect not desk.press("l").contains("[")
  expect desk.press("u").contains("[4 of 400 packs]")
  expect not desk.press("u").contains("[")
}

test "a lock outlasts typing, clearing and a new quote, but not the quote's removal" {
  var desk = desk_with(App(flood()))
  expect desk.press("l").contains("Locked   at no packs")
  expect desk.press("7\r").contains("[7 of 60 packs]")
  expect desk.press(delete).contains("[0 of 60 packs]")
  expect desk.press("\r\r\r{ctrl_u}70\r\r").contains("[0 of 70 packs]")
  requoted = desk.press("do\r10\r100\r80\r\r")
  expect requoted.contains("0 of 80 packs") and not requoted.contains("[")
}

test "l says so where there's no quote, and changes nothing" {
  var desk = desk_with(App(each(flood(), comparison.Comparison(flood().heading))))
  expect desk.press("{down}{down}l").contains("There's no quote here to lock.")
  expect desk.app.past.is_empty() and not desk.app.is_unsaved
}
