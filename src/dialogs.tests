// The forms, the box that removes things, and the help.
import ./comparison
import ./desks { desk_with, screen_after }
import ./four_suppliers
import ./key_codes { backspace, ctrl_u, down, escape, right, shift_tab }
import ./samples { cell, coast, delta, flood, in_dollars, soap, tarpaulins }

test "a comparison is entered from nothing" {
  var desk = desk_with(App.first_run())
  expect desk.press("{ctrl_u}Flood\r\r{backspace}5\r").contains("Press i to add an item")
  expect desk.press("iSoap\rbars\r5000\r").contains("Press s to add a supplier")
  expect desk.press("sCoast\rkes\r125 KES = 1 USD\r25000\r3\r").contains("Press Enter to add")
  expect desk.press("\r48\r2400\r200\r100=5%\r").contains("0 of 200 packs")
  expect desk.press("105\r").contains("Full cost 2,115.20 USD   Need met by day 5")
}

test "the title and the currency can be chosen at the start" {
  var desk = desk_with(App.first_run())
  _ = desk.press("{ctrl_u}Cyclone\r{ctrl_u}kes\r\r")
  expect desk.app.bids().heading
    == comparison.Heading { title: "Cyclone", currency: "KES", deadline: 7 }
}

test "in a form, Tab and Shift-Tab only go from field to field" {
  var desk = desk_with(App(flood()))
  _ = desk.press("s\t\t{shift_tab}")
  expect desk.session.focused_name() == "currency" and desk.app.cursor == cell(tarpaulins, coast)
}

test "a form that's refused says why, and goes back to the field" {
  var desk = desk_with(App(flood()))
  expect desk.press("sInland\rUSD\r\rfree\r2\r").contains("Type an amount")
  expect desk.session.focused_name() == "delivery"
  expect desk.press("{ctrl_u}0\r\r").contains("Suppliers 4-4 of 4")
}

test "a form that's canceled changes nothing" {
  var desk = desk_with(App(flood()))
  _ = desk.press("Schanged\r")
  _ = desk.press(escape)
  expect desk.app.dialog is none and desk.app.bids() == flood()
}

test "I and S change the selected item and supplier, and no other" {
  var expected = flood()
  expected.put_item(soap, comparison.Item { name: "Soap", unit: "bars", need: 50 })
  expected.put_supplier(delta, in_dollars("Delta", 150, 2))

  var desk = desk_with(App(flood()))
  _ = desk.press("{down}{right}I\r\r{ctrl_u}50\rS\r\r\r\r{ctrl_u}2\r")
  expect desk.app.bids() == expected
}

test "a later arrival day takes an award out of the need" {
  expect screen_after("60\rS\r\r\r\r{backspace}6\r").contains("short 1,000 of 1,000")
}

test "a new supplier's rate reprices the others in that currency, and one u undoes both" {
  var desk = desk_with(App(four_suppliers.build()))
  expect desk.press("{right}20\r").contains("Full cost 2,500.00")
  before = copy desk.app.bids()
  added = desk.press("sLake\rKES\r152 KES = 1 USD\r0\r3\r")
  expect added.contains("Lake") and added.contains("Full cost 2,311.71")
  expect desk.press("u").contains("Full cost 2,500.00") and desk.app.bids() == before
}

test "a removal takes its awards with it, and can be undone" {
  var desk = desk_with(App(flood()))
  expect desk.press("60\rd{each("o", "i", "s")}").contains("Full cost 0.00")
  expect desk.press("u").contains("Full cost 5,600.00")
  expect desk.press("uu").contains("nothing to undo") and desk.app.bids() == flood()
}

test "a removal takes only what's at the cursor" {
  (key, cost, gone) =
    each(("o", "690.00", "2 of 80 packs"), ("i", "690.00", "Soap"), ("s", "300.00", "Delta"))
  var desk = desk_with(App(flood()))
  before = desk.press("1{right}4{down}2\r")
  expect before.contains("Full cost 750.00") and before.contains(gone)
  after = desk.press("d{key}")
  expect after.contains("Full cost {cost}") and not after.contains(gone)
}

test "the cursor stays in a grid that shrinks to nothing" {
  screen = screen_after("{down}{down}{right}{right}dsdidsdidsdidsdi")
  expect screen.contains("Esc     nothing") and screen.contains("No items yet")
}

test "the help fits the screen" {
  screen = screen_after("?")
  expect screen.contains("Arrows")
    and screen.contains("Shift-Tab is Left")
    and screen.contains("close")
  expect screen.contains("Delete  drop what's being typed, or with nothing typed, clear the award")
  expect screen.contains("c       propose the cheapest split")
  expect screen.contains("l       lock or unlock") and screen.contains("a locked award")
}
