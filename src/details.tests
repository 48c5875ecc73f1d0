// The working for the selected cell.
import ./app { App }
import ./comparison
import ./desks { desk_with, screen_after }
import ./key_codes { ctrl_u, right }
import ./samples { flood }

test "the working shows a discount only while it's earned" {
  expect screen_after("").contains("10 sheets for 12,500.00 KES; 10% off from 50 packs")
  expect screen_after("").contains("60 packs (600 sheets) would cost 5,600.00 USD delivered")
  expect screen_after("50\r").contains("50 packs (500 sheets) for 4,500.00 USD, 10% off\n")
  expect screen_after("50\r49\r").contains("49 packs (490 sheets) for 4,900.00 USD\n")
}

test "a lower price for a pack isn't shown as an amount off" {
  screen = screen_after("\r\r\r\r{ctrl_u}50=11000\r50\r")
  expect screen.contains("12,500.00 KES; 11,000.00 a pack from 50 packs")
  expect screen.contains("50 packs (500 sheets) for 4,400.00 USD, 11,000.00 a pack\n")
}

test "a price in dinars keeps its third place, though a cost has two" {
  var desk = desk_with(App.first_run())
  _ = desk.press("\r{ctrl_u}JOD\r\riSoap\rbars\r10\rsAmman\rJOD\r\r0\r3\r")
  screen = desk.press("\r10\r1.125\r1\r\r1\r")
  expect screen.contains("10 bars for 1.125 JOD") and screen.contains("Full cost 1.13 JOD")
}

test "the working says when an award is too late, and not when it comes on the deadline" {
  expect screen_after("{right}{right}4\r").contains("4 packs (100 sheets) for 770.00 USD, too late")
  expect screen_after("{right}4\r").contains("4 packs (20 sheets) for 240.00 USD\n")
}

test "the working shows the greatest saving, and a reason is asked with every rival in view" {
  var bids = flood()
  bids.set_heading(comparison.Heading { ..bids.heading, deadline: 6 })
  var desk = desk_with(App(bids))
  expect desk.press("{right}200\r").contains("Cheaper  Euro saves 3,900.00 USD")
  lines = desk.press("r").lines().filter(line => not line.starts_with("Cheaper"))
  for saving in ["Euro saves 3,900.00 USD", "Coast saves 1,600.00 USD"] {
    expect lines.any(line => line.contains(saving))
  }
}
