// The box that r opens.
import random
import extra/term_ui as ui
import ./app { App }
import ./desks { Desk, desk_with, in_box }
import ./key_codes { backspace, ctrl_u, down, page_down, page_up, pasted, right }
import ./report { exported }
import ./samples { flood, many_rivals }

test "passing over a cheaper offer asks for a reason" {
  var desk = desk_with(App(flood()))
  marked = desk.press("{right}200\r")
  expect marked.contains("Coast saves 1,600.00 USD") and marked.contains("1 reason needed")

  // From another cell, r goes to the award that needs it. A blank reason won't do.
  expect desk.press("{down}r \r").contains("Why Delta for Tarpaulins?")
  explained = desk.press("Coast's sample tore.\r")
  expect explained.contains("Reason   Coast's sample tore.") and not explained.contains("1 reason")
  expect desk.press("{down}r").contains("No reason is needed.")
}

test "a reason that has to be confirmed again needn't be typed again" {
  var desk = desk_with(App(flood()))
  expect desk.press("{right}200\rrStronger\rt\r\r{ctrl_u}6\r").contains("1 reason needed")
  expect desk.press("r\r").contains("Reason   Stronger")
    and desk.app.review.unexplained().is_empty()
}

test "a reason of several lines is shown on one, and kept as it was written" {
  var desk = desk_with(App(flood()))
  written = each("It tore.\nSee the photo.", pasted("It tore.\r\nSee the photo."))
  expect desk.press("{right}200\rr{written}\r").contains("Reason   It tore. See the photo.")
  expect desk.app.review.current_reason(desk.app.cursor) == "It tore.\nSee the photo."
}

test "with 22 rivals, the reason box shows the greatest saving, the keys and any complaint" {
  var desk = desk_with(App(many_rivals(22)))
  opened = in_box(desk.press("r"))
  for text in ["R1 saves 1,980.00 USD", "22 cheaper rivals", "Page Down", "Reason", "Esc: cancel"] {
    expect opened.contains(text)
  }

  expect in_box(desk.press("\r")).contains("This can't be blank")
  last = in_box(desk.press("Approved{page_down}"))
  expect last.contains("R22 saves 1,560.00 USD") and last.contains("Approved")
  expect desk.press("\r").contains("* 12.0000 each")

  page = exported(desk.app.bids())
  expect page.contains("Reason for choosing Delta:</b> Approved</p>")
  for at in 1..=22 { expect page.contains("Passed over: R{at} saves") }
}

test "the greatest saving is in sight when each of 11 rivals takes two lines" {
  var desk = desk_with(App(many_rivals(11, " Relief Supplies and Logistics")))
  expect in_box(desk.press("r")).contains("R1 Relief Supplies and Logistics saves 1,980.00 USD")
}

// The field and the keys are in sight, and either every rival is, or how to reach the rest.
fn expect_usable(box: Str, rival_count: Size) {
  expect box.contains("Reason") and box.contains("Esc: cancel") and not box.contains("…")
  says_more = box.contains("{rival_count} cheaper rival") and box.contains("Page Down")
  expect says_more == (box.count(" here.") < rival_count or not box.contains("R1 "))
}

test "the box counts its rivals when they only fail to fit beside the scroll bar" {
  var desk = desk_with(App(many_rivals(each(8..=17), " Ltd Ltd")))
  expect_usable(in_box(desk.press("r")), desk.app.bids().suppliers.size - 1)
}

test "the reason box keeps what matters in sight, and reaches every rival" (seed: u64) {
  set_time_limit(120s)
  var rng = random.new(seed)
  (count, suffix) = (1 + rng.below(30), " Ltd".repeat(rng.below(2) * rng.below(30)))
  size = if rng.below(2) == 0 { (80, 24) } else { (76 + rng.below(30), 18 + rng.below(30)) }
  var desk = Desk { app: App(many_rivals(count, suffix)), session: ui.Session.new(size) }
  reason = "Approved" + "\nagain".repeat(rng.below(7))
  for keys in ["r", "\r", reason] {
    box = in_box(desk.press(keys))
    expect_usable(box, count)
    expect box.contains("R1 ") and box.contains("1,980.00")
    expect box.contains("This can't be blank") == (keys != "r")
  }

  var seen = in_box(desk.press("")), last = Text()
  loop {
    box = in_box(desk.press(page_down))
    if box == last { break }
    expect_usable(box, count)
    seen.add(box)
    last = box
  }

  for at in 1..=count {
    expect seen.contains("R{at} ") and seen.contains("1,{1000 - 20 * at}.00")
  }

  expect in_box(desk.press(page_up.repeat(count))).contains("R1 ")

  // The box starts from the top again, even if it's closed and opened between two frames.
  reopened = in_box(desk.press("{page_down}!\rr"))
  expect desk.app.review.current_reason(desk.app.cursor) == "{reason}!"
  expect reopened.contains("R1 ")

  // The rivals get their room back as the reason is deleted.
  for _ in 0..=reason.size { expect_usable(in_box(desk.press(backspace)), count) }
}
