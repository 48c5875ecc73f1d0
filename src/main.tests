// These tests run the real main on a simulated machine.
import clock { FakeClock }
import html
import io
import random
import sim
import unix
import server/scenarios { HostProcess, becomes_true, read_file, write_file }
import ./comparison { Comparison }
import ./four_suppliers
import ./key_codes { ctrl_c, ctrl_u, delete, down, escape, left, right }
import ./money
import ./offer
import ./quote
import ./samples { cell, delta, flood, large_packs_against, packs_of, tarpaulins }
import ./supplier
import ./end_to_end/machine {
  exported_file, file_with, first_screen_after, leave_full_screen, on_machine, press,
  printed_at_end, saved_cost, saved_file, screen, single_keys, start, start_on_flood,
  start_on_four_suppliers,
}

test "Ctrl-C and a signal both save, and put the terminal back" with scenarios {
  on_machine(() => {
    first = start_on_flood()
    first.type_text("60\r{ctrl_c}")
    expect first.wait_for_exit(1s) == 130 and saved_cost() == 5_600_00

    second = start("Flood relief")
    press(second, "1\r", "Full cost 300.00")
    second.signal(each(:term, :hup))
    _ = second.wait_for_exit(1s)
    expect saved_cost() == 300_00
    expect first.terminal_output().contains(leave_full_screen)
    expect second.terminal_output().contains(leave_full_screen)
  })
}

test "a save that failed is tried once more, however the program ends" with scenarios {
  on_machine(() => {
    program = start_on_flood()
    scenarios.set_disk_fault(:full)
    _ = first_screen_after(program, "60\r", "NOT SAVED")
    scenarios.set_disk_fault(:ok)
    match each(0..4) {
      0 => program.type_text("q")
      1 => program.type_text(ctrl_c)
      2 => program.signal(:term)
      else => program.signal(:hup)
    }

    _ = program.wait_for_exit(1s)
    expect saved_cost() == 5_600_00
  })
}

test "work that still can't be saved at the end is printed" with scenarios {
  on_machine(() => {
    program = start_on_flood()
    scenarios.set_disk_fault(:full)
    program.type_text("60\rq")
    expect program.wait_for_exit(1s) == 1 and program.terminal_output().contains(`"awarded":60`)
  })
}

test "it says so if there's no terminal" with scenarios {
  on_machine(() => {
    result = scenarios.run_command("flood")
    expect result.exit_code == 1 and result.stderr.contains("can't use the terminal")
  })
}

test "nothing is exported until the reason is written" with scenarios {
  on_machine(() => {
    program = start_on_flood()
    press(program, "{right}200{left}x", "Why Delta for Tarpaulins?")
    expect screen(program).contains("Not exported") and read_file("flood/comparison.html") is none
    expect not program.terminal_output().contains("Exporting")

    press(program, "Coast's road is cut.\rx", "Exported to flood/comparison.html")
    expect read_file("flood/comparison.html") is some(page) and page.contains("road is cut.")
  })
}

test "a saved comparison asks for a reason where a rival is newly found" with scenarios {
  on_machine(() => {
    var bids = large_packs_against(packs_of(5, 55, 18))
    if each(false, true) {
      bids.give_reason(cell(tarpaulins, delta), offer.Reason { text: "Closer.", rivals: ["Euro"] })
    }

    write_file(saved_file, storage.contents(bids))
    program = start("! 12.0000 each")
    saving = "Coast saves 50.00 USD: add 10 packs there and keep 19 here."
    press(program, "x", "Why Delta for Tarpaulins?")
    expect screen(program).contains(saving) and read_file("flood/comparison.html") is none

    press(program, "Coast's sample tore.\rx", "Exported to flood/comparison.html")
    page = read_file("flood/comparison.html") else panic("nothing was exported")
    expect page.contains(saving) and page.contains("sample tore.")
  })
}

test "an export that can't be written says so" with scenarios {
  on_machine(() => {
    program = start_on_flood()
    scenarios.set_disk_fault(:full)
    press(program, "x", "Not exported")
  })
}

// The page can't be written while a folder has its name.
fn block_export() {
  unblock_export()
  scenarios.main_host().run_function(() => io.make_folders(exported_file))
}

fn unblock_export() {
  scenarios.main_host().run_function(() => io.remove(exported_file))
}

const not_exported = `Not exported: "flood/comparison.html": it's a folder`

test "a failed export stays on the screen until one succeeds" with scenarios {
  on_machine(() => {
    program = start_on_four_suppliers()
    block_export()
    press(program, "x{down}", "48 bars for 24.00 USD")
    expect screen(program).contains(not_exported)
    press(program, "{right}{right}", "24 bars for 13.00 USD")
    expect screen(program).contains(not_exported)

    unblock_export()
    press(program, "x", "Exported to")
    expect not screen(program).contains("Not exported")
    program.type_text("q")
    expect program.wait_for_exit(1s) == 0
  })
}

test "q after a failed export prints its cause, and gives exit code 1" with scenarios {
  on_machine(() => {
    program = start_on_four_suppliers()
    block_export()
    program.type_text("xq")
    expect program.wait_for_exit(1s) == 1 and printed_at_end(program).contains(not_exported)
  })
}

test "a proposal works around a lock, is saved, and treats reasons as typing would" with scenarios {
  on_machine(() => {
    write_file(saved_file, storage.contents(four_suppliers.build()))
    first = start("Full cost 1,440.00")
    press(first, "{down}lc", "Your awards are the cheapest with these locks.")
    press(first, "4\r", "[4 of 20 packs]")
    first.type_text("q")
    expect first.wait_for_exit(1s) == 0

    program = start("[4 of 20 packs]")
    expect screen(program).contains("Full cost 1,296.00")
    press(program, "c", "With the proposal  1,482.00 USD")
    for text in ["186.00 USD more", "1 award would change", "Soap from Hill: 0 to 12 packs"] {
      expect screen(program).contains(text)
    }

    press(program, "\r", "! 0.6042 each")
    expect saved_cost() == 1_482_00
    press(program, "x", "Why Hill for Soap?")
    expect screen(program).contains("Delta saves 42.00 USD")

    press(program, "Second source\r{left}{left}5\r", "Full cost 1,506.00")
    press(program, "c", "With the proposal  1,480.00 USD")
    expect screen(program).contains("Soap from Hill: 12 to 10 packs")
    press(program, "\r{right}{right}", "Reason   Second source")
    expect screen(program).contains("* 0.6042 each")
    press(program, "x", "Exported to flood/comparison.html")
  })
}

// Presses the keys, which end with x. Returns the page's full cost and the line that's under it.
fn export_with(program: HostProcess, keys: Str) -> (Text, Text) {
  scenarios.remove_file(exported_file)
  program.type_text(keys)
  expect becomes_true(1s, () => read_file(exported_file) is not none)
  press(program, "", "Exported to")
  page = read_file(exported_file) else panic("nothing was exported")
  lines = page.lines().map(words_in)
  at = lines.find_where(line => line.starts_with("Full cost ")) else panic("it has the full cost")
  (lines[at], lines[at + 1])
}

fn words_in(source: Str) -> Text {
  var words = ""
  for token in html.tokens(source) {
    if token is :text(text) { words.add(text) }
  }

  words
}

fn cheapest_is(difference: Str) -> Text {
  "The cheapest split would cost 1,350.00 USD, which is {difference}. It meets the need by day 5."
}

const are_cheapest = "These awards are the cheapest split."

test "the export says what the cheapest split costs, and changes nothing" with scenarios {
  on_machine(() => {
    program = start_on_four_suppliers()
    (full_cost, line) = export_with(program, "x")
    expect full_cost == "Full cost 1,440.00 USD. Need met by day 5."
    expect line == cheapest_is("90.00 USD less") and screen(program).count("10 of 20 packs") == 2
    press(program, "u", "There's nothing to undo.")
    expect read_file(saved_file) == storage.contents(four_suppliers.build())
  })
}

test "a proposal that's taken is exported as the cheapest, and one u undoes it" with scenarios {
  on_machine(() => {
    program = start_on_four_suppliers()
    (full_cost, line) = export_with(program, "c\rx")
    expect full_cost == "Full cost 1,350.00 USD. Need met by day 5." and line == are_cheapest
    press(program, "u", "Full cost 1,440.00")
    expect screen(program).count("10 of 20 packs") == 2
  })
}

test "a lock plays no part in the export's cheapest split, and stays" with scenarios {
  on_machine(() => {
    program = start_on_four_suppliers()
    press(program, "{down}lc", "Your awards are the cheapest with these locks.")
    expect export_with(program, "x").1 == cheapest_is("90.00 USD less")
    expect screen(program).contains("[10 of 20 packs]")
  })
}

test "the cheapest split may cost more, and a missing reason leaves the last page" with scenarios {
  on_machine(() => {
    program = start_on_four_suppliers()
    (full_cost, line) = export_with(program, "{down}4\rx")
    expect full_cost == "Full cost 1,296.00 USD. 1 item short on day 5."
    expect line == cheapest_is("54.00 USD more")

    last_page = read_file(exported_file)
    press(program, "{right}{right}12\r", "Full cost 1,482.00")
    press(program, "x", "Why Hill for Soap?")
    expect read_file(exported_file) == last_page
    expect export_with(program, "Second source\rx").1 == cheapest_is("132.00 USD less")
  })
}

test "the export says what even the cheapest split leaves short" with scenarios {
  on_machine(() => {
    program = start_on_four_suppliers()
    press(program, "I\r\r{ctrl_u}400\r{right}{right}{right}5\r", "Full cost 1,690.00")
    expect export_with(program, "x").1
      == "The cheapest split would cost 4,020.00 USD, which is 2,330.00 USD more."
        + " It leaves 1 item short on day 5."

    (full_cost, line) = export_with(program, "c\rx")
    expect full_cost == "Full cost 4,020.00 USD. 1 item short on day 5." and line == are_cheapest
  })
}

test "the screen says that it's exporting, and keys act once the page is written" with scenarios {
  on_machine(() => {
    program = start_on_four_suppliers()
    scenarios.set_disk_fault(:stalled("flood"))
    keys = "{down}4\r{each("q", ctrl_c)}"
    (at_once, later) = each((keys, ""), ("", keys))
    press(program, "x{at_once}", "Exporting. This can take up to 10 seconds.")
    program.type_text(later)
    scenarios.wait(1s)
    expect screen(program).contains("Exporting") and saved_cost() == 1_440_00

    scenarios.set_disk_fault(:ok)
    _ = program.wait_for_exit(1s)
    expect saved_cost() == 1_296_00
    expect read_file(exported_file) is some(page) and page.contains("Full cost 1,440.00 USD")
  })
}

test "Delete drops an award that was refused, and then keys are commands again" with scenarios {
  on_machine(() => {
    program = start_on_four_suppliers()
    press(program, "21\r", "They have only 20 packs in stock.")
    press(program, "{delete}12\r", "Full cost 1,640.00")
    program.type_text("2.5{delete}q")
    expect program.wait_for_exit(1s) == 0 and read_file(saved_file) == file_with(12)
  })
}

test "erasing what's typed keeps the cell's award, lock and reason" with scenarios {
  on_machine(() => {
    program = start_on_four_suppliers()
    press(program, "{down}4{right}{right}12\rrSecond source\rl", "[12 of 40 packs]")
    saved = read_file(saved_file)
    press(program, "7", "[7_]")
    press(program, delete, "[12 of 40 packs]")
    expect screen(program).contains("Reason   Second source") and read_file(saved_file) == saved
    expect export_with(program, "x").0 == "Full cost 1,482.00 USD. Need met by day 5."
  })
}

test "a Delete that waits for an export drops just what was typed before it" with scenarios {
  on_machine(() => {
    program = start_on_four_suppliers()
    press(program, "x1{delete}5\r", "Full cost 940.00")
    expect read_file(saved_file) == file_with(5)
    expect read_file(exported_file) is some(page) and page.contains("Full cost 1,440.00 USD")
  })
}

// With this clock every search runs out of time, as it does on a large comparison.
fn hurried_main() -> u8 {
  with Clock = FakeClock { step: 60_000 } { main() }
}

// The screen and the saved file that these keys lead to, if each comes this long after the last.
fn outcome(keys: [Str], pause: Duration) -> (Text, Text?) {
  var bids = four_suppliers.build()
  for at in 4..9 {
    bids.put_supplier(at, samples.in_dollars("Supplier {at}", 0, 3))
  }

  write_file(saved_file, storage.contents(bids))
  program = start("Full cost 1,440.00")
  for key in keys {
    program.type_text(key)
    if pause > 0s { scenarios.wait(pause) }
  }

  scenarios.wait(1s)
  shown = screen(program)
  program.type_text(ctrl_c)
  expect program.wait_for_exit(1s) == 130
  (shown, read_file(saved_file))
}

test "any keys that pile up act as they do one at a time" (seed: u64) with scenarios {
  set_time_limit(120s)
  var rng = random.new(seed)
  choices = single_keys.split(' ').list()
  keys = List.filled_by(16, _ => choices[rng.below(choices.size)])
  scenarios.run(hurried_main, autostart: false, () => {
    expect outcome(keys, 0s) == outcome(keys, 200ms)
  })
}

test "whatever I press and however it ends, I'm told just if the last export failed" (seed: u64)
    with scenarios {
  set_time_limit(120s)
  on_machine(() => {
    program = start_on_four_suppliers()
    choices = single_keys.split(' ').filter(key => key != "x")
    var rng = random.new(seed), has_failed = false
    for _ in 0..6 {
      (is_exporting, is_blocked) = (rng.below(2) == 0, rng.below(2) == 0)
      if is_blocked { block_export() } else { unblock_export() }
      if is_exporting { program.type_text("x") }
      scenarios.wait(100ms)
      if is_exporting and not screen(program).contains("needs a reason first") {
        has_failed = is_blocked
      }

      for _ in 0..rng.below(4) { program.type_text(choices[rng.below(choices.size)]) }
      program.type_text(escape)
      scenarios.wait(100ms)
      expect screen(program).contains(not_exported) == has_failed
    }

    (key, signal, code): (Str, unix.SignalKind?, Int) = match rng.below(4) {
      0 => ("q", none, if has_failed { 1 } else { 0 })
      1 => (ctrl_c, none, 130)
      2 => ("", :term, 143)
      else => ("", :hup, 129)
    }

    if signal is some(kind) { program.signal(kind) } else { program.type_text(key) }
    expect program.wait_for_exit(1s) == code
    expect printed_at_end(program).contains(not_exported) == has_failed
  })
}

test "an export leaves the screen as it was, but for its notice" with scenarios {
  on_machine(() => {
    program = start_on_four_suppliers()
    before = screen(program)
    _ = export_with(program, "x")
    press(program, left, "Type the packs")
    expect screen(program) == before
  })
}

test "a search that fails doesn't stop the export" with scenarios {
  var bids = Comparison(flood().heading)
  rate = money.Rate { foreign: 0.000_001, home: 10_000_000 }
  for at in 0..10 {
    terms = samples.in_dollars("Supplier {at}", 0, 3)
    bids.put_supplier(at, supplier.Terms { ..terms, currency: "XXX", rate })
  }

  for item in 0..300 {
    bids.put_item(item, comparison.Item { name: "Item {item}", unit: "kg", need: quote.max_units })
    for at in 0..10 {
      bids.put_quote(cell(item, at), packs_of(1, 9_999_999_999, quote.max_packs))
    }
  }

  on_machine(() => {
    sim.allow_panics(1)
    write_file(saved_file, storage.contents(bids))
    (full_cost, line) = export_with(start("Flood relief"), "x")
    expect full_cost == "Full cost 0.00 USD. 300 items short on day 5."
    expect line == "The cheapest split couldn't be worked out."
  })
}
