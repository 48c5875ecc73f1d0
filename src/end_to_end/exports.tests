// What x asks for first, and what it writes.
import sim
import server/scenarios { read_file, write_file }
import /src/comparison { Comparison }
import /src/four_suppliers
import /src/key_codes { ctrl_u, down, left, right }
import /src/money
import /src/offer
import /src/quote
import /src/samples { cell, delta, flood, large_packs_against, packs_of, tarpaulins }
import /src/storage
import /src/supplier
import ./machine {
  export_with, exported_file, on_machine, press, saved_file, screen, start, start_on_flood,
  start_on_four_suppliers,
}

const are_cheapest = "These awards are the cheapest split."

fn cheapest_is(difference: Str) -> Text {
  "The cheapest split would cost 1,350.00 USD, which is {difference}. It meets the need by day 5."
}

test "nothing is exported until the reason is written" with scenarios {
  on_machine(() => {
    program = start_on_flood()
    press(program, "{right}200{left}x", "Why Delta for Tarpaulins?")
    expect screen(program).contains("Not exported") and read_file("flood/comparison.html") is none
    expect not program.terminal_output().contains("Exporting")

    press(program, "Coast's road is cut.\rx", "Exported to flood/comparison.html")
    expect read_file("flood/comparison.html") is some(page) and page.contains("road is cut.")
  })
}

test "a saved comparison asks for a reason where a rival is newly found" with scenarios {
  on_machine(() => {
    var bids = large_packs_against(packs_of(5, 55, 18))
    if each(false, true) {
      bids.give_reason(cell(tarpaulins, delta), offer.Reason { text: "Closer.", rivals: ["Euro"] })
    }

    write_file(saved_file, storage.contents(bids))
    program = start("! 12.0000 each")
    saving = "Coast saves 50.00 USD: add 10 packs there and keep 19 here."
    press(program, "x", "Why Delta for Tarpaulins?")
    expect screen(program).contains(saving) and read_file("flood/comparison.html") is none

    press(program, "Coast's sample tore.\rx", "Exported to flood/comparison.html")
    page = read_file("flood/comparison.html") else panic("nothing was exported")
    expect page.contains(saving) and page.contains("sample tore.")
  })
}

test "a reason stands however much its rival's saving grows" with scenarios {
  on_machine(() => {
    program = start_on_four_suppliers()
    press(program, "{down}4{right}{right}12\r", "Full cost 1,482.00")
    for (keys, full_cost, saving) in [
      ("rSecond source\r", "1,482.00", "42.00"),
      ("{left}{left}\r\r{ctrl_u}12.00\r\r\r", "1,434.00", "114.00"),
    ] {
      expect export_with(program, "{keys}x").0 == "Full cost {full_cost} USD. Need met by day 5."
      page = read_file(exported_file) else panic("nothing was exported")
      expect page.contains("Delta saves {saving} USD") and page.contains("Second source")
    }
  })
}

test "an export leaves the screen as it was, but for its notice" with scenarios {
  on_machine(() => {
    program = start_on_four_suppliers()
    before = screen(program)
    _ = export_with(program, "x")
    press(program, left, "Type the packs")
    expect screen(program) == before
  })
}

test "the export says what the cheapest split costs, and changes nothing" with scenarios {
  on_machine(() => {
    program = start_on_four_suppliers()
    (full_cost, line) = export_with(program, "x")
    expect full_cost == "Full cost 1,440.00 USD. Need met by day 5."
    expect line == cheapest_is("90.00 USD less") and screen(program).count("10 of 20 packs") == 2
    press(program, "u", "There's nothing to undo.")
    expect read_file(saved_file) == storage.contents(four_suppliers.build())
  })
}

test "a proposal that's taken is exported as the cheapest, and one u undoes it" with scenarios {
  on_machine(() => {
    program = start_on_four_suppliers()
    (full_cost, line) = export_with(program, "c\rx")
    expect full_cost == "Full cost 1,350.00 USD. Need met by day 5." and line == are_cheapest
    press(program, "u", "Full cost 1,440.00")
    expect screen(program).count("10 of 20 packs") == 2
  })
}

test "a lock plays no part in the export's cheapest split, and stays" with scenarios {
  on_machine(() => {
    program = start_on_four_suppliers()
    press(program, "{down}lc", "Your awards are the cheapest with these locks.")
    expect export_with(program, "x").1 == cheapest_is("90.00 USD less")
    expect screen(program).contains("[10 of 20 packs]")
  })
}

test "the cheapest split may cost more, and a missing reason leaves the last page" with scenarios {
  on_machine(() => {
    program = start_on_four_suppliers()
    (full_cost, line) = export_with(program, "{down}4\rx")
    expect full_cost == "Full cost 1,296.00 USD. 1 item short on day 5."
    expect line == cheapest_is("54.00 USD more")

    last_page = read_file(exported_file)
    press(program, "{right}{right}12\r", "Full cost 1,482.00")
    press(program, "x", "Why Hill for Soap?")
    expect read_file(exported_file) == last_page
    expect export_with(program, "Second source\rx").1 == cheapest_is("132.00 USD less")
  })
}

test "the export says what even the cheapest split leaves short" with scenarios {
  on_machine(() => {
    program = start_on_four_suppliers()
    press(program, "I\r\r{ctrl_u}400\r{right}{right}{right}5\r", "Full cost 1,690.00")
    expect export_with(program, "x").1
      == "The cheapest split would cost 4,020.00 USD, which is 2,330.00 USD more."
        + " It leaves 1 item short on day 5."

    (full_cost, line) = export_with(program, "c\rx")
    expect full_cost == "Full cost 4,020.00 USD. 1 item short on day 5." and line == are_cheapest
  })
}

test "a search that fails doesn't stop the export" with scenarios {
  var bids = Comparison(flood().heading)
  rate = money.Rate { foreign: 0.000_001, home: 10_000_000 }
  for at in 0..10 {
    terms = samples.in_dollars("Supplier {at}", 0, 3)
    bids.put_supplier(at, supplier.Terms { ..terms, currency: "XXX", rate })
  }

  for item in 0..300 {
    bids.put_item(item, comparison.Item { name: "Item {item}", unit: "kg", need: quote.max_units })
    for at in 0..10 {
      bids.put_quote(cell(item, at), packs_of(1, 9_999_999_999, quote.max_packs))
    }
  }

  on_machine(() => {
    sim.allow_panics(1)
    write_file(saved_file, storage.contents(bids))
    (full_cost, line) = export_with(start("Flood relief"), "x")
    expect full_cost == "Full cost 0.00 USD. 300 items short on day 5."
    expect line == "The cheapest split couldn't be worked out."
  })
}
