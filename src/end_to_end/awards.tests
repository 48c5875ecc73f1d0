// Typing, erasing, locking and proposing awards, as far as the saved file and the page.
import server/scenarios { read_file, write_file }
import /src/four_suppliers
import /src/key_codes { delete, down, left, right }
import /src/storage
import ./machine {
  export_with, file_with, on_machine, press, saved_cost, saved_file, screen, start,
  start_on_four_suppliers,
}

test "Delete drops an award that was refused, and then keys are commands again" with scenarios {
  on_machine(() => {
    program = start_on_four_suppliers()
    press(program, "21\r", "They have only 20 packs in stock.")
    press(program, "{delete}12\r", "Full cost 1,640.00")
    program.type_text("2.5{delete}q")
    expect program.wait_for_exit(1s) == 0 and read_file(saved_file) == file_with(12)
  })
}

test "erasing what's typed keeps the cell's award, lock and reason" with scenarios {
  on_machine(() => {
    program = start_on_four_suppliers()
    press(program, "{down}4{right}{right}12\rrSecond source\rl", "[12 of 40 packs]")
    saved = read_file(saved_file)
    press(program, "7", "[7_]")
    press(program, delete, "[12 of 40 packs]")
    expect screen(program).contains("Reason   Second source") and read_file(saved_file) == saved
    expect export_with(program, "x").0 == "Full cost 1,482.00 USD. Need met by day 5."
  })
}

test "a proposal works around a lock, is saved, and treats reasons as typing would" with scenarios {
  on_machine(() => {
    write_file(saved_file, storage.contents(four_suppliers.build()))
    first = start("Full cost 1,440.00")
    press(first, "{down}lc", "Your awards are the cheapest with these locks.")
    press(first, "4\r", "[4 of 20 packs]")
    first.type_text("q")
    expect first.wait_for_exit(1s) == 0

    program = start("[4 of 20 packs]")
    expect screen(program).contains("Full cost 1,296.00")
    press(program, "c", "With the proposal  1,482.00 USD")
    for text in ["186.00 USD more", "1 award would change", "Soap from Hill: 0 to 12 packs"] {
      expect screen(program).contains(text)
    }

    press(program, "\r", "! 0.6042 each")
    expect saved_cost() == 1_482_00
    press(program, "x", "Why Hill for Soap?")
    expect screen(program).contains("Delta saves 42.00 USD")

    press(program, "Second source\r{left}{left}5\r", "Full cost 1,506.00")
    press(program, "c", "With the proposal  1,480.00 USD")
    expect screen(program).contains("Soap from Hill: 12 to 10 packs")
    press(program, "\r{right}{right}", "Reason   Second source")
    expect screen(program).contains("* 0.6042 each")
    press(program, "x", "Exported to flood/comparison.html")
  })
}
