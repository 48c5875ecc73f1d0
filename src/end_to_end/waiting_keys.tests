// Keys that are pressed while the program is busy.
import clock { FakeClock }
import random
import server/scenarios { read_file, write_file }
import /src/four_suppliers
import /src/key_codes { backspace, ctrl_c, delete, down, escape }
import /src/main
import /src/samples
import /src/storage
import ./machine {
  exported_file, file_with, on_machine, press, saved_cost, saved_file, screen, single_keys, start,
  start_on_four_suppliers,
}

test "the screen says that it's exporting, and keys act once the page is written" with scenarios {
  on_machine(() => {
    program = start_on_four_suppliers()
    scenarios.set_disk_fault(:stalled("flood"))
    keys = "{down}4\r{each("q", ctrl_c)}"
    (at_once, later) = each((keys, ""), ("", keys))
    press(program, "x{at_once}", "Exporting. This can take up to 10 seconds.")
    program.type_text(later)
    scenarios.wait(1s)
    expect screen(program).contains("Exporting") and saved_cost() == 1_440_00

    scenarios.set_disk_fault(:ok)
    _ = program.wait_for_exit(1s)
    expect saved_cost() == 1_296_00
    expect read_file(exported_file) is some(page) and page.contains("Full cost 1,440.00 USD")
  })
}

test "a Delete that waits for an export drops just what was typed before it" with scenarios {
  on_machine(() => {
    program = start_on_four_suppliers()
    press(program, "x1{delete}5\r", "Full cost 940.00")
    expect read_file(saved_file) == file_with(5)
    expect read_file(exported_file) is some(page) and page.contains("Full cost 1,440.00 USD")
  })
}

test "Alt-Backspace is Escape and then Backspace, so it closes a form" with scenarios {
  on_machine(() => {
    program = start_on_four_suppliers()
    press(program, "iRice", "New item")
    press(program, "{escape}{backspace}u", "There's nothing to undo.")
    expect not screen(program).contains("Rice") and read_file(saved_file) == file_with(10)
  })
}

// With this clock every search runs out of time, as it does on a large comparison.
fn hurried_main() -> u8 {
  with Clock = FakeClock { step: 60_000 } { main.main() }
}

// The screen and the saved file that these keys lead to, if each comes this long after the last.
fn outcome(keys: [Str], pause: Duration) -> (Text, Text?) {
  var bids = four_suppliers.build()
  for at in 4..9 {
    bids.put_supplier(at, samples.in_dollars("Supplier {at}", 0, 3))
  }

  write_file(saved_file, storage.contents(bids))
  program = start("Full cost 1,440.00")
  for key in keys {
    program.type_text(key)
    if pause > 0s { scenarios.wait(pause) }
  }

  scenarios.wait(1s)
  shown = screen(program)
  program.type_text(ctrl_c)
  expect program.wait_for_exit(1s) == 130
  (shown, read_file(saved_file))
}

test "any keys that pile up act as they do one at a time" (seed: u64) with scenarios {
  set_time_limit(120s)
  var rng = random.new(seed)
  choices = single_keys.split(' ').list()
  keys = List.filled_by(16, _ => choices[rng.below(choices.size)])
  scenarios.run(hurried_main, autostart: false, () => {
    expect outcome(keys, 0s) == outcome(keys, 200ms)
  })
}
