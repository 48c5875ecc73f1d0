// How I'm told that the page couldn't be written.
import io
import random
import unix
import server/scenarios
import /src/key_codes { ctrl_c, down, escape, right }
import ./machine {
  exported_file, on_machine, press, printed_at_end, screen, single_keys, start_on_flood,
  start_on_four_suppliers,
}

const not_exported = `Not exported: "flood/comparison.html": it's a folder`

fn unblock_export() {
  scenarios.main_host().run_function(() => io.remove(exported_file))
}

// The page can't be written while a folder has its name.
fn block_export() {
  unblock_export()
  scenarios.main_host().run_function(() => io.make_folders(exported_file))
}

test "an export that can't be written says so" with scenarios {
  on_machine(() => {
    program = start_on_flood()
    scenarios.set_disk_fault(:full)
    press(program, "x", "Not exported")
  })
}

test "a failed export stays on the screen until one succeeds" with scenarios {
  on_machine(() => {
    program = start_on_four_suppliers()
    block_export()
    press(program, "x{down}", "48 bars for 24.00 USD")
    expect screen(program).contains(not_exported)
    press(program, "{right}{right}", "24 bars for 13.00 USD")
    expect screen(program).contains(not_exported)

    unblock_export()
    press(program, "x", "Exported to")
    expect not screen(program).contains("Not exported")
    program.type_text("q")
    expect program.wait_for_exit(1s) == 0
  })
}

test "q after a failed export prints its cause, and gives exit code 1" with scenarios {
  on_machine(() => {
    program = start_on_four_suppliers()
    block_export()
    program.type_text("xq")
    expect program.wait_for_exit(1s) == 1 and printed_at_end(program).contains(not_exported)
  })
}

test "whatever I press and however it ends, I'm told just if the last export failed" (seed: u64)
    with scenarios {
  set_time_limit(120s)
  on_machine(() => {
    program = start_on_four_suppliers()
    choices = single_keys.split(' ').filter(key => key != "x")
    var rng = random.new(seed), has_failed = false
    for _ in 0..6 {
      (is_exporting, is_blocked) = (rng.below(2) == 0, rng.below(2) == 0)
      if is_blocked { block_export() } else { unblock_export() }
      if is_exporting { program.type_text("x") }
      scenarios.wait(100ms)
      if is_exporting and not screen(program).contains("needs a reason first") {
        has_failed = is_blocked
      }

      for _ in 0..rng.below(4) { program.type_text(choices[rng.below(choices.size)]) }
      program.type_text(escape)
      scenarios.wait(100ms)
      expect screen(program).contains(not_exported) == has_failed
    }

    (key, signal, code): (Str, unix.SignalKind?, Int) = match rng.below(4) {
      0 => ("q", none, if has_failed { 1 } else { 0 })
      1 => (ctrl_c, none, 130)
      2 => ("", :term, 143)
      else => ("", :hup, 129)
    }

    if signal is some(kind) { program.signal(kind) } else { program.type_text(key) }
    expect program.wait_for_exit(1s) == code
    expect printed_at_end(program).contains(not_exported) == has_failed
  })
}
