// How the program starts and ends. The other tests that run the real main are in end_to_end/.
import server/scenarios
import ./key_codes { ctrl_c }
import ./end_to_end/machine {
  first_screen_after, leave_full_screen, on_machine, press, printed_at_end, saved_cost, start,
  start_on_flood,
}

test "it says so if there's no terminal" with scenarios {
  on_machine(() => {
    result = scenarios.run_command("flood")
    expect result.exit_code == 1 and result.stderr.contains("can't use the terminal")
  })
}

test "Ctrl-C and a signal both save, and put the terminal back" with scenarios {
  on_machine(() => {
    first = start_on_flood()
    first.type_text("60\r{ctrl_c}")
    expect first.wait_for_exit(1s) == 130 and saved_cost() == 5_600_00

    second = start("Flood relief")
    press(second, "1\r", "Full cost 300.00")
    second.signal(each(:term, :hup))
    _ = second.wait_for_exit(1s)
    expect saved_cost() == 300_00
    expect first.terminal_output().contains(leave_full_screen)
    expect second.terminal_output().contains(leave_full_screen)
  })
}

test "a save that failed is tried once more, however the program ends" with scenarios {
  on_machine(() => {
    program = start_on_flood()
    scenarios.set_disk_fault(:full)
    _ = first_screen_after(program, "60\r", "NOT SAVED")
    scenarios.set_disk_fault(:ok)
    match each(0..4) {
      0 => program.type_text("q")
      1 => program.type_text(ctrl_c)
      2 => program.signal(:term)
      else => program.signal(:hup)
    }

    _ = program.wait_for_exit(1s)
    expect saved_cost() == 5_600_00
  })
}

test "work that still can't be saved at the end is printed" with scenarios {
  on_machine(() => {
    program = start_on_flood()
    scenarios.set_disk_fault(:full)
    program.type_text("60\rq")
    expect program.wait_for_exit(1s) == 1 and program.terminal_output().contains(`"awarded":60`)
  })
}

test "if neither the work nor the page could be written, both are told, and the exit code is 1"
    with scenarios {
  on_machine(() => {
    program = start_on_flood()
    scenarios.set_disk_fault(:full)
    program.type_text("60\rx{each("q", ctrl_c)}")
    expect program.wait_for_exit(1s) == 1
    expect printed_at_end(program).contains(`"awarded":60`)
    expect printed_at_end(program).contains("Not exported")
  })
}
