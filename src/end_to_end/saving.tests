// Saving each change, and opening what was saved.
import file_details
import server/scenarios { becomes_true, read_file, write_file }
import /src/samples { flood }
import /src/storage
import ./machine {
  file_with, first_screen_after, on_machine, press, saved_cost, saved_file, screen, start,
  start_on_flood, start_on_four_suppliers,
}

test "a new comparison is there the next time" with scenarios {
  on_machine(() => {
    first = start("Deadline day")
    first.type_text("\r\r\riSoap\rbars\r5000\rq")
    expect first.wait_for_exit(1s) == 0
    _ = start("short 5,000 of 5,000")
  })
}

test "an award is saved without being asked, and survives a power cut" with scenarios {
  on_machine(() => {
    press(start_on_flood(), "60\r", "Full cost 5,600.00")
    scenarios.wait(500ms)
    scenarios.power_loss()
    _ = start("Full cost 5,600.00")
  })
}

test "an award is on the disk by the time that the screen shows it" with scenarios {
  on_machine(() => {
    _ = first_screen_after(start_on_flood(), "60\r", "Full cost 5,600.00")
    scenarios.power_loss()
    expect saved_cost() == 5_600_00
  })
}

test "an undo is saved like any other change" with scenarios {
  on_machine(() => {
    program = start_on_flood()
    press(program, "60\r", "Full cost 5,600.00")
    expect becomes_true(1s, () => saved_cost() == 5_600_00)
    press(program, "u", "Full cost 0.00")
    expect becomes_true(1s, () => saved_cost() == 0)
  })
}

test "a file that only its owner may read stays so" with scenarios {
  on_machine(() => {
    write_file(saved_file, file_with(10))
    scenarios.main_host().run_function(() => file_details.chmod(saved_file, 0o600))
    program = start("Full cost 1,440.00")
    press(program, "9\r", "Full cost 1,340.00")
    expect not program.terminal_output().contains("NOT SAVED")
    expect read_file(saved_file) == file_with(9)
    mode = scenarios.main_host().run_function(() => file_details.metadata(saved_file, false)?.mode)
    expect mode == 0o600
  })
}

test "an award that couldn't be saved is never shown without a warning" with scenarios {
  on_machine(() => {
    program = start_on_flood()
    scenarios.set_disk_fault(:full)
    expect first_screen_after(program, "60\r", "Full cost 5,600.00").contains("NOT SAVED")
  })
}

test "a failed save is shown, and tried again" with scenarios {
  on_machine(() => {
    program = start_on_flood()
    scenarios.set_disk_fault(:full)
    press(program, "60\r", "NOT SAVED")
    scenarios.set_disk_fault(:ok)
    expect becomes_true(1s, () => not screen(program).contains("NOT SAVED"))
    expect saved_cost() == 5_600_00
  })
}

test "a save that fails after replacing the file isn't taken for someone else's" with scenarios {
  on_machine(() => {
    program = start_on_four_suppliers()
    scenarios.set_disk_fault(:error_after(1))
    press(program, "9\r", "NOT SAVED")
    expect read_file(saved_file) == file_with(9)
    press(program, "8\r", "Full cost 1,240.00")
    scenarios.set_disk_fault(:ok)
    expect becomes_true(1s, () => not screen(program).contains("NOT SAVED"))
    expect read_file(saved_file) == file_with(8)
  })
}

test "a file that breaks a rule is refused, and left alone" with scenarios {
  on_machine(() => {
    (valid, broken) = each(
      (`"awarded":0`, `"awarded":61`),
      (`"awarded":0`, `"awarded":1.5`),
      (`,null]`, `]`),
      (`"currency":"EUR"`, `"currency":"KES"`),
      (`"currency":"EUR"`, `"currency":"USD"`),
      (`"heading"`, "heading"),
      (`"name":"Euro"`, `"name":"Coast"`),
      (`"name":"Euro"`, `"name":"DELTA"`),
      (`"name":"Buckets"`, `"name":"soap"`),
    )
    damaged = storage.contents(flood()).replace(valid, broken)
    write_file(saved_file, damaged)
    expect start("valid comparison").wait_for_exit(1s) == 1 and read_file(saved_file) == damaged
  })
}

test "a file from before there were locks opens with none, and a lock is saved" with scenarios {
  on_machine(() => {
    older = storage.contents(flood()).replace(`,"is_locked":false`, "")
    expect not older.contains("lock")
    write_file(saved_file, older)
    first = start("0 of 60 packs")
    expect not screen(first).contains("[")
    first.type_text("lq")
    expect first.wait_for_exit(1s) == 0
    _ = start("[0 of 60 packs]")
  })
}
