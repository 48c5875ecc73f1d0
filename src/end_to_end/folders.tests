// What other windows and other programs may do to the folder while it's open.
import file_details
import io
import random
import server/scenarios { HostProcess, becomes_true, read_file, start_command, write_file }
import /src/key_codes { ctrl_c, ctrl_u }
import /src/samples { flood }
import ./machine {
  export_with, exported_file, file_with, on_machine, press, printed_at_end, saved_file, screen,
  start, start_on_flood, start_on_four_suppliers,
}

fn rename(from: Path, to: Path) {
  scenarios.main_host().run_function(() => io.rename(from, to, durable: false))
}

test "a second window can't save over the first" with scenarios {
  on_machine(() => {
    first = start_on_flood()
    second = start("open in another window")
    expect second.wait_for_exit(1s) == 1
    press(first, "60\r", "Full cost 5,600.00")
  })
}

test "a folder that's opened through a link is the same folder, and the link stays" with scenarios {
  on_machine(() => {
    write_file(saved_file, file_with(10))
    scenarios.main_host().run_function(() => file_details.make_symlink("flood", "current"))
    program = start("Full cost 1,440.00", folder: "current")
    expect export_with(program, "9\rx").0.starts_with("Full cost 1,340.00 USD.")
    expect read_file(saved_file) == file_with(9)
    expect start("bids: that comparison is open in another window").wait_for_exit(1s) == 1

    program.type_text("q")
    expect program.wait_for_exit(1s) == 0
    target = scenarios.main_host().run_function(() => file_details.link_target("current"))
    expect target == "flood".bytes
  })
}

test "a window whose folder was renamed leaves a new one of that name alone" with scenarios {
  on_machine(() => {
    first = start_on_four_suppliers()
    rename("flood", "flood-old")
    second = start("Deadline day")
    second.type_text("{ctrl_u}Cholera\r\r\r")
    expect becomes_true(1s, () => read_file(saved_file)?.contains("Cholera") == true)
    cholera = read_file(saved_file)

    press(first, "x", "Not exported")
    press(first, "9\r", "Full cost 1,340.00")
    expect screen(first).contains("NOT SAVED")
    second.type_text("q")
    expect second.wait_for_exit(1s) == 0
    scenarios.wait(1s)
    expect screen(first).contains("NOT SAVED")
    expect read_file(saved_file) == cholera and read_file(exported_file) is none

    rename("flood", "cholera")
    rename("flood-old", "flood")
    expect becomes_true(1s, () => not screen(first).contains("NOT SAVED"))
    expect read_file(saved_file) == file_with(9)
  })
}

test "a colleague's file isn't saved over, and my work is printed instead" with scenarios {
  on_machine(() => {
    program = start_on_four_suppliers()
    write_file(saved_file, file_with(12))
    press(program, "9\r", "NOT SAVED")
    program.type_text("q")
    expect program.wait_for_exit(1s) == 1 and read_file(saved_file) == file_with(12)
    expect program.terminal_output().contains(file_with(9).trim())
  })
}

test "a file that's deleted, or replaced by an exact copy, is saved with no warning"
    with scenarios {
  on_machine(() => {
    program = start_on_four_suppliers()
    scenarios.remove_file(saved_file)
    if each(false, true) { write_file(saved_file, file_with(10)) }
    press(program, "9\r", "Full cost 1,340.00")
    expect not program.terminal_output().contains("NOT SAVED")
    expect read_file(saved_file) == file_with(9)
  })
}

test "quitting neither saves nor prints if the file changed after my last save" with scenarios {
  on_machine(() => {
    program = start_on_four_suppliers()
    press(program, "9\r", "Full cost 1,340.00")
    scenarios.remove_file(saved_file)
    if each(false, true) { write_file(saved_file, file_with(12)) }
    theirs = read_file(saved_file)
    program.type_text("q")
    expect program.wait_for_exit(1s) == 0 and read_file(saved_file) == theirs
    expect not printed_at_end(program).contains("awarded")
  })
}

// What I can do in my window, and what can happen to its folder meanwhile.
type Happening =
  | award
  | export
  | move_away
  | move_back
  | make_folder
  | open_other_window
  | close_other_window
  | copy_in_theirs
  | copy_in_mine
  | delete_file

// A folder that is or was called flood, with any other window that has it open.
data Place { other_window: HostProcess? = none }

type Office { flood: Place? = Place {}, moved: List<Place> = [] }

// Does what's done outside my window, and returns the file that this leaves. `mine` is the one that
// my window last read or saved. It may save during any wait, so the file is read before those.
fn Office.disturb(edit self, happening: Happening, mine: Str) -> Text? {
  before = read_file(saved_file)
  if @flood is none and happening is :make_folder | :open_other_window {
    scenarios.main_host().run_function(() => io.make_folders("flood"))
    @flood = Place {}
  }

  here = copy @flood else {
    if happening is :move_back and @moved.pop() is some(back) {
      rename("moved-{@moved.size}", "flood")
      @flood = back
    }

    return read_file(saved_file)
  }

  match happening {
    :move_away => {
      rename("flood", "moved-{@moved.size}")
      @moved.push(here)
      @flood = none
    }
    :open_other_window if here.other_window is none => {
      other = start_command("flood", has_terminal: true)
      if other.wait_for_exit(50ms) is none { @flood = Place { other_window: other } }
    }
    :close_other_window if here.other_window is some(other) => {
      other.type_text(ctrl_c)
      expect other.wait_for_exit(50ms) == 130
      @flood = Place {}
    }
    :copy_in_theirs => write_file(saved_file, file_with(0))
    :copy_in_mine => write_file(saved_file, mine)
    :delete_file => scenarios.remove_file(saved_file)
    else => {}
  }

  is_file_changed = happening is :move_away | :copy_in_theirs | :copy_in_mine | :delete_file
  if is_file_changed { read_file(saved_file) } else { before }
}

test "whatever happens to the folder, a window writes there just when it may" (seed: u64)
    with scenarios {
  set_time_limit(120s)
  on_machine(() => {
    program = start_on_four_suppliers()
    var rng = random.new(seed), office = Office {}, mine = file_with(10), packs = 10
    var is_unsaved = false
    for _ in 0..25 {
      happening = rng.choice(Happening.all) else panic("there are some")
      var expected = office.disturb(happening, mine)
      may_write = office.flood is some(here)
        and here.other_window is none
        and (expected is none or expected == mine)
      if happening is :award {
        (packs, is_unsaved) = (packs % 10 + 1, true)
        program.type_text("{packs}\r")
      }

      if happening is :export { program.type_text("x") }
      scenarios.wait(250ms)
      if is_unsaved and may_write {
        (mine, is_unsaved) = (file_with(packs), false)
        expected = mine
        expect start("open in another window").wait_for_exit(1s) == 1
      }

      expect read_file(saved_file) == expected
      expect screen(program).contains("NOT SAVED") == is_unsaved
      is_exported = read_file(exported_file) is not none
      expect is_exported == (happening is :export and may_write)
      if is_exported { scenarios.remove_file(exported_file) }
    }

    program.type_text("q")
    _ = program.wait_for_exit(1s)
    expect program.terminal_output().contains(file_with(packs).trim()) == is_unsaved
  })
}
