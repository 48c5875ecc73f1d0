// These tests run the real main on a simulated machine.
import clock { FakeClock }
import html
import io
import json
import random
import sim
import unix
import extra/tui
import server/scenarios { HostProcess, becomes_true, read_file, start_command, write_file }
import ./comparison { Comparison }
import ./four_suppliers
import ./key_codes { backspace, ctrl_c, ctrl_u, delete, down, escape, left, right, shift_tab }
import ./offer
import ./quote
import ./samples { cell, delta, flood, large_packs_against, packs_of, tarpaulins }
import ./supplier
import ./money

const saved_file = "flood/bids.json"
const exported_file = "flood/comparison.html"
const leave_full_screen = "\x1b[?1049l"

fn screen(program: HostProcess) -> Text {
  var pane = tui.Pane.new(80, 24, 0)
  _ = pane.push(program.terminal_output().bytes)
  pane.frame(0).text()
}

// Types the keys, and waits for the screen to show the text.
fn press(program: HostProcess, keys: Str, expected: Str) {
  program.type_text(keys)
  expect becomes_true(1s, () => screen(program).contains(expected))
}

// Like `press`, but it stops at the first screen with the text, before any timer can fire.
fn first_screen_after(program: HostProcess, keys: Str, expected: Str) -> Text {
  program.type_text(keys)
  for _ in 0..1000 {
    if screen(program).contains(expected) { return screen(program) }
    scenarios.wait(1ms)
  }

  panic("it didn't show {expected}")
}

fn start(expected: Str) -> HostProcess {
  program = start_command("flood", has_terminal: true)
  expect becomes_true(1s, () => screen(program).contains(expected))
  program
}

fn start_on_flood() -> HostProcess {
  write_file(saved_file, storage.contents(flood()))
  start("Flood relief")
}

fn saved_cost() -> i128 {
  json.decode<Comparison>(read_file(saved_file) else panic("nothing was saved")).full_cost()
}

test "a new comparison is there the next time" with scenarios {
  scenarios.run(main, autostart: false, () => {
    first = start("Deadline day")
    first.type_text("\r\r\riSoap\rbars\r5000\rq")
    expect first.wait_for_exit(1s) == 0
    _ = start("short 5,000 of 5,000")
  })
}

test "an award is saved without being asked, and survives a power cut" with scenarios {
  scenarios.run(main, autostart: false, () => {
    press(start_on_flood(), "60\r", "Full cost 5,600.00")
    scenarios.wait(500ms)
    scenarios.power_loss()
    _ = start("Full cost 5,600.00")
  })
}

test "an award is on the disk by the time that the screen shows it" with scenarios {
  scenarios.run(main, autostart: false, () => {
    _ = first_screen_after(start_on_flood(), "60\r", "Full cost 5,600.00")
    scenarios.power_loss()
    expect saved_cost() == 5_600_00
  })
}

test "an award that couldn't be saved is never shown without a warning" with scenarios {
  scenarios.run(main, autostart: false, () => {
    program = start_on_flood()
    scenarios.set_disk_fault(:full)
    expect first_screen_after(program, "60\r", "Full cost 5,600.00").contains("NOT SAVED")
  })
}

test "Ctrl-C and a signal both save, and put the terminal back" with scenarios {
  scenarios.run(main, autostart: false, () => {
    first = start_on_flood()
    first.type_text("60\r{ctrl_c}")
    expect first.wait_for_exit(1s) == 130 and saved_cost() == 5_600_00

    second = start("Flood relief")
    press(second, "1\r", "Full cost 300.00")
    second.signal(each(:term, :hup))
    _ = second.wait_for_exit(1s)
    expect saved_cost() == 300_00
    expect first.terminal_output().contains(leave_full_screen)
    expect second.terminal_output().contains(leave_full_screen)
  })
}

test "a second window can't save over the first" with scenarios {
  scenarios.run(main, autostart: false, () => {
    first = start_on_flood()
    second = start("open in another window")
    expect second.wait_for_exit(1s) == 1
    press(first, "60\r", "Full cost 5,600.00")
  })
}

fn rename(from: Path, to: Path) {
  scenarios.main_host().run_function(() => io.rename(from, to, durable: false))
}

// The file for `four_suppliers`, once Delta has this many packs of tarpaulins.
fn file_with(packs: quote.Packs) -> Text {
  var bids = four_suppliers.build()
  bids.award(cell(tarpaulins, four_suppliers.delta), packs)
  storage.contents(bids)
}

test "a window whose folder was renamed leaves a new one of that name alone" with scenarios {
  scenarios.run(main, autostart: false, () => {
    first = start_on_four_suppliers()
    rename("flood", "flood-old")
    second = start("Deadline day")
    second.type_text("{ctrl_u}Cholera\r\r\r")
    expect becomes_true(1s, () => read_file(saved_file)?.contains("Cholera") == true)
    cholera = read_file(saved_file)

    press(first, "x", "Not exported")
    press(first, "9\r", "Full cost 1,340.00")
    expect screen(first).contains("NOT SAVED")
    second.type_text("q")
    expect second.wait_for_exit(1s) == 0
    scenarios.wait(1s)
    expect screen(first).contains("NOT SAVED")
    expect read_file(saved_file) == cholera and read_file(exported_file) is none

    rename("flood", "cholera")
    rename("flood-old", "flood")
    expect becomes_true(1s, () => not screen(first).contains("NOT SAVED"))
    expect read_file(saved_file) == file_with(9)
  })
}

test "a colleague's file isn't saved over, and my work is printed instead" with scenarios {
  scenarios.run(main, autostart: false, () => {
    program = start_on_four_suppliers()
    write_file(saved_file, file_with(12))
    press(program, "9\r", "NOT SAVED")
    program.type_text("q")
    expect program.wait_for_exit(1s) == 1 and read_file(saved_file) == file_with(12)
    expect program.terminal_output().contains(file_with(9).trim())
  })
}

test "a file that's deleted, or replaced by an exact copy, is saved with no warning"
    with scenarios {
  scenarios.run(main, autostart: false, () => {
    program = start_on_four_suppliers()
    scenarios.remove_file(saved_file)
    if each(false, true) { write_file(saved_file, file_with(10)) }
    press(program, "9\r", "Full cost 1,340.00")
    expect not program.terminal_output().contains("NOT SAVED")
    expect read_file(saved_file) == file_with(9)
  })
}

test "quitting neither saves nor prints if the file changed after my last save" with scenarios {
  scenarios.run(main, autostart: false, () => {
    program = start_on_four_suppliers()
    press(program, "9\r", "Full cost 1,340.00")
    scenarios.remove_file(saved_file)
    if each(false, true) { write_file(saved_file, file_with(12)) }
    theirs = read_file(saved_file)
    program.type_text("q")
    expect program.wait_for_exit(1s) == 0 and read_file(saved_file) == theirs
    expect not printed_at_end(program).contains("awarded")
  })
}

// What I can do in my window, and what can happen to its folder meanwhile.
type Happening =
  | award
  | export
  | move_away
  | move_back
  | make_folder
  | open_other_window
  | close_other_window
  | copy_in_theirs
  | copy_in_mine
  | delete_file

// A folder that is or was called flood, with any other window that has it open.
data Place { other_window: HostProcess? = none }

type Office { flood: Place? = Place {}, moved: List<Place> = [] }

// Does what's done outside my window, and returns the file that this leaves. `mine` is the one that
// my window last read or saved. It may save during any wait, so the file is read before those.
fn Office.disturb(edit self, happening: Happening, mine: Str) -> Text? {
  before = read_file(saved_file)
  if @flood is none and happening is :make_folder | :open_other_window {
    scenarios.main_host().run_function(() => io.make_folders("flood"))
    @flood = Place {}
  }

  here = copy @flood else {
    if happening is :move_back and @moved.pop() is some(back) {
      rename("moved-{@moved.size}", "flood")
      @flood = back
    }

    return read_file(saved_file)
  }

  match happening {
    :move_away => {
      rename("flood", "moved-{@moved.size}")
      @moved.push(here)
      @flood = none
    }
    :open_other_window if here.other_window is none => {
      other = start_command("flood", has_terminal: true)
      if other.wait_for_exit(50ms) is none { @flood = Place { other_window: other } }
    }
    :close_other_window if here.other_window is some(other) => {
      other.type_text(ctrl_c)
      expect other.wait_for_exit(50ms) == 130
      @flood = Place {}
    }
    :copy_in_theirs => write_file(saved_file, file_with(0))
    :copy_in_mine => write_file(saved_file, mine)
    :delete_file => scenarios.remove_file(saved_file)
    else => {}
  }

  is_file_changed = happening is :move_away | :copy_in_theirs | :copy_in_mine | :delete_file
  if is_file_changed { read_file(saved_file) } else { before }
}

test "whatever happens to the folder, a window writes there just when it may" (seed: u64)
    with scenarios {
  set_time_limit(120s)
  scenarios.run(main, autostart: false, () => {
    program = start_on_four_suppliers()
    var rng = random.new(seed), office = Office {}, mine = file_with(10), packs = 10
    var is_unsaved = false
    for _ in 0..25 {
      happening = rng.choice(Happening.all) else panic("there are some")
      var expected = office.disturb(happening, mine)
      may_write = office.flood is some(here)
        and here.other_window is none
        and (expected is none or expected == mine)
      if happening is :award {
        (packs, is_unsaved) = (packs % 10 + 1, true)
        program.type_text("{packs}\r")
      }

      if happening is :export { program.type_text("x") }
      scenarios.wait(250ms)
      if is_unsaved and may_write {
        (mine, is_unsaved) = (file_with(packs), false)
        expected = mine
        expect start("open in another window").wait_for_exit(1s) == 1
      }

      expect read_file(saved_file) == expected
      expect screen(program).contains("NOT SAVED") == is_unsaved
      is_exported = read_file(exported_file) is not none
      expect is_exported == (happening is :export and may_write)
      if is_exported { scenarios.remove_file(exported_file) }
    }

    program.type_text("q")
    _ = program.wait_for_exit(1s)
    expect program.terminal_output().contains(file_with(packs).trim()) == is_unsaved
  })
}

test "a failed save is shown, and tried again" with scenarios {
  scenarios.run(main, autostart: false, () => {
    program = start_on_flood()
    scenarios.set_disk_fault(:full)
    press(program, "60\r", "NOT SAVED")
    scenarios.set_disk_fault(:ok)
    expect becomes_true(1s, () => not screen(program).contains("NOT SAVED"))
    expect saved_cost() == 5_600_00
  })
}

test "a save that fails after replacing the file isn't taken for someone else's" with scenarios {
  scenarios.run(main, autostart: false, () => {
    program = start_on_four_suppliers()
    scenarios.set_disk_fault(:error_after(1))
    press(program, "9\r", "NOT SAVED")
    expect read_file(saved_file) == file_with(9)
    press(program, "8\r", "Full cost 1,240.00")
    scenarios.set_disk_fault(:ok)
    expect becomes_true(1s, () => not screen(program).contains("NOT SAVED"))
    expect read_file(saved_file) == file_with(8)
  })
}

test "a save that failed is tried once more, however the program ends" with scenarios {
  scenarios.run(main, autostart: false, () => {
    program = start_on_flood()
    scenarios.set_disk_fault(:full)
    _ = first_screen_after(program, "60\r", "NOT SAVED")
    scenarios.set_disk_fault(:ok)
    match each(0..4) {
      0 => program.type_text("q")
      1 => program.type_text(ctrl_c)
      2 => program.signal(:term)
      else => program.signal(:hup)
    }

    _ = program.wait_for_exit(1s)
    expect saved_cost() == 5_600_00
  })
}

test "work that still can't be saved at the end is printed" with scenarios {
  scenarios.run(main, autostart: false, () => {
    program = start_on_flood()
    scenarios.set_disk_fault(:full)
    program.type_text("60\rq")
    expect program.wait_for_exit(1s) == 1 and program.terminal_output().contains(`"awarded":60`)
  })
}

test "a file that breaks a rule is refused, and left alone" with scenarios {
  scenarios.run(main, autostart: false, () => {
    (valid, broken) = each(
      (`"awarded":0`, `"awarded":61`),
      (`"awarded":0`, `"awarded":1.5`),
      (`,null]`, `]`),
      (`"currency":"EUR"`, `"currency":"KES"`),
      (`"currency":"EUR"`, `"currency":"USD"`),
      (`"heading"`, "heading"),
      (`"name":"Euro"`, `"name":"Coast"`),
      (`"name":"Euro"`, `"name":"DELTA"`),
      (`"name":"Buckets"`, `"name":"soap"`),
    )
    damaged = storage.contents(flood()).replace(valid, broken)
    write_file(saved_file, damaged)
    expect start("valid comparison").wait_for_exit(1s) == 1 and read_file(saved_file) == damaged
  })
}

test "it says so if there's no terminal" with scenarios {
  scenarios.run(main, autostart: false, () => {
    result = scenarios.run_command("flood")
    expect result.exit_code == 1 and result.stderr.contains("can't use the terminal")
  })
}

test "nothing is exported until the reason is written" with scenarios {
  scenarios.run(main, autostart: false, () => {
    program = start_on_flood()
    press(program, "{right}200{left}x", "Why Delta for Tarpaulins?")
    expect screen(program).contains("Not exported") and read_file("flood/comparison.html") is none
    expect not program.terminal_output().contains("Exporting")

    press(program, "Coast's road is cut.\rx", "Exported to flood/comparison.html")
    expect read_file("flood/comparison.html") is some(page) and page.contains("road is cut.")
  })
}

test "a saved comparison asks for a reason where a rival is newly found" with scenarios {
  scenarios.run(main, autostart: false, () => {
    var bids = large_packs_against(packs_of(5, 55, 18))
    if each(false, true) {
      bids.give_reason(cell(tarpaulins, delta), offer.Reason { text: "Closer.", rivals: ["Euro"] })
    }

    write_file(saved_file, storage.contents(bids))
    program = start("! 12.0000 each")
    saving = "Coast saves 50.00 USD: add 10 packs there and keep 19 here."
    press(program, "x", "Why Delta for Tarpaulins?")
    expect screen(program).contains(saving) and read_file("flood/comparison.html") is none

    press(program, "Coast's sample tore.\rx", "Exported to flood/comparison.html")
    page = read_file("flood/comparison.html") else panic("nothing was exported")
    expect page.contains(saving) and page.contains("sample tore.")
  })
}

test "an export that can't be written says so" with scenarios {
  scenarios.run(main, autostart: false, () => {
    program = start_on_flood()
    scenarios.set_disk_fault(:full)
    press(program, "x", "Not exported")
  })
}

// The page can't be written while a folder has its name.
fn block_export() {
  unblock_export()
  scenarios.main_host().run_function(() => io.make_folders(exported_file))
}

fn unblock_export() {
  scenarios.main_host().run_function(() => io.remove(exported_file))
}

const not_exported = `Not exported: "flood/comparison.html": it's a folder`

fn printed_at_end(program: HostProcess) -> Text {
  program.terminal_output().cut_text(leave_full_screen).1 else panic("the screen wasn't closed")
}

test "a failed export stays on the screen until one succeeds" with scenarios {
  scenarios.run(main, autostart: false, () => {
    program = start_on_four_suppliers()
    block_export()
    press(program, "x{down}", "48 bars for 24.00 USD")
    expect screen(program).contains(not_exported)
    press(program, "{right}{right}", "24 bars for 13.00 USD")
    expect screen(program).contains(not_exported)

    unblock_export()
    press(program, "x", "Exported to")
    expect not screen(program).contains("Not exported")
    program.type_text("q")
    expect program.wait_for_exit(1s) == 0
  })
}

test "q after a failed export prints its cause, and gives exit code 1" with scenarios {
  scenarios.run(main, autostart: false, () => {
    program = start_on_four_suppliers()
    block_export()
    program.type_text("xq")
    expect program.wait_for_exit(1s) == 1 and printed_at_end(program).contains(not_exported)
  })
}

test "an undo is saved like any other change" with scenarios {
  scenarios.run(main, autostart: false, () => {
    program = start_on_flood()
    press(program, "60\r", "Full cost 5,600.00")
    expect becomes_true(1s, () => saved_cost() == 5_600_00)
    press(program, "u", "Full cost 0.00")
    expect becomes_true(1s, () => saved_cost() == 0)
  })
}

test "a file from before there were locks opens with none, and a lock is saved" with scenarios {
  scenarios.run(main, autostart: false, () => {
    older = storage.contents(flood()).replace(`,"is_locked":false`, "")
    expect not older.contains("lock")
    write_file(saved_file, older)
    first = start("0 of 60 packs")
    expect not screen(first).contains("[")
    first.type_text("lq")
    expect first.wait_for_exit(1s) == 0
    _ = start("[0 of 60 packs]")
  })
}

test "a proposal works around a lock, is saved, and treats reasons as typing would" with scenarios {
  scenarios.run(main, autostart: false, () => {
    write_file(saved_file, storage.contents(four_suppliers.build()))
    first = start("Full cost 1,440.00")
    press(first, "{down}lc", "Your awards are the cheapest with these locks.")
    press(first, "4\r", "[4 of 20 packs]")
    first.type_text("q")
    expect first.wait_for_exit(1s) == 0

    program = start("[4 of 20 packs]")
    expect screen(program).contains("Full cost 1,296.00")
    press(program, "c", "With the proposal  1,482.00 USD")
    for text in ["186.00 USD more", "1 award would change", "Soap from Hill: 0 to 12 packs"] {
      expect screen(program).contains(text)
    }

    press(program, "\r", "! 0.6042 each")
    expect saved_cost() == 1_482_00
    press(program, "x", "Why Hill for Soap?")
    expect screen(program).contains("Delta saves 42.00 USD")

    press(program, "Second source\r{left}{left}5\r", "Full cost 1,506.00")
    press(program, "c", "With the proposal  1,480.00 USD")
    expect screen(program).contains("Soap from Hill: 12 to 10 packs")
    press(program, "\r{right}{right}", "Reason   Second source")
    expect screen(program).contains("* 0.6042 each")
    press(program, "x", "Exported to flood/comparison.html")
  })
}

// Presses the keys, which end with x. Returns the page's full cost and the line that's under it.
fn export_with(program: HostProcess, keys: Str) -> (Text, Text) {
  scenarios.remove_file(exported_file)
  program.type_text(keys)
  expect becomes_true(1s, () => read_file(exported_file) is not none)
  press(program, "", "Exported to")
  page = read_file(exported_file) else panic("nothing was exported")
  lines = page.lines().map(words_in)
  at = lines.find_where(line => line.starts_with("Full cost ")) else panic("it has the full cost")
  (lines[at], lines[at + 1])
}

fn words_in(source: Str) -> Text {
  var words = ""
  for token in html.tokens(source) {
    if token is :text(text) { words.add(text) }
  }

  words
}

fn start_on_four_suppliers() -> HostProcess {
  write_file(saved_file, storage.contents(four_suppliers.build()))
  start("Full cost 1,440.00")
}

fn cheapest_is(difference: Str) -> Text {
  "The cheapest split would cost 1,350.00 USD, which is {difference}. It meets the need by day 5."
}

const are_cheapest = "These awards are the cheapest split."

test "the export says what the cheapest split costs, and changes nothing" with scenarios {
  scenarios.run(main, autostart: false, () => {
    program = start_on_four_suppliers()
    (full_cost, line) = export_with(program, "x")
    expect full_cost == "Full cost 1,440.00 USD. Need met by day 5."
    expect line == cheapest_is("90.00 USD less") and screen(program).count("10 of 20 packs") == 2
    press(program, "u", "There's nothing to undo.")
    expect read_file(saved_file) == storage.contents(four_suppliers.build())
  })
}

test "a proposal that's taken is exported as the cheapest, and one u undoes it" with scenarios {
  scenarios.run(main, autostart: false, () => {
    program = start_on_four_suppliers()
    (full_cost, line) = export_with(program, "c\rx")
    expect full_cost == "Full cost 1,350.00 USD. Need met by day 5." and line == are_cheapest
    press(program, "u", "Full cost 1,440.00")
    expect screen(program).count("10 of 20 packs") == 2
  })
}

test "a lock plays no part in the export's cheapest split, and stays" with scenarios {
  scenarios.run(main, autostart: false, () => {
    program = start_on_four_suppliers()
    press(program, "{down}lc", "Your awards are the cheapest with these locks.")
    expect export_with(program, "x").1 == cheapest_is("90.00 USD less")
    expect screen(program).contains("[10 of 20 packs]")
  })
}

test "the cheapest split may cost more, and a missing reason leaves the last page" with scenarios {
  scenarios.run(main, autostart: false, () => {
    program = start_on_four_suppliers()
    (full_cost, line) = export_with(program, "{down}4\rx")
    expect full_cost == "Full cost 1,296.00 USD. 1 item short on day 5."
    expect line == cheapest_is("54.00 USD more")

    last_page = read_file(exported_file)
    press(program, "{right}{right}12\r", "Full cost 1,482.00")
    press(program, "x", "Why Hill for Soap?")
    expect read_file(exported_file) == last_page
    expect export_with(program, "Second source\rx").1 == cheapest_is("132.00 USD less")
  })
}

test "the export says what even the cheapest split leaves short" with scenarios {
  scenarios.run(main, autostart: false, () => {
    program = start_on_four_suppliers()
    press(program, "I\r\r{ctrl_u}400\r{right}{right}{right}5\r", "Full cost 1,690.00")
    expect export_with(program, "x").1
      == "The cheapest split would cost 4,020.00 USD, which is 2,330.00 USD more."
        + " It leaves 1 item short on day 5."

    (full_cost, line) = export_with(program, "c\rx")
    expect full_cost == "Full cost 4,020.00 USD. 1 item short on day 5." and line == are_cheapest
  })
}

test "the screen says that it's exporting, and keys act once the page is written" with scenarios {
  scenarios.run(main, autostart: false, () => {
    program = start_on_four_suppliers()
    scenarios.set_disk_fault(:stalled("flood"))
    keys = "{down}4\r{each("q", ctrl_c)}"
    (at_once, later) = each((keys, ""), ("", keys))
    press(program, "x{at_once}", "Exporting. This can take up to 10 seconds.")
    program.type_text(later)
    scenarios.wait(1s)
    expect screen(program).contains("Exporting") and saved_cost() == 1_440_00

    scenarios.set_disk_fault(:ok)
    _ = program.wait_for_exit(1s)
    expect saved_cost() == 1_296_00
    expect read_file(exported_file) is some(page) and page.contains("Full cost 1,440.00 USD")
  })
}

test "Delete drops an award that was refused, and then keys are commands again" with scenarios {
  scenarios.run(main, autostart: false, () => {
    program = start_on_four_suppliers()
    press(program, "21\r", "They have only 20 packs in stock.")
    press(program, "{delete}12\r", "Full cost 1,640.00")
    program.type_text("2.5{delete}q")
    expect program.wait_for_exit(1s) == 0 and read_file(saved_file) == file_with(12)
  })
}

test "erasing what's typed keeps the cell's award, lock and reason" with scenarios {
  scenarios.run(main, autostart: false, () => {
    program = start_on_four_suppliers()
    press(program, "{down}4{right}{right}12\rrSecond source\rl", "[12 of 40 packs]")
    saved = read_file(saved_file)
    press(program, "7", "[7_]")
    press(program, delete, "[12 of 40 packs]")
    expect screen(program).contains("Reason   Second source") and read_file(saved_file) == saved
    expect export_with(program, "x").0 == "Full cost 1,482.00 USD. Need met by day 5."
  })
}

test "a Delete that waits for an export drops just what was typed before it" with scenarios {
  scenarios.run(main, autostart: false, () => {
    program = start_on_four_suppliers()
    press(program, "x1{delete}5\r", "Full cost 940.00")
    expect read_file(saved_file) == file_with(5)
    expect read_file(exported_file) is some(page) and page.contains("Full cost 1,440.00 USD")
  })
}

// Escape, Enter and c are listed more than once, so that they often meet.
const single_keys = "{escape} {escape} {escape} \r \r \r c c x 1 5 d i o l r R u t ?"
  + " {backspace} \t {shift_tab} {delete} {down} {right}"

// With this clock every search runs out of time, as it does on a large comparison.
fn hurried_main() -> u8 {
  with Clock = FakeClock { step: 60_000 } { main() }
}

// The screen and the saved file that these keys lead to, if each comes this long after the last.
fn outcome(keys: [Str], pause: Duration) -> (Text, Text?) {
  var bids = four_suppliers.build()
  for at in 4..9 {
    bids.put_supplier(at, samples.in_dollars("Supplier {at}", 0, 3))
  }

  write_file(saved_file, storage.contents(bids))
  program = start("Full cost 1,440.00")
  for key in keys {
    program.type_text(key)
    if pause > 0s { scenarios.wait(pause) }
  }

  scenarios.wait(1s)
  shown = screen(program)
  program.type_text(ctrl_c)
  expect program.wait_for_exit(1s) == 130
  (shown, read_file(saved_file))
}

test "any keys that pile up act as they do one at a time" (seed: u64) with scenarios {
  set_time_limit(120s)
  var rng = random.new(seed)
  choices = single_keys.split(' ').list()
  keys = List.filled_by(16, _ => choices[rng.below(choices.size)])
  scenarios.run(hurried_main, autostart: false, () => {
    expect outcome(keys, 0s) == outcome(keys, 200ms)
  })
}

test "whatever I press and however it ends, I'm told just if the last export failed" (seed: u64)
    with scenarios {
  set_time_limit(120s)
  scenarios.run(main, autostart: false, () => {
    program = start_on_four_suppliers()
    choices = single_keys.split(' ').filter(key => key != "x")
    var rng = random.new(seed), has_failed = false
    for _ in 0..6 {
      (is_exporting, is_blocked) = (rng.below(2) == 0, rng.below(2) == 0)
      if is_blocked { block_export() } else { unblock_export() }
      if is_exporting { program.type_text("x") }
      scenarios.wait(100ms)
      if is_exporting and not screen(program).contains("needs a reason first") {
        has_failed = is_blocked
      }

      for _ in 0..rng.below(4) { program.type_text(choices[rng.below(choices.size)]) }
      program.type_text(escape)
      scenarios.wait(100ms)
      expect screen(program).contains(not_exported) == has_failed
    }

    (key, signal, code): (Str, unix.SignalKind?, Int) = match rng.below(4) {
      0 => ("q", none, if has_failed { 1 } else { 0 })
      1 => (ctrl_c, none, 130)
      2 => ("", :term, 143)
      else => ("", :hup, 129)
    }

    if signal is some(kind) { program.signal(kind) } else { program.type_text(key) }
    expect program.wait_for_exit(1s) == code
    expect printed_at_end(program).contains(not_exported) == has_failed
  })
}

test "an export leaves the screen as it was, but for its notice" with scenarios {
  scenarios.run(main, autostart: false, () => {
    program = start_on_four_suppliers()
    before = screen(program)
    _ = export_with(program, "x")
    press(program, left, "Type the packs")
    expect screen(program) == before
  })
}

test "a search that fails doesn't stop the export" with scenarios {
  var bids = Comparison(flood().heading)
  rate = money.Rate { foreign: 0.000_001, home: 10_000_000 }
  for at in 0..10 {
    terms = samples.in_dollars("Supplier {at}", 0, 3)
    bids.put_supplier(at, supplier.Terms { ..terms, currency: "XXX", rate })
  }

  for item in 0..300 {
    bids.put_item(item, comparison.Item { name: "Item {item}", unit: "kg", need: quote.max_units })
    for at in 0..10 {
      bids.put_quote(cell(item, at), packs_of(1, 9_999_999_999, quote.max_packs))
    }
  }

  scenarios.run(main, autostart: false, () => {
    sim.allow_panics(1)
    write_file(saved_file, storage.contents(bids))
    (full_cost, line) = export_with(start("Flood relief"), "x")
    expect full_cost == "Full cost 0.00 USD. 300 items short on day 5."
    expect line == "The cheapest split couldn't be worked out."
  })
}

test "any terms, quote and reason read back as they were saved" (
  terms: supplier.Terms,
  quoted: quote.Quote,
  reason: offer.Reason,
) {
  var bids = flood()
  bids.put_supplier(delta, supplier.Terms { ..terms, name: "Delta", currency: "GBP" })
  bids.put_quote(cell(tarpaulins, delta), quoted)
  bids.award(cell(tarpaulins, delta), quoted.stock)
  bids.give_reason(cell(tarpaulins, delta), reason)
  expect json.decode_saved<Comparison>(storage.contents(bids)) == bids
}
