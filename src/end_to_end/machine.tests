// Helpers for the tests that run the real main on a simulated machine, in the folder flood.
import html
import json
import extra/tui
import server/scenarios { HostProcess, becomes_true, read_file, start_command, write_file }
import /src/comparison { Comparison }
import /src/four_suppliers
import /src/key_codes { backspace, delete, down, escape, right, shift_tab }
import /src/main
import /src/quote
import /src/samples { cell, flood, tarpaulins }
import /src/storage

pub const saved_file = "flood/bids.json"
pub const exported_file = "flood/comparison.html"
pub const leave_full_screen = "\x1b[?1049l"

// Escape, Enter and c are listed more than once, so that they often meet.
pub const single_keys = "{escape} {escape} {escape} \r \r \r c c x 1 5 d i o l r R u t ?"
  + " {backspace} \t {shift_tab} {delete} {down} {right}"

// Runs a scene in which nothing is started yet.
pub fn on_machine(scene: fn()) { scenarios.run(main.main, autostart: false, scene) }

pub fn screen(program: HostProcess) -> Text {
  var pane = tui.Pane.new(80, 24, 0)
  _ = pane.push(program.terminal_output().bytes)
  pane.frame(0).text()
}

pub fn printed_at_end(program: HostProcess) -> Text {
  program.terminal_output().cut_text(leave_full_screen).1 else panic("the screen wasn't closed")
}

// Types the keys, and waits for the screen to show the text.
pub fn press(program: HostProcess, keys: Str, expected: Str) {
  program.type_text(keys)
  expect becomes_true(1s, () => screen(program).contains(expected))
}

// Like `press`, but it stops at the first screen with the text, before any timer can fire.
pub fn first_screen_after(program: HostProcess, keys: Str, expected: Str) -> Text {
  program.type_text(keys)
  for _ in 0..1000 {
    if screen(program).contains(expected) { return screen(program) }
    scenarios.wait(1ms)
  }

  panic("it didn't show {expected}")
}

pub fn start(expected: Str, folder: Str = "flood") -> HostProcess {
  program = start_command(folder, has_terminal: true)
  expect becomes_true(1s, () => screen(program).contains(expected))
  program
}

pub fn start_on_flood() -> HostProcess {
  write_file(saved_file, storage.contents(flood()))
  start("Flood relief")
}

pub fn start_on_four_suppliers() -> HostProcess {
  write_file(saved_file, storage.contents(four_suppliers.build()))
  start("Full cost 1,440.00")
}

pub fn saved_cost() -> i128 {
  json.decode<Comparison>(read_file(saved_file) else panic("nothing was saved")).full_cost()
}

// The file for `four_suppliers`, once Delta has this many packs of tarpaulins.
pub fn file_with(packs: quote.Packs) -> Text {
  var bids = four_suppliers.build()
  bids.award(cell(tarpaulins, four_suppliers.delta), packs)
  storage.contents(bids)
}

fn words_in(source: Str) -> Text {
  var words = ""
  for token in html.tokens(source) {
    if token is :text(text) { words.add(text) }
  }

  words
}

// Presses the keys, which end with x. Returns the page's full cost and the line that's under it.
pub fn export_with(program: HostProcess, keys: Str) -> (Text, Text) {
  scenarios.remove_file(exported_file)
  program.type_text(keys)
  expect becomes_true(1s, () => read_file(exported_file) is not none)
  press(program, "", "Exported to")
  page = read_file(exported_file) else panic("nothing was exported")
  lines = page.lines().map(words_in)
  at = lines.find_where(line => line.starts_with("Full cost ")) else panic("it has the full cost")
  (lines[at], lines[at + 1])
}
