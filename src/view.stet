// What the screen shows, and what each key does.
import screen_io { ScreenIo }
import extra/term_ui as ui
import extra/tui
import ./app { App }
import ./details
import ./dialogs
import ./form
import ./grid
import ./proposal
import ./stopping
import ./styles { bad, caution, faint, good, strong }
import ./wording

// This runs again after every key or timer, so change the state only inside a handler, such as
// `if ui.is_pressed(…)` or `if ui.every(…)`. `export` is called when that key is pressed.
pub fn show(edit app: App, export: fn(edit App)) {
  ui.intercept_keys(event => {
    app.notice = none
    app.dialog is none and type_into_cell(edit app, event)
  })

  draw(app)
  moving_keys(edit app)
  if app.typed.is_empty() { command_keys(edit app, export) } else { typing_keys(edit app) }
  if app.dialog is none { ui.key_help() } else { dialogs.show(edit app) }
}

// All of the screen but the line of keys and any box.
fn draw(app: App) {
  title_line(app)
  ui.canvas((edit frame) => grid.draw(edit frame, app))
  ui.separator()
  ui.column(height: :fixed(details.rows), () => {
    if app.selected() is some(cell) { details.show(app.review, cell) }
  })

  summary_line(app)
  if app.save_problem is some(problem) { ui.text("NOT SAVED: {problem}", style: bad) }
  if app.export_problem is some(problem) { ui.text("Not exported: {problem}", style: bad) }
  notice_line(app)
}

// Paints a screen from inside a handler, which can then go on to slow work. Leaving that work to a
// later frame would let the keys that are already waiting act before it.
fn paint_now(screen: fn(edit ui.ViewProvider)) {
  var session = ui.Session.new(ScreenIo.size())
  frame = session.render(screen)
  var display = tui.Display.new(tui.Modes { palette: ScreenIo.palette() })
  ScreenIo.write(display.draw(frame))
  ui.repaint()
}

pub fn announce_export(app: App) {
  var shown = copy app
  shown.inform("Exporting. This can take up to 10 seconds.")
  paint_now((edit provider) => with ui.View = edit provider {
    show(edit shown, (edit _) => {})
  })
}

fn announce_search(app: App) {
  paint_now((edit provider) => with ui.View = edit provider {
    draw(app)
    dialogs.draw_searching()
  })
}

// Once a number has begun, every character goes into it. So "2.5" is refused, and isn't taken for
// 25, and a slip onto a letter doesn't run a command.
fn type_into_cell(edit app: App, event: tui.Event) -> Bool {
  match event {
    :key(:char(char), :plain) if not app.typed.is_empty() or char is '0'..='9' | '.' | ',' | '-' =>
      app.type_text("{char}")
    :paste(text) => app.type_text(text.trim())
    else => return false
  }

  true
}

fn moving_keys(edit app: App) {
  if ui.is_pressed(:up) { app.move(-1, 0) }
  if ui.is_pressed(:down) { app.move(1, 0) }
  if ui.is_pressed(:left) or ui.is_pressed(:tab, mods: :shift) { app.move(0, -1) }
  if ui.is_pressed(:right) or ui.is_pressed(:tab) { app.move(0, 1) }
}

fn typing_keys(edit app: App) {
  if ui.is_pressed(:enter, help: "award these packs") { app.enter_award() }
  if ui.is_pressed(:escape, help: "cancel")
      or ui.is_pressed(:delete)
      or ui.is_pressed(:char('u'), mods: :ctrl) {
    app.typed.clear()
  }

  // Some terminals send Ctrl-H for Backspace.
  if ui.is_pressed(:backspace) or ui.is_pressed(:char('h'), mods: :ctrl) { _ = app.typed.pop() }
}

fn command_keys(edit app: App, export: fn(edit App)) {
  if ui.is_pressed(:delete) { app.award(0) }
  if ui.is_pressed(:char('i'), help: "item") {
    app.open(form.for_item(app.bids(), app.bids().items.size))
  }

  if ui.is_pressed(:char('s'), help: "supplier") {
    app.open(form.for_supplier(app.bids(), app.bids().suppliers.size))
  }

  if app.selected() is some(cell) and ui.is_pressed(:enter, help: "quote") {
    app.open(form.for_quote(app.bids(), cell))
  }

  if ui.is_pressed(:char('I')) { app.open(form.for_item(app.bids(), app.cursor.item)) }
  if ui.is_pressed(:char('S')) { app.open(form.for_supplier(app.bids(), app.cursor.supplier)) }
  if ui.is_pressed(:char('t')) { app.open(form.for_heading(app.bids().heading)) }
  if ui.is_pressed(:char('l')) { app.toggle_lock() }
  if ui.is_pressed(:char('c')) {
    propose(edit app)
    stopping.quit_if_requested()
  }

  if ui.is_pressed(:char('r'), help: "reason") { app.ask_for_reason() }
  if ui.is_pressed(:char('x'), help: "export") {
    export(edit app)
    stopping.quit_if_requested()
  }

  if ui.is_pressed(:char('d')) { app.dialog = :removal }
  if ui.is_pressed(:char('u'), help: "undo") { app.undo() }
  if ui.is_pressed(:char('?'), help: "help") { app.dialog = :help }
  if ui.is_pressed(:char('q'), help: "quit") { ui.quit() }
}

// A longer search holds up the screen, so that says so first.
fn propose(edit app: App) {
  if app.bids().quoted_cells().is_empty() {
    return app.inform("There are no quotes, so there's nothing to split.")
  }

  found = proposal.find_in_stages(app.bids(), () => announce_search(app))
  app.show_proposal(found)
}

fn title_line(app: App) {
  heading = app.bids().heading
  ui.row(gap: 2, padding: (1, 0), style: tui.Style { reverse: true }, () => {
    ui.label(heading.title, style: strong, width: :fill)
    ui.label("Costs in {heading.currency}, needed by day {heading.deadline}")
  })
}

fn summary_line(app: App) {
  bids = app.bids()
  ui.row(gap: 3, () => {
    ui.label(wording.full_cost(bids), style: strong)
    ui.label(wording.verdict(bids), style: if bids.short_item_count() > 0 { bad } else { good })

    missing = app.review.unexplained().size
    if missing > 0 {
      ui.label("{missing.with_noun("reason", "reasons")} needed", style: caution)
    }
  })
}

fn notice_line(app: App) {
  match app.notice {
    some(:info(message)) => ui.text(message, style: good)
    some(:warning(message)) => ui.text(message, style: bad)
    none => ui.label(next_step(app), style: faint)
  }
}

fn next_step(app: App) -> Str {
  if app.bids().items.is_empty() { return "Press i to add an item that's needed." }
  cell = app.selected() else return "Press s to add a supplier."
  if app.bids().offer(cell) is none { return "Press Enter to add this supplier's quote." }
  "Type the packs to award. Arrows move, and Delete clears."
}
