// bids FOLDER
//
// Compares suppliers' quotes on the terminal. The comparison is saved in FOLDER as it changes.
import cli
import io
import screen_io { ScreenIo }
import system
import terminal
import extra/term_ui as ui
import ./app { App }
import ./comparison { Cell }
import ./proposal
import ./report
import ./stopping
import ./storage { Unusable }
import ./view

// Compares suppliers' quotes, and keeps the comparison in FOLDER, which is made if it's missing.
data Options { folder: cli.File }

Options is cli.Cli { folder as "FOLDER" }

const retry_interval = 200ms

claim never uses App.note_saved except [autosave]
claim never uses App.note_exported except [export]
claim never uses storage.save_export except [export]

claim never uses files except [
  storage.claim_folder,
  storage.load,
  storage.save,
  storage.save_export,
]

// Saves a change before it's painted, since a terminal that stops taking output can hold up all
// that comes after. Work goes on after a failure, which stays on the screen until a retry succeeds.
fn autosave(folder: Path, edit app: App) {
  // Whatever has changed is now saved, or else there's a problem to show.
  claim not app.is_unsaved or app.save_problem is not none

  claim before App.note_saved(noted) {
    last storage.save(_, saved) returned _ and saved == noted.bids()
  }

  claim if storage.save failed _ { app.is_unsaved and app.save_problem is not none }

  if app.is_unsaved and (app.save_problem is none or ui.every("retry", retry_interval)) {
    storage.save(folder, app.bids()) catch e { return app.note_not_saved("{e}") }
    app.note_saved()
  }
}

fn export(folder: Path, edit app: App) {
  // What's written is the page for the comparison as it is now.
  claim before storage.save_export(_, written) {
    last report.page(shown, _, _) returned made
      and made == written
      and shown.bids == (old app).bids()
  }

  // The split on the page was looked for in that same comparison.
  claim before report.page(shown, split, _) {
    last proposal.try_find_unlocked(searched) returned found
      and found == split
      and searched == shown.bids
  }

  // Only a missing reason stops the page from being written, and then nothing is searched.
  claim if every cell: Cell { not (old app).review.needs_reason(cell) } {
    storage.save_export called
  } else {
    proposal.try_find_unlocked never called and storage.save_export never called
  }

  // A failure is recorded, and only a page that's written clears it.
  claim if storage.save_export called {
    (app.export_problem is none) == (storage.save_export returned _)
  } else {
    app.export_problem == (old app).export_problem
  }

  // No award, lock or reason changes, and there's nothing more to undo.
  claim app.bids() == (old app).bids() and app.past == (old app).past

  // A missing reason is asked for at once, without waiting for the search.
  if app.review.unexplained().first() is some(cell) { return app.ask_before_export(cell) }
  view.announce_export(app)
  cheapest = proposal.try_find_unlocked(app.bids())
  page = report.page(app.review, cheapest, Clock.now()) catch _ { panic("no reason is missing") }
  name = storage.save_export(folder, page) catch e {
    return app.note_not_exported(
      if stopping.is_requested() { "the program was stopped" } else { "{e}" }
    )
  }

  app.note_exported(name)
}

// Takes over the terminal, runs the view until it ends, and then puts the terminal back.
fn run_on_screen(folder: Path, edit app: App) -> ui.Ending {
  // With the mouse left to the terminal, figures can be selected and copied. Keys that wait for a
  // search arrive together, so Escape and the next one mustn't be read as an Alt key.
  options = ui.Options { uses_mouse: false, uses_alt: false }
  (ending, received) = terminal.full_screen(
    stopping.time_allowed,
    screen => with ScreenIo = screen.io() {
      ui.run(edit app, options, (edit draft, edit provider) => with ui.View = edit provider {
        view.show(edit draft, (edit current) => export(folder, edit current))
        autosave(folder, edit draft)
      })
    },
  ) catch e {
    fail Unusable { message: "can't use the terminal: {e}" }
  }

  // If a signal stopped the program, it exits by that signal once main has returned.
  if received is some(signal) { Signals.exit_with_signal(signal) }
  ending
}

// The worst of what's left unfinished at the end.
type Unfinished = nothing | export | save

table exit_code(ending: ui.Ending, unfinished: Unfinished) -> u8 {
  _            | :save    => 1
  :interrupted | _        => 130  // as a shell reports Ctrl-C
  :quit        | :export  => 1
  :quit        | :nothing => 0
}

// Makes the last save, and prints whatever the screen was still warning of.
fn finish(folder: Path, app: App) -> Unfinished {
  claim if app.is_unsaved {
    (last storage.save(_, saved) returned _ and saved == app.bids())
      or (any Console.print(printed) returned _ { printed == storage.contents(app.bids()) })
  }

  var unfinished = Unfinished.nothing
  if app.is_unsaved {
    storage.save(folder, app.bids()) catch e {
      Console.print(storage.contents(app.bids()))
      Log.line("bids: can't save bids.json, so it's printed above: {e}")
      unfinished = :save
    }
  }

  if app.export_problem is some(problem) {
    Log.line("bids: Not exported: {system.unquoted_line(problem)}")
    if unfinished is :nothing { unfinished = :export }
  }

  unfinished
}

// Returns the exit code.
fn run(folder: Path) -> u8 {
  // However the screen ends, even by failing, the last save follows.
  claim after run_on_screen(_, _) returned _ { finish called }
  claim after run_on_screen(_, _) failed _ { finish called }

  var app = if storage.load(folder) is some(saved) { App(saved) } else { App.first_run() }
  ending = run_on_screen(folder, edit app) catch e {
    _ = finish(folder, app)
    fail e
  }

  exit_code(ending, finish(folder, app))
}

fn main() -> u8 {
  options = cli.read<Options>("bids") catch e { return cli.report(e) }
  folder = options.folder.path()
  {
    with storage.Window = storage.claim_folder(folder) { run(folder) }
  } catch e {
    io.report(1, "bids: {e.message}")
  }
}
