// Runs the view in a Session, with no terminal and no files.
import extra/term_ui as ui
import ./app { App }
import ./samples { flood }
import ./view

pub data Desk { app: App, session: ui.Session }

pub fn desk_with(take app: App) -> Desk { Desk { app, session: ui.Session.new((80, 24)) } }

// Types the keys, and returns the text on the screen.
pub fn Desk.press(edit self, keys: Str) -> Text {
  @session.send_keys(keys, uses_alt: false)
  edit app = @app
  @session
    .render((edit provider) => with ui.View = edit provider {
      view.show(edit app, (edit _) => {})
    })
    .text()
}

pub fn screen_after(keys: Str) -> Text {
  var desk = desk_with(App(flood()))
  desk.press(keys)
}

// What's inside the open box, without the screen that shows around it.
pub fn in_box(screen: Str) -> Text {
  screen.lines().filter_map(line => line.split_text("│").get(1)).join("\n")
}
