// How a signal, or a terminal that closes, stops a search.
//
// A search runs inside its key's handler, and the signal cancels that task. The search counts this
// as its time running out, and settles for what it has. No longer search follows, the screen closes
// without the keys that were waiting, and main makes the last save.
import tasks
import extra/term_ui as ui

// How long the program has for all of that.
pub const time_allowed = 5s

// A signal is only noticed at a wait, such as the one in `is_time_up`.
pub fn is_requested() -> Bool { tasks.is_canceled() }

// Every search asks this for the time. It yields so that a signal can arrive, but not once one has:
// a canceled task that keeps yielding is killed.
pub fn is_time_up(deadline: MonotonicTime) -> Bool {
  is_requested() or not tasks.yield_now() or Clock.monotonic() >= deadline
}

// Call this after a search, to drop the keys that were waiting for it. An Enter would otherwise
// take a proposal that was cut short, and more searches would use up the time for the last save.
pub fn quit_if_requested() {
  if is_requested() { ui.quit() }
}
