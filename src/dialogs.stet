// The boxes that open over the grid.
import extra/term_ui as ui
import extra/tui { Run }
import ./app { App }
import ./form { Form, Problem }
import ./money { cents_text }
import ./proposal { Proposal }
import ./styles { bad, caution, faint, good, plain, strong }
import ./wording

const dialog_width = 76
const label_width = 17
const reason_rows = 5
const scroll_bar_width = 2

const keys: [(Str, Str)] = [
  ("Arrows", "move around the grid, where Tab is Right and Shift-Tab is Left"),
  ("0 to 9", "type the packs to award, and then Enter or an arrow"),
  ("Delete", "drop what's being typed, or with nothing typed, clear the award"),
  ("Enter", "add or change the quote in this cell"),
  ("i, I", "add an item, or change this one"),
  ("s, S", "add a supplier, or change this one's terms and rate"),
  ("l", "lock or unlock this award, so that proposals leave it alone"),
  ("c", "propose the cheapest split, around the locked awards"),
  ("r", "write the reason for passing over a cheaper offer"),
  ("t", "change the title or the deadline"),
  ("x", "export the comparison, once every reason is written"),
  ("d", "remove this quote, item or supplier"),
  ("u", "undo the last change"),
  ("q", "quit"),
]

const legend: [(Str, Str)] = [
  ("each", "a unit's delivered cost, if that offer alone were ordered"),
  ("(9.00)", "a delivery charge that isn't being paid"),
  ("[ ]", "a locked award"),
  ("! or *", "a cheaper offer was passed over: ! still needs its reason"),
]

pub fn show(edit app: App) {
  match app.dialog {
    some(:form(..)) => form_dialog(edit app)
    some(:removal) => removal_dialog(edit app)
    some(:help) => help_dialog(edit app)
    some(:proposal(_)) => proposal_dialog(edit app)
    none => {}
  }
}

// This is only painted. A box that was really open would swallow the keys that are waiting.
pub fn draw_searching() {
  ui.dialog("searching", "Proposal", () => ui.label("Searching. This can take up to 10 seconds."))
}

fn form_dialog(edit app: App) {
  some(:form(opened, _)) = app.dialog else panic("a form is open")
  (title, is_reason) = (copy opened.title, opened.subject is :reason(_))
  ui.dialog("form", title, width: :at_most(dialog_width), () => {
    if is_reason { rivals(app) }
    var is_finished = false
    if edit app.dialog is some(:form(draft, problem)) { is_finished = fields(edit draft, problem) }
    if is_finished and app.submit_form() is some(wrong) { ui.focus(wrong.name) }
    if ui.is_pressed(:escape) { app.dialog = none }
    ui.label("Enter: next field, or save at the last.  Ctrl-U: clear.  Esc: cancel.", style: faint)
  })
}

// A reason answers all of these, so they're all listed. The greatest saving comes first.
fn rivals(app: App) {
  alternatives = app.review.alternatives(app.cursor)
  currency = app.bids().heading.currency
  entries = alternatives.map(each => Run { text: each.describe(currency), style: caution })
  do_all_fit = wrapped_list("rivals", entries, takes_focus: false)

  // Either takes one row, so which is shown doesn't change what fits.
  if do_all_fit {
    ui.separator()
  } else {
    count = alternatives.size.with_noun("cheaper rival", "cheaper rivals")
    ui.label("{count}. Page Down and Page Up show the rest.", style: strong)
  }
}

// Lists the entries in the room that the rest of the box leaves, and scrolls them if it has to.
// Returns whether they all fit.
fn wrapped_list(name: Str, entries: [Run], takes_focus: Bool) -> Bool {
  var do_all_fit = true
  ui.with_size(height: :fit, (columns, rows) => {
    // They're wrapped here, since a list doesn't tell whether its last item is cut short.
    lines = entries.flat_map(entry => wrapped(entry, max(columns - scroll_bar_width, 1)))
    do_all_fit = lines.size <= rows
    ui.scroll_list(name, lines.size, takes_focus: takes_focus, height: :fit, at => {
      ui.label(lines[at].text, style: lines[at].style)
    })
  })

  do_all_fit
}

fn wrapped(entry: Run, width: Size) -> List<Run> {
  tui.wrap([entry], width)
    .map(row => Run { text: row.map(run => run.text).join("").trim_end(), style: entry.style })
}

// Returns true when Enter is pressed in the last field.
fn fields(edit draft: Form, problem: Problem?) -> Bool {
  order = draft.answers.keys()
  var is_finished = false
  for at, field in order {
    edit text = draft.answers.get(field) else panic("it's one of the form's fields")
    ui.row(() => {
      style = if problem?.field == field { bad } else { strong }
      ui.label(field.label, style: style, width: :fixed(label_width))
      if ui.text_input(
        field.name,
        edit text,
        max_rows: if field is :reason { reason_rows } else { 1 },
      ) {
        if order.get(at + 1) is some(next) { ui.focus(next.name) } else { is_finished = true }
      }
    })
  }

  ui.separator()
  ui.label(order.first_where(field => ui.has_focus(field.name))?.hint else "")
  if problem is some(found) { ui.text("{found.field.label}: {found.message}", style: bad) }
  is_finished
}

fn removal_dialog(edit app: App) {
  ui.dialog("removal", "Remove, with its awards", () => {
    if app.selected() is some(cell) and app.bids().offer(cell) is not none {
      definition("o", "only the quote in this cell")
      if ui.is_pressed(:char('o')) { app.remove(:quote) }
    }

    if app.bids().items.get(app.cursor.item) is some(item) {
      definition("i", "the item {item.name}")
      if ui.is_pressed(:char('i')) { app.remove(:item) }
    }

    if app.bids().suppliers.get(app.cursor.supplier) is some(supplier) {
      definition("s", "the supplier {supplier.terms.name}")
      if ui.is_pressed(:char('s')) { app.remove(:supplier) }
    }

    definition("Esc", "nothing")
    if ui.is_pressed(:escape) { app.dialog = none }
  })
}

// Only the shortfalls and the changes scroll.
fn proposal_dialog(edit app: App) {
  some(:proposal(shown)) = copy app.dialog else panic("a proposal is open")
  ui.dialog("proposal", "Proposal", width: :at_most(dialog_width), () => {
    change_count = shown.changes().size
    ui.text(shown.verdict(), style: if shown.is_sure { good } else { caution })
    proposal_costs(shown)
    ui.row(gap: 3, () => {
      is_short = shown.after.short_item_count() > 0
      ui.label(wording.verdict(shown.after), style: if is_short { bad } else { good })
      if change_count > 0 {
        ui.label("{change_count.with_noun("award", "awards")} would change")
      }
    })

    ui.separator()
    _ = wrapped_list("lines", shortfalls_and_changes(shown), takes_focus: true)
    ui.separator()
    actions = if change_count > 0 { "Enter: take it.  Esc: cancel." } else { "Esc: close." }
    ui.label("{actions}  Arrows, Page Down, Page Up: scroll.", style: faint)
    if ui.is_pressed(:escape) { app.dialog = none }
    if ui.is_pressed(:enter) {
      if change_count > 0 { app.take_proposal() } else { app.dialog = none }
    }
  })
}

fn proposal_costs(shown: Proposal) {
  (now, then) = (shown.before.full_cost(), shown.after.full_cost())
  currency = shown.before.heading.currency
  ui.text("Full cost now      {cents_text(now)} {currency}", style: strong)
  if shown.after == shown.before { return }
  ui.text("With the proposal  {cents_text(then)} {currency}", style: strong)
  ui.text("That's {wording.difference(then, now, currency)}.")
}

fn shortfalls_and_changes(shown: Proposal) -> List<Run> {
  bids = shown.after
  var entries = List<Run>()
  for at, item in bids.items {
    short = bids.shortfall(at)
    if short == 0 { continue }
    entries.push(Run {
      text: "{item.name}: short by {wording.count(short)} {item.unit}",
      style: bad,
    })
  }

  for change in shown.changes() {
    (item, from) = (bids.items[change.cell.item], bids.suppliers[change.cell.supplier].terms)
    packs = "{change.before.with_commas()} to {change.after.with_noun("pack", "packs")}"
    entries.push(Run { text: "{item.name} from {from.name}: {packs}", style: plain })
  }

  entries
}

fn help_dialog(edit app: App) {
  ui.dialog("help", "Keys", width: :at_most(dialog_width), () => {
    for (key, action) in keys { definition(key, action) }
    ui.separator()
    for (mark, meaning) in legend { definition(mark, meaning) }
    if ui.is_pressed(:escape, help: "close") { app.dialog = none }
    ui.key_help()
  })
}

fn definition(term: Str, meaning: Str) {
  ui.row(() => {
    ui.label(term, style: strong, width: :fixed(8))
    ui.label(meaning)
  })
}
