// The state of the interface, and what the officer can do to it. There are no ports here.
import ./comparison { Cell, Comparison, Heading }
import ./entry
import ./form { Field, Form }
import ./offer
import ./proposal { Proposal }
import ./review { Review }
import ./quote

const no_quote_to_award = "There's no quote here to award."

pub type Notice = info(Text) | warning(Text)

// `problem` is why the form was last refused.
pub type Dialog = form(Form, problem: form.Problem?) | removal | help | proposal(Frozen<Proposal>)

pub type Removable = quote | item | supplier

pub type App {
  // This is Frozen because the App is copied at every key.
  pub readonly review: Frozen<Review>,
  // The comparison as it was before each change, for undo.
  pub readonly past: List<Frozen<Comparison>> = [],
  pub cursor: Cell = Cell { item: 0, supplier: 0 },
  // The award that's being typed into the selected cell.
  pub typed: Text = "",
  pub notice: Notice? = none,
  pub dialog: Dialog? = none,
  pub readonly is_unsaved: Bool = false,
  // Why the last try at saving failed, and why the last try at writing the page did.
  pub readonly save_problem: Text? = none,
  pub readonly export_problem: Text? = none,
}
  // Every change to the comparison leaves it due to be saved, and it stays so until it has been.
  claim every method except [note_saved] {
    if old @is_unsaved or @review.bids != old @review.bids { @is_unsaved }
  }

  // A failed export stands, whatever else is done, until the next try at writing the page.
  claim every method except [note_exported, note_not_exported] {
    @export_problem == old @export_problem
  }

pub fn App.new(take bids: Comparison) -> App { App { review: Frozen.of(Review(bids)) } }

// What's shown when there's no saved comparison.
pub fn App.first_run() -> App {
  heading = Heading { title: "Emergency purchase", currency: "USD", deadline: 7 }
  var app = App(Comparison(heading))
  app.open(form.for_heading(heading))
  app
}

pub fn App.bids(self) -> read Comparison { @review.bids }

// The grid has no cells until there's an item and a supplier.
pub fn App.selected(self) -> Cell? {
  if @bids().items.is_empty() or @bids().suppliers.is_empty() { none } else { @cursor }
}

pub fn App.note_saved(edit self) {
  claim @review.bids == old @review.bids

  (@is_unsaved, @save_problem) = (false, none)
}

pub fn App.note_not_saved(edit self, take cause: Text) { @save_problem = cause }

pub fn App.note_exported(edit self, name: Str) {
  @export_problem = none
  @inform("Exported to {name}")
}

pub fn App.note_not_exported(edit self, take cause: Text) { @export_problem = cause }

pub fn App.inform(edit self, message: Str) { @notice = :info(message) }
pub fn App.warn(edit self, message: Str) { @notice = :warning(message) }

// Every change to the comparison comes through here.
fn App.change(edit self, take bids: Comparison) {
  if bids == @bids() { return }
  @past.push(Frozen.of(@bids()))
  @show(bids)
}

fn App.show(edit self, take bids: Comparison) {
  @review = Frozen.of(Review(bids))
  @is_unsaved = true
  @put_cursor(@cursor.item, @cursor.supplier)
}

pub fn App.undo(edit self) {
  before = @past.pop() else return @inform("There's nothing to undo.")
  @show(before)
  @inform("The last change is undone.")
}

// The cursor stops at the edges of the grid.
fn App.put_cursor(edit self, item: Int, supplier: Int) {
  @cursor = Cell {
    item: item.clamp(0, max(@bids().items.size - 1, 0)),
    supplier: supplier.clamp(0, max(@bids().suppliers.size - 1, 0)),
  }
}

// As in a spreadsheet, leaving a cell enters what was typed in it.
pub fn App.move(edit self, rows: Int, columns: Int) {
  if not @typed.is_empty() { @enter_award() }
  if @typed.is_empty() { @put_cursor(@cursor.item + rows, @cursor.supplier + columns) }
}

pub fn App.type_text(edit self, text: Str) {
  if @selected() is some(cell) and @bids().offer(cell) is not none { return @typed.add(text) }
  @warn(no_quote_to_award)
}

// An award that's refused stays in the cell, to be corrected.
pub fn App.enter_award(edit self) {
  packs = entry.packs(@typed) catch mistake { return @warn(mistake.message) }
  @award(packs)
}

pub fn App.award(edit self, packs: quote.Packs) {
  cell = @selected() else return
  var bids = copy @bids()
  bids.award(cell, packs) catch e {
    return @warn(match e {
      comparison.NoQuote(_) => no_quote_to_award
      offer.OverStock(over) => "They have only {over.stock.with_noun("pack", "packs")} in stock."
    })
  }

  @typed.clear()
  @change(bids)
}

pub fn App.toggle_lock(edit self) {
  no_quote = "There's no quote here to lock."
  cell = @selected() else return @warn(no_quote)
  var bids = copy @bids()
  bids.toggle_lock(cell) catch _ { return @warn(no_quote) }
  @change(bids)
}

pub fn App.open(edit self, take opened: Form) { @dialog = :form(opened, none) }

// Makes the open form's change and closes it, or else returns the field that needs correcting.
pub fn App.submit_form(edit self) -> Field? {
  some(:form(filled, _)) = @dialog else panic("a form is open")
  bids = filled.submit(@review) catch problem {
    @dialog = :form(filled, problem)
    return problem.field
  }

  if filled.subject is :item(at) { @cursor.item = at }
  if filled.subject is :supplier(at) { @cursor.supplier = at }
  @dialog = none
  @change(bids)
  none
}

// Asks about the selected award if it passes over a cheaper offer, and otherwise about the first
// one that still needs a reason.
pub fn App.ask_for_reason(edit self) {
  if @review.alternatives(@cursor).is_empty() {
    @cursor = @review.unexplained().first() else return @inform("No reason is needed.")
  }

  @open(form.for_reason(@bids(), @cursor))
}

// Removes the quote, the row or the column at the cursor, along with its awards.
pub fn App.remove(edit self, what: Removable) {
  var bids = copy @bids()
  match what {
    :quote => bids.remove_quote(@cursor)
    :item => bids.remove_item(@cursor.item)
    :supplier => bids.remove_supplier(@cursor.supplier)
  }

  @dialog = none
  @change(bids)
  @inform("The {what.name} is removed. Press u to undo that.")
}

// A box opens only if there's something to list.
pub fn App.show_proposal(edit self, take found: Proposal) {
  if not found.changes().is_empty() or found.after.short_item_count() > 0 {
    @dialog = :proposal(Frozen.of(found))
    return
  }

  if found.is_sure { @inform(found.verdict()) } else { @warn(found.verdict()) }
}

pub fn App.take_proposal(edit self) {
  // The comparison becomes the one that was shown, in a step that one undo takes back.
  claim (old @dialog) is some(:proposal(shown)) and @review.bids == shown.after
  claim @review.bids == old @review.bids
    or (@past.size == (old @past).size + 1 and @past[@past.size - 1] == old @review.bids)

  some(:proposal(shown)) = copy @dialog else panic("a proposal is open")
  @dialog = none
  @change(shown.after)
  @inform("The proposal is taken. Press u to undo that.")
}

// Goes to an award whose reason is holding up the export, and asks for it.
pub fn App.ask_before_export(edit self, cell: Cell) {
  @cursor = cell
  @ask_for_reason()
  @warn("Not exported: this award needs a reason first. Then press x again.")
}
