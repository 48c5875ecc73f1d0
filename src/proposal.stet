// The cheapest split around the locked awards, as a change that the officer can take or leave.
import cores
import tasks
import ./comparison { Cell, Comparison }
import ./market { Market, Order }
import ./proposal_rules { follows_rules, is_supplied }
import ./quote { Packs }
import ./rules
import ./search
import ./stopping
import ./tables
import ./tidy

// A proposal or an export is due in 10 seconds, and these leave time to draw or write it on a slow
// machine.
const quick_search = 400ms
const long_search = 7500ms

// `is_sure` is whether no split that follows the rules costs less than `after`, apart from a cent
// for each award in either.
pub type Proposal {
  pub readonly before: Comparison,
  pub readonly after: Comparison,
  pub readonly is_sure: Bool,
}
  // No locked award changes, and reasons fare as if the other awards had been typed.
  claim rules.differs_only_in_awards(@before, @after)

  // Nothing is left short that unlocked stock could supply in time.
  claim every item in 0..@after.items.size { rules.is_supplied(@after, item) }

pub data Change { cell: Cell, before: Packs, after: Packs }

// Searches for up to `time`. If that isn't enough to be sure, a small comparison goes on to the
// tables, which are usually far slower, but take a second or two at most.
pub fn find(bids: Comparison, time: Duration) -> Proposal {
  claim result.before == bids

  left = Market(bids)
  (split, is_sure) = by_search(bids, left, time)
  if is_sure or not tables.can_solve(left) { return Proposal(bids, split, is_sure) }

  // The tables are exact, so they leave no move to take. Only a signal stops them.
  exact = cores.compute(() => tables.solve(left)) else return Proposal(bids, split, false)
  Proposal(bids, better_of(bids, exact.orders), true)
}

// A quick search, and then a long one if that isn't sure. If the quick one runs over, as it can
// with a great many discounts, that comes out of the long one's time.
pub fn find_in_stages(bids: Comparison, before_long_search: fn()) -> Proposal {
  claim result.before == bids

  due = Clock.monotonic() + quick_search
  quick = find(bids, quick_search)
  if quick.is_sure or stopping.is_requested() { return quick }
  time_left = long_search - max(Clock.monotonic() - due, 0s)
  before_long_search()
  if time_left > 0s { find(bids, time_left) } else { quick }
}

// What c would propose if nothing were locked.
pub fn find_unlocked(bids: Comparison) -> Proposal {
  claim rules.is_without_locks(bids, result.before)

  find_in_stages(without_locks(bids), () => {})
}

// Like `find_unlocked`, but it's none if the search fails, so that an export can go on without it.
// That happens beyond 200 items with the largest numbers allowed, whose costs overflow.
pub fn try_find_unlocked(bids: Comparison) -> Proposal? {
  claim if result is some(found) { rules.is_without_locks(bids, found.before) }

  tasks.isolated(() => find_unlocked(bids)) catch tasks.StopReport(_) { none }
}

fn without_locks(bids: Comparison) -> Comparison {
  claim rules.is_without_locks(bids, result)

  var unlocked = copy bids
  cells = bids.quoted_cells()
  for at, cell in cells {
    invariant rules.differs_only_in_locks(bids, unlocked)
    invariant every done in cells[..at] { not rules.is_locked(unlocked, done) }

    if unlocked.offer(cell)?.is_locked == true {
      unlocked.toggle_lock(cell) catch _ { panic("the cell has a quote") }
    }
  }

  unlocked
}

// The search's split, and whether it's sure. It goes by costs before rounding, so the last quarter
// of the time is for any move that the grid would still mark.
fn by_search(bids: Comparison, left: Market, time: Duration) -> (Comparison, Bool) {
  start = Clock.monotonic()
  found = search.solve(left, start + time * 3 / 4)
  var split = better_of(bids, found.orders)
  is_settled = tidy.take_swaps(edit split, start + time)

  least = with_only(bids, []).full_cost() + found.least
  allowance = split.suppliers.sum(from => from.award_count())
  (split, is_settled and split.full_cost() <= least + allowance)
}

// The cheaper of the present awards and these orders, once each follows the rules. The present
// awards win a tie.
fn better_of(bids: Comparison, orders: [Order]) -> Comparison {
  var present = copy bids, ordered = with_only(bids, orders)
  if not follows_rules(present) { tidy.trim(edit present) }
  tidy.trim(edit ordered)
  if is_supplied(present) and present.full_cost() <= ordered.full_cost() {
    present
  } else {
    ordered
  }
}

// The comparison with just its locked awards and these orders.
fn with_only(bids: Comparison, orders: [Order]) -> Comparison {
  var split = copy bids
  for cell in bids.quoted_cells() {
    if bids.offer(cell)?.is_locked == false { tidy.put_award(edit split, cell, 0) }
  }

  for order in orders { tidy.put_award(edit split, order.cell, order.packs) }
  split
}

// Only the split's awards are taken from it, since it may have lost reasons on the way.
fn Proposal.new(before: Comparison, split: Comparison, is_sure: Bool) -> Proposal {
  claim result.before == before

  var after = copy before
  for cell in before.quoted_cells() {
    // Each cell is either untouched, or has the split's award.
    invariant every each: Cell {
      rules.offer_in(after, each) == rules.offer_in(before, each)
        or rules.offer_in(after, each)?.awarded == rules.offer_in(split, each)?.awarded
    }

    offer = before.offer(cell) else panic("the cell has a quote")
    packs = split.offer(cell)?.awarded else panic("a split has the same quotes")
    if not offer.is_locked and packs != offer.awarded { tidy.put_award(edit after, cell, packs) }
  }

  if not follows_rules(after) { panic("a proposal follows the rules") }
  Proposal { before, after, is_sure }
}

// The awards that would change, in reading order.
pub fn Proposal.changes(self) -> List<Change> {
  claim every change in result {
    rules.offer_in(@before, change.cell)?.awarded == change.before
      and rules.offer_in(@after, change.cell)?.awarded == change.after
      and change.before != change.after
  }

  claim every cell: Cell {
    rules.offer_in(@before, cell)?.awarded == rules.offer_in(@after, cell)?.awarded
      or any change in result { change.cell == cell }
  }

  var changes = List<Change>()
  cells = @before.quoted_cells()
  for at, cell in cells {
    invariant every done in cells[..at] {
      rules.offer_in(@before, done)?.awarded == rules.offer_in(@after, done)?.awarded
        or any change in changes { change.cell == done }
    }

    before = @before.offer(cell)?.awarded else panic("the cell has a quote")
    after = @after.offer(cell)?.awarded else panic("a proposal has the same quotes")
    if before != after { changes.push(Change { cell, before, after }) }
  }

  changes
}

// What can be said of the split. Only one that's sure is ever called the cheapest.
pub fn Proposal.verdict(self) -> Text {
  has_locks = @before.quoted_cells().any(cell => @before.offer(cell)?.is_locked == true)
  locks = if has_locks { " with these locks" } else { "" }
  subject = if @after == @before { "Your awards are" } else { "This split is" }
  if @is_sure {
    "{subject} the cheapest{locks}."
  } else {
    "{subject} the best found{locks}.\nA cheaper split may exist."
  }
}
