// The cheapest split around the locked awards, as a change that the officer can take or leave.
import ./comparison { Cell, Comparison }
import ./market { Market, Order }
import ./quote { Packs }
import ./rules
import ./search
import ./tables
import ./tidy

// An answer is due in 10 seconds, and this leaves time to draw it on a slow machine.
const time_limit = 8s

// The search is usually far quicker than the tables, so it gets this long before they take over.
const time_before_tables = 400ms

// `is_sure` is whether no split that follows the rules costs less than `after`, apart from a cent
// for each award in either.
pub type Proposal {
  pub readonly before: Comparison,
  pub readonly after: Comparison,
  pub readonly is_sure: Bool,
}
  // No locked award changes, and reasons fare as if the other awards had been typed.
  claim rules.differs_only_in_awards(@before, @after)

  // Nothing is left short that unlocked stock could supply in time.
  claim every item in 0..@after.items.size { rules.is_supplied(@after, item) }

pub data Change { cell: Cell, before: Packs, after: Packs }

pub fn find(bids: Comparison) -> Proposal {
  claim result.before == bids

  left = Market(bids)
  is_small = tables.can_solve(left)
  (split, is_sure) = by_search(bids, left, if is_small { time_before_tables } else { time_limit })
  if is_sure or not is_small { return Proposal(bids, split, is_sure) }

  // The tables are exact, so they leave no move to take.
  Proposal(bids, better_of(bids, tables.solve(left).orders), true)
}

// The search's split, and whether it's sure. It goes by costs before rounding, so the last quarter
// of the time is for any move that the grid would still mark.
fn by_search(bids: Comparison, left: Market, time: Duration) -> (Comparison, Bool) {
  start = Clock.monotonic()
  found = search.solve(left, start + time * 3 / 4)
  var split = better_of(bids, found.orders)
  is_settled = tidy.take_swaps(edit split, start + time)

  least = with_only(bids, []).full_cost() + found.least
  allowance = split.suppliers.sum(from => from.award_count())
  (split, is_settled and split.full_cost() <= least + allowance)
}

// The cheaper of the present awards and these orders, once each follows the rules. The present
// awards win a tie.
fn better_of(bids: Comparison, orders: [Order]) -> Comparison {
  var present = copy bids, ordered = with_only(bids, orders)
  if not tidy.follows_rules(present) { tidy.trim(edit present) }
  tidy.trim(edit ordered)
  if tidy.is_supplied(present) and present.full_cost() <= ordered.full_cost() {
    present
  } else {
    ordered
  }
}

// The comparison with just its locked awards and these orders.
fn with_only(bids: Comparison, orders: [Order]) -> Comparison {
  var split = copy bids
  for cell in bids.quoted_cells() {
    if bids.offer(cell)?.is_locked == false { tidy.put_award(edit split, cell, 0) }
  }

  for order in orders { tidy.put_award(edit split, order.cell, order.packs) }
  split
}

// Only the split's awards are taken from it, since it may have lost reasons on the way.
fn Proposal.new(before: Comparison, split: Comparison, is_sure: Bool) -> Proposal {
  claim result.before == before

  var after = copy before
  for cell in before.quoted_cells() {
    offer = before.offer(cell) else panic("the cell has a quote")
    packs = split.offer(cell)?.awarded else panic("a split has the same quotes")
    if not offer.is_locked and packs != offer.awarded { tidy.put_award(edit after, cell, packs) }
  }

  if not tidy.follows_rules(after) { panic("a proposal follows the rules") }
  Proposal { before, after, is_sure }
}

// The awards that would change, in reading order.
pub fn Proposal.changes(self) -> List<Change> {
  claim every change in result {
    rules.offer_in(@before, change.cell)?.awarded == change.before
      and rules.offer_in(@after, change.cell)?.awarded == change.after
      and change.before != change.after
  }

  claim every cell: Cell {
    rules.offer_in(@before, cell)?.awarded == rules.offer_in(@after, cell)?.awarded
      or any change in result { change.cell == cell }
  }

  var changes = List<Change>()
  for cell in @before.quoted_cells() {
    before = @before.offer(cell)?.awarded else panic("the cell has a quote")
    after = @after.offer(cell)?.awarded else panic("a proposal has the same quotes")
    if before != after { changes.push(Change { cell, before, after }) }
  }

  changes
}
