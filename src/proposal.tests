import clock { FakeClock }
import random
import ./comparison { Item }
import ./offer { Reason }
import ./quote { Discount, Quote }
import ./review { Review }
import ./samples { cell, coast, delta, in_dollars, large_packs_against, packs_of, tarpaulins }
import ./splits { Shape, is_locked, packs_in }
import ./worlds
import ./swaps
import ./supplier

fn award_count(bids: Comparison) -> Int { bids.quoted_cells().count(at => packs_in(bids, at) > 0) }

// Checks a proposal against all of the rules, and against every other split.
fn expect_right(proposal: Proposal, bids: Comparison) {
  after = proposal.after
  expect splits.follows_rules(after)
  var typed = copy bids
  for change in proposal.changes() {
    expect not is_locked(bids, change.cell)
    typed.award(change.cell, change.after)
  }

  expect typed == after
  if splits.follows_rules(bids) { expect after == bids or after.full_cost() < bids.full_cost() }
  if proposal.is_sure {
    expect after.full_cost() - award_count(after) <= splits.lowest_cost(bids, per_award: 1)
    expect swaps.find(after).is_empty() or bids.quoted_cells().any(at => is_locked(bids, at))
  }
}

fn with_reasons(take bids: Comparison) -> Comparison {
  for at in bids.quoted_cells() {
    if packs_in(bids, at) > 0 { bids.give_reason(at, Reason { text: "Closer.", rivals: [] }) }
  }

  bids
}

// Eight more suppliers, who quote for nothing, make a comparison too large for the tables.
fn widened(take bids: Comparison) -> Comparison {
  for at in 0..8 {
    bids.put_supplier(bids.suppliers.size, in_dollars("Idle {at}", 1, 1))
  }

  bids
}

test "a proposal is the cheapest, and stays so once it's taken" (seed: u64) {
  var rng = random.new(seed)
  for drawn in [
    splits.drawn(edit rng, splits.tiny),
    splits.drawn(edit rng, Shape { items: 2, suppliers: 3, stock: 20, pack_size: 9 }),
    worlds.near_ties(edit rng),
    worlds.close_rivals(edit rng),
  ] {
    bids = with_reasons(if rng.below(2) == 0 { widened(drawn) } else { drawn })
    proposal = find(bids, 8s)
    expect_right(proposal, bids)
    again = find(proposal.after, 8s)
    expect proposal.is_sure and again.is_sure and again.changes().is_empty()
  }
}

test "a small comparison is sure however slow the machine is" (seed: u64)
    with Clock = FakeClock { step: 60_000 } {
  var rng = random.new(seed)
  bids = with_reasons(splits.drawn(edit rng, splits.tiny))
  proposal = find(bids, 8s)
  expect_right(proposal, bids)
  expect proposal.is_sure and proposal.after.full_cost() == splits.lowest_cost(bids)
}

test "a proposal follows the rules wherever the time runs out" (seed: u64, step: u8)
    with Clock = FakeClock {} {
  var rng = random.new(seed)
  bids = with_reasons(widened(splits.drawn(edit rng, splits.tiny)))
  cheapest = find(bids, 8s).after
  Clock.step = (Int(step) + 1) * (1 + rng.below(8))
  expect_right(find(bids, 8s), bids)

  // Awards that follow the rules and cost no more are kept, even if it isn't sure of them.
  expect_right(find(cheapest, 8s), cheapest)
}

test "a long search follows only a quick one that isn't sure, and finishes its work"
    with Clock = FakeClock { step: 1 } {
  is_too_large_for_tables = each(false, true)
  var bids = samples.ten_by_eight(), long_searches = 0
  if is_too_large_for_tables { bids = widened(bids) }
  proposal = find_in_stages(bids, () => { long_searches += 1 })
  expect long_searches == if is_too_large_for_tables { 1 } else { 0 }
  expect proposal.is_sure and proposal.after.full_cost() == 276_177_42
}

test "awards that cost just as little are kept, unless a pack of them could be dropped" {
  var bids = large_packs_against(packs_of(50, 600, 40))
  bids.award(cell(tarpaulins, coast), 7)
  bids.award(cell(tarpaulins, delta), 13)
  expect find(bids, 8s).changes().is_empty()

  bids.put_quote(cell(tarpaulins, coast), packs_of(50, 0, 40))
  bids.award(cell(tarpaulins, coast), 21)
  bids.award(cell(tarpaulins, delta), 0)
  expect find(bids, 8s).changes()
    == [Change { cell: cell(tarpaulins, coast), before: 21, after: 20 }]
}

test "extra packs that just pay for themselves are kept, but not proposed" {
  discounts: List<Discount> = [Discount { from_packs: 20, deal: :percent_off(50) }]
  var bids = large_packs_against(Quote { ..packs_of(100, 10, 40), discounts })
  expect packs_in(find(bids, 8s).after, cell(tarpaulins, coast)) == 10
  bids.award(cell(tarpaulins, delta), 0)
  bids.award(cell(tarpaulins, coast), 20)
  expect find(bids, 8s).changes().is_empty()
}

test "any terms, quotes and need get a proposal that follows the rules" (
  terms: [supplier.Terms; 2],
  quotes: [Quote; 2],
  need: quote.Units,
) with Clock = FakeClock { step: 500 } {
  var bids = large_packs_against(quotes[0])
  bids.award(cell(tarpaulins, delta), 0)
  bids.put_item(tarpaulins, Item { name: "Tarpaulins", unit: "sheets", need })
  for at, name in ["AAA", "BBB"] {
    bids.put_supplier(at, supplier.Terms { ..terms[at], name, currency: name, arrival_day: 1 })
    bids.put_quote(cell(tarpaulins, at), quotes[at])
  }

  expect splits.follows_rules(find(bids, 8s).after)
}

test "ten items from eight suppliers are split in the cheapest way" {
  proposal = find(samples.ten_by_eight(), 8s)
  expect proposal.is_sure and proposal.after.full_cost() == 276_177_42
  expect proposal.after.suppliers.map(from => from.award_count() > 0)
    == [true, true, false, true, true, false, true, false]
  expect Review(proposal.after).unexplained().is_empty()
}
