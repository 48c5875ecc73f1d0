import clock { FakeClock }
import random
import ./quote { Discount, Quote }
import ./samples { cell, coast, delta, large_packs_against, packs_of, tarpaulins }
import ./splits { is_locked, packs_in }

// A drawn comparison, with all that's unlocked ordered from those of its offers that `rng` picks.
fn overordered(edit rng: random.Rng) -> Comparison {
  var bids = splits.drawn(edit rng, splits.tiny)
  for at in bids.quoted_cells() {
    if not is_locked(bids, at) and rng.below(4) > 0 {
      bids.award(at, bids.quoted_offer(at).quote.stock)
    }
  }

  bids
}

// No lock is broken, no shortfall grows, and the cost doesn't rise.
fn expect_no_worse(after: Comparison, before: Comparison) {
  expect after.full_cost() <= before.full_cost()
  for item in 0..before.items.size { expect after.shortfall(item) <= before.shortfall(item) }
  for at in before.quoted_cells() {
    expect not is_locked(before, at) or after.offer(at) == before.offer(at)
  }
}

test "trimming a split that's supplied makes it follow the rules" (seed: u64) {
  var rng = random.new(seed)
  before = overordered(edit rng)
  var after = copy before
  trim(edit after)
  expect_no_worse(after, before)
  expect splits.follows_rules(after) == proposal_rules.is_supplied(before)
  for bids in [before, after] {
    expect proposal_rules.follows_rules(bids) == splits.follows_rules(bids)
  }
}

test "extra packs are trimmed unless their discount makes the award cheaper" {
  (percent, packs) = each((49, 10), (50, 10), (51, 20))
  discounts: List<Discount> = [
    Discount { from_packs: 20, deal: :percent_off(quote.Percent(percent)) },
  ]
  var bids = large_packs_against(Quote { ..packs_of(100, 10, quote.max_packs), discounts })
  bids.award(cell(tarpaulins, delta), 0)
  bids.award(cell(tarpaulins, coast), quote.max_packs)
  trim(edit bids)
  expect packs_in(bids, cell(tarpaulins, coast)) == packs
}

test "once the swaps are taken, only those that touch a lock are left" (seed: u64) {
  var rng = random.new(seed)
  before = overordered(edit rng)
  var after = copy before
  expect take_swaps(edit after, Clock.monotonic() + 1s)
  expect_no_worse(after, before)
  expect swaps.find(after).all(swap => touches_lock(swap, after))
}

test "no swap is taken after the deadline" {
  var bids = large_packs_against(packs_of(5, 55, 18))
  expect not take_swaps(edit bids, Clock.monotonic())
  expect bids == large_packs_against(packs_of(5, 55, 18))
}

test "a deadline that cuts a swap's search short isn't taken for having no swap" (seed: u64)
    with Clock = FakeClock { step: 1 } {
  var rng = random.new(seed)
  before = overordered(edit rng)
  var after = copy before
  is_settled = take_swaps(edit after, Clock.monotonic() + 1ms * rng.below(100))
  expect_no_worse(after, before)
  expect not is_settled or swaps.find(after).all(swap => touches_lock(swap, after))
}

test "the deadline holds even if one pair of suppliers would take minutes"
    with Clock = FakeClock { step: 100 } {
  discounts = List.filled_by(2000, at => Discount { from_packs: at + 1, deal: :percent_off(1) })
  quoted = Quote { ..packs_of(50, 600, 2000), discounts }
  var bids = large_packs_against(quoted, need: 100_000)
  bids.put_quote(cell(tarpaulins, delta), quoted)
  expect not take_swaps(edit bids, Clock.monotonic() + 1s)
}
