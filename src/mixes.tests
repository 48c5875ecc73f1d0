import random

fn span(pack_size: Units, fewest: Packs, most: Packs) -> Span { Span { pack_size, fewest, most } }

test "a mix that leaves nothing spare is tried, though it's at neither end" {
  expect worth_trying(span(50, 0, 19), span(5, 1, 18), 1000) == [(19, 10)]
  expect worth_trying(span(7, 0, 20), span(11, 0, 20), 100).has((8, 4))
}

test "there's no mix if both stocks are too little" {
  expect worth_trying(span(50, 0, 19), span(5, 1, 9), 1000).is_empty()
}

fn cost(mix: (Packs, Packs), prices: (Int, Int)) -> i128 {
  i128(mix.0) * prices.0 + i128(mix.1) * prices.1
}

// Compares the mixes with every count of `first`, at these prices for a pack of each.
fn expect_cheapest(first: Span, second: Span, units: Total, prices: (Int, Int)) {
  var every_mix = List<(Packs, Packs)>()
  for count in first.fewest..=first.most {
    rest = max((units - count * first.pack_size).ceil_div(second.pack_size), second.fewest)
    if rest <= second.most { every_mix.push((count, rest)) }
  }

  mixes = worth_trying(first, second, units)
  expect mixes.first() == every_mix.first()
  expect mixes.map(mix => cost(mix, prices)).min() == every_mix.map(mix => cost(mix, prices)).min()
}

test "the cheapest mix is among those tried, for all small packs" {
  (one, other) = (each(1..9), each(1..9))
  for units in 0..70 {
    for prices in [(0, 1), (1, 0), (9 * one, 9 * other + 1), (9 * one + 1, 9 * other)] {
      expect_cheapest(span(one, 0, 9), span(other, 1, 7), units, prices)
    }
  }
}

fn drawn_span(edit rng: random.Rng, largest_pack: Units, width: Packs) -> Span {
  fewest = rng.below(2) * rng.below(quote.max_packs - width)
  span(1 + rng.below(largest_pack), fewest, fewest + rng.below(width))
}

test "the cheapest mix is among those tried, for packs and stocks of any size" (seed: u64) {
  var rng = random.new(seed)
  for largest_pack in [30, 1000, quote.max_units] {
    (first, second) =
      (drawn_span(edit rng, largest_pack, 2000), drawn_span(edit rng, largest_pack, 2000))
    least = first.fewest * first.pack_size + second.fewest * second.pack_size
    units = least + rng.below(1000 * largest_pack)

    // The closer the units' prices are, the more it pays to leave few spare.
    for (one, other) in [(1, 1), (20, 21), (21, 20), (5000, 5001), (5001, 5000)] {
      expect_cheapest(first, second, units, (one * first.pack_size, other * second.pack_size))
    }
  }
}

test "there are few mixes even where Euclid's algorithm is slowest" (units: Total) {
  // These sizes are neighbors in the Fibonacci sequence.
  (first, second) = (span(433_494_437, 0, quote.max_packs), span(701_408_733, 0, quote.max_packs))
  expect worth_trying(first, second, units).size <= 42
}
