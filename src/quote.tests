fn bales(discounts: List<Discount>) -> Quote {
  Quote { pack_size: 10, pack_price: 100, stock: 500, discounts }
}

fn cents(quote: Quote, packs: Packs) -> money.Cents { money.par.convert(quote.price_of(packs)) }

test "a discount starts at its threshold, and covers every pack" {
  quote = bales([
    Discount { from_packs: 100, deal: :pack_price(80) },
    Discount { from_packs: 50, deal: :percent_off(2.5) },
  ])
  expect cents(quote, 0) == 0
  expect cents(quote, 49) == 4_900_00
  expect cents(quote, 50) == 4_875_00
  expect cents(quote, 99) == 9_652_50
  expect cents(quote, 100) == 8_000_00
}

test "discounts don't stack, and the best one wins a tie of thresholds" {
  quote = bales([
    Discount { from_packs: 10, deal: :percent_off(5) },
    Discount { from_packs: 10, deal: :percent_off(10) },
    Discount { from_packs: 20, deal: :percent_off(1) },
  ])
  expect cents(quote, 20) == 1_800_00
}

test "a deal above the list price isn't applied" {
  expect cents(bales([Discount { from_packs: 1, deal: :pack_price(120) }]), 2) == 200_00
}

test "packs are rounded up to cover a need, as far as the stock goes" {
  expect [0, 1, 10, 11, 5001].map(units => bales([]).packs_toward(units)) == [0, 1, 1, 2, 500]
}

test "the largest order converts at the most extreme rate" {
  quote = Quote { pack_size: max_units, pack_price: 9_999_999_999.999, stock: max_packs }
  cost = money.Rate { foreign: 0.000001, home: 10_000_000 }.convert(quote.price_of(max_packs))
  expect money.cents_text(cost) == "9,999,999,899,999,000,000,010,000,000,000.00"
}
