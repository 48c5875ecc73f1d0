test "packs are whole, and within their range" {
  expect packs(" 040 ") == 40
  expect packs(
    each("", "2.5", "-1", "1,000", "1e3", "100000000", "99999999999999999999")
  ) fails Mistake { .. }
}

test "a need or a pack size is at least 1" {
  expect units("1") == 1 and day("0") == 0
  expect units(each("0", "1000000000")) fails Mistake { .. }
}

test "a price is never rounded or guessed at" {
  expect price("1250.5") == 1250.5 and price("0") == 0
  expect price(each("", "1,250", "-1", "0.0001", "10000000000")) fails Mistake { .. }
}

test "words and currencies are tidied" {
  expect words(" Soap ") == "Soap" and currency(" kes") == "KES"
  expect words(" ") fails Mistake { .. }
  expect currency(each("", "$", "€", "US1")) fails Mistake { .. }
}

test "a rate names both currencies, in either order" {
  expect rate(each("129.5 KES = 1 USD", "1 usd=129.5 kes"), "KES", "USD")
    == Rate { foreign: 129.5, home: 1 }
  expect rate(each("129.5", "1 EUR = 1.08 USD", "0 KES = 1 USD"), "KES", "USD") fails Mistake { .. }
}

test "a discount is a percentage or a lower price" {
  expect discounts("50=2.5%; 100 = 11.50;", 12) == [
    Discount { from_packs: 50, deal: :percent_off(2.5) },
    Discount { from_packs: 100, deal: :pack_price(11.5) },
  ]
  expect discounts(each("5%", "50=101%", "50=13", "1,000=5%", "50=5%, 60=6%"), 12) fails Mistake {
    ..,
  }
}

test "what's written into a field reads back the same" (
  amount: Price,
  value: Rate,
  all: List<Discount>,
) {
  expect price(money.price_text(amount)) == amount
  expect rate(rate_text(value, "KES", "USD"), "KES", "USD") == value
  expect discounts(discounts_text(all), 9_999_999_999.999) == all
}
