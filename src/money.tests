test "a rate can be given either way round" {
  expect Rate { foreign: 129.5, home: 1 }.convert(unrounded(12_950)) == 100_00
  expect Rate { foreign: 1, home: 1.08 }.convert(unrounded(250)) == 270_00
}

test "half a cent goes up" {
  expect par.convert(unrounded(0.004)) == 0
  expect par.convert(unrounded(0.005)) == 1
  expect Rate { foreign: 3, home: 1 }.convert(unrounded(2)) == 67
}

test "amounts are written with two places" {
  expect cents_text(0) == "0.00" and cents_text(123_456_705) == "1,234,567.05"
  expect price_text(1200) == "1200.00" and price_text(0.125) == "0.125"
}
