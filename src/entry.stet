// Reads what's typed into a field or a cell, and writes it back in the same form.
//
// No number may have a comma, since 1,250 is a different amount in different countries.
import unicode
import ./money { Currency, Price, Rate, RateAmount }
import ./offer { Words }
import ./quote { Deal, Discount, Packs, Percent, Units }
import ./supplier { Day }

pub data Mistake { message: Text }

fn mistake(message: Str) -> Mistake { Mistake { message } }

pub fn words(text: Str) -> Words {
  Words.of(unicode.trim(text)) else fail mistake("This can't be blank.")
}

fn whole_number(text: Str) -> Int? { Int.of(try text.trim().to_u64()) }

pub fn packs(text: Str) -> Packs {
  if whole_number(text) is some(number) and number <= quote.max_packs { return number }
  fail mistake("Type a whole number of packs, from 0 to {quote.max_packs}.")
}

pub fn units(text: Str) -> Units {
  if whole_number(text) is some(number) and 1 <= number <= quote.max_units { return number }
  fail mistake("Type a whole number, from 1 to {quote.max_units}.")
}

pub fn day(text: Str) -> Day {
  if whole_number(text) is some(number) and Day.of(number) is some(days) { return days }
  fail mistake("Type a whole number of days from the order, such as 3.")
}

pub fn currency(text: Str) -> Currency {
  Currency.of(text.trim().upper_ascii()) else fail mistake("Type three letters, such as USD.")
}

fn read_price(text: Str) -> Price? { Price.of(try money.Thousandths.read(text.trim())) }

pub fn price(text: Str) -> Price {
  read_price(text)
    else fail mistake("Type an amount such as 1250.50, under ten billion, with up to 3 places.")
}

fn side_of_rate(text: Str) -> (RateAmount, Text)? {
  [amount, code] = text.words().list() else return none
  (try RateAmount.of(try money.Millionths.read(amount)), code.upper_ascii())
}

// Reads "129.5 KES = 1 USD", with its sides in either order. It names both currencies so that
// nobody has to remember which way round a rate goes.
pub fn rate(text: Str, foreign: Str, home: Str) -> Rate {
  if text.cut('=') is (before, some(after))
      and side_of_rate(before) is some((left, left_code))
      and side_of_rate(after) is some((right, right_code)) {
    if left_code == foreign and right_code == home { return Rate { foreign: left, home: right } }
    if left_code == home and right_code == foreign { return Rate { foreign: right, home: left } }
  }

  fail mistake("Type it like 2.5 {foreign} = 1 {home}, with up to 6 places, up to ten million.")
}

pub fn rate_text(value: Rate, foreign: Str, home: Str) -> Text {
  foreign_amount = value.foreign.text().without_trailing_zeros()
  home_amount = value.home.text().without_trailing_zeros()
  "{foreign_amount} {foreign} = {home_amount} {home}"
}

fn discount(text: Str) -> Discount? {
  (threshold, some(rest)) = text.cut('=') else return none
  from_packs = try Packs.of(try whole_number(threshold))
  deal: Deal = if rest.trim().strip_suffix("%") is some(percent) {
    :percent_off(try Percent.of(try quote.Hundredths.read(percent.trim())))
  } else {
    :pack_price(try read_price(rest))
  }

  Discount { from_packs, deal }
}

// Reads "50=5%; 100=11.50": 5% off from 50 packs, and 11.50 a pack from 100.
pub fn discounts(text: Str, list_price: Price) -> List<Discount> {
  var found = List<Discount>()
  for part in text.split(';') {
    if part.is_blank() { continue }
    next = discount(part) else fail mistake("Type discounts like 50=5%; 100=11.50.")
    if next.deal is :pack_price(lower) and lower > list_price {
      fail mistake("{money.price_text(lower)} is more than the price of a pack.")
    }

    found.push(next)
  }

  found
}

pub fn deal_text(deal: Deal) -> Text {
  match deal {
    :percent_off(percent) => "{percent.text().without_trailing_zeros()}%"
    :pack_price(lower) => money.price_text(lower)
  }
}

pub fn discounts_text(all: [Discount]) -> Text {
  all.map(each => "{each.from_packs}={deal_text(each.deal)}").join("; ")
}
