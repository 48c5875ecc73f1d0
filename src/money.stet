// Amounts as suppliers quote them, and their exact conversion to the comparison's own currency.
//
// The ranges are as wide as they can be while price × discount × packs × rate fits in an i128.
import ./rules

pub type Thousandths = Decimal(3)
pub type Millionths = Decimal(6)

// A price or a charge in a supplier's currency. Dinars need the third place.
pub type Price = Thousandths where 0 <= it < 10_000_000_000

// An amount in a supplier's currency that hasn't been rounded, in ten-millionths. That's fine
// enough for any Price less a percentage with two places.
pub type Unrounded = i128 where 0 <= it <= 10_000_000_000_000_000_000_000_000

// Hundredths of the comparison's currency.
pub type Cents = i128

pub type Currency = Text where is_currency_code(it)
pub type RateAmount = Millionths where 0 < it <= 10_000_000

// `foreign` in a supplier's currency is worth `home` in the comparison's. Both sides are kept, so
// that a rate can be given either way round, and is never rounded by being inverted.
pub data Rate { foreign: RateAmount, home: RateAmount }

pub const par = Rate { foreign: 1, home: 1 }

pub const unrounded_per_cent = 100_000

fn is_currency_code(text: Str) -> Bool {
  text.size == 3 and text.bytes.all(letter => letter is 'A'..='Z')
}

pub fn unrounded(price: Price) -> Unrounded { i128(price.units) * 10_000 }

// This is the only place where a cost is rounded.
pub fn Rate.convert(self, amount: Unrounded) -> Cents {
  // The result is the nearest cent, and half a cent goes up.
  spec cent = @foreign.units * 100_000
  claim (2 * result - 1) * cent <= 2 * amount * @home.units < (2 * result + 1) * cent
  claim result >= 0
  claim result == rules.cents(self, amount)

  divisor = i128(@foreign.units) * unrounded_per_cent
  (amount * @home.units + divisor / 2) / divisor
}

pub fn cents_text(amount: Cents) -> Text {
  require amount >= 0

  "{amount / 100}.{Int(amount % 100).zero_pad(2)}".with_commas()
}

// Shows the third place only if it's used.
pub fn price_text(price: Price) -> Text {
  text = price.text()
  text.trim_suffix("0")
}
