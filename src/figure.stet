// Costs and savings that remember their rounding, so that two suppliers' can be compared exactly.
//
// At two rates, an unrounded amount is a fraction that's too wide for an i128. What rounding adds
// to it is small, so that's kept instead.
import ./money { Cents, Rate, Unrounded }
import ./rules

// `rounding` is how much of `shown` comes only from rounding, in parts of a cent. Figures go
// together only if they're for the same two rates.
pub data Figure { shown: Cents, rounding: i128 }

pub const zero = Figure { shown: 0, rounding: 0 }

// How many parts a cent has.
pub type Parts = i128 where it > 0

// Any amount at either rate is a whole number of these parts.
pub fn parts_for(one: Rate, other: Rate) -> Parts {
  i128(one.foreign.units) * other.foreign.units * money.unrounded_per_cent
}

// What the figure is before rounding, in parts.
pub spec fn Figure.exact(self, parts: Int) -> Int { @shown * parts - @rounding }

// Converts an amount at `rate`, to go with others at that rate or at `other`.
pub fn converted(amount: Unrounded, rate: Rate, other: Rate) -> Figure {
  claim result.shown == rules.cents(rate, amount)
  claim result.exact(parts_for(rate, other)) == rules.worth(amount, rate, other)

  shown = rate.convert(amount)
  added = shown * rate.foreign.units * money.unrounded_per_cent - amount * rate.home.units
  Figure { shown, rounding: added * other.foreign.units }
}

pub fn Figure.plus(self, other: Figure) -> Figure {
  Figure { shown: @shown + other.shown, rounding: @rounding + other.rounding }
}

pub fn Figure.minus(self, other: Figure) -> Figure {
  Figure { shown: @shown - other.shown, rounding: @rounding - other.rounding }
}

// Whether it's above zero before rounding.
pub fn Figure.is_real(self, parts: Parts) -> Bool {
  claim result == (@exact(parts) > 0)

  @shown > @rounding.floor_div(parts)
}

// Sorts figures as they're shown, and those that look the same by what they are before rounding.
pub fn Figure.shown_key(self) -> (Cents, i128) { (@shown, -@rounding) }

// Sorts figures by what they are before rounding: whole cents, and then the parts left over.
pub fn Figure.exact_key(self, parts: Parts) -> (Cents, i128) {
  (@shown + (-@rounding).floor_div(parts), (-@rounding).floor_mod(parts))
}
