// A cell of the grid: a quote, and how many of its packs have been awarded.
import json { Json }
import ./quote { Packs, Quote }

// Why an award was made despite the cheaper offers of `rivals`. It doesn't excuse passing over
// anyone else, whose quote may have come in since.
pub data Reason { text: Words, rivals: List<Text> }

pub type Words = Text where not it.is_blank(), "can't be blank"

// A proposal leaves a locked award alone, but the officer can still change it.
pub type Offer {
  pub readonly quote: Quote,
  pub readonly awarded: Packs = 0,
  pub reason: Reason? = none,
  pub is_locked: Bool = false,
}
  claim @awarded <= @quote.stock

pub Offer is Json

pub data OverStock { awarded: Packs, stock: Packs }

pub fn Offer.new(take quote: Quote) -> Offer { Offer { quote } }

pub fn Offer.award(edit self, packs: Packs) {
  claim fails == (packs > @quote.stock)
  claim @awarded == if succeeds { packs } else { old @awarded }
  claim @quote == old @quote and @is_locked == old @is_locked
  claim @reason == if packs == 0 { none } else { old @reason }

  if packs > @quote.stock { fail OverStock { awarded: packs, stock: @quote.stock } }
  @awarded = packs
  if packs == 0 { @reason = none }
}

// A quote with less stock than the award is refused, so that an award never shrinks unnoticed.
pub fn Offer.requote(edit self, take quote: Quote) {
  claim fails == (old @awarded > quote.stock)
  claim @quote == if succeeds { quote } else { old @quote }
  claim @awarded == old @awarded and @reason == old @reason and @is_locked == old @is_locked

  if @awarded > quote.stock { fail OverStock { awarded: @awarded, stock: quote.stock } }
  @quote = quote
}

pub fn Offer.awarded_units(self) -> i128 { @quote.units_in(@awarded) }
