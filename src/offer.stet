// A cell of the grid: a quote, and how many of its packs have been awarded.
import ./quote { Packs, Quote }

pub type Offer { pub readonly quote: Quote, pub readonly awarded: Packs = 0 }
  claim @awarded <= @quote.stock

pub data OverStock { awarded: Packs, stock: Packs }

pub fn Offer.new(take quote: Quote) -> Offer { Offer { quote } }

pub fn Offer.award(edit self, packs: Packs) {
  claim fails == (packs > @quote.stock)
  claim @awarded == if succeeds { packs } else { old @awarded }
  claim @quote == old @quote

  if packs > @quote.stock { fail OverStock { awarded: packs, stock: @quote.stock } }
  @awarded = packs
}

// A quote with less stock than the award is refused, so that an award never shrinks unnoticed.
pub fn Offer.requote(edit self, take quote: Quote) {
  claim @awarded == old @awarded

  if @awarded > quote.stock { fail OverStock { awarded: @awarded, stock: quote.stock } }
  @quote = quote
}

pub fn Offer.awarded_units(self) -> i128 { @quote.units_in(@awarded) }
