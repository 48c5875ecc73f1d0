// The few mixes of two sizes of pack that could be the cheapest way to supply some units.
//
// If each size has one price, the cheapest mix has as few as it can of the packs whose units are
// dearer, unless more of them leave fewer units spare. Euclid's algorithm finds those counts
// without visiting the others, so there are a few dozen at most, however many packs there are.
import ./quote { Packs, Units }

// The counts that one size of pack may have in a mix.
pub data Span { pack_size: Units, fewest: Packs, most: Packs } where fewest <= most

// The units in a mix, which is at most two whole stocks.
pub type Total = Int where 0 <= it <= 2 * quote.max_packs * quote.max_units

// Whatever each size costs, no mix that holds `units` is cheaper than the cheapest of these. If a
// mix with the fewest of `first` can hold them, the one with the fewest of `second` is among them.
pub fn worth_trying(first: Span, second: Span, units: Total) -> List<(Packs, Packs)> {
  claim every mix in result {
    first.fewest <= mix.0 <= first.most
      and second.fewest <= mix.1 <= second.most
      and mix.0 * first.pack_size + mix.1 * second.pack_size >= units
  }

  var mixes = List<(Packs, Packs)>()
  for count in counts_of_dearer(first, second, units) {
    mixes.push((count, second.enough_for(units - count * first.pack_size)))
  }

  for count in counts_of_dearer(second, first, units) {
    mixes.push_unique((first.enough_for(units - count * second.pack_size), count))
  }

  mixes
}

// The fewest packs that hold these units and aren't below the span. They may be above it.
fn Span.enough_for(self, units: Int) -> Int { max(units.ceil_div(@pack_size), @fewest) }

// A number of dear packs to add, and by how much that changes the units that are spare once cheap
// packs have been taken out to match.
data Step { packs: Int, change: Int }

fn Step.plus(self, times: Int, other: Step) -> Step {
  Step { packs: @packs + times * other.packs, change: @change + times * other.change }
}

// The counts of `dear` to try if its units cost more than those of `cheap`: the fewest that will
// do, and then those that leave fewer units spare than any before. These come in runs of equal
// steps, and each step of a run changes the cost by as much, so only a run's last count is given.
fn counts_of_dearer(dear: Span, cheap: Span, units: Total) -> List<Packs> {
  claim every count in result {
    dear.fewest <= count <= dear.most
      and count * dear.pack_size + cheap.most * cheap.pack_size >= units
  }

  fewest = dear.enough_for(units - cheap.most * cheap.pack_size)
  if fewest > dear.most { return [] }
  var count = fewest, counts: List<Packs> = [fewest]

  // Past this count, `cheap` would have to go below its span.
  last =
    min(dear.most, (units - 1 - (cheap.fewest - 1) * cheap.pack_size).floor_div(dear.pack_size))
  var spare = (count * dear.pack_size - units).floor_mod(cheap.pack_size)

  // No step with fewer packs than `down` lowers the spare units by less, and likewise `up` raises
  // them.
  var down = Step { packs: 0, change: -cheap.pack_size }
  var up = Step { packs: 1, change: dear.pack_size % cheap.pack_size }
  while spare > 0 and count + down.packs <= last {
    invariant count >= fewest and counts.all(each => fewest <= each <= dear.most)
    invariant down.packs >= 0 and down.change < 0 and up.packs > 0 and up.change >= 0

    drop = -down.change
    if drop <= spare {
      times = min(spare / drop, (last - count) / down.packs)
      count += times * down.packs
      spare -= times * drop
      counts.push(count)
    } else if up.change == 0 {
      break  // `drop` divides both pack sizes, so there's no smaller one.
    } else if up.change >= drop {
      up = up.plus(up.change / drop, down)
    } else {
      down = down.plus(min((drop - spare).ceil_div(up.change), (drop - 1) / up.change), up)
    }
  }

  counts
}
