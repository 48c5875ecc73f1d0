// Comparisons that the tests share.
import ./comparison { Cell, Comparison, Heading, Item }
import ./money { Price, Rate }
import ./quote { Discount, Packs, Quote, Units }
import ./supplier { Day, Terms }

pub const tarpaulins = 0
pub const soap = 1
pub const buckets = 2

// The suppliers' columns in `flood`, `large_packs_against` and `equal_quotes`.
pub const coast = 0
pub const delta = 1
pub const euro = 2

pub fn cell(item: Size, supplier: Size) -> Cell { Cell { item, supplier } }

pub fn in_dollars(name: Str, delivery: Price, arrival_day: Day) -> Terms {
  Terms { name, currency: "USD", rate: money.par, delivery, arrival_day }
}

pub fn packs_of(pack_size: Units, pack_price: Price, stock: Packs) -> Quote {
  Quote { pack_size, pack_price, stock }
}

// Coast is short of tarpaulins, Delta is dearer, and Euro is the cheapest but late.
pub fn flood() -> Comparison {
  var bids = Comparison(Heading { title: "Flood relief", currency: "USD", deadline: 5 })
  bids.put_item(tarpaulins, Item { name: "Tarpaulins", unit: "sheets", need: 1000 })
  bids.put_item(soap, Item { name: "Soap", unit: "bars", need: 5000 })
  bids.put_item(buckets, Item { name: "Buckets", unit: "pieces", need: 800 })

  shillings = Rate { foreign: 125, home: 1 }
  euros = Rate { foreign: 1, home: 1.1 }
  bids.put_supplier(coast, Terms {
    ..in_dollars("Coast", 25_000, 3),
    currency: "KES",
    rate: shillings,
  })

  bids.put_supplier(delta, in_dollars("Delta", 150, 5))
  bids.put_supplier(euro, Terms { ..in_dollars("Euro", 500, 6), currency: "EUR", rate: euros })

  discounts: List<Discount> = [Discount { from_packs: 50, deal: :percent_off(10) }]
  bids.put_quote(cell(tarpaulins, coast), Quote { ..packs_of(10, 12_500, 60), discounts })
  bids.put_quote(cell(tarpaulins, delta), packs_of(5, 60, 400))
  bids.put_quote(cell(tarpaulins, euro), packs_of(25, 175, 100))
  bids.put_quote(cell(soap, coast), packs_of(48, 2_400, 200))
  bids.put_quote(cell(soap, delta), packs_of(100, 30, 80))
  bids.put_quote(cell(buckets, delta), packs_of(20, 50, 40))
  bids
}

// Delta sells tarpaulins at 50 sheets for 600.00, and has the fewest packs that meet the need.
// Coast has this quote and no award. Both arrive in time, and deliver free.
pub fn large_packs_against(coast_quote: Quote, need: Units = 1000) -> Comparison {
  var bids = Comparison(Heading { title: "Flood relief", currency: "USD", deadline: 5 })
  bids.put_item(tarpaulins, Item { name: "Tarpaulins", unit: "sheets", need })
  bids.put_supplier(coast, in_dollars("Coast", 0, 3))
  bids.put_supplier(delta, in_dollars("Delta", 0, 3))
  bids.put_quote(cell(tarpaulins, coast), coast_quote)
  packs = need.ceil_div(50)
  bids.put_quote(cell(tarpaulins, delta), packs_of(50, 600, max(packs, 40)))
  bids.award(cell(tarpaulins, delta), packs)
  bids
}

pub fn in_shillings(name: Str, delivery: Price = 0) -> Terms {
  Terms { ..in_dollars(name, delivery, 3), currency: "KES", rate: Rate { foreign: 129.5, home: 1 } }
}

// Coast and Delta both ask 1,030 KES a pack, which isn't a whole number of cents, and deliver free.
// Delta is awarded the whole need.
pub fn equal_quotes() -> Comparison {
  var bids = Comparison(Heading { title: "Flood relief", currency: "USD", deadline: 5 })
  bids.put_item(tarpaulins, Item { name: "Tarpaulins", unit: "sheets", need: 50 })
  for at, name in ["Coast", "Delta"] {
    bids.put_supplier(at, in_shillings(name))
    bids.put_quote(cell(tarpaulins, at), packs_of(5, 1030, 20))
  }

  bids.award(cell(tarpaulins, delta), 10)
  bids
}

// Delta, who comes first, is awarded the whole need at 600.00 a pack. The rivals are R1, R2 and so
// on, each with `suffix` after that, and they ask 501.00, 502.00 and so on.
pub fn many_rivals(count: Size, suffix: Str = "") -> Comparison {
  var bids = Comparison(Heading { title: "Flood relief", currency: "USD", deadline: 5 })
  bids.put_item(tarpaulins, Item { name: "Tarpaulins", unit: "sheets", need: 1000 })
  for at in 0..=count {
    (name, price) = if at == 0 { ("Delta", 600) } else { ("R{at}{suffix}", 500 + at) }
    bids.put_supplier(at, in_dollars(name, 0, 3))
    bids.put_quote(cell(tarpaulins, at), packs_of(50, Price(price), 40))
  }

  bids.award(cell(tarpaulins, 0), 20)
  bids
}

// Ten items from eight suppliers, whose units' prices often tie, with nothing awarded.
pub fn ten_by_eight() -> Comparison {
  var bids = Comparison(Heading { title: "Flood relief", currency: "USD", deadline: 5 })
  for j in 1..=8 {
    bids.put_supplier(j - 1, in_dollars("Supplier {j}", Price(400 * j), 3))
  }

  for i in 1..=10 {
    bids.put_item(i - 1, Item { name: "Item {i}", unit: "units", need: 5000 * i - 7 })
    for j in 1..=8 {
      (size, k) = (i + 3 * j, i * j % 11)
      discounts: List<Discount> = [
        Discount { from_packs: 600, deal: :pack_price(cents(size * (95 + k))) },
      ]
      bids.put_quote(cell(i - 1, j - 1), Quote {
        ..packs_of(size, cents(size * (100 + k)), 1000),
        discounts,
      })
    }
  }

  bids
}

fn cents(count: Int) -> Price { Price(money.Thousandths.units(10 * count)) }
