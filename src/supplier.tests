const coast = Terms {
  name: "Coast",
  currency: "KES",
  rate: Rate { foreign: 125, home: 1 },
  delivery: 25_000,
  arrival_day: 3,
}

const bales = Quote { pack_size: 10, pack_price: 12_500, stock: 60 }

fn awarded(packs: Packs) -> Offer {
  var offer = Offer(bales)
  offer.award(packs)
  offer
}

test "delivery is charged once, and only if something is awarded" {
  expect Supplier { terms: coast, offers: [awarded(0), none] }.cost() == 0
  expect Supplier { terms: coast, offers: [awarded(1), none] }.cost() == 300_00
  expect Supplier { terms: coast, offers: [awarded(1), awarded(2)] }.cost() == 500_00
}

test "an award stays within the stock, whichever of them changes" {
  var offer = awarded(60)
  expect offer.award(61) fails offer.OverStock { awarded: 61, stock: 60 }
  expect offer.requote(Quote { ..bales, stock: 59 }) fails offer.OverStock { .. }
  expect offer == awarded(60)
}

test "a delivered cost covers the need in whole packs, or else the whole stock" {
  expect coast.delivered(bales, 95) == Delivered { packs: 10, units: 100, cost: 1_200_00 }
  expect coast.delivered(bales, 1000) == Delivered { packs: 60, units: 600, cost: 6_200_00 }
  expect coast.delivered(Quote { ..bales, stock: 0 }, 95) is none
  expect Delivered { packs: 60, units: 600, cost: 6_200_00 }.unit_cost_text() == "10.3333"
}
