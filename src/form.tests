import ./samples { cell, coast, delta, flood, tarpaulins }

fn filled(take empty: Form, texts: [Str]) -> Form {
  for at, field in empty.answers.keys() { empty.answers[field] = texts[at] }
  empty
}

fn add_supplier(texts: [Str]) -> Terms {
  filled(for_supplier(flood(), 3), texts).submit(Review(flood())).suppliers[3].terms
}

test "a form that's submitted as it opened changes nothing" {
  bids = flood()
  opened = each(
    for_heading(bids.heading),
    for_item(bids, tarpaulins),
    for_supplier(bids, coast),
    for_supplier(bids, delta),
    for_quote(bids, cell(tarpaulins, coast)),
  )
  expect opened.submit(Review(bids)) == bids
}

test "a rate is only asked for once, and never for the comparison's currency" {
  expect add_supplier(["Inland", "kes", "", "0", "2"]).rate == flood().suppliers[coast].terms.rate
  expect add_supplier(["Inland", "USD", "", "0", "2"]).rate == money.par
  expect add_supplier(["Inland", "UGX", "", "0", "2"]) fails Problem { field: :rate, .. }
  expect add_supplier(["Inland", "USD", "2 USD = 1 USD", "0", "2"]) fails Problem {
    field: :rate,
    ..,
  }
}

test "a problem names the first field to correct" {
  expect add_supplier(["Inland", "USD", "", "free", "soon"]) fails Problem { field: :delivery, .. }
  expect add_supplier(["coast", "USD", "", "0", "2"]) fails Problem { field: :name, .. }
  expect filled(for_heading(flood().heading), ["Flood", "EUR", "5"])
    .submit(Review(flood())) fails Problem { field: :home_currency, .. }
}

test "stock can't be cut below the award" {
  var bids = flood()
  bids.award(cell(tarpaulins, coast), 60)
  expect filled(for_quote(bids, cell(tarpaulins, coast)), ["10", "12500", "59", ""])
    .submit(Review(bids)) fails Problem {
      field: :stock,
      message: "The award is 60 packs. Reduce it first.",
    }
}
