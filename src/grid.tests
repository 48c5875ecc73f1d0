// What the grid and the line under it show.
import ./desks { desk_with, screen_after }
import ./four_suppliers
import ./key_codes { ctrl_u, delete, down, left, right, up }
import ./model { amount }
import ./report { exported }
import ./samples { flood }
import ./worlds { World }

test "each entry updates the full cost and the shortfall" {
  var desk = desk_with(App(flood()))
  first = desk.press("60\r")
  expect first.contains("Full cost 5,600.00 USD") and first.contains("short 400 of 1,000")
  second = desk.press("{right}80{left}")
  expect second.contains("Full cost 10,550.00 USD") and second.contains("need of 1,000 met")
  expect desk.press(delete).contains("Full cost 4,950.00 USD")
}

test "a late award is marked, and leaves the shortfall" {
  screen = screen_after("{right}{right}40\r")
  expect screen.contains("LATE EUR, day 6") and screen.contains("short 1,000 of 1,000")
}

test "a mark stands beside its own cell's figure" {
  expect screen_after("{right}200\r").contains("! 12.1500 each")
  expect screen_after("{right}200\rrStronger\r").contains("* 12.1500 each")
}

test "each award that needs a reason is counted" {
  expect screen_after("{down}105{up}{right}200\r").contains("2 reasons needed")
}

test "a grid that doesn't fit is shown a page at a time" {
  var desk = desk_with(App(flood()))
  desk.session.resize((62, 24))
  expect desk.press("").contains("Suppliers 1-2 of 3")
  screen = desk.press("{up}{right}{right}{right}")
  expect screen.contains("Suppliers 3-3 of 3") and screen.contains("Euro")
}

test "a narrow screen doesn't cut a figure short" {
  var desk = desk_with(App(flood()))
  desk.session.resize((36, 24))
  expect desk.press("60\r")
    .lines()
    .any(line => line.starts_with("Order") and line.ends_with("5,600.00"))
}

test "a long name is cut short in the grid, but not in the export" {
  var desk = desk_with(App(four_suppliers.build()))
  screen = desk.press("S{ctrl_u}East Africa Relief Supplies\r\r\r\r\r")
  expect columns_of(screen.lines()[1]).has("East Africa Reli…")
  expect exported(desk.app.bids()).contains("<td>East Africa Relief Supplies<td>")
}

test "a lock cuts no figure short" {
  expect screen_after("\r\r\r{ctrl_u}100000\r\r99999\rl").contains("[99,999 of 100,000]")
}

// The columns of a line on the screen, which have at least two spaces between them.
fn columns_of(line: Str) -> List<Text> {
  line.split_text("  ").map(part => Text(part.trim())).filter(part => not part.is_empty())
}

// The two lines that the grid has for an item, without the marks for reasons.
fn modeled_item(world: World, item: Size) -> List<List<Text>> {
  (need, short) = (model.need(world, item), model.shortfall(world, item))
  var awards: List<Text> = ["Item {item} (units)"]
  var costs: List<Text> = [if short > 0 { "short {short} of {need}" } else { "need of {need} met" }]
  for from in world.suppliers {
    offer = from.offers[item]
    if model.is_quoted(offer) {
      awards.push("{offer.awarded} of {model.stock(offer).with_noun("pack", "packs")}")
      if model.alone(world, from, item) is some(alone) { costs.push("{alone.each} each") }
    } else {
      awards.push("no quote")
    }
  }

  [awards, costs]
}

test "the grid's figures agree with a plain model" (world: World) {
  var terms = List<Text>(), deliveries: List<Text> = ["Delivery"]
  var totals: List<Text> = ["Order total"]
  for from in world.suppliers {
    late = if model.is_late(from) { "LATE " } else { "" }
    terms.push("{late}{if from.is_foreign { "XXX" } else { "USD" }}, day {from.day}")
    charge = amount(model.delivery_charge(from))
    deliveries.push(if model.is_used(from) { charge } else { "({charge})" })
    totals.push(amount(model.order_total(from)))
  }

  var desk = desk_with(App(world.build()))
  screen = desk.press("").replace("! ", "").replace("* ", "")
  lines = screen.lines().map(columns_of)
  expect lines[2] == terms
  expect lines[4..10] == [0, 1, 2].flat_map(item => modeled_item(world, item))
  expect lines[11..13] == [deliveries, totals]
  expect screen.contains("Full cost {amount(model.full_cost(world))} USD   {model.verdict(world)}")
}
