// Finds the cheapest orders in a market of any size, or the best that it can in the time that it
// has.
//
// Once the suppliers are chosen, each demand can be covered by itself. So this looks for a good set
// of suppliers, and then rules out the other sets by branch and bound.
import ./covers { Catalog, Cover }
import ./market { Cost, Found, Market }
import ./stopping

// How hard each cover is looked for: while trying suppliers out, and in each attempt to be sure.
const quick_effort = 2_000
const efforts = [20_000, 4_000_000]

// A cover for each demand, and their cost with the delivery charges that they incur.
data Plan { covers: List<Cover>, cost: Cost }

// Whether a branch pays a supplier's delivery charge.
type Choice = undecided | paid | barred

type Problem { charges: List<Cost>, catalogs: List<Catalog>, effort: Int, deadline: MonotonicTime }

pub fn solve(left: Market, deadline: MonotonicTime) -> Found {
  var problem = Problem(left, deadline)
  everyone = List.filled(left.charges.size, true)
  first = problem.plan(everyone) else panic("all of the suppliers meet the demands")
  var best = problem.improved(first), bound = first.covers.sum(cover => cover.bound)
  for effort in efforts {
    if bound >= best.cost or problem.is_time_up() { break }
    problem.effort = effort
    if problem.plan(problem.used_by(best.covers), []) is some(closer) and closer.cost < best.cost {
      best = closer
    }

    bound = max(bound, problem.explore(problem.no_choices(), [], edit best))
  }

  Found {
    orders: best.covers.flat_map(cover => cover.orders),
    least: market.rounded(min(bound, best.cost) - covers.tolerance * best.covers.size),
  }
}

fn Problem.new(left: Market, deadline: MonotonicTime) -> Problem {
  charges = left.charges.map(charge => charge * market.per_cent)
  Problem { charges, catalogs: left.demands.map(Catalog.new), effort: quick_effort, deadline }
}

// Where there's nothing more to pay, there's nothing to decide.
fn Problem.no_choices(self) -> List<Choice> {
  @charges.map(charge => if charge == 0 { Choice.paid } else { :undecided })
}

fn Problem.is_time_up(self) -> Bool { stopping.is_time_up(@deadline) }

// Once the time is up, this takes the first cover that comes to hand.
fn Problem.cover(self, demand: Size, is_allowed: [Bool]) -> Cover? {
  @catalogs[demand].cheapest(is_allowed, if @is_time_up() { 0 } else { @effort })
}

// The plan for these suppliers, if they have enough. `known` are the covers that were found with
// more suppliers allowed, each of which stands if it can.
fn Problem.plan(self, is_allowed: [Bool], known: [Cover] = []) -> Plan? {
  var found = List<Cover>()
  for demand in 0..@catalogs.size {
    if known.get(demand) is some(cover)
        and cover.orders.all(order => is_allowed[order.cell.supplier]) {
      found.push(cover)
    } else {
      found.push(try @cover(demand, is_allowed))
    }
  }

  var cost = found.sum(cover => cover.cost)
  for supplier, is_used in @used_by(found) {
    if is_used { cost += @charges[supplier] }
  }

  Plan { covers: found, cost }
}

// Those who charge nothing more count as used, since there's no reason to leave them out.
fn Problem.used_by(self, found: [Cover]) -> List<Bool> {
  var is_used = @charges.map(charge => charge == 0)
  for cover in found {
    for order in cover.orders { is_used[order.cell.supplier] = true }
  }

  is_used
}

// Each supplier's share of the goods, taking a cover's cost to be split evenly among its orders.
fn Problem.shares(self, found: [Cover]) -> List<Cost> {
  var shares = List<Cost>.filled(@charges.size, 0)
  for cover in found {
    for order in cover.orders {
      shares[order.cell.supplier] += 1 + cover.cost / cover.orders.size
    }
  }

  shares
}

// Tries adding each supplier, and dropping those that this makes needless, until that doesn't help.
fn Problem.improved(self, first: Plan) -> Plan {
  var best = @thinned(first, none), untried = @charges.size, added = 0
  while untried > 0 and not @is_time_up() {
    var is_allowed = @used_by(best.covers)
    if not is_allowed[added] {
      is_allowed[added] = true
      wider = @thinned(@plan(is_allowed) else panic("more suppliers have enough too"), added)
      if wider.cost < best.cost { (best, untried) = (wider, @charges.size) }
    }

    untried -= 1
    added = (added + 1) % @charges.size
  }

  best
}

// Drops each supplier but `kept` who isn't worth their delivery charge, the smallest first.
fn Problem.thinned(self, take start: Plan, kept: Size?) -> Plan {
  shares = @shares(start.covers)
  var best = start
  for supplier in List.filled_by(shares.size, at => at).sorted_by(at => shares[at]) {
    var is_allowed = @used_by(best.covers)
    if supplier == kept or not is_allowed[supplier] or @charges[supplier] == 0 or @is_time_up() {
      continue
    }

    is_allowed[supplier] = false
    if @plan(is_allowed, best.covers) is some(fewer) and fewer.cost < best.cost { best = fewer }
  }

  best
}

// Looks for a better plan among those that follow these choices, and returns a bound on them all.
fn Problem.explore(self, take choices: List<Choice>, known: [Cover], edit best: Plan) -> Cost {
  widest = @plan(choices.map(choice => choice != :barred), known) else return best.cost
  if widest.cost < best.cost { best = widest }
  (bound, unspent) = @bound(choices, widest.covers)
  if bound >= best.cost or @is_time_up() { return bound }

  // A plan with a supplier costs at least the bound and what's unspent of their charge.
  shares = @shares(widest.covers)
  var open = List<Size>()
  for supplier, edit choice in choices {
    if choice != :undecided { continue }
    if shares[supplier] > 0 {
      open.push(supplier)
    } else if bound + unspent[supplier] >= best.cost {
      choice = :barred
    }
  }

  next = open.min_by(supplier => (unspent[supplier], -shares[supplier])) else return bound
  var lowest = best.cost
  for choice in [Choice.paid, :barred] {
    if choice == :paid and bound + unspent[next] >= best.cost { continue }
    choices[next] = choice
    lowest = min(
      lowest,
      if @is_time_up() { bound } else { @explore(copy choices, widest.covers, edit best) },
    )
  }

  max(bound, lowest)
}

// A demand's progress in `bound`. `cover` is its cheapest without the `avoided` suppliers.
data Climb { demand: Size, avoided: List<Size>, cover: Cover }

// A bound on the plans that follow these choices, and what it leaves unspent of each charge.
//
// A plan either covers a demand without some suppliers, and pays more for the goods, or else pays
// one of those suppliers' charges. So that rise can be added to the bound, as far as it can be
// taken out of every one of their charges. This is Erlenkotter's dual ascent, with covers for
// prices.
fn Problem.bound(self, choices: [Choice], widest: [Cover]) -> (Cost, List<Cost>) {
  var bound = widest.sum(cover => cover.bound), unspent = copy @charges
  for supplier, choice in choices {
    if choice == :paid { bound += replace(edit unspent[supplier], 0) }
  }

  var climbs = Deque<Climb>()
  for demand, cover in widest { climbs.push_back(Climb { demand, avoided: [], cover }) }
  while climbs.pop_front() is some(climb) and not @is_time_up() {
    largest = climb.cover.orders
        .filter(order => unspent[order.cell.supplier] > 0)
        .max_by(order => order.packs)
      else continue
    avoided = climb.avoided + [largest.cell.supplier]
    room = avoided.map(supplier => unspent[supplier]).min() else panic("one was just added")
    if room == 0 { continue }

    var is_allowed = choices.map(choice => choice != :barred)
    for supplier in avoided { is_allowed[supplier] = false }
    without = @cover(climb.demand, is_allowed)
    rise = if without is some(cover) {
      (cover.bound - climb.cover.bound).clamp(0, room)
    } else {
      room
    }

    bound += rise
    for supplier in avoided { unspent[supplier] -= rise }
    if rise < room and without is some(cover) {
      climbs.push_back(Climb {
        demand: climb.demand,
        avoided,
        cover: Cover { ..cover, bound: climb.cover.bound + rise },
      })
    }
  }

  (bound, unspent)
}
