// Finds what to order, by planning again with each order that might do.
import parallel
import ./district { District }
import ./planner { plan_runs }
import ./risk { Risk, is_listed }
import ./tank { plan_days }

// More fuel, to be at the depot by the start of this day.
pub data Order { day: Size, liters: Size }

// Like any restock, one that comes after the last day is left out.
fn with_restock(district: District, day: Int, liters: Int) -> District {
  var restocks = district.restocks
  if day < plan_days { restocks[day] += liters }
  District { ..district, restocks }
}

fn risks_in(district: District) -> List<Risk> { risk.all(plan_runs(district)) }

fn unlimited(district: District) -> District {
  District { ..district, stock: none, restocks: [0; plan_days] }
}

fn incurable_risks(district: District) -> List<Risk> { risks_in(unlimited(district)) }

// Whether the district's plan has a tower at risk on a day when unlimited fuel would keep it safe.
fn is_short(district: District, incurable: [Risk]) -> Bool {
  has_other_risk(risks_in(district), incurable)
}

fn has_other_risk(risks: [Risk], known: [Risk]) -> Bool {
  claim result == any found in risks {
    any day in found.low_days { not is_listed(known, found.tower, day) }
  }

  risks.any(found => found.low_days.any(day => {
    not known.any(other => other.tower == found.tower and other.low_days.has(day))
  }))
}

// `risks` are those of the district's own plan.
pub fn needed(district: District, risks: [Risk]) -> Order? {
  // A short plan has an order, and no other plan does.
  claim (result is not none)
    == (district.stock is not none and has_other_risk(risks, incurable_risks(district)))

  // The order is enough, and it wouldn't be with a liter less or a day later.
  claim if result is some(order) {
    not is_short(with_restock(district, order.day, order.liters), incurable_risks(district))
      and is_short(with_restock(district, order.day, order.liters - 1), incurable_risks(district))
      and is_short(with_restock(district, order.day + 1, order.liters), incurable_risks(district))
  }

  if district.stock is none or risks.is_empty() { return none }
  incurable = incurable_risks(district)
  if not has_other_risk(risks, incurable) { return none }

  order = tightest(
    plenty_for(district),
    (day, liters) => not is_short(with_restock(district, day, liters), incurable),
    (day, liters) => part_needed(district, day, liters),
  )

  Order { day, liters } = order
  trials = [(day, liters), (day, liters - 1), (day + 1, liters)]
  short =
    parallel.map(trials, trial => is_short(with_restock(district, trial.0, trial.1), incurable))
  if short[0] or not short[1] or not short[2] {
    panic("the search ends at an order that's just enough")
  }

  order
}

// This would fill every tank on every day, so on the first day it's as good as no limit.
fn plenty_for(district: District) -> Int {
  plan_days * district.towers.sum(tower => tower.tank.capacity) + 1
}

// How much of this restock the plan that has it really needs, which is often just enough.
fn part_needed(district: District, day: Int, liters: Int) -> Int {
  var used = 0, lacking = 0
  for run in plan_runs(with_restock(district, day, liters)).runs {
    used += run.visits.sum(visit => visit.stop.needed())
    if district.supply(run.day) is some(supply) { lacking = max(lacking, used - supply) }
  }

  lacking
}

// `plenty` has to be enough on the first day, and neither no fuel nor fuel after the last day can
// be. In between, more or earlier fuel changes the routes, and needn't be better. So fewer liters
// may do on a later day than plenty would.
fn tightest(
  plenty: Int,
  is_enough: pure fn(Int, Int) -> Bool,
  guess: fn(Int, Int) -> Int,
) -> Order {
  var liters = plenty, day = 0
  loop {
    day = edge(good: day, bad: plan_days, likely: [], later => is_enough(later, liters))
    near = guess(day, liters)
    liters =
      edge(good: liters, bad: 0, likely: [near - 1, near, 2 * near], fewer => is_enough(day, fewer))
    if not is_enough(day + 1, liters) { return Order { day, liters } }
    day += 1
  }
}

// Narrows the gap until a good number is next to a bad one, and returns the good one. Each try is a
// whole plan, so it makes three at a time, and begins with the `likely` ones.
fn edge(good: Int, bad: Int, likely: [Int], is_good: pure fn(Int) -> Bool) -> Int {
  var inside = good, outside = bad, next = copy likely
  while (inside - outside).abs() > 1 {
    var tries = next
      .filter(number => min(inside, outside) < number < max(inside, outside))
      .sorted_by(number => (number - outside).abs())
    tries.dedup()
    for at, passes in parallel.map(tries, is_good) {
      if passes {
        inside = tries[at]
        break
      }

      outside = tries[at]
    }

    next = [1, 2, 3].map(quarters => inside + (outside - inside) * quarters / 4)
  }

  inside
}
