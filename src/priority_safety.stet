// Proves that a plan does neither of the plainest harms to a relay.
import ./plan { Plan }
import ./priority { passed_over }
import ./priority_terms {
  comes_between, fits_in_day, has_rival, has_rival_fuel, is_all_rivals, is_plainly_reachable,
  is_rival, is_same_stock, is_short, least_on, most_on, needed_at, needed_each_day, shares_load,
}
import ./tank { Tank, plan_days }
import ./timetable { Run, liters_at }

spec fn delivered_each_day(runs: [Run], tower: Int) -> [Int] {
  range_list(0, plan_days)
    .map(day => runs.sum(run => if run.day == day { liters_at(run.visits, tower) } else { 0 }))
}

// A run that leaves a tower short has nothing on board for the towers behind it, or for a top-up.
pub proof fn short_relay_shares_no_load(plan: Plan, relay: Int, run: Run) {
  spec district = plan.district

  require 0 <= relay < district.towers.size, district.roads.is_connected(relay), plan.runs.has(run)
  require any visit in run.visits {
    visit.stop.tower == relay and visit.stop.top_up < visit.stop.liters
  }

  require is_short(district.towers[relay].tank, delivered_each_day(plan.runs, relay), run.day, true)

  claim if passed_over(district, plan.runs, relay) returns _ {
    every visit in run.visits { not is_rival(district, relay, visit.stop) }
  }

  top_ups_hide_no_need(plan, relay, run.day, true)
  prove every other in plan.runs { needed_at(other.visits, relay) >= 0 }

  // A rival on board would make this a day on which the check finds the relay passed over.
  prove if any visit in run.visits { is_rival(district, relay, visit.stop) } {
    shares_load(district, run, relay)
      and has_rival(district, plan.runs, relay, run.day)
      and is_same_stock(district, run.day, run.day)
      and is_plainly_reachable(district, plan.runs, relay, run.day)
  }

  prove 0 <= run.day < plan_days and needed_each_day(plan.runs, relay)[run.day] > 0
}

// If a tower is left short on a day when the tanker is idle, or only serves the towers behind it
// and top-ups, then those get no fuel on any day before the next restock. Nor is its own fuel kept
// for a later one of those days.
pub proof fn short_relay_yields_no_day(plan: Plan, relay: Int, day: Int, last: Int) {
  spec district = plan.district

  require 0 <= last < plan_days, is_same_stock(district, day, last)
  require 0 <= relay < district.towers.size,
    district.roads.is_connected(relay),
    fits_in_day(district, relay, day)
  require every run in plan.runs {
    if run.day == day { is_all_rivals(district, run, relay) }
  }

  require is_short(district.towers[relay].tank, delivered_each_day(plan.runs, relay), day, false)

  claim if passed_over(district, plan.runs, relay) returns _ {
    not has_rival(district, plan.runs, relay, last)
      and not comes_between(needed_each_day(plan.runs, relay), day, last)
  }

  top_ups_hide_no_need(plan, relay, day, false)
}

proof fn top_ups_hide_no_need(plan: Plan, tower: Int, day: Int, has_stop: Bool) {
  require 0 <= tower < plan.district.towers.size

  spec tank = plan.district.towers[tower].tank
  spec needed = needed_each_day(plan.runs, tower)
  spec delivered = delivered_each_day(plan.runs, tower)

  require is_short(tank, delivered, day, has_stop)

  claim is_short(tank, needed, day, has_stop)

  // Leaving out the top-ups can only lower the tank, which leaves it at risk and with more room.
  prove every run in plan.runs { needed_at(run.visits, tower) <= liters_at(run.visits, tower) }
  less_fuel_is_lower(tank, needed, delivered, day)
}

proof fn less_fuel_is_lower(tank: Tank, less: [Int], more: [Int], day: Int) {
  require less.size == more.size, every at, liters in less { liters <= more[at] }
  claim least_on(tank, less, day) <= least_on(tank, more, day)
    and most_on(tank, less, day) <= most_on(tank, more, day)

  if day > 0 { less_fuel_is_lower(tank, less, more, day - 1) }
}
