// The terms in which the claims about relays and top-ups are stated. They speak of the towers
// behind a relay, and not of ranks or slots.
import ./district { District }
import ./schedule { Stop }
import ./tank { Tank, liter, plan_days }
import ./timetable { Run, Visit }

// Whether some of this stop's fuel is a top-up, or goes to a tower behind `relay`.
pub spec fn is_rival(district: District, relay: Int, stop: Stop) -> Bool {
  0 <= relay < district.towers.size
    and stop.liters > 0
    and (stop.top_up > 0 or district.towers[relay].behind.has(stop.tower))
}

// Whether all of it is.
pub spec fn is_wholly_rival(district: District, relay: Int, stop: Stop) -> Bool {
  0 <= relay < district.towers.size
    and (stop.top_up == stop.liters or district.towers[relay].behind.has(stop.tower))
}

// Whether there's such a stop by the day `last`.
pub spec fn has_rival(district: District, runs: [Run], relay: Int, last: Int) -> Bool {
  any run in runs {
    run.day <= last and any visit in run.visits { is_rival(district, relay, visit.stop) }
  }
}

// Whether no restock comes after `day` and by `last`, so that all the fuel that's loaded up to then
// had reached the depot on `day`. With no restocks, that's so to the end of the plan.
pub spec fn is_same_stock(district: District, day: Int, last: Int) -> Bool {
  every later in 0..plan_days {
    if day < later <= last { district.restocks[later] == 0 }
  }
}

// Whether fuel that has reached the depot by `day` goes to a rival, or to `relay` on a later day.
pub spec fn has_rival_fuel(
  district: District,
  runs: [Run],
  relay: Int,
  needed: [Int],
  day: Int,
) -> Bool {
  any last in 0..plan_days {
    is_same_stock(district, day, last)
      and (has_rival(district, runs, relay, last) or comes_between(needed, day, last))
  }
}

pub spec fn is_all_rivals(district: District, run: Run, relay: Int) -> Bool {
  every visit in run.visits { is_wholly_rival(district, relay, visit.stop) }
}

pub spec fn shares_load(district: District, run: Run, relay: Int) -> Bool {
  run.visits.sum(visit => visit.stop.liters) <= district.tanker.capacity
    and (every visit in run.visits { 0 <= visit.stop.top_up <= visit.stop.liters })
    and (any visit in run.visits {
      visit.stop.tower == relay and visit.stop.top_up < visit.stop.liters
    })
    and (any visit in run.visits { is_rival(district, relay, visit.stop) })
}

// Whether the day has a run to `relay` that carries a rival's fuel, or has nothing but rivals'
// stops.
pub spec fn is_plainly_reachable(district: District, runs: [Run], relay: Int, day: Int) -> Bool {
  (any run in runs { run.day == day and shares_load(district, run, relay) })
    or (fits_in_day(district, relay, day) and every run in runs {
      if run.day == day { is_all_rivals(district, run, relay) }
    })
}

// Whether a round trip fits in the daylight that's left on this day once the tanker is ready, apart
// from the break.
pub spec fn fits_in_day(district: District, tower: Int, day: Int) -> Bool {
  tanker = district.tanker
  begins = max(tanker.first_minute, if day == 0 { tanker.ready_minute } else { 0 })
  spare =
    tanker.minutes_worked(begins, tanker.last_minute) - tanker.load_minutes - tanker.stop_minutes
  any there: Int {
    any back: Int {
      district.roads.takes(:depot, :tower(tower), there)
        and district.roads.takes(:tower(tower), :depot, back)
        and there + back <= spare
    }
  }
}

pub spec fn needed_at(visits: [Visit], tower: Int) -> Int {
  visits.sum(visit => if visit.stop.tower == tower {
    visit.stop.liters - visit.stop.top_up
  } else {
    0
  })
}

pub spec fn needed_each_day(runs: [Run], tower: Int) -> [Int] {
  range_list(0, plan_days)
    .map(day => runs.sum(run => if run.day == day { needed_at(run.visits, tower) } else { 0 }))
}

pub spec fn comes_between(delivered: [Int], day: Int, last: Int) -> Bool {
  any later, liters in delivered { day < later <= last and liters > 0 }
}

// The least and the most that the tank can hold on this morning.
pub spec fn least_on(tank: Tank, delivered: [Int], day: Int) -> Int {
  if day <= 0 or day > delivered.size { return tank.opening }
  max(least_on(tank, delivered, day - 1) + delivered[day - 1] * liter - tank.daily_burn, 0)
}

pub spec fn most_on(tank: Tank, delivered: [Int], day: Int) -> Int {
  if day <= 0 or day > delivered.size { return tank.opening }
  max(most_on(tank, delivered, day - 1) - tank.daily_burn, 0) + delivered[day - 1] * liter
}

// The tank is at risk on the day after `day`, is large enough to be made safe, and has room for
// more. That's a liter if the tanker stops there anyway, and otherwise half a day's fuel.
pub spec fn is_short(tank: Tank, delivered: [Int], day: Int, has_stop: Bool) -> Bool {
  if not (0 <= day < delivered.size) { return false }
  room = (tank.capacity * liter - most_on(tank, delivered, day)).floor_div(liter) - delivered[day]
  least_on(tank, delivered, day + 1) - tank.daily_burn <= tank.reserve * liter
    and (tank.capacity - tank.reserve) * liter > 2 * tank.daily_burn
    and room > 0
    and (has_stop or 2 * room * liter >= tank.daily_burn)
}
