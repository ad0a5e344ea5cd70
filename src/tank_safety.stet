// Proves that a plan is safe whenever in each day the grid fails, and however many stops a tower
// has that day. This model of a real tank shares no arithmetic with the projection.
import ./plan { Plan }
import ./risk { is_listed }
import ./tank { Tank, liter, plan_days }
import ./timetable { Run, Visit, liters_at }

// One stop's delivery. `burned` is the part of the day's burn that comes between the stop before,
// or else the start of the day, and this one.
pub spec data Pour { burned: Int, liters: Int }

spec fn burned_in(pours: [Pour]) -> Int { pours.sum(pour => pour.burned) }
spec fn liters_in(pours: [Pour]) -> Int { pours.sum(pour => pour.liters) }

// The rest of the day's burn comes after the last of them.
spec fn fits_in_day(tank: Tank, pours: [Pour]) -> Bool {
  burned_in(pours) <= tank.daily_burn
    and every pour in pours { pour.burned >= 0 and pour.liters >= 0 }
}

spec fn after_burning(level: Int, burned: Int) -> Int {
  if burned > level { 0 } else { level - burned }
}

spec fn after_pours(morning: Int, pours: [Pour]) -> Int {
  last = pours.last() else return morning
  after_burning(after_pours(morning, pours[..pours.size - 1]), last.burned) + last.liters * liter
}

// What the tank holds if the rest of the day's burn comes straight after these pours.
spec fn after_outage(tank: Tank, morning: Int, pours: [Pour]) -> Int {
  after_burning(after_pours(morning, pours), tank.daily_burn - burned_in(pours))
}

// What the tank really holds at the start of a day, given each day's pours.
spec fn real_morning(tank: Tank, days: [[Pour]], day: Int) -> Int {
  if day <= 0 or day > days.size { return tank.opening }
  after_outage(tank, real_morning(tank, days, day - 1), days[day - 1])
}

// The liters at each of the day's stops at this tower, in order.
spec fn planned_liters(runs: [Run], tower: Int, day: Int) -> [Int] {
  last = runs.last() else return []
  earlier = planned_liters(runs[..runs.size - 1], tower, day)
  if last.day == day { earlier + liters_of(last.visits, tower) } else { earlier }
}

spec fn liters_of(visits: [Visit], tower: Int) -> [Int] {
  visits.filter(visit => visit.stop.tower == tower).map(visit => visit.stop.liters)
}

// Whether `days` is one of the ways that the plan can turn out at this tower.
spec fn is_outcome(plan: Plan, tower: Int, days: [[Pour]]) -> Bool {
  0 <= tower < plan.district.towers.size and days.size == plan_days and every day, pours in days {
    pours.map(pour => pour.liters) == planned_liters(plan.runs, tower, day)
      and fits_in_day(plan.district.towers[tower].tank, pours)
  }
}

// No stop of a plan spills.
pub proof fn never_spills(plan: Plan, tower: Int, days: [[Pour]], day: Int, stops: Int) {
  require is_outcome(plan, tower, days), 0 <= day < plan_days, 0 <= stops <= days[day].size

  spec tank = plan.district.towers[tower].tank
  claim tank.holds(plan.deliveries(tower))
    and after_pours(real_morning(tank, days, day), days[day][..stops]) <= tank.capacity * liter

  outcome_adds_up(plan, tower, days)
  projection_covers_real_level(tank, plan.deliveries(tower), days, day)
  pours_are_bounded(real_morning(tank, days, day), days[day][..stops])
  prove liters_in(days[day][..stops]) <= liters_in(days[day])
  prove burned_in(days[day][..stops]) >= 0
}

// On a day that isn't in the list of risks, the tank stays above its reserve, whatever `pours` it
// has had so far that day.
pub proof fn stays_above_reserve(plan: Plan, tower: Int, days: [[Pour]], day: Int, pours: [Pour]) {
  require is_outcome(plan, tower, days), 0 <= day <= plan_days

  spec tank = plan.district.towers[tower].tank

  require fits_in_day(tank, pours)

  claim if risk.all(plan) returns risks and not is_listed(risks, tower, day) {
    not tank.is_at_risk(tank.mornings(plan.deliveries(tower))[day])
      and after_outage(tank, real_morning(tank, days, day), pours) > tank.reserve * liter
  }

  outcome_adds_up(plan, tower, days)
  projection_covers_real_level(tank, plan.deliveries(tower), days, day)
  pours_are_bounded(real_morning(tank, days, day), pours)
}

// The outcome in which the tanker always comes before the outage.
spec fn tanker_first(plan: Plan, tower: Int) -> [[Pour]] {
  range_list(0, plan_days).map(day => pours_at_once(planned_liters(plan.runs, tower, day)))
}

spec fn pours_at_once(amounts: [Int]) -> [Pour] {
  amounts.map(liters => Pour { burned: 0, liters })
}

// There are no false alarms: on a day that's listed, some timing of the outages takes the tank to
// its reserve. This also shows that every plan has an outcome, so the claims above aren't empty.
pub proof fn listed_day_can_be_low(plan: Plan, tower: Int, day: Int) {
  require 0 <= tower < plan.district.towers.size, 0 <= day <= plan_days

  spec tank = plan.district.towers[tower].tank
  spec days = tanker_first(plan, tower)
  claim is_outcome(plan, tower, days)
  claim if is_listed(risk.all(plan), tower, day) {
    after_outage(tank, real_morning(tank, days, day), []) <= tank.reserve * liter
  }

  prove every each_day in 0..plan_days {
    fits_in_day(tank, days[each_day]) and burned_in(days[each_day]) == 0
  } by {
    stops_are_positive(plan.runs, tower, each_day)
  }

  outcome_adds_up(plan, tower, days)
  least_is_reached(tank, plan.deliveries(tower), days, day)
}

proof fn stops_are_positive(runs: [Run], tower: Int, day: Int) {
  require every run in runs {
    every visit in run.visits { visit.stop.liters > 0 }
  }

  claim every liters in planned_liters(runs, tower, day) { liters > 0 }

  if runs.size > 0 { stops_are_positive(runs[..runs.size - 1], tower, day) }
}

proof fn least_is_reached(tank: Tank, delivered: [Int], days: [[Pour]], day: Int) {
  require adds_up(tank, delivered, days), 0 <= day <= delivered.size
  require every pours in days { burned_in(pours) == 0 }
  claim real_morning(tank, days, day) == tank.mornings(delivered)[day].least

  if day > 0 {
    least_is_reached(tank, delivered, days, day - 1)
    pours_are_bounded(real_morning(tank, days, day - 1), days[day - 1])
  }
}

spec fn adds_up(tank: Tank, delivered: [Int], days: [[Pour]]) -> Bool {
  days.size == delivered.size and every day, pours in days {
    liters_in(pours) == delivered[day] and fits_in_day(tank, pours)
  }
}

proof fn outcome_adds_up(plan: Plan, tower: Int, days: [[Pour]]) {
  require is_outcome(plan, tower, days)
  claim adds_up(plan.district.towers[tower].tank, plan.deliveries(tower), days)

  prove every day in 0..plan_days { liters_in(days[day]) == plan.deliveries(tower)[day] } by {
    stops_add_up(plan.runs, tower, day)
    prove liters_in(days[day]) == days[day].map(pour => pour.liters).sum()
  }
}

proof fn stops_add_up(runs: [Run], tower: Int, day: Int) {
  claim planned_liters(runs, tower, day).sum()
    == runs.sum(run => if run.day == day { liters_at(run.visits, tower) } else { 0 })

  if runs.last() is some(last) { stops_add_up(runs[..runs.size - 1], tower, day) }
}

proof fn pours_are_bounded(morning: Int, pours: [Pour]) {
  require morning >= 0, every pour in pours { pour.burned >= 0 and pour.liters >= 0 }
  claim after_pours(morning, pours) >= max(morning + liters_in(pours) * liter - burned_in(pours), 0)
  claim after_pours(morning, pours) <= max(morning - burned_in(pours), 0) + liters_in(pours) * liter

  if pours.size > 0 { pours_are_bounded(morning, pours[..pours.size - 1]) }
}

proof fn projection_covers_real_level(tank: Tank, delivered: [Int], days: [[Pour]], day: Int) {
  require adds_up(tank, delivered, days), 0 <= day <= delivered.size
  claim 0 <= tank.mornings(delivered)[day].least <= real_morning(tank, days, day)
  claim real_morning(tank, days, day) <= tank.mornings(delivered)[day].most

  if day > 0 {
    projection_covers_real_level(tank, delivered, days, day - 1)
    pours_are_bounded(real_morning(tank, days, day - 1), days[day - 1])
  }
}
