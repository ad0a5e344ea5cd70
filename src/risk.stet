// Finds the towers that a plan leaves at risk, and why.
import ./plan { Plan }
import ./priority { Chance, chances, has_time_for, is_fuel_free }
import ./tank { Level, Tank, plan_days, watched_days }

pub table Cause | text: Str {
  already_low   | "It may reach its reserve before the first run can arrive."
  no_road       | "No road leads there from the depot."
  too_far       | "The round trip doesn't fit in the daylight hours."
  small_tank    | "Its tank is too small to be safe, even with a delivery every day."
  no_time       | "The tanker has no time for it before then."
  no_fuel       | "The depot's fuel runs out."
}

pub data Risk { tower: Int, low_days: List<Int>, dry_days: List<Int>, causes: List<Cause> }

fn days_where(mornings: [Level], test_level: fn(Level) -> Bool) -> List<Int> {
  var days = List<Int>()
  for day, morning in mornings {
    if test_level(morning) { days.push(day) }
  }

  days
}

fn low_days_of(plan: Plan, tower: Int) -> List<Int> {
  spec fuel = plan.district.towers[tower].tank
  claim every day in 0..watched_days {
    result.has(day) == fuel.is_at_risk(fuel.mornings(plan.deliveries(tower))[day])
  }

  claim every day in result { 0 <= day < watched_days }

  tank = plan.district.towers[tower].tank
  days_where(tank.mornings(plan.deliveries(tower)), morning => tank.is_at_risk(morning))
}

fn describe(plan: Plan, tower: Int, low_days: [Int]) -> Risk {
  claim result.tower == tower and result.low_days == low_days

  tank = plan.district.towers[tower].tank
  dry_days = days_where(tank.mornings(plan.deliveries(tower)), morning => tank.may_run_dry(morning))
  Risk { tower, low_days, dry_days, causes: causes(plan, tower, low_days) }
}

pub spec fn is_listed(risks: [Risk], tower: Int, day: Int) -> Bool {
  any risk in risks { risk.tower == tower and risk.low_days.has(day) }
}

// The towers that most others depend on come first, and then the most urgent.
pub fn all(plan: Plan) -> List<Risk> {
  claim every tower in 0..plan.district.towers.size {
    low_days_of(plan, tower).is_empty() or any risk in result {
      risk.tower == tower and risk.low_days == low_days_of(plan, tower)
    }
  }

  // Only a tower that's at risk is listed, and only once.
  claim every risk in result {
    0 <= risk.tower < plan.district.towers.size
      and risk.low_days == low_days_of(plan, risk.tower)
      and not risk.low_days.is_empty()
  }

  claim every tower in 0..plan.district.towers.size {
    result.count(risk => risk.tower == tower) <= 1
  }

  // A day is listed exactly when the projection puts it at risk.
  claim every tower, site in plan.district.towers {
    every day in 0..watched_days {
      is_listed(result, tower, day)
        == site.tank.is_at_risk(site.tank.mornings(plan.deliveries(tower))[day])
    }
  }

  var risks = List<Risk>()
  for tower in 0..plan.district.towers.size {
    low_days = low_days_of(plan, tower)
    if not low_days.is_empty() { risks.push(describe(plan, tower, low_days)) }
  }

  risks.sorted_by(risk => (-plan.district.rank(risk.tower), risk.low_days[0]))
}

fn causes(plan: Plan, tower: Int, low_days: [Int]) -> List<Cause> {
  round_trip = plan.district.round_trip_minutes(tower) else return [:no_road]
  if round_trip > plan.district.tanker.whole_day_working_minutes() { return [:too_far] }

  tank = plan.district.towers[tower].tank
  fills = daily_fills(tank)
  missed = chances(plan.district, plan.runs, tower)
  is_avoidable = tank.has_new_low_or_dry_day(plan.deliveries(tower), fills)
  lacks_fuel = missed.any(chance => not chance.has_fuel)
    or (is_avoidable and waits_for_restock(plan, tower, fills))

  // Time also gets the blame for an avoidable day that fuel doesn't explain.
  lacks_time = is_missed_for_time(missed)
    or is_hurt_by_late_start(plan, tower, fills)
    or (is_avoidable and not lacks_fuel)

  var found = List<Cause>()
  if low_days.has(0) { found.push(:already_low) }
  if tank.mornings(fills)[1..].any(morning => tank.is_at_risk(morning)) { found.push(:small_tank) }
  if lacks_time { found.push(:no_time) }
  if lacks_fuel { found.push(:no_fuel) }
  found
}

// Whether a need with fuel went unmet, or the first one without fuel had no time either.
fn is_missed_for_time(missed: [Chance]) -> Bool {
  due = missed.first()?.need.due else return false
  missed.any(chance => chance.has_fuel)
    or not missed.any(chance => chance.need.due == due and chance.has_time)
}

// Whether the tank is needlessly low or dry on the second day, and the first had no time for it. A
// small tank may have no missed chance to show for that, since it keeps room for later deliveries.
fn is_hurt_by_late_start(plan: Plan, tower: Int, fills: [Int]) -> Bool {
  tank = plan.district.towers[tower].tank
  plan.district.tanker.working_minutes(0) < plan.district.tanker.whole_day_working_minutes()
    and tank.has_new_low_or_dry_day(plan.deliveries(tower)[..1], fills[..1])
    and not has_time_for(plan.district, plan.runs, tower, 0)
}

// Whether the tank is needlessly low when a restock comes, with no fuel for it on the day before.
// Here too, a small tank may have no missed chance to show for that.
fn waits_for_restock(plan: Plan, tower: Int, fills: [Int]) -> Bool {
  tank = plan.district.towers[tower].tank
  (mornings, best) = (tank.mornings(plan.deliveries(tower)), tank.mornings(fills))
  for day in 1..plan_days {
    is_waiting = plan.district.restocks[day] > 0
      and tank.shortfall(mornings[day]) > tank.shortfall(best[day])
      and not is_fuel_free(plan.district, plan.runs, tower, day - 1)
    if is_waiting { return true }
  }

  false
}

// The deliveries that fill the tank on every day.
fn daily_fills(tank: Tank) -> List<Int> {
  var fills = List<Int>(), morning = Level { least: tank.opening, most: tank.opening }
  for day in 0..plan_days {
    fills.push(tank.room(morning))
    morning = tank.next_morning(morning, fills[day])
  }

  fills
}
