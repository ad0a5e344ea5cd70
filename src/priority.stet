// Finds the towers at risk that were passed over for a lower rank or a top-up. It judges the
// planner's search for slots, so it doesn't use that.
import ./district { District }
import ./priority_terms {
  comes_between, has_rival, has_rival_fuel, is_all_rivals, is_plainly_reachable, is_short, least_on,
  most_on, needed_at, needed_each_day, shares_load,
}
import ./roads { Site }
import ./schedule { Stop }
import ./tank { Tank, liter, plan_days }
import ./timetable { Run }

// The tower is at risk on `due`, and has room for these liters on `day`, which is earlier.
pub data Need { tower: Int, day: Int, due: Int, liters: Int }

// Whether some of the tower's own fuel comes too late to help, and by the day `last`.
fn Need.is_met_late(self, needed: [Int], last: Int) -> Bool {
  claim if comes_between(needed, @due - 1, last) { result }

  @due <= last and needed[@due..last + 1].any(liters => liters > 0)
}

// Whether there's time for one more stop or run that meets a need, at least in part, and fuel for
// it. That's once every top-up and every stop at a tower of a lower rank is given up, and the
// tower's own later fuel is brought forward.
pub data Chance { need: Need, has_time: Bool, has_fuel: Bool }

// One for each day on which the tower has a need, in order.
pub fn chances(district: District, runs: [Run], tower: Int) -> List<Chance> {
  spec tank = district.towers[tower].tank
  spec liters = needed_each_day(runs, tower)
  claim every day in 0..plan_days {
    if is_short(tank, liters, day, liters[day] > 0)
        and is_plainly_reachable(district, runs, tower, day)
        and has_rival_fuel(district, runs, tower, liters, day)
        and district.roads.is_connected(tower) {
      any chance in result { chance.has_time and chance.has_fuel }
    }
  }

  needed = needed_by(runs, tower)
  var found = List<Chance>()
  for day in 0..plan_days {
    need = need_on(district.towers[tower].tank, needed, tower, day) else continue
    has_time = has_time_for(district, runs, tower, day)
    found.push(Chance { need, has_time, has_fuel: has_fuel_for(district, runs, need, needed) })
  }

  found
}

// The needs that there's both time and fuel for.
pub fn passed_over(district: District, runs: [Run], tower: Int) -> List<Need> {
  chances(district, runs, tower)
    .filter(chance => chance.has_time and chance.has_fuel)
    .map(chance => chance.need)
}

// The liters that this tower gets on each day, apart from top-ups.
fn needed_by(runs: [Run], tower: Int) -> List<Int> {
  claim result == needed_each_day(runs, tower)

  List.filled_by(plan_days, day => {
    runs.sum(run => if run.day == day { needed_in(run, tower) } else { 0 })
  })
}

fn needed_in(run: Run, tower: Int) -> Int {
  claim result == needed_at(run.visits, tower)

  run.visits.sum(visit => if visit.stop.tower == tower { visit.stop.needed() } else { 0 })
}

// Even a delivery on every day can't keep such a tank safe.
fn is_small(tank: Tank) -> Bool {
  (tank.capacity - tank.reserve) * liter <= 2 * tank.daily_burn
}

fn need_on(tank: Tank, needed: [Int], tower: Int, day: Int) -> Need? {
  claim if 0 <= day < needed.size and is_short(tank, needed, day, needed[day] > 0) {
    result is some(need) and need.due == day + 1
  }

  mornings = tank.mornings(needed)
  prove every at in 0..=needed.size {
    mornings[at].least == least_on(tank, needed, at)
      and mornings[at].most == most_on(tank, needed, at)
  }

  due = day + 1 + try mornings[day + 1..].find_where(morning => tank.is_at_risk(morning))

  // A delivery that comes too late can be cut to make room. In a small tank, that would only swap
  // one bad day for another.
  var room = tank.room(mornings[day]) - needed[day]
  for later in day + 1..if is_small(tank) { needed.size } else { due } {
    if needed[later] > 0 { room = min(room, tank.room(mornings[later]) - needed[later]) }
  }

  lacking = tank.lacking(needed, day, due)
  is_worth_a_stop = needed[day] > 0
    or room >= lacking
    or 2 * room * liter >= tank.daily_burn
    or tank.is_kept_running(needed, day, due, room)
  if room > 0 and is_worth_a_stop {
    Need { tower, day, due, liters: min(room, lacking) }
  } else {
    none
  }
}

// The liters of this stop that `tower` has no right to.
fn kept_from(district: District, tower: Int, stop: Stop) -> Int {
  if district.rank(stop.tower) < district.rank(tower) { 0 } else { stop.needed() }
}

// Whether `tower` has a right to any more of the fuel that has reached the depot by this day.
pub fn is_fuel_free(district: District, runs: [Run], tower: Int, day: Int) -> Bool {
  claim if has_rival(district, runs, tower, day) { result }

  supply = district.supply(day) else return true
  runs.sum(run => if run.day <= day { run.delivered() } else { 0 }) < supply or runs.any(run => {
    run.day <= day
      and run.visits.any(visit => kept_from(district, tower, visit.stop) < visit.stop.liters)
  })
}

// A liter that's loaded for this need is missing from the depot on every later day too.
fn has_fuel_for(district: District, runs: [Run], need: Need, needed: [Int]) -> Bool {
  claim if need.due == need.day + 1
      and has_rival_fuel(district, runs, need.tower, needed, need.day) {
    result
  }

  for last in need.day..plan_days {
    if not district.is_low_point(last) or need.is_met_late(needed, last) { continue }
    if not is_fuel_free(district, runs, need.tower, last) { return false }
  }

  true
}

// What's left of a run once it has given up all that `tower` has a right to.
data Remainder { towers: List<Int>, liters: Int }

fn remainder(district: District, run: Run, tower: Int) -> Remainder {
  claim if is_all_rivals(district, run, tower) { result.towers.is_empty() }
  claim if shares_load(district, run, tower) {
    result.towers.has(tower) and result.liters < district.tanker.capacity
  }

  Remainder {
    towers: run.visits
      .filter(visit => kept_from(district, tower, visit.stop) > 0)
      .map(visit => visit.stop.tower),
    liters: run.visits.sum(visit => kept_from(district, tower, visit.stop)),
  }
}

fn Remainder.legs(self) -> List<(Site, Site)> {
  sites = [Site.depot] + @towers.map(tower => Site.tower(tower)) + [Site.depot]
  List.filled_by(@towers.size + 1, leg => (sites[leg], sites[leg + 1]))
}

fn Remainder.minutes(self, district: District) -> Int {
  driving = @legs().sum(((from, to)) => district.roads.drive(from, to))
  district.tanker.load_minutes + driving + @towers.size * district.tanker.stop_minutes
}

fn Remainder.can_serve(self, district: District, tower: Int, free_minutes: Int) -> Bool {
  claim if @towers.has(tower) and @liters < district.tanker.capacity { result }

  if @liters >= district.tanker.capacity { return false }
  @towers.has(tower) or @legs().any(((from, to)) => {
    by_tower = district.roads.drive(from, :tower(tower)) + district.roads.drive(:tower(tower), to)
    by_tower - district.roads.drive(from, to) + district.tanker.stop_minutes <= free_minutes
  })
}

pub fn has_time_for(district: District, runs: [Run], tower: Int, day: Int) -> Bool {
  claim if district.roads.is_connected(tower) and is_plainly_reachable(district, runs, tower, day) {
    result
  }

  round_trip = district.round_trip_minutes(tower) else return false
  var left = List<Remainder>()
  for at, run in runs {
    invariant if every done in runs[..at] {
      if done.day == day { is_all_rivals(district, done, tower) }
    } {
      left.is_empty()
    }

    invariant if any done in runs[..at] { done.day == day and shares_load(district, done, tower) } {
      any rest in left {
        rest.towers.has(tower) and rest.liters < district.tanker.capacity
      }
    }

    if run.day != day { continue }
    rest = remainder(district, run, tower)
    if not rest.towers.is_empty() { left.push(rest) }
  }

  free_minutes = district.tanker.working_minutes(day) - left.sum(rest => rest.minutes(district))
  round_trip <= free_minutes or left.any(rest => rest.can_serve(district, tower, free_minutes))
}
