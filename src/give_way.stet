// Mends a schedule in which a tower at risk was passed over. That can happen when runs are moved
// after the lower ranks have been given their places.
import ./district { District }
import ./priority { Need, chances, passed_over }
import ./schedule { Schedule, Stop, next_delivery }
import ./split
import ./tank { plan_days }
import ./timetable { runs_of }

// The highest rank comes first, and within it the earliest risk. A stop goes as late as it can.
fn turn(district: District, need: Need) -> (Int, Int, Int) {
  (-district.rank(need.tower), need.due, -need.day)
}

pub fn first_passed_over(schedule: Schedule, district: District, towers: [Int]) -> Need? {
  runs = runs_of(district, schedule)
  var needs = List<Need>()
  for tower in towers { needs.append(passed_over(district, runs, tower)) }
  needs.min_by(need => turn(district, need))
}

// Brings the tower more on the need's day. Only lower ranks, and its own later days, get less.
pub fn give_way(edit schedule: Schedule, district: District, need: Need) {
  lower = schedule.lower_stops(district, need.tower)
  for (day, tower) in lower.filter(((day, _)) => day == need.day) {
    if schedule.slots(district, day, need.tower).sum(slot => slot.spare) >= need.liters { break }
    schedule.cancel(day, tower)
  }

  // A stop's fuel only helps if the depot lacks some on that day or later.
  for (day, tower) in lower {
    if schedule.in_stock(district, max(day, need.day), need.liters) < need.liters {
      schedule.cancel(day, tower)
    }
  }

  before = schedule.deliveries(need.tower)
  var without_late = copy schedule
  for day in need.due..plan_days { without_late.cancel(day, need.tower) }
  liters = without_late.in_stock(district, need.day, need.liters)
  schedule.squeeze_in(district, need.day, Stop { tower: need.tower, liters })
  if schedule.deliveries(need.tower)[need.day] == before[need.day] {
    panic("a tower that was passed over has a slot once the lower ranks give way")
  }

  trim_to_fit(edit schedule, district, need.tower)
  trim_to_stock(edit schedule, district, need.tower)
}

// Moving runs can also make time for a split that there was none for. This makes one such split for
// a tower that's waiting for a restock, and returns whether there was any.
pub fn split_for_waiting(edit schedule: Schedule, district: District, towers: [Int]) -> Bool {
  in_all = district.supply(plan_days - 1)
  if district.supply(0) == in_all { return false }

  runs = runs_of(district, schedule)
  needs = towers
    .flat_map(tower => chances(district, runs, tower))
    .filter(chance => chance.has_time and district.supply(chance.need.day) != in_all)
    .map(chance => chance.need)

  // Needs draw on the same fuel if their ranks match, and no restock comes between their days, or
  // between those of their own late deliveries. So only one of them is tried.
  var tried = Set<(Int, Int?, Int?)>()
  for need in needs.sorted_by(need => turn(district, need)) {
    late = next_delivery(schedule.deliveries(need.tower), need.due - 1)
    late_supply = if late is some(day) { district.supply(day) } else { none }
    if not tried.add((district.rank(need.tower), district.supply(need.day), late_supply)) {
      continue
    }

    if split_for(edit schedule, district, need, given_up: []) { return true }
    lower = schedule.lower_stops(district, need.tower)
    if split_for(edit schedule, district, need, given_up: lower) { return true }
  }

  false
}

// Changes nothing unless the tower gets more on the need's day.
fn split_for(
  edit schedule: Schedule,
  district: District,
  need: Need,
  given_up: [(Int, Int)],
) -> Bool {
  var trial = copy schedule
  for (day, tower) in given_up { trial.cancel(day, tower) }
  for day in reverse need.due..plan_days {
    trial.take_back(day, need.tower, need.liters - trial.in_stock(district, day, need.liters))
  }

  wanted = Stop { tower: need.tower, liters: need.liters }
  _ = split.free_fuel(edit trial, district, need.day, wanted)
  liters = trial.in_stock(district, need.day, need.liters)
  trial.squeeze_in(district, need.day, Stop { ..wanted, liters })
  trim_to_fit(edit trial, district, need.tower)
  has_more = trial.deliveries(need.tower)[need.day] > schedule.deliveries(need.tower)[need.day]
  if has_more { schedule = trial }
  has_more
}

fn trim_to_fit(edit schedule: Schedule, district: District, tower: Int) {
  tank = district.towers[tower].tank
  for day in 0..plan_days {
    delivered = schedule.deliveries(tower)
    excess = delivered[day] - tank.room(tank.mornings(delivered)[day])
    if excess > 0 { schedule.take_back(day, tower, excess) }
  }
}

// Whatever the depot lacks on a day comes off the tower's last deliveries up to then.
fn trim_to_stock(edit schedule: Schedule, district: District, tower: Int) {
  for last in 0..plan_days {
    if not district.is_low_point(last) { continue }
    for day in reverse 0..=last {
      left = schedule.left_after(district, last) else return
      if left < 0 { schedule.take_back(day, tower, -left) }
    }
  }
}
