// Cuts the time on the road, by moving deliveries to runs that pass nearby.
import ./district { District }
import ./schedule { Offer, Schedule, Stop }
import ./tank { plan_days, watched_days }

// No tower ends up closer to harm on any day, and none gets more fuel in all.
pub fn shorten(edit schedule: Schedule, district: District) {
  loop {
    minutes_before = schedule.minutes(district)
    for towers in groups_to_move(schedule) { move_if_shorter(edit schedule, district, towers) }
    if schedule.minutes(district) == minutes_before { return }
  }
}

// Each tower alone, and the towers of each run together, which may save a drive that no single move
// would.
fn groups_to_move(schedule: Schedule) -> Set<List<Int>> {
  var groups = Set<List<Int>>()
  for route in schedule.days.flat_map(routes => routes) {
    _ = groups.add(route.stops.map(stop => stop.tower))
    for stop in route.stops { _ = groups.add([stop.tower]) }
  }

  groups
}

fn move_if_shorter(edit schedule: Schedule, district: District, towers: [Int]) {
  var trial = copy schedule
  for tower in towers {
    for day in 0..plan_days { trial.cancel(day, tower) }
  }

  for tower in towers {
    if not serve_again(edit trial, district, tower, schedule.deliveries(tower)) { return }
  }

  if trial.minutes(district) < schedule.minutes(district) { schedule = trial }
}

// Takes the slots that cost the fewest minutes per liter, until the tower is as safe as it was with
// the `earlier` deliveries. Returns false if it can't be.
fn serve_again(edit schedule: Schedule, district: District, tower: Int, earlier: [Int]) -> Bool {
  tank = district.towers[tower].tank
  loop {
    delivered = schedule.deliveries(tower)
    due = tank.first_deeper_shortfall(delivered, earlier) else return true
    var offers = List<Offer>()
    for day in reverse 0..due {
      needed = min(earlier.sum() - delivered.sum(), tank.lacking(delivered, day, watched_days - 1))
      wanted = schedule.in_stock(district, day, min(needed, tank.extra_room(delivered, day)))
      if wanted == 0 { continue }
      for slot in schedule.slots(district, day, tower) {
        offers.push(Offer { slot, liters: min(wanted, slot.spare) })
      }
    }

    best = offers.min_by(offer => F64(offer.slot.minutes) / F64(offer.liters)) else return false
    schedule.deliver(best.slot, Stop { tower, liters: best.liters })
  }
}
