// Tidies the deliveries that a restock splits, once the needs are met. Towers that share early fuel
// may all be split where one would do, and shortening may have brought a later part forward.
import ./district { District }
import ./moves { Move, deliver_instead, try_move }
import ./schedule { Schedule, Stop, next_delivery }
import ./split
import ./tank { plan_days }

// No tower gets less in all, or is closer to harm on any day.
pub fn settle_splits(edit schedule: Schedule, district: District) {
  // A plan that needs none of the later restocks has split nothing for them.
  left = schedule.left_after(district, plan_days - 1) else return
  if left >= district.restocks[1..].sum() { return }

  // This ends, because each change saves a stop, or else makes a delivery later.
  loop {
    before = copy schedule
    for tower in 0..district.towers.size {
      for day in 0..plan_days {
        back = later_part(schedule, tower, day) else continue
        if not rejoin(edit schedule, district, back) { delay(edit schedule, district, back) }
      }
    }

    if schedule == before { return }
  }
}

// The move that would join the tower's next delivery to the one on this day.
fn later_part(schedule: Schedule, tower: Int, day: Int) -> Move? {
  delivered = schedule.deliveries(tower)
  if delivered[day] == 0 { return none }
  later = try next_delivery(delivered, day)
  Move { tower, from: later, to: day, liters: delivered[later] }
}

// The fuel for this may come from other deliveries, so long as that leaves fewer stops in all.
fn rejoin(edit schedule: Schedule, district: District, back: Move) -> Bool {
  var trial = copy schedule
  stop = Stop { tower: back.tower, liters: back.liters }
  trial.take_back(back.from, back.tower, back.liters)
  _ = split.free_fuel(edit trial, district, back.to, stop)
  is_joined = deliver_instead(edit trial, district, back.to, stop, schedule.deliveries(back.tower))
  if not is_joined or stop_count(trial) >= stop_count(schedule) { return false }
  schedule = trial
  true
}

fn stop_count(schedule: Schedule) -> Int {
  schedule.days.sum(routes => routes.sum(route => route.stops.size))
}

// A part that the depot had no fuel for comes on the last day that's in time.
fn delay(edit schedule: Schedule, district: District, back: Move) {
  tank = district.towers[back.tower].tank
  delivered = schedule.deliveries(back.tower)
  wanted = min(back.liters, tank.extra_room(delivered[..back.from], back.to))
  if schedule.in_stock_until(district, back.to, back.from, wanted) == wanted { return }
  for to in reverse back.from + 1..plan_days {
    if tank.can_wait(delivered, back.from, to) < back.liters { continue }
    if try_move(edit schedule, district, Move { ..back, to }) { return }
  }
}
