// Spends the fuel and the time that are left once every need has had its turn. It adds no runs.
import ./district { District }
import ./rescue
import ./schedule { Schedule, Stop }
import ./tank { liter, plan_days }

// Filling a tank that's on the run costs no time, so that comes before any detour.
pub fn top_up(edit schedule: Schedule, district: District) {
  claim schedule.has_same_needs(old schedule)

  towers = List.filled_by(district.towers.size, tower => tower).sorted_by(tower => {
    (-district.rank(tower), days_to_spare(schedule, district, tower))
  })

  for tower in towers { fill_planned_stops(edit schedule, district, tower) }
  for tower in towers { add_nearby_stop(edit schedule, district, tower) }
}

// How long the tank would stay above its reserve after the plan ends.
fn days_to_spare(schedule: Schedule, district: District, tower: Int) -> F64 {
  tank = district.towers[tower].tank
  closing = tank.mornings(schedule.deliveries(tower))[plan_days]
  tank.days_to_burn(closing.least - tank.reserve * liter)
}

fn spare_fuel(schedule: Schedule, district: District, tower: Int, day: Int, spare: Int) -> Stop {
  claim result.top_up == result.liters

  room = district.towers[tower].tank.extra_room(schedule.deliveries(tower), day)
  liters = schedule.in_stock(district, day, min(room, spare))
  Stop { tower, liters, top_up: liters }
}

fn fill_planned_stops(edit schedule: Schedule, district: District, tower: Int) {
  claim schedule.has_same_needs(old schedule)

  for day in 0..plan_days {
    for slot in schedule.slots(district, day, tower) {
      if slot.place is not :existing_stop(_, _) { continue }
      stop = spare_fuel(schedule, district, tower, day, slot.spare)
      if stop.liters > 0 { schedule.deliver(slot, stop) }
    }
  }
}

// Uses the last run that passes nearby, when the tank has the most room. A stop isn't worth its
// time for less than a quarter of the tank, or if the tanker will be back anyway.
fn add_nearby_stop(edit schedule: Schedule, district: District, tower: Int) {
  claim schedule.has_same_needs(old schedule)

  delivered = schedule.deliveries(tower)
  most_minutes = district.tanker.nearby_minutes + district.tanker.stop_minutes
  for day in reverse 0..plan_days {
    if delivered[day] > 0 { return }
    for slot in schedule.slots(district, day, tower).sorted_by(slot => slot.minutes) {
      if slot.place is not :new_stop(_, _) or slot.minutes > most_minutes { continue }
      if rescue.is_delayed_by(schedule, district, slot) { continue }
      stop = spare_fuel(schedule, district, tower, day, slot.spare)
      if 4 * stop.liters >= district.towers[tower].tank.capacity {
        return schedule.deliver(slot, stop)
      }
    }
  }
}
