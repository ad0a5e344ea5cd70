// Schedules the deliveries that keep tanks above their reserves.
import ./district { District }
import ./schedule { Schedule, Stop }
import ./split
import ./tank { liter, plan_days, watched_days }

// Gets all of these towers through one day before it looks at the next, so that they share a
// shortage evenly. All that it takes from a tower that's already in the schedule is early fuel that
// a restock replaces in time.
pub fn protect(edit schedule: Schedule, district: District, towers: [Int]) {
  by_urgency = towers.sorted_by(tower => {
    tank = district.towers[tower].tank
    tank.days_to_burn(tank.opening)
  })

  // Splitting can only free fuel for the days before the last restock, and no longer for those
  // before `splits_from`.
  last_restock = district.restocks.find_last_where(liters => liters > 0) else 0
  var splits_from = 0
  for due in 1..watched_days {
    if schedule.in_stock(district, plan_days - 1, 1) == 0 { return }
    for tower in by_urgency {
      var lacks_fuel = false
      protect_on(edit schedule, district, tower, due, (edit draft, day, wanted) => {
        liters = draft.in_stock(district, day, wanted)
        if liters < wanted and splits_from <= day < last_restock { lacks_fuel = true }
        liters
      })

      // Other deliveries are only split once the fuel that's free has been tried on every day.
      if not lacks_fuel { continue }
      protect_on(edit schedule, district, tower, due, (edit draft, day, wanted) => {
        if splits_from <= day < last_restock {
          spare = draft.slots(district, day, tower).sum(slot => slot.spare)
          stop = Stop { tower, liters: min(wanted, spare) }
          if not split.free_fuel(edit draft, district, day, stop) { splits_from = day + 1 }
        }

        draft.in_stock(district, day, wanted)
      })
    }
  }
}

// Brings more to a stop that's already planned if it can. A new stop goes as late as possible,
// which leaves the early days for towers that can't wait. `fuel_for` is given a day and the liters
// that are wanted on it, and returns how many can be had.
fn protect_on(
  edit schedule: Schedule,
  district: District,
  tower: Int,
  due: Int,
  fuel_for: fn(edit Schedule, Int, Int) -> Int,
) {
  tank = district.towers[tower].tank
  var delivered = schedule.deliveries(tower)
  for may_add_stop in [false, true] {
    for day in reverse 0..due {
      if delivered[day] == 0 and not may_add_stop { continue }
      lacking = tank.lacking(delivered, day, due)
      if lacking == 0 { return }

      // A tank that's nearly full isn't worth a stop that saves it from nothing.
      room = tank.extra_room(delivered, day)
      if delivered[day] == 0 and 2 * room * liter < tank.daily_burn {
        if room < lacking and not tank.is_kept_running(delivered, day, due, room) { continue }
      }

      stop = Stop { tower, liters: fuel_for(edit schedule, day, min(lacking, room)) }
      if stop.liters == 0 { continue }
      if may_add_stop {
        schedule.squeeze_in(district, day, stop)
      } else {
        schedule.enlarge(district, day, stop)
      }

      delivered = schedule.deliveries(tower)
    }
  }
}
