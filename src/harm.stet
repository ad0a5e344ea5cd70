// Measures how well a schedule protects the towers, so that a stage can tell if a change helps.
import ./district { District }
import ./schedule { Schedule }

// How badly some towers fare. The fields are compared in order, and less is better.
pub data Harm { dry_days: Int = 0, low_days: Int = 0, shortfall: Int = 0 }
Harm is Ordered

pub fn Harm.bad_days(self) -> (Int, Int) { (@dry_days, @low_days) }

pub fn harm_to(towers: [Int], district: District, schedule: Schedule) -> Harm {
  var harm = Harm {}
  for tower in towers {
    tank = district.towers[tower].tank
    mornings = tank.mornings(schedule.deliveries(tower))
    harm.dry_days += mornings.count(morning => tank.may_run_dry(morning))
    harm.low_days += mornings.count(morning => tank.is_at_risk(morning))
    harm.shortfall += mornings.sum(morning => tank.shortfall(morning))
  }

  harm
}

// Whether the change leaves the tower low or dry on a day when it wasn't.
pub fn loses_a_day(district: District, tower: Int, before: Schedule, after: Schedule) -> Bool {
  tank = district.towers[tower].tank
  tank.has_new_low_or_dry_day(after.deliveries(tower), before.deliveries(tower))
}

// Whether the change saves the tower a low or a dry day. It may cost it another as well.
pub fn gains_a_day(district: District, tower: Int, before: Schedule, after: Schedule) -> Bool {
  tank = district.towers[tower].tank
  tank.has_new_low_or_dry_day(before.deliveries(tower), after.deliveries(tower))
}
