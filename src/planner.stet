// Puts the planner's stages together.
import ./district { District }
import ./plan { Plan }
import ./schedule { Schedule }
import ./urgent

pub fn plan_runs(district: District) -> Plan {
  var schedule = Schedule()
  urgent.protect(edit schedule, district, List.filled_by(district.towers.size, tower => tower))
  Plan(district, schedule)
}
