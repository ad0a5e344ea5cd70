// Puts the planner's stages together.
import ./district { District }
import ./plan { Plan }
import ./schedule { Schedule }
import ./shorten { shorten }
import ./urgent

// Groups the towers by how many others depend on them, most first. A relay always comes before a
// tower behind it, since it has all of that tower's dependents and one more.
fn ranks(district: District) -> List<List<Int>> {
  var by_dependents = List.filled(district.towers.size, List<Int>())
  for index, tower in district.towers { by_dependents[tower.behind.size].push(index) }
  by_dependents.filter(rank => not rank.is_empty()).reversed()
}

// Each rank gets its fuel and its time for the whole plan before the next is looked at.
pub fn plan_runs(district: District) -> Plan {
  var schedule = Schedule()
  for rank in ranks(district) { urgent.protect(edit schedule, district, rank) }
  shorten(edit schedule, district)
  Plan(district, schedule)
}
