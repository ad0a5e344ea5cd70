// Puts the planner's stages together.
import ./bring_forward { bring_stops_forward }
import ./district { District }
import ./draft { drafts_by_rank }
import ./plan { Plan }
import ./tidy { tidied }
import ./top_up { top_up }

pub fn plan_runs(district: District) -> Plan {
  ranks = district.ranks()
  drafts = drafts_by_rank(district, ranks)
  var schedule = tidied(drafts[drafts.size - 1], district, ranks)

  // Stops are only brought forward now, so that a schedule with no tower at risk is left as it is.
  bring_stops_forward(edit schedule, district, ranks, drafts)
  top_up(edit schedule, district)
  Plan(district, schedule)
}
